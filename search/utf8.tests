fn expect_read_back(char: Char) {
  expect code_at("a{char}", 1) == (u32(char), 1 + char.utf8_size())
}

test "any character is read back" (char: Char) { expect_read_back(char) }

test "the first and last characters of each size are read back" {
  expect_read_back(Char(u32(each(0, 0x7f, 0x80, 0x7ff, 0x800, 0xffff, 0x1_0000, 0x10_ffff))))
}
