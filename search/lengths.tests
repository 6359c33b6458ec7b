expect path_to(1) == [1]
expect path_to(2) == [1, 2]
expect path_to(8) == [1, 5, 7, 8]
expect path_to(9) == [1, 9]
expect skipping(4, 20) == [5, 9, 17]

test "a search that takes its longest steps first follows the path" {
  for length in 2..=300 {
    var at = 1, hits: List<Int> = [1]
    while at < length {
      at += longest_step(length - at)
      hits.push(at)
    }

    expect path_to(length).map(hit => Int(hit)) == hits
  }
}

test "every length whose step passes over another is listed" {
  longest = each(1, 64, 65, 70)
  for length in 1..=longest {
    var expected = List<Length>()
    for other in 1..=longest {
      if parent(other) < length < other { expected.push(other) }
    }

    expect skipping(length, longest) == expected
  }
}
