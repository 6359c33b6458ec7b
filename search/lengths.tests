fn path_to(length: Length) -> List<Int> {
  var path = List<Int>(), reached = 0
  while reached < length {
    reached += step_toward(reached, length)
    path.push(reached)
  }

  path
}

expect path_to(1) == [1]
expect path_to(2) == [1, 2]
expect path_to(8) == [1, 5, 7, 8]
expect path_to(9) == [1, 9]

test "each length is reached by the same step, whatever length the search is heading for" {
  for length in 1..=300 {
    var reached = 0
    for hit in path_to(length) {
      expect hit - reached == step_to(hit)
      reached = hit
    }
  }
}
