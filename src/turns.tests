test "a side job waits, and then has a turn after each gap" {
  var turns = Turns(wait: 4, gap: 2), taken = List<Int>()
  for step in 0..12 {
    if turns.count_step() { taken.push(step) }
  }

  expect taken == [4, 7, 10]
}
