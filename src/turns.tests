import cores

locked port Numbers = Turns<List<Int>>

test "turns come in order, however the cores are scheduled" with Numbers = new(List<Int>()) {
  simulate(only: [], () => cores.each(3, core => {
    for turn in core..9 by 3 { Numbers.pass(wait(Numbers, turn) + [turn]) }
  }))

  expect Numbers.try_take(9) == [0, 1, 2, 3, 4, 5, 6, 7, 8]
}

test "a core that fails ends the others' waits" with Numbers = new(List<Int>()) {
  expect cores.each(3, core => {
    _ = wait(Numbers, core)
    fail NoAnswer {}
  }) fails NoAnswer {}
}
