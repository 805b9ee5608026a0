import ./samples

fn places(totals: Totals, count: ProjectCount) -> List<Int> {
  order = of_totals(totals, count)
  List.filled_by(count, project => order.place(project))
}

test "the textbook example has the textbook's order" {
  expect places(samples.textbook(), 5) == [2, 4, 3, 5, 1]
}

test "a project that beats every other wins without being anyone's first choice" {
  totals = samples.totals_of([(4, "1 4"), (3, "2 4"), (3, "3 4")])
  expect places(totals, 4) == [2, 3, 3, 1]
}

test "an even circle of wins is a tie" {
  totals = samples.totals_of([(1, "1 2 3"), (1, "2 3 1"), (1, "3 1 2")])
  expect places(totals, 4) == [1, 1, 1, 4]
  expect of_totals(totals, 4).tied_with(1) == [0, 2]
}

test "a project can tie with two that have different places" {
  totals = samples.totals_of([(1, "1 2 3"), (1, "2 3 1")])
  expect places(totals, 3) == [1, 1, 3]
  expect of_totals(totals, 3).tied_with(0) == [1, 2]
}

test "forty projects can all share a place, or all have their own" {
  expect places(Totals {}, 40) == List.filled(40, 1)

  typed = List.filled_by(40, at => "{40 - at}").join(" ")
  expect places(samples.totals_of([(1, typed)]), 40) == List.filled_by(40, at => 40 - at)
}

test "renumbering the projects doesn't change their places" (small: samples.SmallTotals) {
  var mirrored = small
  for a in 0..6 {
    for b in 0..6 { mirrored[a][b] = small[5 - a][5 - b] }
  }

  expect places(samples.widened(mirrored), 6) == places(samples.widened(small), 6).reversed()
}
