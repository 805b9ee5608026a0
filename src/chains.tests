import ./samples

// Tries every chain that doesn't visit a project twice.
fn strongest_by_search(totals: Totals, visited: [Int], end: Int) -> Int {
  at = visited[visited.size - 1]
  var best = 0
  for next in 0..6 {
    votes = totals.preferring[at][next]
    if visited.has(next) or votes <= totals.preferring[next][at] { continue }

    rest = if next == end { votes } else { strongest_by_search(totals, visited + [next], end) }
    best = max(best, min(votes, rest))
  }

  best
}

test "the textbook example's chains have the textbook's strengths" {
  chains = strongest(samples.textbook(), 5)
  expected = [
    [0, 28, 28, 30, 24],
    [25, 0, 28, 33, 24],
    [25, 29, 0, 29, 24],
    [25, 28, 28, 0, 24],
    [25, 28, 28, 31, 0],
  ]

  for a in 0..5 {
    for b in 0..5 {
      if a != b { expect chains.strength[a][b] == expected[a][b] }
    }
  }
}

test "the strengths are those that a search of every chain finds" (small: samples.SmallTotals) {
  totals = samples.widened(small)
  chains = strongest(totals, 6)
  for a in 0..6 {
    for b in 0..6 {
      if a != b {
        expect chains.strength[a][b] == strongest_by_search(totals, [a], b)
      }
    }
  }
}

test "a chain through all forty projects is as strong as its weakest win" {
  var totals = Totals {}
  for a in 1..40 {
    totals.preferring[a][a - 1] = if a == 17 { 3 } else { 100 }
  }

  chains = strongest(totals, 40)
  expect chains.strength[39][0] == 3 and chains.strength[39][17] == 100
  expect chains.strength[0][39] == 0
}

test "in a table of wins, two projects may each have a win over the other" {
  var wins = Totals {}.preferring
  for (a, b, strength) in [(0, 1, 5), (1, 0, 3), (1, 2, 4), (2, 1, 6), (2, 0, 2)] {
    wins[a][b] = strength
  }

  chains = of_wins(wins, 3)
  expect chains.strength[0][2] == 4 and chains.strength[2][0] == 3
}

test "an example chain joins its ends, and is as strong as the strongest" (
  small: samples.SmallTotals,
) {
  totals = samples.widened(small)
  chains = strongest(totals, 6)
  for end in 1..6 {
    expected = strongest_by_search(totals, [0], end)
    chain = chains.example(totals, 0, end) else {
      expect expected == 0
      continue
    }

    expect chain.first() == 0 and chain.last() == end
    wins = List.filled_by(chain.size - 1, at => win_strength(totals, chain[at], chain[at + 1]))
    expect wins.min() == expected
  }
}
