import random
import ./ballots

fn plain_totals(cast: [Ballot]) -> Totals {
  var totals = Totals {}
  for a in 0..max_projects {
    for b in 0..max_projects {
      totals.preferring[a][b] = cast.count(each => each.prefers(a, b))
    }
  }

  totals
}

fn totals_of(cast: [Ballot]) -> Totals {
  var counted = Tally.new()
  counted.add(cast)
  counted.totals()
}

// Ranks about half of the projects, many of them equally.
fn random_ballot(edit rng: random.Rng) -> Ballot {
  var ballot = Ballot {}
  for project in 0..max_projects {
    if rng.below(2) == 0 { ballot.ranks[project] = i8(1 + rng.below(max_projects)) }
  }

  ballot
}

test "three ballots, counted by hand" {
  totals = totals_of(["1 2", "3 1=2", "blank"].map(typed => ballots.parse(typed, 3)))
  expect totals.preferring[0][..3] == [0, 1, 1]
  expect totals.preferring[1][..3] == [0, 0, 1]
  expect totals.preferring[2][..3] == [1, 1, 0]
  expect totals.beats(0, 1) and not totals.beats(0, 2) and not totals.beats(2, 0)
}

test "the totals equal a plain count, on both sides of a block's end" {
  var rng = random.new(1)
  cast = List.filled_by(each(0, 1, 254, 255, 256, 511), _ => random_ballot(edit rng))
  expect totals_of(cast) == plain_totals(cast)
}

test "the totals equal a plain count, however the ballots are split" (
  first: List<Ballot>,
  second: List<Ballot>,
) {
  var counted = Tally.new()
  counted.add(first)
  counted.add(second)
  expect counted.totals() == plain_totals(first + second)
}

test "a unanimous town doesn't overflow a counter" {
  totals = totals_of(List.filled(1000, ballots.parse("40", 40)))
  expect totals.preferring[39][0] == 1000 and totals.preferring[0][39] == 0
}

test "a town that's too large for two-byte counters doesn't overflow them" {
  var counted = Tally.new()
  counted.recent[4][0][7 * side] = 65_530
  counted.recent_ballots = 65_530

  more = each(5, 6, 600)
  counted.add(List.filled(more, ballots.parse("40", 40)))
  expect counted.count(39, 0) == 65_530 + more and counted.count(39, 1) == more
}
