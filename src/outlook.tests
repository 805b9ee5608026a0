import random
import ./samples

fn ranges(votes: [(Int, Str)], count: ProjectCount, outstanding: Size) -> List<(Int, Int)> {
  places(samples.totals_of(votes), count, outstanding).map(range => (range.best, range.worst))
}

test "a lead is only sure if it's more than the outstanding ballots" {
  votes: [(Int, Str); 2] = [(5, "2 1"), (2, "1 2")]
  expect ranges(votes, 2, 2) == [(2, 2), (1, 1)]
  expect ranges(votes, 2, each(3, 4, 1_000_000_000_000)) == [(1, 2), (1, 2)]
}

test "a sure win isn't enough if a possible chain back could be as strong" {
  votes: [(Int, Str); 3] = [(6, "1 2 3"), (5, "2 3 1"), (3, "3 1 2")]
  expect ranges(votes, 4, 1) == [(1, 3), (1, 2), (2, 3), (4, 4)]
}

test "with nothing outstanding, projects that tie have just their shared place" {
  expect ranges([(1, "1 2 3"), (1, "2 3 1")], 3, 0) == [(1, 1), (1, 1), (3, 3)]
}

test "all forty places can be sure, or none" {
  typed = List.filled_by(40, at => "{40 - at}").join(" ")
  expect ranges([(2, typed)], 40, 1) == List.filled_by(40, at => (40 - at, 40 - at))
  expect ranges([(2, typed)], 40, 2) == List.filled(40, (1, 40))
}

// Every way to fill in a ballot with three projects.
const all_rankings: List<Text> = [
  "1 2 3", "1 3 2", "2 1 3", "2 3 1", "3 1 2", "3 2 1",
  "1", "2", "3", "1=2", "1=3", "2=3", "blank",
]

test "every project finishes in its range, for each way that two ballots can turn out" (seed: Int) {
  var rng = random.new(seed), votes = List<(Int, Str)>()
  for _ in 0..4 {
    votes.push((rng.below(9), all_rankings[rng.below(all_rankings.size)]))
  }

  given = ranges(votes, 3, 2)
  for at, one in all_rankings {
    for other in all_rankings[at..] {
      final = order.of_totals(samples.totals_of(votes + [(1, one), (1, other)]), 3)
      for project, (best, worst) in given { expect best <= final.place(project) <= worst }
    }
  }
}
