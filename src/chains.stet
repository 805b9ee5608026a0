// Finds the strongest chain of victories from each project to each other one.
part proofs/chains

import ./ballots { Project, ProjectCount, max_projects }
import ./tally { PairTable, Totals }

// A win is as strong as the number of ballots for the winner. A draw or a loss has no strength.
pub fn win_strength(totals: Totals, a: Project, b: Project) -> Size {
  if totals.beats(a, b) { totals.preferring[a][b] } else { 0 }
}

// The projects that a chain passes through, between its two ends.
pub spec data Route { stops: List<Int> }

pub spec fn stays_within(route: Route, count: Int) -> Bool {
  every stop in route.stops { 0 <= stop < count }
}

pub spec fn link(totals: Totals, a: Int, b: Int) -> Int {
  if not (0 <= a < max_projects and 0 <= b < max_projects) { return 0 }
  if totals.preferring[a][b] > totals.preferring[b][a] { totals.preferring[a][b] } else { 0 }
}

spec fn step(wins: PairTable, a: Int, b: Int) -> Int {
  if 0 <= a < max_projects and 0 <= b < max_projects { wins[a][b] } else { 0 }
}

// A chain is as strong as its weakest win.
pub spec fn weakest_win(wins: PairTable, start: Int, stops: [Int], end: Int) -> Int {
  decreases stops.size

  if stops.size == 0 { return step(wins, start, end) }
  min(step(wins, start, stops[0]), weakest_win(wins, stops[0], stops[1..], end))
}

// `strength[a][b]` is that of the strongest chain from a to b, or 0 if there is no chain.
pub type Chains { pub readonly project_count: ProjectCount, pub readonly strength: PairTable }
  // Two chains can be joined. This is what keeps `outranks` from going in a circle.
  claim every a: Project, b: Project, c: Project {
    if b < @project_count { @strength[a][c] >= min(@strength[a][b], @strength[b][c]) }
  }

// Schulze's rule.
pub fn Chains.outranks(self, a: Project, b: Project) -> Bool { @strength[a][b] > @strength[b][a] }

pub fn strongest(totals: Totals, project_count: ProjectCount) -> Chains {
  claim result == of_wins(direct_wins(totals), project_count)

  of_wins(direct_wins(totals), project_count)
}

// `wins[a][b]` is the strength of a's win over b, or 0 if it has none.
// This is the Floyd-Warshall algorithm: it lets the chains pass through one more project at a time.
pub simd fn of_wins(wins: PairTable, project_count: ProjectCount) -> Chains {
  claim result.project_count == project_count

  // No chain is stronger than the answer, and some chain is that strong.
  claim every a: Project, b: Project, route: Route {
    if stays_within(route, project_count) {
      weakest_win(wins, a, route.stops, b) <= result.strength[a][b]
    }
  }

  claim every a: Project, b: Project {
    any route: Route {
      stays_within(route, project_count)
        and weakest_win(wins, a, route.stops, b) == result.strength[a][b]
    }
  }

  var strength = wins
  for stop in 0..project_count {
    invariant every a: Project, b: Project { strength[a][b] == best_below(wins, stop, a, b) }

    allow_stop(edit strength, stop)
  }

  proof best_is_strongest(wins, project_count)
  Chains { project_count, strength }
}

pub fn direct_wins(totals: Totals) -> PairTable {
  claim every a: Project, b: Project { result[a][b] == link(totals, a, b) }

  var wins: PairTable = [[0; max_projects]; max_projects]
  for row in 0..max_projects {
    var strengths: [Size; max_projects] = [0; max_projects]
    for b in 0..max_projects { strengths[b] = win_strength(totals, row, b) }
    wins[row] = strengths
  }

  wins
}

spec fn with_stop(strength: PairTable, stop: Project, a: Project, b: Project) -> Int {
  max(strength[a][b], min(strength[a][stop], strength[stop][b]))
}

inline fn allow_stop(edit strength: PairTable, stop: Project) {
  claim every a: Project, b: Project { strength[a][b] == with_stop(old strength, stop, a, b) }

  onward = strength[stop]
  for row in 0..max_projects {
    to_stop = strength[row][stop]
    raise_row(edit strength[row], to_stop, onward)
  }
}

// Extends one chain to a stop by the chain from that stop to every project, one in each lane.
inline fn raise_row(edit row: [Size; max_projects], to_stop: Size, onward: [Size; max_projects]) {
  claim every b: Project { row[b] == max((old row)[b], min(to_stop, onward[b])) }

  for b in 0..max_projects { row[b] = max(row[b], min(to_stop, onward[b])) }
}

// Whether each of the projects beats the next, with at least this strength.
pub spec fn is_chain(totals: Totals, chain: [Project], start: Project, strength: Int) -> Bool {
  chain.first() == start
    and every at in 1..chain.size { link(totals, chain[at - 1], chain[at]) >= strength }
}

// Returns the projects of a strongest chain, from start to end, or none if there is no chain. Of
// equally strong chains it takes a shortest, which leaves the fewest wins to check by hand.
pub fn Chains.example(self, totals: Totals, start: Project, end: Project) -> List<Project>? {
  require start != end
  claim (result is none) == (@strength[start][end] == 0)
  claim if result is some(chain) {
    is_chain(totals, chain, start, @strength[start][end]) and chain.last() == end
  }

  needed = @strength[start][end]
  if needed == 0 { return none }

  var waiting = Deque<List<Project>>(), seen = Set.of([start])
  waiting.push_back([start])
  while waiting.pop_front() is some(chain) {
    invariant every each in waiting.items() { is_chain(totals, each, start, needed) }

    last = chain[chain.size - 1]
    if last == end { return chain }

    for next in 0..@project_count {
      if seen.has(next) or win_strength(totals, last, next) < needed { continue }
      seen.add(next)
      waiting.push_back(chain + [next])
    }
  }

  panic("these chains weren't found from these totals")
}
