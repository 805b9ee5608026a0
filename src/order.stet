// Puts the projects in the Schulze order, and finds the ties.
part proofs/order

import ./ballots { Project, ProjectCount }
import ./chains { Chains }
import ./tally { Totals }

// Tier 1 has the projects that nothing outranks, tier 2 those that only tier 1 outranks, and so on.
pub type Order { pub readonly chains: Chains, pub readonly tiers: List<Size> }
  claim @tiers.size == @chains.project_count
  claim every tier in @tiers { tier >= 1 }

  // A project is above all that it outranks.
  claim every a in 0..@tiers.size {
    every b in 0..@tiers.size {
      if @chains.outranks(a, b) { @tiers[a] < @tiers[b] }
    }
  }

  // Only being outranked moves a project down a tier. It's proved that a project's number never
  // breaks a tie for first place. That a lower tier's projects share a place is only tested.
  claim every b in 0..@tiers.size {
    @tiers[b] == 1
      or any a in 0..@tiers.size { @chains.outranks(a, b) and @tiers[a] == @tiers[b] - 1 }
  }

pub spec fn beats_every_other(
  totals: Totals,
  project_count: ProjectCount,
  winner: Project,
) -> Bool {
  winner < project_count and every other in 0..project_count {
    other == winner or totals.preferring[winner][other] > totals.preferring[other][winner]
  }
}

pub fn of_totals(totals: Totals, project_count: ProjectCount) -> Order {
  claim result.chains == chains.strongest(totals, project_count)

  // A project with the stronger chain against another has the better place.
  claim every a in 0..project_count {
    every b in 0..project_count {
      if result.chains.strength[a][b] > result.chains.strength[b][a] {
        result.place(a) < result.place(b)
      }
    }
  }

  // A project that beats every other head to head comes first, alone.
  claim every winner: Project {
    if beats_every_other(totals, project_count, winner) {
      every project in 0..project_count { (result.place(project) == 1) == (project == winner) }
    }
  }

  strongest = chains.strongest(totals, project_count)
  proof winners_outrank_all(totals, project_count)
  tiers = tiers_of(strongest)
  proof places_follow_tiers(tiers)  // so the stronger chain gets the better place too
  Order { tiers, chains: strongest }
}

// Starts every project in tier 1, and moves down those that another in the same tier outranks.
fn tiers_of(strongest: Chains) -> List<Size> {
  claim terminates
  claim result.size == strongest.project_count
  claim every tier in result { 1 <= tier < result.size + 2 }
  claim is_settled_above(strongest, result, result.size + 2)
  claim only_outranked_are_moved(strongest, result)

  count = strongest.project_count
  var tiers: List<Size> = List.filled(count, 1)
  for tier in 1..count + 2 {
    invariant tiers.size == count
    invariant every b in 0..count {
      1 <= tiers[b] <= tier and tiers[b] <= 1 + rivals_above(strongest, b)
    }

    invariant is_settled_above(strongest, tiers, tier)
    invariant only_outranked_are_moved(strongest, tiers)

    proof outranking_has_no_circles(strongest)
    tiers = List.filled_by(count, b => {
      if tiers[b] == tier and is_outranked_in_tier(strongest, tiers, b) {
        tier + 1
      } else {
        tiers[b]
      }
    })
  }

  tiers
}

fn is_outranked_in_tier(strongest: Chains, tiers: [Size], b: Project) -> Bool {
  require tiers.size == strongest.project_count, b < tiers.size
  claim result == any a in 0..tiers.size { tiers[a] == tiers[b] and strongest.outranks(a, b) }

  for a in 0..tiers.size {
    if tiers[a] == tiers[b] and strongest.outranks(a, b) { return true }
  }

  false
}

// As in a race, two projects that share second place are followed by the fourth.
pub fn Order.place(self, project: Project) -> Int {
  require project < @tiers.size
  claim (result == 1) == every tier in @tiers { tier >= @tiers[project] }

  1 + @tiers.count(tier => tier < @tiers[project])
}

// Projects that share a place are in the order of their numbers.
pub fn Order.best_first(self) -> List<Project> {
  List.filled_by(@tiers.size, at => Project(at)).sorted_by(project => @place(project))
}

// Returns the other projects whose chains to and from this one are equally strong. They needn't
// share its place: a project can tie with two others although one of those outranks the other.
pub fn Order.tied_with(self, project: Project) -> List<Project> {
  claim every other: Project {
    result.has(other)
      == (other < @tiers.size
        and other != project
        and @chains.strength[project][other] == @chains.strength[other][project])
  }

  var tied = List<Project>()
  for other in 0..@tiers.size {
    if other == project { continue }
    if not @chains.outranks(project, other) and not @chains.outranks(other, project) {
      tied.push(other)
    }
  }

  tied
}
