// Finds the places that each project could still end in, while some ballots are outstanding.
part proofs/outlook

import ./ballots { Ballot, Project, ProjectCount, max_projects }
import ./chains { Chains }
import ./order
import ./tally { PairTable, Totals }

pub data Places { best: Int, worst: Int }

// Whether the totals become `final` once these ballots are counted too.
pub spec fn adds_up_to(totals: Totals, late: [Ballot], final: Totals) -> Bool {
  every a: Project, b: Project {
    final.preferring[a][b] == totals.preferring[a][b] + late.count(ballot => ballot.prefers(a, b))
  }
}

// Returns the places of each project, by its number.
pub fn places(totals: Totals, project_count: ProjectCount, outstanding: Size) -> List<Places> {
  claim result.size == project_count

  // However the outstanding ballots turn out, every project finishes within its range.
  claim every late: List<Ballot>, final: Totals, project: Project {
    if late.size <= outstanding and adds_up_to(totals, late, final) and project < project_count {
      result[project].best
        <= order.of_totals(final, project_count).place(project)
        <= result[project].worst
    }
  }

  // With none outstanding, a range is just one place.
  claim if outstanding == 0 {
    every range in result { range.best == range.worst }
  }

  if outstanding == 0 {
    placed = order.of_totals(totals, project_count)
    return List.filled_by(project_count, project => {
      Places { best: placed.place(project), worst: placed.place(project) }
    })
  }

  bounds = Bounds.new(totals, project_count, outstanding)
  List.filled_by(project_count, project => bounds.places(project_count, project))
}

// In the end, no chain will be weaker than that of sure wins, or stronger than that of possible
// ones.
type Bounds { sure: Chains, possible: Chains }

fn Bounds.new(totals: Totals, project_count: ProjectCount, outstanding: Size) -> Bounds {
  claim every late: List<Ballot>, final: Totals {
    if late.size <= outstanding and adds_up_to(totals, late, final) {
      result.hold_for(order.of_totals(final, project_count))
    }
  }

  (sure, possible) = (sure_wins(totals, outstanding), possible_wins(totals, outstanding))
  prove every late: List<Ballot>, final: Totals {
    if late.size <= outstanding and adds_up_to(totals, late, final) {
      every a: Project, b: Project {
        chains.of_wins(sure, project_count).strength[a][b]
          <= chains.strongest(final, project_count).strength[a][b]
          <= chains.of_wins(possible, project_count).strength[a][b]
      }
    }
  } by {
    chains_are_around(sure, final, possible, project_count)
  }

  Bounds {
    sure: chains.of_wins(sure, project_count),
    possible: chains.of_wins(possible, project_count),
  }
}

fn Bounds.places(self, project_count: ProjectCount, project: Project) -> Places {
  require project < project_count
  claim every placed: order.Order {
    if @hold_for(placed) and placed.tiers.size == project_count {
      result.best <= placed.place(project) <= result.worst
    }
  }

  everyone = List.filled_by(project_count, at => Project(at))
  prove every placed: order.Order {
    if @hold_for(placed) and placed.tiers.size == project_count {
      everyone.count(other => @is_surely_above(other, project)) < placed.place(project)
        and placed.place(project) + everyone.count(other => @is_surely_above(project, other))
          <= project_count
    }
  } by {
    rivals_fit_the_tiers(self, placed, everyone, project, project_count)
  }

  Places {
    best: 1 + everyone.count(other => @is_surely_above(other, project)),
    worst: project_count - everyone.count(other => @is_surely_above(project, other)),
  }
}

fn Bounds.is_surely_above(self, a: Project, b: Project) -> Bool {
  @sure.strength[a][b] > @possible.strength[b][a]
}

// The wins that would stand even if every outstanding ballot went against them.
fn sure_wins(totals: Totals, outstanding: Size) -> PairTable {
  claim every a: Project, b: Project {
    result[a][b]
      == if totals.preferring[a][b] > totals.preferring[b][a] + outstanding {
        totals.preferring[a][b]
      } else {
        0
      }
  }

  table_of((a, b) => {
    (own, against) = (totals.preferring[a][b], totals.preferring[b][a])
    if own - against > outstanding { own } else { 0 }
  })
}

// The wins that there would be if every outstanding ballot went their way.
fn possible_wins(totals: Totals, outstanding: Size) -> PairTable {
  claim every a: Project, b: Project {
    result[a][b]
      == if totals.preferring[a][b] + outstanding > totals.preferring[b][a] {
        totals.preferring[a][b] + outstanding
      } else {
        0
      }
  }

  table_of((a, b) => {
    most = totals.preferring[a][b] + outstanding
    if most > totals.preferring[b][a] { most } else { 0 }
  })
}

inline fn table_of(strength: fn(Project, Project) -> Size) -> PairTable {
  var wins: PairTable = [[0; max_projects]; max_projects]
  for a in 0..max_projects {
    var row: [Size; max_projects] = [0; max_projects]
    for b in 0..max_projects { row[b] = strength(a, b) }
    wins[a] = row
  }

  wins
}
