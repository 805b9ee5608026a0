// Why every project finishes within its range.
part of outlook

// Each outstanding ballot adds at most one to each total, so a sure win stands, and there's no win
// that wasn't possible.
spec fn are_around(sure: PairTable, final: Totals, possible: PairTable) -> Bool {
  every a: Project, b: Project { sure[a][b] <= chains.link(final, a, b) <= possible[a][b] }
}

// Whatever is surely above a project has the stronger chain against it in the end.
spec fn Bounds.hold_for(self, placed: order.Order) -> Bool {
  every a: Project, b: Project {
    if @is_surely_above(a, b) { placed.chains.outranks(a, b) }
  }
}

proof fn chains_are_around(
  sure: PairTable,
  final: Totals,
  possible: PairTable,
  count: ProjectCount,
) {
  require are_around(sure, final, possible)
  claim every a: Project, b: Project {
    chains.of_wins(sure, count).strength[a][b]
      <= chains.strongest(final, count).strength[a][b]
      <= chains.of_wins(possible, count).strength[a][b]
  }

  chains.stronger_wins_make_stronger_chains(sure, chains.direct_wins(final), count)
  chains.stronger_wins_make_stronger_chains(chains.direct_wins(final), possible, count)
}

// Of the projects below `limit`, those that are surely above this one end in a better tier, and
// those that it's surely above don't. Nor does the project itself.
proof fn rivals_fit_the_tiers(
  bounds: Bounds,
  placed: order.Order,
  everyone: [Project],
  project: Project,
  limit: Int,
) {
  require bounds.hold_for(placed), project < placed.tiers.size
  require 0 <= limit <= everyone.size, everyone.size == placed.tiers.size
  require every at, each in everyone { each == at }
  decreases limit

  spec better = placed.tiers[..limit].count(tier => tier < placed.tiers[project])
  claim everyone[..limit].count(other => bounds.is_surely_above(other, project)) <= better
  claim everyone[..limit].count(other => bounds.is_surely_above(project, other))
      + better
      + Int(project < limit)
    <= limit

  if limit > 0 {
    rivals_fit_the_tiers(bounds, placed, everyone, project, limit - 1)
  }
}
