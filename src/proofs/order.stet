// Why the tiers settle, and why a project that beats every other is alone in the first.
part of order

spec fn is_settled_above(strongest: Chains, tiers: [Size], tier: Int) -> Bool {
  tiers.size == strongest.project_count and every a in 0..tiers.size {
    every b in 0..tiers.size {
      if tiers[a] < tier and strongest.outranks(a, b) { tiers[a] < tiers[b] }
    }
  }
}

spec fn only_outranked_are_moved(strongest: Chains, tiers: [Size]) -> Bool {
  tiers.size == strongest.project_count and every b in 0..tiers.size {
    tiers[b] == 1
      or any a in 0..tiers.size { strongest.outranks(a, b) and tiers[a] >= tiers[b] - 1 }
  }
}

// How many of the projects below `limit` outrank b.
spec fn rivals_below(strongest: Chains, b: Project, limit: ProjectCount) -> Int {
  decreases limit
  claim 0 <= result <= limit

  if limit == 0 { return 0 }
  rivals_below(strongest, b, limit - 1) + Int(strongest.outranks(limit - 1, b))
}

spec fn rivals_above(strongest: Chains, b: Project) -> Int {
  rivals_below(strongest, b, strongest.project_count)
}

// This follows from joining the chains, and is the reason that Schulze's rule gives an order.
proof fn outranking_is_transitive(strongest: Chains, a: Project, b: Project, c: Project) {
  require max(a, max(b, c)) < strongest.project_count
  claim if strongest.outranks(a, b) and strongest.outranks(b, c) { strongest.outranks(a, c) }
}

proof fn has_fewer_rivals(strongest: Chains, a: Project, b: Project, limit: ProjectCount) {
  require max(a, b) < strongest.project_count, limit <= strongest.project_count
  require strongest.outranks(a, b)
  decreases limit
  claim rivals_below(strongest, a, limit) + Int(a < limit) <= rivals_below(strongest, b, limit)

  if limit > 0 {
    has_fewer_rivals(strongest, a, b, limit - 1)

    // Whatever outranks a also outranks b.
    outranking_is_transitive(strongest, limit - 1, a, b)
  }
}

proof fn outranking_has_no_circles(strongest: Chains) {
  claim every a: Project, b: Project {
    if max(a, b) < strongest.project_count and strongest.outranks(a, b) {
      rivals_above(strongest, a) < rivals_above(strongest, b)
    }
  } by {
    // b has all of a's rivals, and a as well. So no project can be moved down forever.
    has_fewer_rivals(strongest, a, b, strongest.project_count)
  }
}

// A chain to the winner would have to end with a win over it.
proof fn no_chain_reaches(
  totals: Totals,
  count: ProjectCount,
  start: Int,
  stops: [Int],
  winner: Project,
) {
  require beats_every_other(totals, count, winner)
  require 0 <= start < count, every stop in stops { 0 <= stop < count }
  decreases stops.size
  claim chains.weakest_win(chains.direct_wins(totals), start, stops, winner) <= 0

  if stops.size > 0 {
    no_chain_reaches(totals, count, stops[0], stops[1..], winner)
  }
}

proof fn winner_outranks(totals: Totals, count: ProjectCount, winner: Project, other: Project) {
  require beats_every_other(totals, count, winner), other < count, other != winner
  claim chains.strongest(totals, count).outranks(winner, other)

  prove every route: chains.Route {
    if chains.stays_within(route, count) {
      chains.weakest_win(chains.direct_wins(totals), other, route.stops, winner) <= 0
    }
  } by {
    no_chain_reaches(totals, count, other, route.stops, winner)
  }
}

proof fn winners_outrank_all(totals: Totals, count: ProjectCount) {
  claim every winner: Project, other: Project {
    if beats_every_other(totals, count, winner) and other < count and other != winner {
      chains.strongest(totals, count).outranks(winner, other)
    }
  } by {
    winner_outranks(totals, count, winner, other)
  }
}

// A better tier has fewer projects above it, and so a better place.
proof fn places_follow_tiers(tiers: [Size]) {
  claim every a: Project, b: Project {
    if max(a, b) < tiers.size and tiers[a] < tiers[b] {
      tiers.count(tier => tier < tiers[a]) < tiers.count(tier => tier < tiers[b])
    }
  }
}
