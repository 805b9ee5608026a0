// Why the Floyd-Warshall algorithm finds the strongest chains.
part of chains

// The algorithm's answer once chains may stop at the projects below `limit`.
spec fn best_below(wins: PairTable, limit: Int, a: Int, b: Int) -> Int {
  decreases limit
  claim result >= step(wins, a, b)

  if limit <= 0 { return step(wins, a, b) }
  stop = limit - 1
  through = min(best_below(wins, stop, a, stop), best_below(wins, stop, stop, b))
  max(best_below(wins, stop, a, b), through)
}

// The stops of a chain that is that strong.
spec fn best_stops(wins: PairTable, limit: Int, a: Int, b: Int) -> [Int] {
  decreases limit
  claim every stop in result { 0 <= stop < limit }

  if limit <= 0 { return [] }
  stop = limit - 1
  if best_below(wins, limit, a, b) == best_below(wins, stop, a, b) {
    return best_stops(wins, stop, a, b)
  }

  best_stops(wins, stop, a, stop) + [stop] + best_stops(wins, stop, stop, b)
}

proof fn best_joins(wins: PairTable, limit: Int, a: Int, b: Int, c: Int) {
  require 0 <= b < limit
  decreases limit
  claim best_below(wins, limit, a, c)
    >= min(best_below(wins, limit, a, b), best_below(wins, limit, b, c))

  stop = limit - 1
  if b < stop {
    best_joins(wins, stop, a, b, c)
    best_joins(wins, stop, a, b, stop)
    best_joins(wins, stop, stop, b, c)
  }
}

proof fn no_chain_is_stronger(wins: PairTable, limit: Int, a: Int, stops: [Int], b: Int) {
  require every stop in stops { 0 <= stop < limit }
  decreases stops.size
  claim weakest_win(wins, a, stops, b) <= best_below(wins, limit, a, b)

  if stops.size > 0 {
    no_chain_is_stronger(wins, limit, stops[0], stops[1..], b)
    best_joins(wins, limit, a, stops[0], b)
  }
}

proof fn weakest_of_joined(wins: PairTable, a: Int, front: [Int], stop: Int, back: [Int], b: Int) {
  decreases front.size
  claim weakest_win(wins, a, front + [stop] + back, b)
    == min(weakest_win(wins, a, front, stop), weakest_win(wins, stop, back, b))

  if front.size > 0 { weakest_of_joined(wins, front[0], front[1..], stop, back, b) }
}

proof fn best_stops_are_that_strong(wins: PairTable, limit: Int, a: Int, b: Int) {
  decreases limit
  claim weakest_win(wins, a, best_stops(wins, limit, a, b), b) == best_below(wins, limit, a, b)

  if limit > 0 {
    stop = limit - 1
    best_stops_are_that_strong(wins, stop, a, b)
    best_stops_are_that_strong(wins, stop, a, stop)
    best_stops_are_that_strong(wins, stop, stop, b)
    front = best_stops(wins, stop, a, stop)
    weakest_of_joined(wins, a, front, stop, best_stops(wins, stop, stop, b), b)
  }
}

proof fn route_exists(wins: PairTable, limit: Int, a: Int, b: Int) {
  claim any route: Route {
    stays_within(route, limit)
      and weakest_win(wins, a, route.stops, b) == best_below(wins, limit, a, b)
  }

  best_stops_are_that_strong(wins, limit, a, b)
}

proof fn best_is_strongest(wins: PairTable, limit: Int) {
  claim every a: Project, b: Project, c: Project {
    if b < limit {
      best_below(wins, limit, a, c)
        >= min(best_below(wins, limit, a, b), best_below(wins, limit, b, c))
    }
  } by {
    best_joins(wins, limit, a, b, c)
  }

  claim every a: Project, b: Project, route: Route {
    if stays_within(route, limit) {
      weakest_win(wins, a, route.stops, b) <= best_below(wins, limit, a, b)
    }
  } by {
    no_chain_is_stronger(wins, limit, a, route.stops, b)
  }

  claim every a: Project, b: Project {
    any route: Route {
      stays_within(route, limit)
        and weakest_win(wins, a, route.stops, b) == best_below(wins, limit, a, b)
    }
  } by {
    route_exists(wins, limit, a, b)
  }
}

proof fn route_gets_stronger(weaker: PairTable, stronger: PairTable, a: Int, stops: [Int], b: Int) {
  require every x: Project, y: Project { weaker[x][y] <= stronger[x][y] }
  decreases stops.size
  claim weakest_win(weaker, a, stops, b) <= weakest_win(stronger, a, stops, b)

  if stops.size > 0 {
    route_gets_stronger(weaker, stronger, stops[0], stops[1..], b)
  }
}

pub proof fn stronger_wins_make_stronger_chains(
  weaker: PairTable,
  stronger: PairTable,
  count: ProjectCount,
) {
  require every a: Project, b: Project { weaker[a][b] <= stronger[a][b] }
  claim every a: Project, b: Project {
    of_wins(weaker, count).strength[a][b] <= of_wins(stronger, count).strength[a][b]
  }

  prove every a: Project, b: Project, route: Route {
    weakest_win(weaker, a, route.stops, b) <= weakest_win(stronger, a, route.stops, b)
  } by {
    route_gets_stronger(weaker, stronger, a, route.stops, b)
  }
}
