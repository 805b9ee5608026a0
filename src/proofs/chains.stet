// Why the Floyd-Warshall algorithm finds the strongest chains.
part of chains

// The algorithm's answer once chains may stop at the projects below `limit`.
spec fn best_below(totals: Totals, limit: Int, a: Int, b: Int) -> Int {
  decreases limit
  claim result >= link(totals, a, b)

  if limit <= 0 { return link(totals, a, b) }
  stop = limit - 1
  through = min(best_below(totals, stop, a, stop), best_below(totals, stop, stop, b))
  max(best_below(totals, stop, a, b), through)
}

// The stops of a chain that is that strong.
spec fn best_stops(totals: Totals, limit: Int, a: Int, b: Int) -> [Int] {
  decreases limit
  claim every stop in result { 0 <= stop < limit }

  if limit <= 0 { return [] }
  stop = limit - 1
  if best_below(totals, limit, a, b) == best_below(totals, stop, a, b) {
    return best_stops(totals, stop, a, b)
  }

  best_stops(totals, stop, a, stop) + [stop] + best_stops(totals, stop, stop, b)
}

proof fn best_joins(totals: Totals, limit: Int, a: Int, b: Int, c: Int) {
  require 0 <= b < limit
  decreases limit
  claim best_below(totals, limit, a, c)
    >= min(best_below(totals, limit, a, b), best_below(totals, limit, b, c))

  stop = limit - 1
  if b < stop {
    best_joins(totals, stop, a, b, c)
    best_joins(totals, stop, a, b, stop)
    best_joins(totals, stop, stop, b, c)
  }
}

proof fn no_chain_is_stronger(totals: Totals, limit: Int, a: Int, stops: [Int], b: Int) {
  require every stop in stops { 0 <= stop < limit }
  decreases stops.size
  claim weakest_win(totals, a, stops, b) <= best_below(totals, limit, a, b)

  if stops.size > 0 {
    no_chain_is_stronger(totals, limit, stops[0], stops[1..], b)
    best_joins(totals, limit, a, stops[0], b)
  }
}

proof fn weakest_of_joined(totals: Totals, a: Int, front: [Int], stop: Int, back: [Int], b: Int) {
  decreases front.size
  claim weakest_win(totals, a, front + [stop] + back, b)
    == min(weakest_win(totals, a, front, stop), weakest_win(totals, stop, back, b))

  if front.size > 0 {
    weakest_of_joined(totals, front[0], front[1..], stop, back, b)
  }
}

proof fn best_stops_are_that_strong(totals: Totals, limit: Int, a: Int, b: Int) {
  decreases limit
  claim weakest_win(totals, a, best_stops(totals, limit, a, b), b)
    == best_below(totals, limit, a, b)

  if limit > 0 {
    stop = limit - 1
    best_stops_are_that_strong(totals, stop, a, b)
    best_stops_are_that_strong(totals, stop, a, stop)
    best_stops_are_that_strong(totals, stop, stop, b)
    front = best_stops(totals, stop, a, stop)
    weakest_of_joined(totals, a, front, stop, best_stops(totals, stop, stop, b), b)
  }
}

proof fn route_exists(totals: Totals, limit: Int, a: Int, b: Int) {
  claim any route: Route {
    stays_within(route, limit)
      and weakest_win(totals, a, route.stops, b) == best_below(totals, limit, a, b)
  }

  best_stops_are_that_strong(totals, limit, a, b)
}

proof fn best_is_strongest(totals: Totals, limit: Int) {
  claim every a: Project, b: Project, c: Project {
    if b < limit {
      best_below(totals, limit, a, c)
        >= min(best_below(totals, limit, a, b), best_below(totals, limit, b, c))
    }
  } by {
    best_joins(totals, limit, a, b, c)
  }

  claim every a: Project, b: Project, route: Route {
    if stays_within(route, limit) {
      weakest_win(totals, a, route.stops, b) <= best_below(totals, limit, a, b)
    }
  } by {
    no_chain_is_stronger(totals, limit, a, route.stops, b)
  }

  claim every a: Project, b: Project {
    any route: Route {
      stays_within(route, limit)
        and weakest_win(totals, a, route.stops, b) == best_below(totals, limit, a, b)
    }
  } by {
    route_exists(totals, limit, a, b)
  }
}
