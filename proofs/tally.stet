// Why a history's places account for all of its costs, and for the ends of its links.
part of tally

spec fn PlaceLog.direct_cost(self) -> Int {
  @visits.sum(visit => if visit.is_direct { visit.cost } else { 0 })
}

spec fn PlaceLog.erased_cost(self) -> Int {
  @visits.sum(visit => if visit.is_direct { 0 } else { visit.cost })
}

spec fn is_visited<K: Key + Copy + Owned>(lines: [Line<Described<K>>], key: K) -> Bool {
  any line in lines { line.step is :visit(visit) and visit.item.key == key }
}

// The own cost of the side trips that left at a line's visit.
spec fn cost_leaving<T>(line: Line<T>, departures: Departures) -> Int {
  if line.step is :visit(visit) and departures.get(visit.position) is some(trips) {
    trips.sum(trip => trip.own_cost)
  } else {
    0
  }
}

spec fn cost_leaving_before(trips: [SideTrip], end: Int) -> Int {
  trips.sum(trip => if trip.left_at < end { trip.own_cost } else { 0 })
}

proof fn one_more_departure(trips: [SideTrip], at: Int) {
  claim cost_leaving_before(trips, at + 1)
    == cost_leaving_before(trips, at)
      + trips.filter(trip => trip.left_at == at).sum(trip => trip.own_cost)
}

// Looking up each visit's position finds every side trip that left at one of them, and only once.
proof fn departures_add_up<T>(lines: [Line<T>], trips: [SideTrip], departures: Departures) {
  require follow_on(lines)
  require every trip in trips { departures.has(trip.left_at) }
  require every at, group in departures {
    identical(group, trips.filter(trip => trip.left_at == at))
  }

  claim lines.sum(line => cost_leaving(line, departures))
    == cost_leaving_before(trips, count_visits(lines))

  if not lines.is_empty() {
    departures_add_up(lines[..lines.size - 1], trips, departures)
    one_more_departure(trips, count_visits(lines[..lines.size - 1]))
  }
}

proof fn figures_match_logs(places: [PlaceFigures<i128>], logs: [PlaceLog]) {
  require places.size == logs.size
  require every i, log in logs {
    places[i].direct_cost == log.direct_cost()
      and places[i].erased_cost == log.erased_cost()
      and places[i].side_trip_cost == log.side_trip_costs.sum()
  }

  claim places.sum(place => place.direct_cost) == logs.sum(log => log.direct_cost())
  claim places.sum(place => place.erased_cost) == logs.sum(log => log.erased_cost())
  claim places.sum(place => place.side_trip_cost) == logs.sum(log => log.side_trip_costs.sum())
}

proof fn links_are_between_places<K: Key + Copy + Owned>(
  lines: [Line<Described<K>>],
  links: Map<(K, K), LinkLog>,
  places: Map<K, PlaceLog>,
) {
  require every link, _ in links { is_visited(lines, link.0) and is_visited(lines, link.1) }
  require every line in lines {
    if line.step is :visit(visit) { places.has(visit.item.key) }
  }

  claim are_between(links.keys(), places.keys())
}
