// Works out what one history adds to a summary.
part proofs/tally

import ./detours { Direction, erase_loops }
import ./figures {
  LinkFigures, PlaceFigures, has_no_negative_link_count, has_no_negative_place_count,
}
import ./summary { map_values }
import ./trail { Line, SideTrip, Trail, Visit, count_visits, follow_on }

// Figures that are ready to be added to a summary, with keys in the order they were met.
internal data Tally<K: Key> {
  histories: Int,
  total_cost: Int,
  direct_cost: Int,
  places: Map<K, PlaceFigures<i128>>,
  links: Map<(K, K), LinkFigures<i128>>,
}

// Whether the places account for every cost, once by visit and once by side trip.
internal spec fn Tally.is_balanced(self) -> Bool {
  @places.values().sum(place => place.direct_cost) == @direct_cost
    and @places.values().sum(place => place.erased_cost) == @total_cost - @direct_cost
    and @places.values().sum(place => place.side_trip_cost) == @total_cost - @direct_cost
}

// Whether every link leads from one of the places to a different one of them.
internal spec fn Tally.has_no_stray_link<K: Key + Copy>(self) -> Bool {
  are_between(@links.keys(), @places.keys()) and every keys, _ in @links { keys.0 != keys.1 }
}

internal spec fn Tally.has_no_negative_count(self) -> Bool {
  @histories >= 0
    and (every _, place in @places { has_no_negative_place_count(place) })
    and every _, link in @links { has_no_negative_link_count(link) }
}

// Whether both ends of every link are among the places.
internal spec fn are_between<K: Exact + Equal>(links: [(K, K)], places: [K]) -> Bool {
  every link in links { places.has(link.0) and places.has(link.1) }
}

// One of the caller's visits, as their closures describe it.
data Described<K> { key: K, cost: Int, is_essential: Bool }

// What came of one visit.
data Outcome { cost: Int, is_direct: Bool, is_dead_end: Bool }

// A history's visits to one place, and the own cost of each side trip that left from there.
data PlaceLog { visits: List<Outcome> = [], side_trip_costs: List<Int> = [] }

// Where in a history one link was followed, and the whole cost of each side trip that it began.
// The positions are only counted. A list's size can't overflow, whereas a counter would need a
// guard that every importer's release had to prove.
data LinkLog { positions: List<Size> = [], wrong_turn_costs: List<Int> = [] }

// The side trips at every depth, by the position of the visit at which they left.
type Departures = Map<Size, List<SideTrip>>

// Calls each of the caller's closures once for each visit, and fails if the history would alone.
internal fn tally_history<T, K: Key + Copy + Owned>(
  visits: [T],
  key: fn(T) -> K,
  cost: fn(T) -> Int,
  is_essential: fn(T) -> Bool,
  direction: Direction,
) -> Tally<K> {
  claim if succeeds {
    result.is_balanced() and result.histories == 1 and result.total_cost == visits.sum(cost)
  }

  claim if succeeds {
    result.has_no_stray_link() and result.has_no_negative_count()
  }

  history = visits.map(visit => Described {
    key: key(visit),
    cost: cost(visit),
    is_essential: is_essential(visit),
  })

  trail = erase_loops(
    history,
    visit => visit.key,
    visit => visit.cost,
    visit => visit.is_essential,
    direction,
  )

  tally_of(trail)
}

fn tally_of<K: Key + Copy + Owned>(trail: Trail<Described<K>>) -> Tally<K> {
  claim result.is_balanced() and result.has_no_stray_link() and result.has_no_negative_count()
  claim result.histories == 1
    and result.total_cost == trail.total_cost
    and result.direct_cost == trail.direct_cost

  departures = trail.side_trips().group_by(trip => trip.left_at)
  lines = trail.outline()
  logs = log_places(lines, departures)
  places = map_values(logs, log => log.figures())
  link_logs = log_links(lines, departures)
  links = map_values(link_logs, log => log.figures())

  proof links_are_between_places(lines, link_logs, logs)
  spec trips = trail.side_trips()
  proof departures_add_up(lines, trips, departures)
  prove cost_leaving_before(trips, count_visits(lines)) == trips.sum(trip => trip.own_cost)
  proof figures_match_logs(places.values(), logs.values())
  Tally {
    histories: 1,
    total_cost: trail.total_cost,
    direct_cost: trail.direct_cost,
    places,
    links,
  }
}

fn log_places<K: Key + Copy + Owned>(
  lines: [Line<Described<K>>],
  departures: Departures,
) -> Map<K, PlaceLog> {
  claim result.values().sum(log => log.direct_cost()) == lines.sum(line => line.direct_cost())
  claim result.values().sum(log => log.erased_cost()) == lines.sum(line => line.erased_cost())
  claim result.values().sum(log => log.side_trip_costs.sum())
    == lines.sum(line => cost_leaving(line, departures))
  claim every line in lines {
    if line.step is :visit(visit) { result.has(visit.item.key) }
  }

  var logs = Map<K, PlaceLog>()
  for done, line in lines {
    invariant logs.values().sum(log => log.direct_cost())
      == lines[..done].sum(each => each.direct_cost())
    invariant logs.values().sum(log => log.erased_cost())
      == lines[..done].sum(each => each.erased_cost())
    invariant logs.values().sum(log => log.side_trip_costs.sum())
      == lines[..done].sum(each => cost_leaving(each, departures))
    invariant every i in 0..done {
      if lines[i].step is :visit(visit) { logs.has(visit.item.key) }
    }

    :visit(visit) = line.step else continue
    edit log = logs.get_or_insert(visit.item.key, PlaceLog {})
    log.visits.push(Outcome {
      cost: visit.cost,
      is_direct: line.depth == 0,
      is_dead_end: visit.is_dead_end,
    })

    if departures.get(visit.position) is some(trips) {
      log.side_trip_costs.append(trips.map(trip => trip.own_cost))
    }
  }

  logs
}

// An outline has the visits in the order they happened, whichever direction erased the loops.
fn log_links<K: Key + Copy + Owned>(
  lines: [Line<Described<K>>],
  departures: Departures,
) -> Map<(K, K), LinkLog> {
  claim every link, _ in result { is_visited(lines, link.0) and is_visited(lines, link.1) }
  claim every link, _ in result { link.0 != link.1 }

  var logs = Map<(K, K), LinkLog>()
  var previous: read Visit<Described<K>>? = none
  for line in lines {
    invariant every link, _ in logs { is_visited(lines, link.0) and is_visited(lines, link.1) }
    invariant every link, _ in logs { link.0 != link.1 }
    invariant if previous is some(from) { is_visited(lines, from.item.key) }

    :visit(to) = line.step else continue
    if previous is some(from) and from.item.key != to.item.key {
      edit log = logs.get_or_insert((from.item.key, to.item.key), LinkLog {})
      log.positions.push(from.position)
      if departures.get(from.position) is some(trips) {
        log.wrong_turn_costs.append(trips.map(trip => trip.cost))
      }
    }

    previous = to
  }

  logs
}

fn PlaceLog.figures(self) -> PlaceFigures<i128> {
  claim result.direct_cost == @direct_cost() and result.erased_cost == @erased_cost()
  claim result.side_trip_cost == @side_trip_costs.sum() and has_no_negative_place_count(result)

  dead_ends = @visits.count(visit => visit.is_dead_end)
  is_abandoned = dead_ends > 0 and not @visits.any(visit => visit.is_direct)
  PlaceFigures {
    visits: @visits.size,
    histories: 1,
    direct_cost: @visits.sum(visit => i128(if visit.is_direct { visit.cost } else { 0 })),
    erased_cost: @visits.sum(visit => i128(if visit.is_direct { 0 } else { visit.cost })),
    dead_ends,
    abandoned: if is_abandoned { 1 } else { 0 },
    side_trips: @side_trip_costs.size,
    side_trip_cost: @side_trip_costs.sum(cost => i128(cost)),
  }
}

fn LinkLog.figures(self) -> LinkFigures<i128> {
  LinkFigures {
    followed: @positions.size,
    wrong_turns: @wrong_turn_costs.size,
    wrong_turn_cost: @wrong_turn_costs.sum(cost => i128(cost)),
  }
}
