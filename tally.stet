// Works out what one history adds to a summary.
import ./figures { LinkFigures, PlaceFigures }
import ./trail { Line, SideTrip, Trail, Visit }

// Figures that are ready to be added to a summary, with keys in the order they were met.
internal data Tally<K: Key> {
  histories: Int,
  total_cost: Int,
  direct_cost: Int,
  places: Map<K, PlaceFigures<i128>>,
  links: Map<(K, K), LinkFigures<i128>>,
}

// One of the caller's visits, as their closures describe it.
internal data Described<K> { key: K, cost: Int, is_essential: Bool }

// What came of one visit.
data Outcome { cost: Int, is_direct: Bool, is_dead_end: Bool }

// A history's visits to one place, and the own cost of each side trip that left from there.
data PlaceLog { visits: List<Outcome> = [], side_trip_costs: List<Int> = [] }

// Where in a history one link was followed, and the whole cost of each side trip that it began.
data LinkLog { positions: List<Size> = [], wrong_turn_costs: List<Int> = [] }

// The side trips at every depth, by the position of the visit at which they left.
type Departures = Map<Size, List<SideTrip>>

internal fn tally_of<K: Key + Copy + Owned>(trail: Trail<Described<K>>) -> Tally<K> {
  departures = trail.side_trips().group_by(trip => trip.left_at)
  lines = trail.outline()
  Tally {
    histories: 1,
    total_cost: trail.total_cost,
    direct_cost: trail.direct_cost,
    places: map_values(log_places(lines, departures), log => log.figures()),
    links: map_values(log_links(lines, departures), log => log.figures()),
  }
}

fn log_places<K: Key + Copy + Owned>(
  lines: [Line<Described<K>>],
  departures: Departures,
) -> Map<K, PlaceLog> {
  var logs = Map<K, PlaceLog>()
  for line in lines {
    :visit(visit) = line.step else continue
    edit log = logs.get_or_insert(visit.item.key, PlaceLog {})
    log.visits.push(Outcome {
      cost: visit.cost,
      is_direct: line.depth == 0,
      is_dead_end: visit.is_dead_end,
    })

    if departures.get(visit.position) is some(trips) {
      log.side_trip_costs.append(trips.map(trip => trip.own_cost))
    }
  }

  logs
}

// An outline has the visits in the order they happened, whichever direction erased the loops.
fn log_links<K: Key + Copy + Owned>(
  lines: [Line<Described<K>>],
  departures: Departures,
) -> Map<(K, K), LinkLog> {
  var logs = Map<(K, K), LinkLog>()
  var previous: read Visit<Described<K>>? = none
  for line in lines {
    :visit(to) = line.step else continue
    if previous is some(from) and from.item.key != to.item.key {
      edit log = logs.get_or_insert((from.item.key, to.item.key), LinkLog {})
      log.positions.push(from.position)
      if departures.get(from.position) is some(trips) {
        log.wrong_turn_costs.append(trips.map(trip => trip.cost))
      }
    }

    previous = to
  }

  logs
}

fn PlaceLog.figures(self) -> PlaceFigures<i128> {
  dead_ends = @visits.count(visit => visit.is_dead_end)
  is_abandoned = dead_ends > 0 and not @visits.any(visit => visit.is_direct)
  PlaceFigures {
    visits: @visits.size,
    histories: 1,
    direct_cost: @visits.sum(visit => i128(if visit.is_direct { visit.cost } else { 0 })),
    erased_cost: @visits.sum(visit => i128(if visit.is_direct { 0 } else { visit.cost })),
    dead_ends,
    abandoned: if is_abandoned { 1 } else { 0 },
    side_trips: @side_trip_costs.size,
    side_trip_cost: @side_trip_costs.sum(cost => i128(cost)),
  }
}

fn LinkLog.figures(self) -> LinkFigures<i128> {
  LinkFigures {
    followed: @positions.size,
    wrong_turns: @wrong_turn_costs.size,
    wrong_turn_cost: @wrong_turn_costs.sum(cost => i128(cost)),
  }
}

internal fn map_values<K: Key + Copy, V, W>(table: Map<K, V>, change: fn(V) -> W) -> Map<K, W> {
  var changed = Map<K, W>()
  changed.reserve(table.size)
  for key, value in table { changed[key] = change(value) }
  changed
}
