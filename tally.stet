// Works out what one history adds to a summary.
import ./figures { PlaceFigures }
import ./trail { Trail }

// Figures that are ready to be added to a summary, with the places in the order they were met.
internal data Tally<K: Key> {
  histories: Int,
  total_cost: Int,
  direct_cost: Int,
  places: Map<K, PlaceFigures<i128>>,
}

// One of the caller's visits, as their closures describe it.
internal data Described<K> { key: K, cost: Int, is_essential: Bool }

// What came of one visit.
data Outcome { cost: Int, is_direct: Bool, is_dead_end: Bool }

// A history's visits to one place, and the own cost of each side trip that left from there.
data PlaceLog { visits: List<Outcome> = [], side_trip_costs: List<Int> = [] }

internal fn tally_of<K: Key + Copy + Owned>(trail: Trail<Described<K>>) -> Tally<K> {
  leaving = trail.side_trips().group_by(trip => trip.left_at)
  var places = Map<K, PlaceLog>()
  for line in trail.outline() {
    :visit(visit) = line.step else continue
    edit log = places.get_or_insert(visit.item.key, PlaceLog {})
    log.visits.push(Outcome {
      cost: visit.cost,
      is_direct: line.depth == 0,
      is_dead_end: visit.is_dead_end,
    })

    if leaving.get(visit.position) is some(trips) {
      log.side_trip_costs.append(trips.map(trip => trip.own_cost))
    }
  }

  Tally {
    histories: 1,
    total_cost: trail.total_cost,
    direct_cost: trail.direct_cost,
    places: map_values(places, log => log.figures()),
  }
}

fn PlaceLog.figures(self) -> PlaceFigures<i128> {
  dead_ends = @visits.count(visit => visit.is_dead_end)
  is_abandoned = dead_ends > 0 and not @visits.any(visit => visit.is_direct)
  PlaceFigures {
    visits: @visits.size,
    histories: 1,
    direct_cost: @visits.sum(visit => i128(if visit.is_direct { visit.cost } else { 0 })),
    erased_cost: @visits.sum(visit => i128(if visit.is_direct { 0 } else { visit.cost })),
    dead_ends,
    abandoned: if is_abandoned { 1 } else { 0 },
    side_trips: @side_trip_costs.size,
    side_trip_cost: @side_trip_costs.sum(cost => i128(cost)),
  }
}

fn map_values<K: Key + Copy, V, W>(table: Map<K, V>, change: fn(V) -> W) -> Map<K, W> {
  var changed = Map<K, W>()
  changed.reserve(table.size)
  for key, value in table { changed[key] = change(value) }
  changed
}
