// The records in which a summary reports and saves a place or a link.
//
// Each is its keys together with the figures that the summary's table has for them (figures.stet).
// The four functions here only put the keys on or take them off, and copy every figure as it is.
// Importers have a record of all of this, so read saving.stet before you reshape it.
part of summary

// What happened at one place, over all of a summary's histories.
pub data Place<K> {
  key: K,
  visits: Int,
  histories: Int,    // The histories that visited it.
  direct_cost: Int,  // The cost of its visits on direct trails.
  erased_cost: Int,  // The cost of its other visits.
  dead_ends: Int,
  abandoned: Int,       // The histories with a dead end here, whose direct trail doesn't come here.
  side_trips: Int,      // Those that left from it, at any depth, counting reloads.
  side_trip_cost: Int,  // Their own costs, without the side trips nested in them.
}

// A move from one place straight to a different one, over all of a summary's histories. Its wrong
// turns are the side trips, at any depth, whose first move it was. Their cost counts the side trips
// nested in them, so different links' costs overlap, and shouldn't be totalled.
pub data Link<K> { from: K, to: K, followed: Int, wrong_turns: Int, wrong_turn_cost: Int }

fn place_of<K: Copy>(key: K, figures: PlaceFigures<Int>) -> Place<K> {
  Place {
    key,
    visits: figures.visits,
    histories: figures.histories,
    direct_cost: figures.direct_cost,
    erased_cost: figures.erased_cost,
    dead_ends: figures.dead_ends,
    abandoned: figures.abandoned,
    side_trips: figures.side_trips,
    side_trip_cost: figures.side_trip_cost,
  }
}

fn figures_of_place<K>(place: Place<K>) -> PlaceFigures<Int> {
  PlaceFigures {
    visits: place.visits,
    histories: place.histories,
    direct_cost: place.direct_cost,
    erased_cost: place.erased_cost,
    dead_ends: place.dead_ends,
    abandoned: place.abandoned,
    side_trips: place.side_trips,
    side_trip_cost: place.side_trip_cost,
  }
}

fn link_of<K: Copy>(from: K, to: K, figures: LinkFigures<Int>) -> Link<K> {
  Link {
    from,
    to,
    followed: figures.followed,
    wrong_turns: figures.wrong_turns,
    wrong_turn_cost: figures.wrong_turn_cost,
  }
}

fn figures_of_link<K>(link: Link<K>) -> LinkFigures<Int> {
  LinkFigures {
    followed: link.followed,
    wrong_turns: link.wrong_turns,
    wrong_turn_cost: link.wrong_turn_cost,
  }
}
