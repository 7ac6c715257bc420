// The figures that a summary keeps, and how they're added up.
//
// A summary keeps Ints, and what's added to it comes as i128s. That's because costs may be
// negative, so a history's cost at one place may only fit in an Int once it's added to the rest.
import ./trail { CostOverflow }

// A place's figures, without its key. Place says what each one is.
internal data PlaceFigures<N> {
  visits: N,
  histories: N,
  direct_cost: N,
  erased_cost: N,
  dead_ends: N,
  abandoned: N,
  side_trips: N,
  side_trip_cost: N,
}

// A link's figures, without its keys. Link says what each one is.
internal data LinkFigures<N> { followed: N, wrong_turns: N, wrong_turn_cost: N }

// Whether no count is negative. A cost may be.
internal spec fn has_place_counts(place: PlaceFigures<i128>) -> Bool {
  place.visits >= 0
    and place.histories >= 0
    and place.dead_ends >= 0
    and place.abandoned >= 0
    and place.side_trips >= 0
}

internal spec fn has_link_counts(link: LinkFigures<i128>) -> Bool {
  link.followed >= 0 and link.wrong_turns >= 0
}

internal fn widen_place(figures: PlaceFigures<Int>) -> PlaceFigures<i128> {
  PlaceFigures {
    visits: figures.visits,
    histories: figures.histories,
    direct_cost: figures.direct_cost,
    erased_cost: figures.erased_cost,
    dead_ends: figures.dead_ends,
    abandoned: figures.abandoned,
    side_trips: figures.side_trips,
    side_trip_cost: figures.side_trip_cost,
  }
}

internal fn widen_link(figures: LinkFigures<Int>) -> LinkFigures<i128> {
  LinkFigures {
    followed: figures.followed,
    wrong_turns: figures.wrong_turns,
    wrong_turn_cost: figures.wrong_turn_cost,
  }
}

internal fn add_to_place(known: PlaceFigures<Int>?, more: PlaceFigures<i128>) -> PlaceFigures<Int> {
  PlaceFigures {
    visits: add_to(known?.visits, more.visits),
    histories: add_to(known?.histories, more.histories),
    direct_cost: add_to(known?.direct_cost, more.direct_cost),
    erased_cost: add_to(known?.erased_cost, more.erased_cost),
    dead_ends: add_to(known?.dead_ends, more.dead_ends),
    abandoned: add_to(known?.abandoned, more.abandoned),
    side_trips: add_to(known?.side_trips, more.side_trips),
    side_trip_cost: add_to(known?.side_trip_cost, more.side_trip_cost),
  }
}

internal fn add_to_link(known: LinkFigures<Int>?, more: LinkFigures<i128>) -> LinkFigures<Int> {
  LinkFigures {
    followed: add_to(known?.followed, more.followed),
    wrong_turns: add_to(known?.wrong_turns, more.wrong_turns),
    wrong_turn_cost: add_to(known?.wrong_turn_cost, more.wrong_turn_cost),
  }
}

// Returns a figure's new value, or fails if that doesn't fit. A figure that's new starts at 0.
internal fn add_to(known: Int?, more: i128) -> Int {
  sum = more.checked_add(known else 0) else fail CostOverflow {}
  Int.of(sum) else fail CostOverflow {}
}
