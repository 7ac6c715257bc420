// The figures that a summary keeps, and how they're added up.
//
// A summary keeps Ints, and what's added to it comes as i128s. That's because costs may be
// negative, so a history's cost at one place may only fit in an Int once it's added to the rest.
import ./trail { CostOverflow }

// A place's figures, without its key. Place (place_and_link.stet) says what each one is.
internal data PlaceFigures<N> {
  visits: N,
  histories: N,
  direct_cost: N,
  erased_cost: N,
  dead_ends: N,
  abandoned: N,
  side_trips: N,
  side_trip_cost: N,
}

// A link's figures, without its keys. Link says what each one is.
internal data LinkFigures<N> { followed: N, wrong_turns: N, wrong_turn_cost: N }

// A cost may be negative, so these two leave the costs out.
internal spec fn has_no_negative_place_count(place: PlaceFigures<i128>) -> Bool {
  place.visits >= 0
    and place.histories >= 0
    and place.dead_ends >= 0
    and place.abandoned >= 0
    and place.side_trips >= 0
}

internal spec fn has_no_negative_link_count(link: LinkFigures<i128>) -> Bool {
  link.followed >= 0 and link.wrong_turns >= 0
}

internal fn widen_place(figures: PlaceFigures<Int>) -> PlaceFigures<i128> {
  combine_place(none, figures, widen)
}

internal fn widen_link(figures: LinkFigures<Int>) -> LinkFigures<i128> {
  combine_link(none, figures, widen)
}

internal fn add_to_place(known: PlaceFigures<Int>?, more: PlaceFigures<i128>) -> PlaceFigures<Int> {
  combine_place(known, more, add_to)
}

internal fn add_to_link(known: LinkFigures<Int>?, more: LinkFigures<i128>) -> LinkFigures<Int> {
  combine_link(known, more, add_to)
}

// Makes each figure from the two that have its name, by one rule for them all.
fn combine_place<N, M, E>(
  known: PlaceFigures<Int>?,
  more: PlaceFigures<N>,
  rule: fn(Int?, N) -> M fails E,
) -> PlaceFigures<M> fails E {
  PlaceFigures {
    visits: rule(known?.visits, more.visits),
    histories: rule(known?.histories, more.histories),
    direct_cost: rule(known?.direct_cost, more.direct_cost),
    erased_cost: rule(known?.erased_cost, more.erased_cost),
    dead_ends: rule(known?.dead_ends, more.dead_ends),
    abandoned: rule(known?.abandoned, more.abandoned),
    side_trips: rule(known?.side_trips, more.side_trips),
    side_trip_cost: rule(known?.side_trip_cost, more.side_trip_cost),
  }
}

fn combine_link<N, M, E>(
  known: LinkFigures<Int>?,
  more: LinkFigures<N>,
  rule: fn(Int?, N) -> M fails E,
) -> LinkFigures<M> fails E {
  LinkFigures {
    followed: rule(known?.followed, more.followed),
    wrong_turns: rule(known?.wrong_turns, more.wrong_turns),
    wrong_turn_cost: rule(known?.wrong_turn_cost, more.wrong_turn_cost),
  }
}

// The rule that only copies. Widening has no earlier figure to add to.
fn widen(_known: Int?, figure: Int) -> i128 { figure }

// Returns a figure's new value, or fails if that doesn't fit. A figure that's new starts at 0.
internal fn add_to(known: Int?, more: i128) -> Int {
  sum = more.checked_add(known else 0) else fail CostOverflow {}
  Int.of(sum) else fail CostOverflow {}
}
