// What it means to add to a summary, to merge two, to rename a place, or to save one. These
// definitions are only for claims, and share no code with the changes themselves.
part of summary

// A place's or a link's figures as exact numbers. They're all 0 if it was never met.
spec data PlaceSum {
  visits: Int,
  histories: Int,
  direct_cost: Int,
  erased_cost: Int,
  dead_ends: Int,
  abandoned: Int,
  side_trips: Int,
  side_trip_cost: Int,
}

spec data LinkSum { followed: Int, wrong_turns: Int, wrong_turn_cost: Int }

spec fn place_sum(known: PlaceFigures<Int>?, more: PlaceFigures<i128>?) -> PlaceSum {
  PlaceSum {
    visits: (known?.visits else 0) + (more?.visits else 0),
    histories: (known?.histories else 0) + (more?.histories else 0),
    direct_cost: (known?.direct_cost else 0) + (more?.direct_cost else 0),
    erased_cost: (known?.erased_cost else 0) + (more?.erased_cost else 0),
    dead_ends: (known?.dead_ends else 0) + (more?.dead_ends else 0),
    abandoned: (known?.abandoned else 0) + (more?.abandoned else 0),
    side_trips: (known?.side_trips else 0) + (more?.side_trips else 0),
    side_trip_cost: (known?.side_trip_cost else 0) + (more?.side_trip_cost else 0),
  }
}

spec fn link_sum(known: LinkFigures<Int>?, more: LinkFigures<i128>?) -> LinkSum {
  LinkSum {
    followed: (known?.followed else 0) + (more?.followed else 0),
    wrong_turns: (known?.wrong_turns else 0) + (more?.wrong_turns else 0),
    wrong_turn_cost: (known?.wrong_turn_cost else 0) + (more?.wrong_turn_cost else 0),
  }
}

spec fn PlaceSum.plus(self, other: PlaceSum) -> PlaceSum {
  PlaceSum {
    visits: @visits + other.visits,
    histories: @histories + other.histories,
    direct_cost: @direct_cost + other.direct_cost,
    erased_cost: @erased_cost + other.erased_cost,
    dead_ends: @dead_ends + other.dead_ends,
    abandoned: @abandoned + other.abandoned,
    side_trips: @side_trips + other.side_trips,
    side_trip_cost: @side_trip_cost + other.side_trip_cost,
  }
}

spec fn LinkSum.plus(self, other: LinkSum) -> LinkSum {
  LinkSum {
    followed: @followed + other.followed,
    wrong_turns: @wrong_turns + other.wrong_turns,
    wrong_turn_cost: @wrong_turn_cost + other.wrong_turn_cost,
  }
}

spec fn Summary.at_place(self, key: K) -> PlaceSum { place_sum(@by_place.get(key), none) }
spec fn Summary.at_link(self, keys: (K, K)) -> LinkSum { link_sum(@by_link.get(keys), none) }

// Whether each figure is the sum of the two summaries', and the later one's new keys come last.
internal spec fn Summary.is_merge_of(self, earlier: Summary<K>, later: Summary<K>) -> Bool {
  @histories == earlier.histories + later.histories
    and @total_cost == earlier.total_cost + later.total_cost
    and @direct_cost == earlier.direct_cost + later.direct_cost
    and identical(@by_place.keys(), joined(earlier.by_place.keys(), later.by_place.keys()))
    and identical(@by_link.keys(), joined(earlier.by_link.keys(), later.by_link.keys()))
    and (every key: K {
      @at_place(key) == earlier.at_place(key).plus(later.at_place(key))
    })
    and every keys: (K, K) {
      @at_link(keys) == earlier.at_link(keys).plus(later.at_link(keys))
    }
}

spec fn Summary.has_room_to_merge(self, later: Summary<K>) -> Bool {
  fits(@histories + later.histories)
    and fits(@total_cost + later.total_cost)
    and fits(@direct_cost + later.direct_cost)
    and (every key: K { @at_place(key).plus(later.at_place(key)).fits() })
    and every keys: (K, K) { @at_link(keys).plus(later.at_link(keys)).fits() }
}

spec fn Summary.has_figures_of(self, tally: Tally<K>) -> Bool {
  @histories == tally.histories
    and @total_cost == tally.total_cost
    and @direct_cost == tally.direct_cost
    and identical(@by_place.keys(), tally.places.keys())
    and identical(@by_link.keys(), tally.links.keys())
    and (every key: K { @at_place(key) == place_sum(none, tally.places.get(key)) })
    and every keys: (K, K) { @at_link(keys) == link_sum(none, tally.links.get(keys)) }
}

// The first list's keys, and then those that only the second has.
spec fn joined<K: Exact + Equal>(first: [K], second: [K]) -> [K] {
  first + second.filter(key => not first.has(key))
}

// Whether each figure is the earlier summary's plus the tally's, and the tally's new keys are last.
spec fn Summary.is_sum_of(self, earlier: Summary<K>, more: Tally<K>) -> Bool {
  @histories == earlier.histories + more.histories
    and @total_cost == earlier.total_cost + more.total_cost
    and @direct_cost == earlier.direct_cost + more.direct_cost
    and are_place_sums(@by_place, earlier.by_place, more.places)
    and are_link_sums(@by_link, earlier.by_link, more.links)
}

spec fn are_place_sums<K: Key + Copy>(
  sums: Map<K, PlaceFigures<Int>>,
  earlier: Map<K, PlaceFigures<Int>>,
  more: Map<K, PlaceFigures<i128>>,
) -> Bool {
  identical(sums.keys(), joined(earlier.keys(), more.keys())) and every key: K {
    place_sum(sums.get(key), none) == place_sum(earlier.get(key), more.get(key))
  }
}

spec fn are_link_sums<K: Key + Copy>(
  sums: Map<K, LinkFigures<Int>>,
  earlier: Map<K, LinkFigures<Int>>,
  more: Map<K, LinkFigures<i128>>,
) -> Bool {
  identical(sums.keys(), joined(earlier.keys(), more.keys())) and every key: K {
    link_sum(sums.get(key), none) == link_sum(earlier.get(key), more.get(key))
  }
}

spec fn fits(figure: Int) -> Bool { Int.min_value() <= figure <= Int.max_value() }

spec fn PlaceSum.fits(self) -> Bool {
  fits(@visits)
    and fits(@histories)
    and fits(@direct_cost)
    and fits(@erased_cost)
    and fits(@dead_ends)
    and fits(@abandoned)
    and fits(@side_trips)
    and fits(@side_trip_cost)
}

spec fn LinkSum.fits(self) -> Bool {
  fits(@followed) and fits(@wrong_turns) and fits(@wrong_turn_cost)
}

// Whether every figure would fit in an Int once the tally was added.
spec fn Summary.has_room_for(self, more: Tally<K>) -> Bool {
  fits(@histories + more.histories)
    and fits(@total_cost + more.total_cost)
    and fits(@direct_cost + more.direct_cost)
    and (every key, figures in more.places { place_sum(@by_place.get(key), figures).fits() })
    and every keys, figures in more.links { link_sum(@by_link.get(keys), figures).fits() }
}

// Whether the summary has the same totals, and took in the same figures in the same order, with
// new_key wherever old_key was.
spec fn Summary.is_rename_of(self, earlier: Summary<K>, old_key: K, new_key: K) -> Bool {
  @histories == earlier.histories
    and @total_cost == earlier.total_cost
    and @direct_cost == earlier.direct_cost
    and identical(@by_place.values(), earlier.by_place.values())
    and identical(@by_link.values(), earlier.by_link.values())
    and (every i, key in earlier.by_place.keys() {
      becomes(key, @by_place.key_at(i), old_key, new_key)
    })
    and every i, keys in earlier.by_link.keys() {
      becomes(keys.0, @by_link.key_at(i).0, old_key, new_key)
        and becomes(keys.1, @by_link.key_at(i).1, old_key, new_key)
    }
}

spec fn becomes<K: Exact + Equal>(before: K, after: K, old_key: K, new_key: K) -> Bool {
  if before == old_key { after == new_key } else { after == before }
}

// Whether looking up new_key gives the figures that old_key gave, and old_key now gives nothing,
// both for the place and for its links.
spec fn Summary.has_moved(self, earlier: Summary<K>, old_key: K, new_key: K) -> Bool {
  (earlier.place(old_key) is some(was) and @place(new_key) == Place { ..was, key: new_key })
    and @place(old_key) is none
    and every other: K {
      @link(old_key, other) is none
        and @link(other, old_key) is none
        and if other != old_key and other != new_key {
          @link(new_key, other)
              == earlier.link(old_key, other).map(link => Link { ..link, from: new_key })
            and @link(other, new_key)
              == earlier.link(other, old_key).map(link => Link { ..link, to: new_key })
        }
    }
}

// Whether one place or link is listed before another, given their costs and when each was met.
spec fn ranks_above(cost: Int, met: Int?, other_cost: Int, other_met: Int?) -> Bool {
  met is some(first)
    and other_met is some(second)
    and (cost > other_cost or (cost == other_cost and first < second))
}

// Whether a reader should accept this data.
spec fn SavedSummary.is_sound<K: Key + Copy>(self) -> Bool {
  keys = @places.map(place => place.key)
  @histories >= 0
    and (every place in @places {
      place.visits >= 0
        and place.histories >= 0
        and place.dead_ends >= 0
        and place.abandoned >= 0
        and place.side_trips >= 0
    })
    and (every link in @links { link.followed >= 0 and link.wrong_turns >= 0 })
    and (every link in @links {
      link.from != link.to and keys.has(link.from) and keys.has(link.to)
    })
    and are_distinct(keys)
    and are_distinct(@links.map(link => (link.from, link.to)))
    and @places.sum(place => place.direct_cost) == @direct_cost
    and @direct_cost + @places.sum(place => place.erased_cost) == @total_cost
    and @direct_cost + @places.sum(place => place.side_trip_cost) == @total_cost
}

// Whether this data has a summary's totals, and its places and links in the order they were met.
spec fn SavedSummary.holds<K: Key + Copy + Owned>(self, summary: Summary<K>) -> Bool {
  @histories == summary.histories
    and @total_cost == summary.total_cost
    and @direct_cost == summary.direct_cost
    and identical(@places.map(place => place.key), summary.by_place.keys())
    and identical(@links.map(link => (link.from, link.to)), summary.by_link.keys())
    and (every place in @places { summary.place(place.key) == place })
    and every link in @links { summary.link(link.from, link.to) == link }
}
