// Sums up many histories, by place and by link.
part place_and_link, saving, tables, summary_rules, proofs/summary

import bytes { Bytes }
import json { Json }
import ./detours { Direction, never_essential, unit_cost }
import ./figures {
  LinkFigures, PlaceFigures, add_to, add_to_link, add_to_place, has_no_negative_link_count,
  has_no_negative_place_count, widen_link, widen_place,
}
import ./tally { Tally, are_between, tally_history }
import ./trail { CostOverflow }

// A place can't be renamed to a key that another place has.
pub data KeyInUse {}

KeyInUse is Shown {
  fn text(self) -> Text { "the summary already has another place with the new key" }
}

pub type Summary<K: Key + Copy + Owned> {
  pub readonly histories: Int = 0,
  pub readonly total_cost: Int = 0,
  pub readonly direct_cost: Int = 0,

  // A Map keeps its keys in the order they were met, which is what settles ties.
  by_place: Map<K, PlaceFigures<Int>> = Map(),
  by_link: Map<(K, K), LinkFigures<Int>> = Map(),
}
  // No cost is lost or counted twice, whether it's found by visit or by side trip.
  claim @by_place.values().sum(place => place.direct_cost) == @direct_cost
  claim @by_place.values().sum(place => place.erased_cost) == @total_cost - @direct_cost
  claim @by_place.values().sum(place => place.side_trip_cost) == @total_cost - @direct_cost

  // So a key that no place has is free for a rename, among the links too.
  claim are_between(@by_link.keys(), @by_place.keys())

  // A reader refuses what breaks these, so every summary has to keep them to be read back.
  claim @histories >= 0
  claim every _, place in @by_place { has_no_negative_place_count(widen_place(place)) }
  claim every keys, link in @by_link {
    keys.0 != keys.1 and has_no_negative_link_count(widen_link(link))
  }

// Returns a summary of no histories.
pub fn Summary.new() -> Summary<K> { Summary {} }

// Erases one history's loops, as erase_loops would, and adds it to the summary. If it fails, the
// summary is as it was.
pub fn Summary.add<K, T>(
  edit self,
  visits: [T],
  key: fn(T) -> K,
  cost: fn(T) -> Int = unit_cost,
  is_essential: fn(T) -> Bool = never_essential,
  direction: Direction = :forward,
) fails CostOverflow {
  claim if fails { identical(self, old self) }
  claim if succeeds {
    @histories == old @histories + 1 and @total_cost == old @total_cost + visits.sum(cost)
  }

  // What a history adds doesn't depend on the summary, and it's added if there's room for it.
  claim if succeeds {
    @is_sum_of(old self, tally_history(visits, key, cost, is_essential, direction))
  }

  claim if tally_history(visits, key, cost, is_essential, direction) returns more {
    succeeds == (old self).has_room_for(more)
  }

  @include(tally_history(visits, key, cost, is_essential, direction))
}

// Adds another summary's histories after this one's. If it fails, the summary is as it was.
pub fn Summary.merge(edit self, other: Summary<K>) fails CostOverflow {
  claim if fails { identical(self, old self) }
  claim if succeeds { @is_merge_of(old self, other) }
  claim succeeds == (old self).has_room_to_merge(other)

  @include(other.tally())
}

fn Summary.tally(self) -> Tally<K> {
  claim result.is_balanced()
    and result.has_no_stray_link()
    and result.has_no_negative_count()
    and @has_figures_of(result)

  Tally {
    histories: @histories,
    total_cost: @total_cost,
    direct_cost: @direct_cost,
    places: map_values(@by_place, widen_place),
    links: map_values(@by_link, widen_link),
  }
}

// This is the only way that a figure changes, so adding and merging follow the same rules.
fn Summary.include(edit self, more: Tally<K>) fails CostOverflow {
  proved require more.is_balanced() and more.has_no_stray_link() and more.has_no_negative_count()

  claim if fails { identical(self, old self) }
  claim if succeeds { @is_sum_of(old self, more) }
  claim succeeds == (old self).has_room_for(more)

  histories = add_to(@histories, more.histories)
  total_cost = add_to(@total_cost, more.total_cost)
  direct_cost = add_to(@direct_cost, more.direct_cost)
  places = more.places.map((key, figures) => (key, add_to_place(@by_place.get(key), figures)))
  links = more.links.map((keys, figures) => (keys, add_to_link(@by_link.get(keys), figures)))

  prove identical(places.map(entry => entry.0), more.places.keys())
  prove identical(links.map(entry => entry.0), more.links.keys())

  // A failure doesn't undo edits, so nothing is changed until every figure is known to fit.
  @histories = histories
  @total_cost = total_cost
  @direct_cost = direct_cost
  put_all(edit @by_place, places)
  put_all(edit @by_link, links)

  prove are_place_sums(@by_place, old @by_place, more.places)
  prove are_link_sums(@by_link, old @by_link, more.links)
  proof costs_add(@by_place, old @by_place, more.places)
}

// Gives a place a new key, in its links too. They keep their figures and their positions. Nothing
// happens if old_key was never met. It fails if another place has new_key, and then the summary is
// as it was.
pub fn Summary.rename(edit self, old_key: read K, new_key: read K) fails KeyInUse {
  spec is_change = old_key != new_key and (old self).place(old_key) is not none
  claim fails == (is_change and (old self).place(new_key) is not none)
  claim if fails or not is_change { identical(self, old self) }
  claim if succeeds { @is_rename_of(old self, old_key, new_key) }

  // What the caller then finds under each key.
  claim if succeeds and is_change { @has_moved(old self, old_key, new_key) }

  if old_key == new_key or not @by_place.has(old_key) { return }

  // Replacing the other place would lose its costs. Adding the two up would count a history that
  // visited both twice, and turn a link between them into one from a place to itself.
  if @by_place.has(new_key) { fail KeyInUse {} }

  @by_place = map_keys(@by_place, key => renamed(key, old_key, new_key))
  @by_link = map_keys(
    @by_link,
    ((from, to)) => (renamed(from, old_key, new_key), renamed(to, old_key, new_key)),
  )
}

fn renamed<K: Key + Copy>(key: K, old_key: K, new_key: K) -> K {
  if key == old_key { new_key } else { key }
}

// Returns a place's figures, or none if no history visited it.
pub fn Summary.place(self, key: read K) -> Place<K>? { place_of(key, try @by_place.get(key)) }

// Returns every place, with the highest erased cost first. Ties go to the one that was met first.
pub fn Summary.places(self) -> List<Place<K>> {
  claim result.sum(place => place.direct_cost + place.erased_cost) == @total_cost
  claim result.sum(place => place.direct_cost) == @direct_cost
  claim @direct_cost + result.sum(place => place.side_trip_cost) == @total_cost

  // Each place is listed once, as it's looked up, and in order.
  claim result.size == @by_place.size and every listed in result { @place(listed.key) == listed }
  claim every j, later in result {
    every i in 0..j {
      ranks_above(
        result[i].erased_cost,
        @by_place.position(result[i].key),
        later.erased_cost,
        @by_place.position(later.key),
      )
    }
  }

  var places = @by_place.map((key, figures) => place_of(key, figures))
  places.sort_with((a, b) => a.erased_cost > b.erased_cost)
  places
}

// Returns a link's figures, or none if no history followed it.
pub fn Summary.link(self, from: read K, to: read K) -> Link<K>? {
  link_of(from, to, try @by_link.get((from, to)))
}

// Returns every link, with the highest cost of wrong turns first. Ties go to the one that was met
// first.
pub fn Summary.links(self) -> List<Link<K>> {
  claim result.size == @by_link.size
    and every listed in result { @link(listed.from, listed.to) == listed }
  claim every j, later in result {
    every i in 0..j {
      ranks_above(
        result[i].wrong_turn_cost,
        @by_link.position((result[i].from, result[i].to)),
        later.wrong_turn_cost,
        @by_link.position((later.from, later.to)),
      )
    }
  }

  var links = @by_link.map(((from, to), figures) => link_of(from, to, figures))
  links.sort_with((a, b) => a.wrong_turn_cost > b.wrong_turn_cost)
  links
}
