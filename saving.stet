// How a summary is saved and read back, in any format that its keys have.
//
// An importer's `stet accept` records the code in this file, with every type and function that it
// reaches. If one of those is edited, renamed or moved to another module, the importer has to
// accept it again, and may not compile until then. Only their comments, their claims and which part
// they're in are free to change. test/restart.sh tries a program that has such a record.
part of summary

// What's written in a summary's place. The places and links are in the order they were met, and not
// as they're listed, since that's what settles later ties. Users' files hold these fields, and
// Place's and Link's, by name. None has a default, so data that lacks one is refused.
pub data SavedSummary<K> {
  histories: Int,
  total_cost: Int,
  direct_cost: Int,
  places: List<Place<K>>,
  links: List<Link<K>>,
}

pub SavedSummary<K: Json> is Json { carries = K.unlined }
pub SavedSummary<K: Bytes<For>> is Bytes

// Without a stand-in, a reader would test Summary's claims as they're written, and search all the
// places for each link.
pub Summary<K: Key + Copy + Owned> is StandIn {
  rejection = "must have costs that add up, no negative count, no repeats and no stray link"

  fn stand_in(self) -> SavedSummary<K> {
    claim result.is_sound() and result.holds(self)

    SavedSummary {
      histories: @histories,
      total_cost: @total_cost,
      direct_cost: @direct_cost,
      places: @by_place.map((key, figures) => place_of(key, figures)),
      links: @by_link.map(((from, to), figures) => link_of(from, to, figures)),
    }
  }

  fn from_stand_in(take saved: SavedSummary<K>) -> Summary<K>? {
    claim (result is not none) == (old saved).is_sound()
    claim if result is some(summary) { (old saved).holds(summary) }

    if not saved.has_no_negative_count() or not saved.costs_add_up() { return none }

    by_place = try table_of(saved.places, place => place.key, figures_of_place)
    by_link = try table_of(saved.links, link => (link.from, link.to), figures_of_link)
    for link in saved.links {
      if link.from == link.to or not by_place.has(link.from) or not by_place.has(link.to) {
        return none
      }
    }

    Summary {
      histories: saved.histories,
      total_cost: saved.total_cost,
      direct_cost: saved.direct_cost,
      by_place,
      by_link,
    }
  }
}

fn SavedSummary.has_no_negative_count(self) -> Bool {
  @histories >= 0
    and @places.all(
      place => place.visits >= 0
        and place.histories >= 0
        and place.dead_ends >= 0
        and place.abandoned >= 0
        and place.side_trips >= 0
    )
    and @links.all(link => link.followed >= 0 and link.wrong_turns >= 0)
}

// Costs may be negative, so only the whole of a sum has to fit in an Int.
fn SavedSummary.costs_add_up(self) -> Bool {
  lost = i128(@total_cost) - @direct_cost
  @places.sum(place => i128(place.direct_cost)) == @direct_cost
    and @places.sum(place => i128(place.erased_cost)) == lost
    and @places.sum(place => i128(place.side_trip_cost)) == lost
}
