// A short way to write a test's histories, and the figures that it expects of a summary.
import detours { Direction, Link, Place, Summary }

pub const least = Int.min_value()
pub const most = Int.max_value()

// A history is written as words, such as "a b:10 c*". A word's first letter is its place, a number
// after a colon is its cost, and a * marks it as essential.
pub fn add(edit summary: Summary<Text>, history: Str, direction: Direction = :forward) {
  summary.add(
    history.words().list(),
    key: word => word[..1],
    cost: word => (word.cut(':').1 else "1").to_int() else panic("a cost has to be an Int"),
    is_essential: word => word.has('*'),
    direction: direction,
  )
}

pub fn summary_of(histories: [Str], direction: Direction = :forward) -> Summary<Text> {
  var summary = Summary<Text>()
  for history in histories { add(edit summary, history, direction) }
  summary
}

pub fn totals<K: Key + Copy + Owned>(summary: Summary<K>) -> (Int, Int, Int) {
  (summary.histories, summary.total_cost, summary.direct_cost)
}

fn place_line<K: Shown>(place: Place<K>) -> Text {
  figures = (
    place.visits,
    place.histories,
    place.direct_cost,
    place.erased_cost,
    place.dead_ends,
    place.abandoned,
    place.side_trips,
    place.side_trip_cost,
  )

  "{place.key} {figures}"
}

pub fn places<K: Key + Copy + Owned + Shown>(summary: Summary<K>) -> List<Text> {
  summary.places().map(place_line)
}

fn link_line<K: Shown>(link: Link<K>) -> Text {
  "{link.from}>{link.to} {(link.followed, link.wrong_turns, link.wrong_turn_cost)}"
}

pub fn links<K: Key + Copy + Owned + Shown>(summary: Summary<K>) -> List<Text> {
  summary.links().map(link_line)
}
