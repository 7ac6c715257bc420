// Sums up as many histories, and as deep a one, as a summary is meant for.
import detours { Direction, Summary }
import random
import unix { Process }
import ./helpers/timing { timed }
import /tests/comparing { Format, have_same_answers }

const histories = 200_000
const places = 50_000

// Each part takes a few seconds, so this only stops a method that isn't linear.
const time_limit = 60s

fn check_totals<K: Key + Copy + Owned>(summary: Summary<K>, visits: Int) {
  listed = summary.places()
  if summary.total_cost != visits
      or listed.sum(place => place.visits) != visits
      or listed.sum(place => place.direct_cost + place.erased_cost) != visits
      or summary.direct_cost + listed.sum(place => place.side_trip_cost) != visits {
    panic("the costs don't add up")
  }
}

// Ten visits, of which about a quarter go back to an earlier page.
fn browse(edit rng: random.Rng, among: Size) -> List<Text> {
  var urls = List<Text>()
  for done in 0..10 {
    goes_back = done > 0 and rng.below(4) == 0
    urls.push(if goes_back { urls[rng.below(done)] } else { "/help/{rng.below(among)}" })
  }

  urls
}

fn peak_memory() -> Int {
  :ok(_, _, peak) = Process.resource_usage() else panic("the peak memory can't be read")
  peak
}

// This has to run first, since it reads the process's peak memory.
fn check_memory_is_flat() {
  var rng = random.new(1), summary = Summary<Text>()
  for _ in 0..10_000 { summary.add(browse(edit rng, 30), url => url) }
  before = peak_memory()
  for _ in 0..histories { summary.add(browse(edit rng, 30), url => url) }
  growth = peak_memory() - before
  if growth > 4 * histories {
    panic("more histories of the same places took {growth} bytes")
  }
}

fn check_many_histories() {
  var rng = random.new(2), whole = Summary<Text>(), merged = Summary<Text>()
  for _ in 0..histories / 100 {
    var day = Summary<Text>()
    for _ in 0..100 {
      urls = browse(edit rng, places)
      whole.add(urls, url => url)
      day.add(urls, url => url)
    }

    merged.merge(day)
  }

  check_totals(whole, 10 * histories)
  if whole.histories != histories or whole.places().size != places { panic("some were lost") }
  if not have_same_answers(whole, merged) { panic("merging gave different answers") }
}

// Nearly every move is a link of its own, so there are almost two million.
fn check_saving() {
  var rng = random.new(3), summary = Summary<Text>()
  for _ in 0..histories {
    summary.add(List.filled_by(10, _ => "/help/{rng.below(places)}"), url => url)
  }

  for format in Format.all {
    timed("saving and reading {format}", time_limit, () => {
      if not have_same_answers(summary, format.read_back(summary)) {
        panic("what was read back gave different answers")
      }
    })
  }
}

// The place is at one end of every link, so each of them has to be renamed.
fn check_rename() {
  spokes = 500_000
  walk = List.filled_by(2 * spokes + 1, i => if i % 2 == 0 { 0 } else { i })
  var summary = Summary<Int>(), expected = Summary<Int>()
  summary.add(walk, place => place)
  summary.rename(0, -1)
  expected.add(walk, place => if place == 0 { -1 } else { place })
  if not have_same_answers(expected, summary) { panic("the rename changed more than the key") }
}

// The visitor goes out through half a million places, and comes back the same way.
fn check_deep_history(direction: Direction) {
  half = 500_000
  walk = List.filled_by(2 * half + 1, i => min(i, 2 * half - i))
  var summary = Summary<Int>()
  summary.add(walk, place => place, direction: direction)
  check_totals(summary, walk.size)
  if summary.place(half)?.abandoned != 1 { panic("the dead end was missed") }

  links = summary.links()
  if links.size != 2 * half { panic("there are {links.size} links") }
  for from, link in links[..half] {
    wrong_turn_cost = 2 * (half - from)
    expected = detours.Link { from, to: from + 1, followed: 1, wrong_turns: 1, wrong_turn_cost }
    if link != expected { panic("wrong link, {link}") }
  }
}

fn main() {
  timed("many histories of a few places", time_limit, check_memory_is_flat)
  timed("many histories of many places", time_limit, check_many_histories)
  check_saving()
  timed("renaming a place with a million links", time_limit, check_rename)
  for direction in Direction.all {
    timed("one deep history, {direction}", time_limit, () => check_deep_history(direction))
  }
}
