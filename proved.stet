// This file is only here for its proofs, and the package's users can't import it.
import bytes
import json
import ./detours { Direction, SideTrip, Summary, Trail }
import ./summary { SavedSummary, adding_keeps_merge, merges_are_identical, stand_in_loses_nothing }
import ./tally { tally_history }

pub data Page { place: Int, cost: Int, is_essential: Bool }

// A generic function is proved for the closures that it's given. These let each visit have any
// place and any cost, and be essential or not.
fn page_place(page: Page) -> Int { page.place }
fn page_cost(page: Page) -> Int { page.cost }
fn page_is_essential(page: Page) -> Bool { page.is_essential }

pub fn erase_any(walk: [Page], direction: Direction) -> Trail<Page> {
  detours.erase_loops(walk, page_place, page_cost, page_is_essential, direction)
}

// The proofs also have to hold where visits and keys are text, whose size has a limit.
pub fn erase_urls(urls: [Text], direction: Direction) -> Trail<Text> {
  detours.erase_loops(urls, url => url, direction: direction)
}

// What the claims of erase_loops and side_trips come to, in terms of the caller's own list.
pub fn side_trips_of(walk: [Page], direction: Direction) -> (Int, List<SideTrip>) {
  claim if succeeds {
    every trip in result.1 { trip.erases_a_loop(walk.map(page_place)) }
  }

  claim if succeeds {
    result.0 + result.1.sum(trip => trip.own_cost) == walk.sum(page_cost)
  }

  trail = erase_any(walk, direction)
  (trail.direct_cost, trail.side_trips())
}

// A generic method that nothing calls is only proved for Int. Every other reader of a trail is
// reached from above, so this is here to prove for Page too that dead_ends ends and never panics.
pub fn count_dead_ends(trail: Trail<Page>) -> Int { trail.dead_ends().size }

// Nothing hidden tells two side trips apart, so those from different trails can be compared.
pub proof fn side_trips_are_what_they_say(a: SideTrip, b: SideTrip) {
  claim (a == b)
    == ((a.left_at, a.back_at, a.start, a.end, a.cost, a.own_cost)
      == (b.left_at, b.back_at, b.start, b.end, b.cost, b.own_cost))
}

// A summary's rules are proved for the same two kinds of visit.
pub fn add_any(edit totals: Summary<Int>, walk: [Page], direction: Direction) {
  totals.add(walk, page_place, page_cost, page_is_essential, direction)
}

pub fn add_urls(edit totals: Summary<Text>, urls: [Text], direction: Direction) {
  totals.add(urls, url => url, direction: direction)
}

pub fn rename_any(edit totals: Summary<Int>, old_key: Int, new_key: Int) {
  totals.rename(old_key, new_key)
}

pub fn rename_url(edit totals: Summary<Text>, old_url: Text, new_url: Text) {
  totals.rename(old_url, new_url)
}

// Nothing is lost by saving, so no later call can tell what's read back from the original. A format
// writes and reads a summary as its stand-in, which the prover can't follow, so that's spelled out.
//
// It's said once for each type of key. A generic lemma would have to hold for every key, even one
// that doesn't read back as it was saved, and no inputs would be generated for its tested claims.
pub proof fn numbers_read_back(summary: Summary<Int>) {
  spec saved = summary.stand_in()
  claim json.try_decode<SavedSummary<Int>>(json.encode(saved)) == saved
  claim bytes.try_decode<SavedSummary<Int>>(bytes.encode(saved)) == saved
  claim identical(Summary<Int>.from_stand_in(saved), summary)

  tested claim identical(json.try_decode<Summary<Int>>(json.encode(summary)), summary)
  tested claim identical(bytes.try_decode<Summary<Int>>(bytes.encode(summary)), summary)

  stand_in_loses_nothing(summary)
}

pub proof fn urls_read_back(summary: Summary<Text>) {
  spec saved = summary.stand_in()
  claim json.try_decode<SavedSummary<Text>>(json.encode(saved)) == saved
  claim bytes.try_decode<SavedSummary<Text>>(bytes.encode(saved)) == saved
  claim identical(Summary<Text>.from_stand_in(saved), summary)

  tested claim identical(json.try_decode<Summary<Text>>(json.encode(summary)), summary)
  tested claim identical(bytes.try_decode<Summary<Text>>(bytes.encode(summary)), summary)

  stand_in_loses_nothing(summary)
}

pub data History { walk: List<Page>, direction: Direction }

// If some histories can be added both to a week and to an empty day, then merging that day into the
// week succeeds, and gives just what adding them did, down to the order that settles ties.
pub fn merging_matches_adding(week: Summary<Int>, histories: [History]) -> ProofOnly<Bool> {
  claim if succeeds { result }

  var added = copy week, day = Summary<Int>()
  for history in histories {
    invariant added.is_merge_of(week, day)

    spec old_added = added
    spec old_day = day
    added.add(history.walk, page_place, page_cost, page_is_essential, history.direction)
    day.add(history.walk, page_place, page_cost, page_is_essential, history.direction)
    spec more =
      tally_history(history.walk, page_place, page_cost, page_is_essential, history.direction)
    proof adding_keeps_merge(week, old_day, old_added, more, day, added)
  }

  var merged = copy week
  merged.merge(day) catch _ { return proof_only(false) }
  proof merges_are_identical(merged, added, week, day)
  proof_only(identical(merged, added))
}
