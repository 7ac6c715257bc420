// Compares a summary with a slow model, which keeps every history, and works each figure out from
// all of them as README.md defines it. model.tests checks the single trails that it starts from.
import detours { CostOverflow, Direction, KeyInUse, Summary }
import random
import ./comparing { Format }

data Page { place: Int, cost: Int, is_essential: Bool = false }
data History { pages: List<Page>, direction: Direction }

// The totals, and each place's and link's keys and figures, in the order they're listed.
data Row { keys: List<Int>, figures: List<i128> }
data Answers { totals: List<i128>, places: List<Row>, links: List<Row> }

// A history with its trail, whose items are positions in the history.
data Walked { pages: List<Page>, trail: detours.Trail<Int> }

fn with_trail(history: History) -> Walked {
  pages = history.pages
  trail = detours.erase_loops(
    List.filled_by(pages.size, i => i),
    i => pages[i].place,
    i => pages[i].cost,
    i => pages[i].is_essential,
    history.direction,
  )

  Walked { pages, trail }
}

fn Walked.cost_of(self, positions: [Int]) -> i128 { positions.sum(i => i128(@pages[i].cost)) }

fn Walked.place_figures(self, place: Int) -> List<i128> {
  visits = List.filled_by(@pages.size, i => i).filter(i => @pages[i].place == place)
  direct = @trail.direct().filter(i => visits.has(i))
  dead_ends = @trail.dead_ends().filter(i => visits.has(i))
  trips = @trail.side_trips().filter(trip => visits.has(trip.left_at))
  [
    visits.size,
    if visits.is_empty() { 0 } else { 1 },
    @cost_of(direct),
    @cost_of(visits) - @cost_of(direct),
    dead_ends.size,
    if not dead_ends.is_empty() and direct.is_empty() { 1 } else { 0 },
    trips.size,
    trips.sum(trip => i128(trip.own_cost)),
  ]
}

// The move from each visit to the next, even if that's a reload.
fn Walked.moves(self) -> List<(Int, Int)> {
  List.filled_by(max(@pages.size - 1, 0), i => (@pages[i].place, @pages[i + 1].place))
}

fn Walked.link_figures(self, link: (Int, Int)) -> List<i128> {
  moves = @moves()
  turns = @trail.side_trips().filter(trip => moves[trip.left_at] == link)
  [moves.count(move => move == link), turns.size, turns.sum(trip => i128(trip.cost))]
}

fn column_sums(rows: [List<i128>], width: Size) -> List<i128> {
  List.filled_by(width, column => rows.sum(row => row[column]))
}

fn highest_first(take rows: List<Row>, column: Size) -> List<Row> {
  var listed = List<Row>()
  while rows.map(row => row.figures[column]).max() is some(highest) {
    listed.append(rows.filter(row => row.figures[column] == highest))
    rows.retain(row => row.figures[column] != highest)
  }

  listed
}

// Returns none if a history fails alone, or a figure doesn't fit.
fn model(histories: [History]) -> Answers? {
  all = histories.map(with_trail) catch _ { return none }
  var places = List<Int>(), links = List<(Int, Int)>()
  for one in all {
    for page in one.pages { places.push_unique(page.place) }
    for move in one.moves().filter(((from, to)) => from != to) { links.push_unique(move) }
  }

  totals = column_sums(all.map(one => [1, one.trail.total_cost, one.trail.direct_cost]), 3)
  place_rows = places.map(place => Row {
    keys: [place],
    figures: column_sums(all.map(one => one.place_figures(place)), 8),
  })

  link_rows = links.map(link => Row {
    keys: [link.0, link.1],
    figures: column_sums(all.map(one => one.link_figures(link)), 3),
  })

  figures = totals + (place_rows + link_rows).flat_map(row => row.figures)
  if figures.any(figure => Int.of(figure) is none) { return none }
  Answers { totals, places: highest_first(place_rows, 3), links: highest_first(link_rows, 2) }
}

fn answers(summary: Summary<Int>) -> Answers {
  Answers {
    totals: [summary.histories, summary.total_cost, summary.direct_cost],
    places: summary.places().map(place => Row {
      keys: [place.key],
      figures: [
        place.visits,
        place.histories,
        place.direct_cost,
        place.erased_cost,
        place.dead_ends,
        place.abandoned,
        place.side_trips,
        place.side_trip_cost,
      ],
    }),
    links: summary.links().map(link => Row {
      keys: [link.from, link.to],
      figures: [link.followed, link.wrong_turns, link.wrong_turn_cost],
    }),
  }
}

// A summary, and the histories that it has accepted.
data Tracked {
  summary: Summary<Int> = Summary(),
  histories: List<History> = [],
  overflows: Int = 0,  // The adds and merges that were refused.
  refused_renames: Int = 0,
  renames: Int = 0,          // Those that changed a key.
  saved_as: Format? = none,  // If it's set, each change ends with saving and reading back.
}

// Saving and reading back is nothing at all to the model, which keeps its histories.
fn Tracked.restart(edit self) {
  if @saved_as is some(format) { @summary = format.read_back(@summary) }
}

// Makes a change that stands for these histories, and checks that it's refused just when the model
// is, and that the summary then answers as the model does.
fn Tracked.check(edit self, more: [History], change: fn(edit Summary<Int>) fails CostOverflow) {
  fits = model(@histories + more) is not none
  var is_accepted = true
  change(edit @summary) catch _ { is_accepted = false }
  expect is_accepted == fits
  if is_accepted { @histories.extend(more) } else { @overflows += 1 }
  @restart()
  expect answers(@summary) == model(@histories)
}

fn Tracked.add(edit self, history: History) {
  @check(
    [history],
    (edit summary) => summary.add(
      history.pages,
      page => page.place,
      page => page.cost,
      page => page.is_essential,
      history.direction,
    ),
  )
}

fn Tracked.merge(edit self, other: Tracked) {
  @check(other.histories, (edit summary) => summary.merge(other.summary))
}

// A renamed place is as if the histories so far had used its new key. No later one is affected.
fn Tracked.rename(edit self, old_key: Int, new_key: Int) {
  met = @histories.flat_map(history => history.pages.map(page => page.place))
  if old_key != new_key and met.has(old_key) and met.has(new_key) {
    expect @summary.rename(old_key, new_key) fails KeyInUse {}
    @refused_renames += 1
  } else {
    @summary.rename(old_key, new_key)
    if old_key != new_key and met.has(old_key) { @renames += 1 }
    for edit history in @histories {
      for edit page in history.pages {
        if page.place == old_key { page.place = new_key }
      }
    }
  }

  @restart()
  expect answers(@summary) == model(@histories)
}

fn check_lookups(summary: Summary<Int>, places: Size) {
  listed = summary.links()
  for from in 0..places {
    expect summary.place(from) == summary.places().filter(place => place.key == from).first()
    for to in 0..places {
      expect summary.link(from, to)
        == listed.filter(link => (link.from, link.to) == (from, to)).first()
    }
  }
}

// Adds some days' histories to a week. A day is added directly, or summed up and then merged in.
// `renames` says how many are tried on the day, and on the week, before each merge.
fn check_week(
  seed: u32,
  places: Size,
  longest: Size,
  costs: [Int],
  renames: Size = 0,
  saved_as: Format? = none,
) -> Tracked {
  var rng = random.new(seed), week = Tracked { saved_as }
  for _ in 0..6 {
    var day = Tracked { saved_as }
    is_merged = rng.below(2) == 0
    for _ in 0..rng.below(4) {
      pages = List.filled_by(rng.below(longest + 1), _ => Page {
        place: rng.below(places),
        cost: costs[rng.below(costs.size)],
        is_essential: rng.below(8) == 0,
      })

      history = History { pages, direction: Direction.all[rng.below(2)] }
      if is_merged { day.add(history) } else { week.add(history) }
    }

    // No history visits the highest key, so only a rename can take it.
    for _ in 0..renames {
      day.rename(rng.below(places + 1), rng.below(places + 1))
      week.rename(rng.below(places + 1), rng.below(places + 1))
    }

    week.merge(day)
  }

  check_lookups(week.summary, places + 1)
  week
}

test "histories among a few places, with many ties, agree with the model" (seed: u32) {
  expect check_week(seed, places: 4, longest: 9, costs: [-1, 0, 0, 1, 2]).overflows == 0
}

test "longer histories among more places agree with the model" (seed: u32) {
  // std sorts over 20 items another way.
  expect check_week(seed, places: 24, longest: 16, costs: [0, 0, 1, 10, 100]).overflows == 0
}

test "with extreme costs, just what the model refuses is refused, and leaves no trace" {
  costs = [Int.min_value(), -Int.max_value(), -1, 0, 0, 0, 0, 1, Int.max_value(), Int.max_value()]
  weeks = List.filled_by(300, seed => check_week(u32(seed), places: 3, longest: 6, costs: costs))
  expect weeks.sum(week => week.overflows) > 300
  expect weeks.sum(week => week.histories.size) > 300
}

// A run that seldom renamed, or was seldom refused in either way, would show little.
fn check_variety(weeks: [Tracked], costs: [Int]) {
  expect weeks.sum(week => week.renames) > 100
  expect weeks.sum(week => week.refused_renames) > 30

  overflows = weeks.sum(week => week.overflows)
  expect if costs.has(Int.max_value()) { overflows > 30 } else { overflows == 0 }
}

test "renames between adding and merging agree with the model" {
  (places, costs) = each<(Size, List<Int>)>(
    (4, [-1, 0, 0, 1, 2]),
    (24, [0, 0, 1, 10, 100]),
    (4, [Int.min_value(), -1, 0, 0, 0, 0, 1, Int.max_value()]),
  )

  weeks = List.filled_by(100, seed => check_week(u32(seed), places, 6, costs, renames: 2))
  check_variety(weeks, costs)
}

test "a summary that's saved and read back after every change agrees with the model" {
  format = each(Format.all)
  (places, costs) = each<(Size, List<Int>)>(
    (4, [-1, 0, 0, 1]),
    (24, [0, 0, 1, 10, 100]),
    (4, [Int.min_value(), -Int.max_value(), -1, 0, 0, 0, 0, 1, Int.max_value(), Int.max_value()]),
  )

  weeks = List.filled_by(100, seed => check_week(u32(seed), places, 6, costs, 2, format))
  expect weeks.sum(week => week.histories.size) > 300
  check_variety(weeks, costs)
}

test "every history of up to five visits among three places agrees with the model" {
  direction = each(Direction.all)
  size = each(0..=5)
  for places in 0..3.pow(size) {
    for essentials in 0..2.pow(size) {
      // No two sets of visits cost the same.
      pages = List.filled_by(size, i => Page {
        place: places / 3.pow(i) % 3,
        cost: 2.pow(i),
        is_essential: essentials / 2.pow(i) % 2 == 1,
      })

      var tracked = Tracked {}
      tracked.add(History { pages, direction })
    }
  }
}
