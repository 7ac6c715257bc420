// Compares the package with a slow model, which erases each loop at the moment that it closes.
import detours { Direction, SideTrip, Step, Trail }
import random

type Place = Int
data Page { place: Place, is_essential: Bool, cost: i32 }

// A trail is compared as positions in the original list, with brackets around each side trip.
type Token = open | visit(Int) | dead_end(Int) | close

// A place on the model's trail, with each visit to it and what happened between those.
data Stop { place: Place, visits: List<Int>, between: List<List<Token>>, is_dead_end: Bool = false }

// The stop keeps its essential visits, or else its first. A visit that comes before one that's kept
// joins the loop that it starts, and any other joins the loop that it ends.
fn stop_tokens(walk: [Page], stop: Stop) -> List<Token> {
  last_kept = stop.visits.find_last_where(position => walk[position].is_essential) else 0
  var tokens = List<Token>()
  for i, position in stop.visits {
    var erased = List<Token>()
    if i == last_kept or walk[position].is_essential {
      tokens.push(if stop.is_dead_end { :dead_end(position) } else { :visit(position) })
    } else if i < last_kept {
      erased.push(:visit(position))
    }

    inside = stop.between.get(i) else break
    erased.extend(inside)
    if i >= last_kept { erased.push(:visit(stop.visits[i + 1])) }
    if not erased.is_empty() {
      tokens.push(:open)
      tokens.append(erased)
      tokens.push(:close)
    }
  }

  tokens
}

fn holds_essential(walk: [Page], stop: Stop) -> Bool {
  stop.visits.any(position => walk[position].is_essential)
}

// The last stop of a loop is a dead end, unless the visitor also went somewhere else from it.
fn loop_tokens(walk: [Page], take stops: List<Stop>, direction: Direction) -> List<Token> {
  if edit stops.get(if direction is :forward { stops.size - 1 } else { 0 }) is some(last) {
    last.is_dead_end = last.between.all(inside => inside.is_empty())
  }

  stops.flat_map(stop => stop_tokens(walk, stop))
}

// The walk has already been reversed if the direction is backward.
fn erase_in_order(walk: [Page], direction: Direction) -> List<Token> {
  var stops = List<Stop>()
  for position, page in walk {
    earlier = stops.find_last_where(stop => stop.place == page.place)
    if earlier is some(at) and not stops[at + 1..].any(stop => holds_essential(walk, stop)) {
      inside = loop_tokens(walk, stops.split_off(at + 1), direction)
      stops[at].between.push(inside)
      stops[at].visits.push(position)
    } else {
      stops.push(Stop { place: page.place, visits: [position], between: [] })
    }
  }

  stops.flat_map(stop => stop_tokens(walk, stop))
}

fn model(walk: [Page], direction: Direction) -> List<Token> {
  if direction is :forward { return erase_in_order(walk, direction) }
  erase_in_order(walk.reversed(), direction).reversed().map(token => match token {
    :open => Token.close
    :visit(position) => Token.visit(walk.size - 1 - position)
    :dead_end(position) => Token.dead_end(walk.size - 1 - position)
    :close => Token.open
  })
}

fn tokens_of(found: Trail<Page>, steps: [Step<Page>]) -> List<Token> {
  var tokens = List<Token>()
  for step in steps {
    match step {
      :visit(visit) if visit.is_dead_end => tokens.push(:dead_end(visit.position))
      :visit(visit) => tokens.push(:visit(visit.position))
      :side_trip(trip) => {
        tokens.push(:open)
        tokens.append(tokens_of(found, found.steps_in(trip)))
        tokens.push(:close)
      }
    }
  }

  tokens
}

// Each step with its depth, and after a side trip its own steps.
fn outline_of(found: Trail<Page>, steps: [Step<Page>], depth: Int) -> List<(Int, Step<Page>)> {
  var lines = List<(Int, Step<Page>)>()
  for step in steps {
    lines.push((depth, step))
    if step is :side_trip(trip) {
      lines.append(outline_of(found, found.steps_in(trip), depth + 1))
    }
  }

  lines
}

fn trips_among(steps: [Step<Page>]) -> List<SideTrip> {
  steps.filter_map(step => if step is :side_trip(trip) { trip } else { none })
}

fn pages_among(walk: [Page], steps: [Step<Page>]) -> List<Page> {
  steps.filter_map(step => if step is :visit(visit) { walk[visit.position] } else { none })
}

// The model is compared with steps and steps_in, so the other readers have to agree with those.
fn check_readers(walk: [Page], found: Trail<Page>) {
  lines = outline_of(found, found.steps, 0)
  expect found.outline().map(line => (Int(line.depth), copy line.step)) == lines
  expect found.side_trips() == trips_among(lines.map(line => line.1))
  expect found.detours() == trips_among(found.steps)
  expect found.direct() == pages_among(walk, found.steps)
}

fn check_costs(walk: [Page], found: Trail<Page>) {
  total = walk.sum(page => Int(page.cost))
  expect found.total_cost == total
  expect found.direct_cost == found.direct().sum(page => Int(page.cost))
  expect found.direct_cost + found.detours().sum(trip => trip.cost) == total
  expect found.direct_cost + found.side_trips().sum(trip => trip.own_cost) == total
  for trip in found.side_trips() {
    expect trip.cost == walk[trip.start..trip.end].sum(page => Int(page.cost))
    expect trip.own_cost == pages_among(walk, found.steps_in(trip)).sum(page => Int(page.cost))
  }
}

// A side trip lies between one visit to a place and the next, and erases all that's between them.
fn check_bounds(walk: [Page], trip: SideTrip) {
  place = walk[trip.left_at].place
  expect walk[trip.back_at].place == place
  expect walk[trip.left_at + 1..trip.back_at].all(page => page.place != place)
  expect trip.left_at <= trip.start <= trip.left_at + 1
  expect trip.back_at <= trip.end <= trip.back_at + 1
}

fn check_walk(walk: [Page], direction: Direction) {
  found = detours.erase_loops(
    walk,
    page => page.place,
    cost: page => page.cost,
    is_essential: page => page.is_essential,
    direction: direction,
  )
  expected = model(walk, direction)
  expect tokens_of(found, found.steps) == expected
  expect found.dead_ends() == expected.filter_map(token => if token is :dead_end(position) {
    walk[position]
  } else {
    none
  })

  expect found.restore() == walk
  check_readers(walk, found)
  check_costs(walk, found)
  for trip in found.side_trips() { check_bounds(walk, trip) }
}

test "any walk among four places agrees with the model" (walk: List<Page>, direction: Direction) {
  // With only four, most walks have loops.
  check_walk(walk.map(page => Page { ..page, place: page.place.floor_mod(4) }), direction)
}

// Every walk of this size. Places are interchangeable, so they're numbered as they first appear.
fn all_walks(size: Size) -> List<List<Place>> {
  var walks: List<List<Place>> = [[]]
  for _ in 0..size {
    walks = walks.flat_map(walk => List.filled_by(Set.of(walk).size + 1, place => walk + [place]))
  }

  walks
}

// The bits of essentials say which visits are. No two sets of visits cost the same.
fn pages_at(places: [Place], essentials: Int) -> List<Page> {
  List.filled_by(places.size, i => Page {
    place: places[i],
    is_essential: essentials / 2.pow(i) % 2 == 1,
    cost: i32(2.pow(i)),
  })
}

expect all_walks(3) == [[0, 0, 0], [0, 0, 1], [0, 1, 0], [0, 1, 1], [0, 1, 2]]

test "every walk of up to nine visits agrees with the model" {
  direction = each(Direction.all)
  for places in all_walks(each(0..=9)) { check_walk(pages_at(places, 0), direction) }
}

test "every choice of essential visits among up to seven agrees with the model" {
  direction = each(Direction.all)
  for places in all_walks(each(0..=7)) {
    for essentials in 0..2.pow(places.size) { check_walk(pages_at(places, essentials), direction) }
  }
}

test "of the side trips of all short walks, a trail has just those that it lists" {
  var trails = List<Trail<Page>>()
  for places in [0, 1, 2, 3, 4, 5].flat_map(size => all_walks(size)) {
    for essentials in 0..2.pow(places.size) {
      for direction in Direction.all {
        // Each shape comes with two sets of costs, so that some side trips differ only in those.
        for price in [0, 1] {
          trails.push(
            detours.erase_loops(
              pages_at(places, essentials),
              page => page.place,
              cost: page => price * page.cost,
              is_essential: page => page.is_essential,
              direction: direction,
            )
          )
        }
      }
    }
  }

  every_trip = Set.of(trails.flat_map(found => found.side_trips()))
  for found in trails {
    own = found.side_trips()
    for trip in every_trip { expect found.has(trip) == own.has(trip) }
  }
}

// A visitor who heads out for half of the walk and back for the rest, and now and then reloads or
// jumps to a nearby page. Places drawn evenly would close each loop before another could nest in
// it.
fn browse(seed: u32, size: Size) -> List<Page> {
  var rng = random.new(seed), path: List<Place> = [0], walk = List<Page>()
  for position in 0..size {
    match rng.below(20) {
      0 => path.push(path[path.size - 1] - rng.below(8))
      1 | 2 => {}
      roll if roll < (if position < size / 2 { 17 } else { 9 }) => path.push(position)
      else => path.truncate(max(1, path.size - 1 - rng.below(2)))
    }

    walk.push(Page {
      place: path[path.size - 1],
      is_essential: rng.below(size) == 0,
      cost: i32(rng.below(2_000) - 1_000),
    })
  }

  walk
}

test "a long walk with deep side trips agrees with the model" (seed: u32, direction: Direction) {
  check_walk(browse(seed, 300), direction)
}

test "the long walks do nest deeply" {
  found = detours.erase_loops(browse(1, 300), page => page.place)
  expect found.outline().any(line => line.depth > 20)
}

fn fits(costs: [Int]) -> Bool { Int.of(costs.sum(cost => i128(cost))) is not none }

test "a walk is refused just when a total that it would report doesn't fit" {
  direction = each(Direction.all)
  extremes = [Int.min_value(), -1, 1, Int.max_value()]
  positions = [0, 1, 2, 3, 4]
  for places in all_walks(5) {
    // Costs don't affect what's erased, so this says which visits each total is of.
    shape = detours.erase_loops(positions, i => places[i], direction: direction)
    for choice in 0..4.pow(5) {
      costs = positions.map(i => extremes[choice / 4.pow(i) % 4])
      all_fit = fits(costs)
        and fits(shape.direct().map(i => costs[i]))
        and shape.side_trips().all(trip => {
          own = shape.steps_in(trip)
            .filter_map(step => if step is :visit(visit) { costs[visit.item] } else { none })
          fits(costs[trip.start..trip.end]) and fits(own)
        })

      found = detours.erase_loops(
        positions,
        i => places[i],
        i => costs[i],
        direction: direction,
      ) catch _ {
        expect not all_fit
        continue
      }

      expect all_fit and i128(found.total_cost) == costs.sum(cost => i128(cost))
    }
  }
}
