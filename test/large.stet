// Runs long walks of the shapes that would overflow the stack or take quadratic time.
import detours { Direction }
import random
import ./helpers/timing { timed }

const size = 1_000_000
const half = size / 2

// A walk takes under a second to erase and read, so this only stops a method that isn't linear.
const time_limit = 20s

// How many of each a trail has, and the depth of its outline's deepest line.
data Counts { direct: Int, side_trips: Int, dead_ends: Int, depth: Int }

// A visit to a negative place is essential. With no counts, the trail mustn't repeat a place.
fn check_trail(name: Str, walk: [Int], direction: Direction, expected: Counts?) {
  trail = detours.erase_loops(
    walk,
    place => place,
    is_essential: place => place < 0,
    direction: direction,
  )
  direct = trail.direct()
  side_trips = trail.side_trips()
  found = Counts {
    direct: direct.size,
    side_trips: side_trips.size,
    dead_ends: trail.dead_ends().size,
    depth: trail.outline().map(line => line.depth).max() else 0,
  }

  if trail.restore() != walk { panic("{name}: the walk wasn't restored") }
  if found != (expected else Counts { ..found, direct: Set.of(direct).size }) {
    panic("{name}: wrong trail, with {found}")
  }

  if direct.size + side_trips.sum(trip => trip.own_cost) != walk.size {
    panic("{name}: the costs don't add up")
  }
}

fn check(name: Str, walk: [Int], expected: Counts?) {
  for direction in Direction.all {
    timed("{name}, {direction}", time_limit, () => check_trail(name, walk, direction, expected))
  }
}

fn main() {
  check("no loops", List.filled_by(size, i => i), Counts {
    direct: size,
    side_trips: 0,
    dead_ends: 0,
    depth: 0,
  })

  check("one place", List.filled(size, 0), Counts {
    direct: 1,
    side_trips: size - 1,
    dead_ends: 0,
    depth: 1,
  })

  check("out and back", List.filled_by(size + 1, i => min(i, size - i)), Counts {
    direct: 1,
    side_trips: half,
    dead_ends: 1,
    depth: half,
  })

  check("every loop crosses", List.filled_by(size, i => i % half), Counts {
    direct: half,
    side_trips: 1,
    dead_ends: 1,
    depth: 1,
  })

  check("hub and spokes", List.filled_by(size + 1, i => i % 2 * i), Counts {
    direct: 1,
    side_trips: half,
    dead_ends: half,
    depth: 1,
  })

  check("essential hub", List.filled_by(size + 1, i => if i % 2 == 0 { -1 } else { i }), Counts {
    direct: half + 1,
    side_trips: half,
    dead_ends: half,
    depth: 1,
  })

  var rng = random.new(1)
  check("random", List.filled_by(size, _ => rng.below(10_000)), none)
}
