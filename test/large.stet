// Runs long walks of the shapes that would overflow the stack or take quadratic time.
import detours { Direction }
import random

const size = 1_000_000

// A visit to a negative place is essential. With no direct_size, the trail mustn't repeat a place.
fn check(name: Str, walk: [Int], direct_size: Int?) {
  for direction in Direction.all {
    started = Clock.monotonic()
    trail = detours.erase_loops(
      walk,
      place => place,
      is_essential: place => place < 0,
      direction: direction,
    )
    elapsed = Clock.monotonic() - started
    direct = trail.direct()
    if trail.restore() != walk { panic("{name}: the walk wasn't restored") }
    if direct.size != (direct_size else Set.of(direct).size) { panic("{name}: wrong trail") }
    if direct.size + trail.side_trips().sum(trip => trip.own_cost) != walk.size {
      panic("{name}: the costs don't add up")
    }

    Console.print("{name}, {direction}: {trail.dead_ends().size} dead ends, in {elapsed}")
  }
}

fn main() {
  check("no loops", List.filled_by(size, i => i), size)
  check("one place", List.filled(size, 0), 1)
  check("out and back", List.filled_by(size + 1, i => min(i, size - i)), 1)
  check("every loop crosses", List.filled_by(size, i => i % (size / 2)), size / 2)
  check("hub and spokes", List.filled_by(size + 1, i => i % 2 * i), 1)
  check(
    "essential hub",
    List.filled_by(size + 1, i => if i % 2 == 0 { -1 } else { i }),
    size / 2 + 1,
  )

  var rng = random.new(1)
  check("random", List.filled_by(size, _ => rng.below(10_000)), none)
}
