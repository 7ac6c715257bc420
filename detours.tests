import sim
import tasks

// A walk is written as words, such as "a b1 c b2". A word's first letter is its place, and a *
// marks it as essential.
fn trail_of(walk: Str, direction: Direction = :forward) -> Trail<Text> {
  words = walk.words().map(word => Text(word))
  erase_loops(words, word => word[0], is_essential: word => word.has('*'), direction: direction)
}

// Writes a trail with each side trip in brackets.
fn drawn(found: Trail<Text>) -> Text { drawn_steps(found, found.steps) }

fn drawn_steps(found: Trail<Text>, steps: [Step<Text>]) -> Text {
  steps
    .map(step => match step {
      :visit(visit) => visit.item
      :side_trip(trip) => "[{drawn_steps(found, found.steps_in(trip))}]"
    })
    .join(" ")
}

test "a walk without loops is left alone" {
  walk = each("", "a", "a b c")
  expect drawn(trail_of(walk, each(Direction.all))) == walk
}

test "a loop is erased along with the visit that closed it" {
  found = trail_of("a b1 c b2 d")
  expect drawn(found) == "a b1 [c b2] d"
  expect found.direct() == ["a", "b1", "d"]
  expect found.restore() == ["a", "b1", "c", "b2", "d"]
}

test "a side trip says when it left, when it came back and what it erased" {
  :side_trip(trip) = trail_of("a b c b d e b").steps[3] else panic("a side trip was expected")
  expect (trip.left_at, trip.back_at, trip.start, trip.end) == (3, 6, 4, 7)
}

// Side trips nest, and those from one place stand side by side.
expect drawn(trail_of("a b c d c b e")) == "a b [c [d c] b] e"
expect drawn(trail_of("a b c b d b e")) == "a b [c b] [d b] e"

// A round trip leaves one visit, and a reload is a side trip that goes nowhere.
expect drawn(trail_of("a b c a")) == "a [b c a]"
expect drawn(trail_of("a a a b")) == "a [a] [a] b"

// A place that was erased is new when it's next visited.
expect drawn(trail_of("a b a c b d")) == "a [b a] c b d"

// Working backward keeps the last visit to a place, and can find a different trail.
expect drawn(trail_of("a b1 c b2 d", :backward)) == "a [b1 c] b2 d"
expect drawn(trail_of("a b c d c b e", :backward)) == "a [b [c d] c] b e"
expect drawn(trail_of("a b a c b d", :backward)) == "a [b a c] b d"

test "a loop around an essential visit is kept" {
  expect drawn(trail_of("a b c* b d", each(Direction.all))) == "a b c* b d"
}

// The loops on either side of an essential visit are still erased.
expect drawn(trail_of("a b x b c* y c b z b")) == "a b [x b] c* [y c] b [z b]"

test "an essential visit takes the place of the others that its loops link" {
  direction = each(Direction.all)
  expect drawn(trail_of("a b c b* d", direction)) == "a [b c] b* d"
  expect drawn(trail_of("a b* c b d", direction)) == "a b* [c b] d"
  expect drawn(trail_of("b c b d b* e b", direction)) == "[b c] [b d] b* [e b]"
}

test "two essential visits to a place both stay, and what's between them is erased" {
  direction = each(Direction.all)
  expect drawn(trail_of("a b* c b* d", direction)) == "a b* [c] b* d"
  expect drawn(trail_of("b* b*", direction)) == "b* b*"
  expect drawn(trail_of("b* b b*", direction)) == "b* [b] b*"
}

// Between two essential visits, the direction decides which side trip pays for a third.
expect drawn(trail_of("b* c b d b*")) == "b* [c] [b d] b*"
expect drawn(trail_of("b* c b d b*", :backward)) == "b* [c b] [d] b*"

test "a dead end is where the visitor turned back" {
  direction = each(Direction.all)
  expect trail_of("a b c d c b e", direction).dead_ends() == ["d"]
  expect trail_of("a b c d e d c b a", direction).dead_ends() == ["e"]
  expect trail_of("a b c d b e", direction).dead_ends() == ["d"]
  expect trail_of("a b c d c e b", direction).dead_ends() == ["d", "e"]
  expect trail_of("a b c b d b*", direction).dead_ends() == ["c", "d"]
}

test "reloading a page neither makes a dead end nor hides one" {
  direction = each(Direction.all)
  expect trail_of("a b b c", direction).dead_ends().is_empty()
  expect trail_of("a b c c c b", direction).dead_ends() == ["c"]
  expect trail_of("a b c b b a", direction).dead_ends() == ["c"]
}

// A dead end's place may be on the direct trail too.
expect trail_of("a b1 a b2").dead_ends() == ["b1"]

// An essential visit isn't a dead end, even if the visitor turned back there.
expect trail_of("a b* a").dead_ends().is_empty()

// A loop that's kept for an essential visit has no dead end.
expect trail_of("a b c* d b").dead_ends().is_empty()

test "where two loops cross inside a third, the directions find different dead ends" {
  (direction, drawing, dead_ends) = each<(Direction, Text, List<Text>)>(
    (:forward, "a [b [c d b] c a] e", ["d at 3", "c at 5"]),
    (:backward, "[a b [c d b] c] a e", ["b at 4"]),
  )

  found = trail_of("a b c d b c a e", direction)
  marked = found.outline().filter_map(line => match line.step {
    :visit(visit) if visit.is_dead_end => "{visit.item} at {visit.position}"
    else => none
  })

  expect drawn(found) == drawing
  expect marked == dead_ends
  expect found.side_trips().map(trip => (trip.cost, trip.own_cost)) == [(6, 3), (3, 3)]
}

test "the outline has each side trip just before its steps" {
  found = trail_of("a b c b a d")
  lines = found.outline().map(line => match line.step {
    :visit(visit) => "{line.depth}:{visit.item}"
    :side_trip(_) => "{line.depth}:trip"
  })

  expect lines.join(" ") == "0:a 0:trip 1:b 1:trip 2:c 2:b 1:a 0:d"
}

test "a line's depth counts every side trip around it" {
  depths = trail_of("a b c d e d c b a").outline().map(line => line.depth)
  expect depths == [0, 0, 1, 1, 2, 2, 3, 3, 4, 4, 3, 2, 1]
}

test "side trips are listed in the order they began, whatever their size or depth" {
  found = trail_of("a b a c d e d f c a g a", each(Direction.all))
  expect found.side_trips().map(trip => trip.left_at) == [0, 2, 3, 4, 9]
  expect found.detours().map(trip => trip.left_at) == [0, 2, 9]
}

test "of two side trips whose erased visits start together, the outer one is first" {
  found = trail_of("a* b c b a*", :backward)
  expect drawn(found) == "a* [[b c] b] a*"
  expect found.side_trips().map(trip => (trip.start, trip.end)) == [(1, 4), (1, 3)]
}

test "a side trip equals itself in another trail, whatever was erased before it" {
  expect trail_of("a b a c d c").detours()[1] == trail_of("a b* a c d c").detours()[0]
}

test "steps_in refuses a side trip that only another trail has" {
  // Both came back at the second b, but one erased "c b" and the other "b c".
  trip = trail_of("a b c b d").detours()[0]
  other = trail_of("a b c b d", :backward)
  sim.allow_panics(1)
  expect tasks.isolated(() => other.steps_in(trip).size) fails tasks.StopReport { .. }
}

test "putting the side trips back gives the original list" (
  visits: List<u8>,
  direction: Direction,
) {
  expect erase_loops(visits, visit => visit % 5, direction: direction).restore() == visits
}

test "visits and keys may be borrowed" {
  found = erase_loops(["/", "/faq?q=1", "/mail", "/faq?q=2"], url => url.cut('?').0)
  expect found.direct() == ["/", "/faq?q=1"]
  expect found.restore() == ["/", "/faq?q=1", "/mail", "/faq?q=2"]
}

fn costed(visits: [(Char, Int)], direction: Direction = :forward) -> Trail<(Char, Int)> {
  erase_loops(visits, visit => visit.0, visit => visit.1, direction: direction)
}

const tour: List<(Char, Int)> = [('a', 1), ('b', 2), ('c', 4), ('b', 8), ('a', 16), ('d', 32)]

test "a side trip costs what it erased" {
  found = costed(tour)
  expect (found.direct_cost, found.total_cost) == (33, 63)
  expect found.detours().map(trip => trip.cost) == [30]
  expect found.side_trips().map(trip => (trip.cost, trip.own_cost)) == [(30, 18), (12, 12)]
}

test "working backward, a side trip pays for the visit that set out" {
  found = costed(tour, :backward)
  expect (found.direct_cost, found.total_cost) == (48, 63)
  expect found.side_trips().map(trip => (trip.cost, trip.own_cost)) == [(15, 9), (6, 6)]
}

test "without costs, each visit counts as one" {
  found = trail_of("a b c b d")
  expect (found.direct_cost, found.detours()[0].cost, found.total_cost) == (3, 2, 5)
}

test "a total that doesn't fit is refused" {
  most = Int.max_value()
  expect costed([('a', most), ('b', 1)]) fails CostOverflow {}
  expect costed([('a', Int.min_value()), ('b', -1)]) fails CostOverflow {}

  // Here the grand total fits, but that of the detour or of the direct trail doesn't.
  expect costed([('a', -5), ('b', most), ('a', 1)]) fails CostOverflow {}
  expect costed([('a', most), ('a', -5), ('b', 1)]) fails CostOverflow {}
}

test "a total that fits is accepted, whatever the sums on the way to it" {
  most = Int.max_value()
  expect costed([('a', most), ('b', most), ('c', -most)]).total_cost == most
}
