// Finds the loops in a list of places, and decides which visits they erase.
//
// A loop runs from a visit to the next one at the same place. Two loops can cross, as in "a b a b",
// and then only one of them can be erased. Erasing each loop as it closes always favors the one
// that opened first, since closing it erases the other's start. So one pass that opens every loop
// that fits inside those already open finds the same loops, and never has to undo anything.
part proofs/loops

import ./places { are_numbered, next_visits }
import ./rules { is_direct_trail, is_loop, is_needed, may_follow, holds_in_reverse }

// A visit at either end of a loop stays where it is, or is erased along with that loop.
pub type Fate = stays | joins_loop_before | joins_loop_after

// What happens at one visit. Its depth counts the loops that it lies strictly inside.
pub data Mark { depth: Size, closes_loop: Bool, opens_loop: Bool, fate: Fate }

pub spec fn Mark.is_direct(self) -> Bool { @depth == 0 and @fate is :stays }

// How many loops are open just before the visit, and just after it.
pub spec fn Mark.open_before(self) -> Int {
  @depth + if @closes_loop { 1 } else { 0 }
}

pub spec fn Mark.open_after(self) -> Int {
  @depth + if @opens_loop { 1 } else { 0 }
}

// Whether the loops pair up like brackets, and each visit joins only a loop that's there.
pub spec fn are_balanced(marks: [Mark]) -> Bool {
  are_balanced_so_far(marks) and still_open(marks) == 0
}

pub spec fn are_balanced_so_far(marks: [Mark]) -> Bool {
  every i, mark in marks {
    mark.open_before() == (if i == 0 { 0 } else { marks[i - 1].open_after() })
      and (mark.closes_loop or mark.fate is not :joins_loop_before)
      and (mark.opens_loop or mark.fate is not :joins_loop_after)
  }
}

pub spec fn still_open(marks: [Mark]) -> Int {
  if marks.last() is some(last) { last.open_after() } else { 0 }
}

// Whether a loop opens at start, and doesn't close before end.
pub spec fn stays_open(marks: [Mark], start: Int, end: Int) -> Bool {
  0 <= start < end <= marks.size
    and marks[start].opens_loop
    and every i in start + 1..end { marks[i].depth > marks[start].depth }
}

pub spec fn are_paired(marks: [Mark], start: Int, end: Int) -> Bool {
  stays_open(marks, start, end)
    and end < marks.size
    and marks[end].closes_loop
    and marks[end].depth == marks[start].depth
}

// Whether each loop that's marked is one that the visitor made.
pub spec fn mark_real_loops(marks: [Mark], places: [Size]) -> Bool {
  every end in 0..marks.size {
    every start in 0..end {
      if are_paired(marks, start, end) { is_loop(places, start, end) }
    }
  }
}

pub spec fn kept_by(marks: [Mark]) -> [Bool] { marks.map(mark => mark.is_direct()) }

// Marks each visit, as erasing each loop when it closes would.
internal fn mark_forward(places: [Size], essential: [Bool]) -> List<Mark> {
  require are_numbered(places) and essential.size == places.size

  claim result.size == places.size
  claim are_balanced(result) and mark_real_loops(result, places)
  claim is_direct_trail(places, essential, kept_by(result))

  next = next_visits(places)

  // These are the positions at which the open loops will close, with the innermost last.
  var ends = List<Size>(), marks = List<Mark>()
  var next_essential = first_essential(essential, 0)
  spec var root = -1, last_kept = -1
  for position, place in places {
    invariant marks.size == position
    invariant are_balanced_so_far(marks) and ends.size == still_open(marks)
    invariant is_first_essential(essential, position, next_essential)
    invariant are_nested(ends, position, next_essential, places.size)

    // Each open loop will close at the next visit to its place, so those that closed are real.
    invariant mark_real_loops(marks, places)
    invariant every i in 0..position {
      if stays_open(marks, i, position) { ends.get(marks[i].depth) == next[i] }
    }

    invariant every i in 0..position { not essential[i] or marks[i].is_direct() }

    // No place has been kept twice without need, and none will be.
    invariant repeats_are_needed(places, essential, marks)
    invariant returns_are_foreseen(places, essential, marks, ends, root, next_essential)
    invariant follows_so_far(places, marks) and is_last_kept(marks, last_kept)
    invariant last_kept <= root < position
      and (root == last_kept or may_follow(places, last_kept, root))
    invariant if ends.is_empty() { root == position - 1 } else { ends.first() == next.get(root) }

    // The root's place is on the trail already, or will be at the next essential visit.
    invariant places.get(root) == places.get(last_kept)
      or (not ends.is_empty() and places.get(root) == places.get(next_essential))

    if essential[position] { next_essential = first_essential(essential, position + 1) }

    closes_loop = ends.last() == position
    if closes_loop { _ = ends.pop() }

    // A loop may end at an essential visit, but not pass over one.
    opens_loop = next[position] < (ends.last() else min(next_essential + 1, places.size))
    returns_as_essential = ends.is_empty() and places.get(next_essential) == place
    fate = fate_of(essential[position], returns_as_essential, closes_loop)
    marks.push(Mark { depth: ends.size, closes_loop, opens_loop, fate })
    spec root = if ends.is_empty() { position } else { root }
    spec last_kept = if marks[position].is_direct() { position } else { last_kept }
    if opens_loop { ends.push(next[position]) }
  }

  marks
}

// Of the visits to a place that loops link together, the first stays. But if some are essential,
// only those do, since keeping another would repeat the place for no reason.
table fate_of(is_essential: Bool, returns_as_essential: Bool, closes_loop: Bool) -> Fate {
  true | _    | _    => :stays
  _    | true | _    => :joins_loop_after
  _    | _    | true => :joins_loop_before
  _    | _    | _    => :stays
}

// Returns the position of the first essential visit at or after start, or else the list's size.
fn first_essential(essential: [Bool], start: Size) -> Size {
  require start <= essential.size

  claim is_first_essential(essential, start, result)

  for position in start..essential.size {
    if essential[position] { return position }
  }

  essential.size
}

// Finds the loops as if time ran backward. The marks are still in the visits' order.
internal fn mark_backward(places: [Size], essential: [Bool]) -> List<Mark> {
  require are_numbered(places) and essential.size == places.size

  claim result.size == places.size
  claim are_balanced(result) and mark_real_loops(result, places)
  claim is_direct_trail(places, essential, kept_by(result))

  var marks = mark_forward(places.reversed(), essential.reversed())
  spec reversed_marks = marks
  spec reversed_kept = kept_by(marks)
  marks.reverse()
  for edit mark in marks { mark = mirrored(mark) }
  proof holds_in_reverse(places, essential, kept_by(marks), reversed_kept)
  proof loops_hold_in_reverse(places, marks, reversed_marks)
  marks
}

fn mirrored(mark: Mark) -> Mark {
  fate: Fate = match mark.fate {
    :stays => :stays
    :joins_loop_before => :joins_loop_after
    :joins_loop_after => :joins_loop_before
  }

  Mark { ..mark, closes_loop: mark.opens_loop, opens_loop: mark.closes_loop, fate }
}
