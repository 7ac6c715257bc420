// Finds the loops in a list of places, and decides which visits they erase.
//
// A loop runs from a visit to the next one at the same place. Two loops can cross, as in "a b a b",
// and then only one of them can be erased. Erasing each loop as it closes always favors the one
// that opened first, since closing it erases the other's start. So one pass that opens every loop
// that fits inside those already open finds the same loops, and never has to undo anything.
import ./places { next_visits }

// A visit at either end of a loop stays where it is, or is erased along with that loop.
pub type Fate = stays | joins_loop_before | joins_loop_after

// What happens at one visit. Its depth counts the loops that it lies strictly inside.
pub data Mark { depth: Size, closes_loop: Bool, opens_loop: Bool, fate: Fate }

pub fn mark_forward(places: [Size], essential: [Bool]) -> List<Mark> {
  next = next_visits(places)

  // These are the positions at which the open loops will close, with the innermost last.
  var ends = List<Size>(), marks = List<Mark>()
  var next_essential = first_essential(essential, 0)
  for position, place in places {
    if essential[position] { next_essential = first_essential(essential, position + 1) }

    closes_loop = ends.last() == position
    if closes_loop { _ = ends.pop() }

    // A loop may end at an essential visit, but not pass over one.
    opens_loop = next[position] < (ends.last() else min(next_essential + 1, places.size))
    returns_as_essential = ends.is_empty() and places.get(next_essential) == place
    fate = fate_of(essential[position], returns_as_essential, closes_loop)
    marks.push(Mark { depth: ends.size, closes_loop, opens_loop, fate })
    if opens_loop { ends.push(next[position]) }
  }

  marks
}

// Of the visits to a place that loops link together, the first stays. But if some are essential,
// only those do, since keeping another would repeat the place for no reason.
table fate_of(is_essential: Bool, returns_as_essential: Bool, closes_loop: Bool) -> Fate {
  true | _    | _    => :stays
  _    | true | _    => :joins_loop_after
  _    | _    | true => :joins_loop_before
  _    | _    | _    => :stays
}

// Returns the position of the first essential visit at or after start, or else the list's size.
fn first_essential(essential: [Bool], start: Size) -> Size {
  for position in start..essential.size {
    if essential[position] { return position }
  }

  essential.size
}

// Finds the loops as if time ran backward. The marks are still in the visits' order.
pub fn mark_backward(places: [Size], essential: [Bool]) -> List<Mark> {
  var marks = mark_forward(places.reversed(), essential.reversed())
  marks.reverse()
  for edit mark in marks { mark = mirrored(mark) }
  marks
}

fn mirrored(mark: Mark) -> Mark {
  fate: Fate = match mark.fate {
    :stays => :stays
    :joins_loop_before => :joins_loop_after
    :joins_loop_after => :joins_loop_before
  }

  Mark { ..mark, closes_loop: mark.opens_loop, opens_loop: mark.closes_loop, fate }
}
