// Finds the loops in a list of places, and decides which visits they erase.
//
// A loop runs from a visit to the next one at the same place. Two loops can cross, as in "a b a b",
// and then only one of them can be erased. Erasing each loop as it closes always favors the one
// that opened first, since closing it erases the other's start. So one pass that opens every loop
// that fits inside those already open finds the same loops, and never has to undo anything.
import ./places { next_visits }

// A visit at either end of a loop stays where it is, or is erased along with that loop.
pub type Fate = stays | joins_loop_before | joins_loop_after

// What happens at one visit. Its depth counts the loops that it lies strictly inside.
pub data Mark { depth: Size, closes_loop: Bool, opens_loop: Bool, fate: Fate }

pub fn mark_forward(places: [Size]) -> List<Mark> {
  next = next_visits(places)

  // These are the positions at which the open loops will close, with the innermost last.
  var ends = List<Size>(), marks = List<Mark>()
  for position in 0..places.size {
    closes_loop = ends.last() == position
    if closes_loop { _ = ends.pop() }

    opens_loop = next[position] < (ends.last() else places.size)
    fate: Fate = if closes_loop { :joins_loop_before } else { :stays }
    marks.push(Mark { depth: ends.size, closes_loop, opens_loop, fate })
    if opens_loop { ends.push(next[position]) }
  }

  marks
}

// Finds the loops as if time ran backward. The marks are still in the visits' order.
pub fn mark_backward(places: [Size]) -> List<Mark> {
  var marks = mark_forward(places.reversed())
  marks.reverse()
  for edit mark in marks { mark = mirrored(mark) }
  marks
}

fn mirrored(mark: Mark) -> Mark {
  fate: Fate = match mark.fate {
    :stays => :stays
    :joins_loop_before => :joins_loop_after
    :joins_loop_after => :joins_loop_before
  }

  Mark { ..mark, closes_loop: mark.opens_loop, opens_loop: mark.closes_loop, fate }
}
