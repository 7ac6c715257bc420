// The invariants of mark_forward's loop. In each, marks covers the visits that are done.
//
// Two positions are tracked for the proof alone, and are -1 until there is one. The root is the
// latest visit that's inside no loop, and last_kept is the latest on the direct trail.
part of loops

spec fn is_first_essential(essential: [Bool], start: Int, found: Int) -> Bool {
  0 <= start <= found <= essential.size
    and (found == essential.size or essential[found])
    and every i in start..found { not essential[i] }
}

// The open loops nest, and none passes over the next essential visit.
spec fn are_nested(ends: [Size], position: Int, next_essential: Int, size: Int) -> Bool {
  (every end in ends { position <= end < size and end <= next_essential })
    and every inner in 0..ends.size {
      every outer in 0..inner { ends[outer] > ends[inner] }
    }
}

spec fn is_last_kept(marks: [Mark], last_kept: Int) -> Bool {
  -1 <= last_kept < marks.size
    and (last_kept == -1 or marks[last_kept].is_direct())
    and every i in last_kept + 1..marks.size { not marks[i].is_direct() }
}

spec fn follows_so_far(places: [Size], marks: [Mark]) -> Bool {
  every j in 0..marks.size {
    every i in -1..j {
      if (i == -1 or marks[i].is_direct())
          and marks[j].is_direct()
          and (every k in i + 1..j { not marks[k].is_direct() }) {
        may_follow(places, i, j)
      }
    }
  }
}

spec fn repeats_are_needed(places: [Size], essential: [Bool], marks: [Mark]) -> Bool {
  marks.size <= places.size and every j in 0..marks.size {
    every i in 0..j {
      if marks[i].is_direct() and marks[j].is_direct() and places[i] == places[j] {
        is_needed(essential, i, j)
      }
    }
  }
}

// If the walk will come back to a kept visit's place with no essential visit in between, then a
// loop from that place is open. And if it comes back as an essential visit, the kept one was too.
spec fn returns_are_foreseen(
  places: [Size],
  essential: [Bool],
  marks: [Mark],
  ends: [Size],
  root: Int,
  next_essential: Int,
) -> Bool {
  marks.size <= places.size == essential.size and every i in 0..marks.size {
    every j in marks.size..min(next_essential + 1, places.size) {
      if marks[i].is_direct()
          and places[i] == places[j]
          and (every k in i + 1..marks.size { not essential[k] }) {
        not ends.is_empty() and places.get(root) == places[i] and (essential[i] or not essential[j])
      }
    }
  }
}

// A loop reads the same in both directions.
proof fn loops_hold_in_reverse(places: [Size], marks: [Mark], reversed_marks: [Mark]) {
  require marks.size == reversed_marks.size == places.size
  require mark_real_loops(reversed_marks, places.reversed())
  require every i, mark in marks { mark == mirrored(reversed_marks[marks.size - 1 - i]) }

  claim mark_real_loops(marks, places)
}
