// Finds the visits at which the visitor gave up and turned back.
import ./loops { Mark }

// Says for each visit whether it's a dead end: the visitor came to it without closing a loop, and
// the next place they went to closed one. A run of visits to one place, as when a page is reloaded,
// is one dead end, and the visit that stays stands for it.
internal fn find_dead_ends(places: [Size], marks: [Mark]) -> List<Bool> {
  require places.size == marks.size

  claim result.size == places.size

  var is_dead_end = List.filled(places.size, false)
  var arrived_by_loop = false, staying: Size = 0
  for position, mark in marks {
    if position > 0 and places[position] != places[position - 1] {
      if mark.closes_loop and not arrived_by_loop { is_dead_end[staying] = true }
      arrived_by_loop = mark.closes_loop
    }

    if mark.fate is :stays { staying = position }
  }

  is_dead_end
}
