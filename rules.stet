// What it means for some of a walk's visits to be its direct trail. These definitions are only for
// claims, and say nothing about how a trail is found.
//
// The lists have an item for each visit. They give its place, whether it's essential, and whether
// it's kept on the direct trail.

pub spec fn is_direct_trail<P: Exact + Equal>(
  places: [P],
  essential: [Bool],
  kept: [Bool],
) -> Bool {
  essential.size == places.size
    and kept.size == places.size
    and keeps_essentials(essential, kept)
    and repeats_only_for_essentials(places, essential, kept)
    and follows_the_walk(places, kept)
}

pub spec fn keeps_essentials(essential: [Bool], kept: [Bool]) -> Bool {
  kept.size <= essential.size and every i in 0..kept.size {
    if essential[i] { kept[i] }
  }
}

// If a place is kept twice, then erasing the loop from either end would lose an essential visit.
pub spec fn repeats_only_for_essentials<P: Exact + Equal>(
  places: [P],
  essential: [Bool],
  kept: [Bool],
) -> Bool {
  kept.size <= places.size and kept.size <= essential.size and every j in 0..kept.size {
    every i in 0..j {
      if kept[i] and kept[j] and places[i] == places[j] { is_needed(essential, i, j) }
    }
  }
}

pub spec fn is_needed(essential: [Bool], i: Int, j: Int) -> Bool {
  0 <= i < j < essential.size
    and ((essential[i] and essential[j]) or any k in i + 1..j { essential[k] })
}

pub spec fn follows_the_walk<P: Exact + Equal>(places: [P], kept: [Bool]) -> Bool {
  every j in 0..=places.size {
    every i in -1..j {
      if are_neighbors(kept, i, j) { may_follow(places, i, j) }
    }
  }
}

// Whether j comes right after i on the trail. Here -1 stands for its start and kept.size its end.
pub spec fn are_neighbors(kept: [Bool], i: Int, j: Int) -> Bool {
  -1 <= i < j <= kept.size
    and (i == -1 or kept[i])
    and (j == kept.size or kept[j])
    and every k in i + 1..j { not kept[k] }
}

// The trail starts and ends where the walk did, and only changes place by one of the walk's steps.
pub spec fn may_follow<P: Exact + Equal>(places: [P], i: Int, j: Int) -> Bool {
  if not -1 <= i < j <= places.size { return false }
  if i == -1 and j == places.size { return places.size == 0 }
  if i == -1 { return places[j] == places[0] }
  if j == places.size { return places[i] == places[places.size - 1] }
  places[i] == places[j] or any k in i..j { places[k] == places[i] and places[k + 1] == places[j] }
}

// The rules read the same in both directions.
pub proof fn holds_in_reverse(
  places: [Size],
  essential: [Bool],
  kept: [Bool],
  reversed_kept: [Bool],
) {
  require is_direct_trail(places.reversed(), essential.reversed(), reversed_kept)
  require kept.size == reversed_kept.size
  require every i in 0..kept.size { kept[i] == reversed_kept[kept.size - 1 - i] }

  claim is_direct_trail(places, essential, kept)

  last = places.size - 1
  prove every j in 0..=places.size {
    every i in -1..j {
      if are_neighbors(kept, i, j) { may_follow(places, i, j) }
    }
  } by {
    prove are_neighbors(reversed_kept, last - j, last - i)
  }
}

// Whether the visitor left a place at the position left_at, and was next there at back_at.
pub spec fn is_loop<P: Exact + Equal>(places: [P], left_at: Int, back_at: Int) -> Bool {
  0 <= left_at < back_at < places.size
    and places[back_at] == places[left_at]
    and every i in left_at + 1..back_at { places[i] != places[left_at] }
}

// The items that are kept, in order.
pub spec fn selected<T: Exact>(items: [T], kept: [Bool]) -> [T] {
  if kept.is_empty() or kept.size > items.size { return [] }
  last = kept.size - 1
  if kept[last] {
    selected(items, kept[..last]) + [items[last]]
  } else {
    selected(items, kept[..last])
  }
}

// With these costs, every total fits in an Int.
pub spec fn is_affordable(costs: [Int]) -> Bool {
  (every cost in costs { cost >= 0 }) and costs.sum() <= Int.max_value()
}
