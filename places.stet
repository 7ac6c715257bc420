// Numbers the places in a list of visits, so that later passes needn't hash or compare keys.

// Returns a number for each key, counting the places in the order that they first appear.
pub fn number_places<K: Key + Copy>(keys: [K]) -> List<Size> {
  claim result.size == keys.size
  claim are_numbered(result)
  claim every i in 0..keys.size {
    every j in 0..keys.size { (result[i] == result[j]) == (keys[i] == keys[j]) }
  }

  var seen = Map<K, ()>(), places = List<Size>()
  for position, key in keys {
    invariant places.size == position and seen.size <= position
    invariant every i in 0..position { seen.position(keys[i]) == places[i] }

    places.push(seen.position_or_insert(key, ()))
  }

  places
}

pub fn are_numbered(places: [Size]) -> Bool { places.all(place => place < places.size) }

// For each visit, returns the position of the next one to the same place, or places.size if the
// visitor never came back.
internal fn next_visits(places: [Size]) -> List<Size> {
  require are_numbered(places)

  claim result.size == places.size
  claim every i in 0..places.size { is_first_visit(places, places[i], i + 1, result[i]) }

  var upcoming = List<Size>.filled(places.size, places.size)
  var next = List<Size>.filled(places.size, places.size)
  for position, place in reverse places {
    invariant every other in 0..places.size {
      is_first_visit(places, other, position, upcoming[other])
    }

    next[position] = upcoming[place]
    upcoming[place] = position
  }

  next
}

// Whether found is the first visit to place at or after start, or places.size if there's none.
pub spec fn is_first_visit(places: [Size], place: Int, start: Int, found: Int) -> Bool {
  0 <= start <= found <= places.size
    and (found == places.size or places[found] == place)
    and every i in start..found { places[i] != place }
}
