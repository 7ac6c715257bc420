// Numbers the places in a list of visits, so that later passes needn't hash or compare keys.

// Returns a number for each key. Equal keys get the same number, and each is less than keys.size.
pub fn number_places<K: Key + Copy>(keys: [K]) -> List<Size> {
  var numbers = Map<K, Size>(), places = List<Size>()
  for position, key in keys { places.push(numbers.get_or_insert(key, position)) }
  places
}

// For each visit, returns the position of the next one to the same place, or places.size if the
// visitor never came back.
pub fn next_visits(places: [Size]) -> List<Size> {
  var upcoming = List<Size>.filled(places.size, places.size)
  var next = List<Size>.filled(places.size, places.size)
  for position, place in reverse places {
    next[position] = upcoming[place]
    upcoming[place] = position
  }

  next
}
