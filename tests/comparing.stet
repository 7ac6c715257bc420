// Compares and saves summaries, for the tests and the scripts alike. It isn't a .tests file, since
// a script can't import one.
import bytes { Bytes }
import detours { Summary }
import json { Json }

// Whether two summaries have the same totals and listings, and the second's lookups match those.
pub fn have_same_answers<K: Key + Copy + Owned>(a: Summary<K>, b: Summary<K>) -> Bool {
  places = a.places()
  links = a.links()
  (a.histories, a.total_cost, a.direct_cost) == (b.histories, b.total_cost, b.direct_cost)
    and places == b.places()
    and links == b.links()
    and places.all(place => b.place(place.key) == place)
    and links.all(link => b.link(link.from, link.to) == link)
}

pub type Format = json | bytes

pub fn Format.encode<T: Json + Bytes<bytes.Anywhere>>(self, value: T) -> List<u8> {
  match self {
    :json => json.encode(value).into_bytes()
    :bytes => bytes.encode(value)
  }
}

// Returns none if the data is refused.
pub fn Format.decode<T: Json + Bytes<bytes.Anywhere> + Owned>(self, saved: [u8]) -> T? {
  match self {
    :json => json.decode<T>(saved) catch _ { none }
    :bytes => bytes.try_decode<T>(saved)
  }
}

// Saves a value, and returns what's read from that.
pub fn Format.read_back<T: Json + Bytes<bytes.Anywhere> + Owned>(self, value: T) -> T {
  @decode<T>(@encode(value)) else panic("what was saved as {self} was refused")
}
