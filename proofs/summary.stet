// Why adding key by key keeps a summary's totals, why it doesn't matter how it's grouped, and why
// saving loses nothing.
part of summary

spec fn are_distinct<K: Exact + Equal>(keys: [K]) -> Bool {
  every j in 0..keys.size {
    every i in 0..j { keys[i] != keys[j] }
  }
}

proof fn only_one_counts<K: Key + Copy>(keys: [K], wanted: K, amount: Int) {
  require are_distinct(keys)

  claim keys.sum(key => if key == wanted { amount } else { 0 })
    == if keys.has(wanted) { amount } else { 0 }

  if not keys.is_empty() { only_one_counts(keys[..keys.size - 1], wanted, amount) }
}

// The amount in a key's value, if that's among the table's first count entries.
spec fn amount_among<K: Key + Copy, V: Copy>(
  table: Map<K, V>,
  count: Int,
  key: K,
  amount: fn(V) -> Int,
) -> Int {
  if table.position(key) is some(at) and at < count { amount(table.value_at(at)) } else { 0 }
}

// A table's first values can be added up by looking up a list of keys that has all of its own.
proof fn sum_by_keys<K: Key + Copy, V: Copy>(
  keys: [K],
  table: Map<K, V>,
  count: Int,
  amount: fn(V) -> Int,
) {
  require are_distinct(keys), 0 <= count <= table.size
  require every key, _ in table { keys.has(key) }
  decreases count

  claim keys.sum(key => amount_among(table, count, key, amount))
    == table.values()[..count].sum(amount)

  if count > 0 {
    sum_by_keys(keys, table, count - 1, amount)
    last = table.key_at(count - 1)
    last_amount = amount(table.value_at(count - 1))
    only_one_counts(keys, last, last_amount)
    prove every key in keys {
      amount_among(table, count, key, amount)
        == amount_among(table, count - 1, key, amount) + if key == last { last_amount } else { 0 }
    }
  }
}

// If one figure adds up for each key, then so does its total. narrow and wide both read that
// figure.
proof fn figure_adds<K: Key + Copy>(
  sums: Map<K, PlaceFigures<Int>>,
  earlier: Map<K, PlaceFigures<Int>>,
  more: Map<K, PlaceFigures<i128>>,
  narrow: fn(PlaceFigures<Int>) -> Int,
  wide: fn(PlaceFigures<i128>) -> Int,
) {
  require identical(sums.keys(), joined(earlier.keys(), more.keys()))
  require every key, sum in sums {
    narrow(sum)
      == (if earlier.get(key) is some(known) { narrow(known) } else { 0 })
        + (if more.get(key) is some(added) { wide(added) } else { 0 })
  }

  claim sums.values().sum(narrow) == earlier.values().sum(narrow) + more.values().sum(wide)

  keys = sums.keys()
  sum_by_keys(keys, sums, sums.size, narrow)
  sum_by_keys(keys, earlier, earlier.size, narrow)
  sum_by_keys(keys, more, more.size, wide)
  sum_splits(
    keys,
    key => amount_among(sums, sums.size, key, narrow),
    key => amount_among(earlier, earlier.size, key, narrow),
    key => amount_among(more, more.size, key, wide),
  )
}

proof fn sum_splits<T: Exact>(items: [T], whole: fn(T) -> Int, a: fn(T) -> Int, b: fn(T) -> Int) {
  require every item in items { whole(item) == a(item) + b(item) }

  claim items.sum(whole) == items.sum(a) + items.sum(b)
}

proof fn costs_add<K: Key + Copy>(
  sums: Map<K, PlaceFigures<Int>>,
  earlier: Map<K, PlaceFigures<Int>>,
  more: Map<K, PlaceFigures<i128>>,
) {
  require are_place_sums(sums, earlier, more)

  claim sums.values().sum(place => place.direct_cost)
    == earlier.values().sum(place => place.direct_cost)
      + more.values().sum(place => place.direct_cost)
  claim sums.values().sum(place => place.erased_cost)
    == earlier.values().sum(place => place.erased_cost)
      + more.values().sum(place => place.erased_cost)
  claim sums.values().sum(place => place.side_trip_cost)
    == earlier.values().sum(place => place.side_trip_cost)
      + more.values().sum(place => place.side_trip_cost)

  figure_adds(sums, earlier, more, place => place.direct_cost, place => place.direct_cost)
  figure_adds(sums, earlier, more, place => place.erased_cost, place => place.erased_cost)
  figure_adds(sums, earlier, more, place => place.side_trip_cost, place => place.side_trip_cost)
}

proof fn joining_is_associative<K: Exact + Equal>(a: [K], b: [K], c: [K]) {
  claim identical(joined(joined(a, b), c), joined(a, joined(b, c)))

  if not c.is_empty() { joining_is_associative(a, b, c[..c.size - 1]) }
}

// Adding the same tally to a day, and to a week with that day merged in, keeps them in step.
internal proof fn adding_keeps_merge<K: Key + Copy + Owned>(
  week: Summary<K>,
  day: Summary<K>,
  both: Summary<K>,
  more: Tally<K>,
  new_day: Summary<K>,
  new_both: Summary<K>,
) {
  require both.is_merge_of(week, day), new_day.is_sum_of(day, more), new_both.is_sum_of(both, more)

  claim new_both.is_merge_of(week, new_day)

  joining_is_associative(week.by_place.keys(), day.by_place.keys(), more.places.keys())
  joining_is_associative(week.by_link.keys(), day.by_link.keys(), more.links.keys())
}

internal proof fn merges_are_identical<K: Key + Copy + Owned>(
  a: Summary<K>,
  b: Summary<K>,
  week: Summary<K>,
  day: Summary<K>,
) {
  require a.is_merge_of(week, day), b.is_merge_of(week, day)

  claim identical(a, b)

  maps_go_by_entries()
  prove every i, key in a.by_place.keys() { a.by_place.value_at(i) == b.by_place.value_at(i) } by {
    prove a.at_place(key) == b.at_place(key)
  }

  prove every i, keys in a.by_link.keys() { a.by_link.value_at(i) == b.by_link.value_at(i) } by {
    prove a.at_link(keys) == b.at_link(keys)
  }
}

internal proof fn stand_in_loses_nothing<K: Key + Copy + Owned>(summary: Summary<K>) {
  claim identical(Summary<K>.from_stand_in(summary.stand_in()), summary)

  maps_go_by_entries()
  if Summary<K>.from_stand_in(summary.stand_in()) is some(again) {
    prove every i, key in summary.by_place.keys() {
      again.by_place.value_at(i) == summary.by_place.value_at(i)
    } by {
      // Both lookups give the saved row, which has every figure.
      prove again.place(key) == summary.place(key)
    }

    prove every i, keys in summary.by_link.keys() {
      again.by_link.value_at(i) == summary.by_link.value_at(i)
    } by {
      // The same goes for a link.
      prove again.link(keys.0, keys.1) == summary.link(keys.0, keys.1)
    }
  }
}
