// General helpers for a table, which is a Map whose order matters. None knows about summaries.
//
// They're a part, and not a module of their own, because table_of can't leave this module
// (see saving.stet).
part of summary

// Returns none if two rows have the same key, since the second would replace the first's value.
fn table_of<R, K: Key + Copy, V: Copy>(
  rows: [R],
  key: fn(R) -> K,
  value: fn(R) -> V,
) -> Map<K, V>? {
  claim (result is not none) == are_distinct(rows.map(key))
  claim if result is some(table) {
    identical(table.keys(), rows.map(key)) and identical(table.values(), rows.map(value))
  }

  var table = Map<K, V>()
  table.reserve(rows.size)
  for done, row in rows {
    invariant identical(table.keys(), rows[..done].map(key))
    invariant identical(table.values(), rows[..done].map(value))

    if table.has(key(row)) { return none }
    table.put(key(row), value(row))
  }

  table
}

internal fn map_values<K: Key + Copy, V: Copy, W: Copy>(
  table: Map<K, V>,
  change: fn(V) -> W,
) -> Map<K, W> {
  claim identical(result.keys(), table.keys())
  claim identical(result.values(), table.values().map(change))

  var changed = Map<K, W>()
  changed.reserve(table.size)
  for key, value in table { changed[key] = change(value) }
  changed
}

// This builds a new table, since removing a key and adding another would change the order.
fn map_keys<K: Key + Copy, V: Copy>(table: Map<K, V>, change: fn(K) -> K) -> Map<K, V> {
  proved require are_distinct(table.keys().map(change))

  claim identical(result.keys(), table.keys().map(change))
  claim identical(result.values(), table.values())

  var changed = Map<K, V>()
  changed.reserve(table.size)
  for key, value in table { changed.put(change(key), value) }
  changed
}

// A key that's already in the table keeps its position, and new ones go last.
fn put_all<K: Key + Copy, V: Copy + Equal>(edit table: Map<K, V>, take entries: List<(K, V)>) {
  spec all = old entries
  spec keys = all.map(entry => entry.0)
  proved require are_distinct(keys)

  claim identical(table.keys(), joined((old table).keys(), keys))
  claim every entry in all { table.get(entry.0) == entry.1 }
  claim every key: K { keys.has(key) or table.get(key) == (old table).get(key) }

  for done, (key, value) in take entries {
    invariant identical(table.keys(), joined((old table).keys(), keys[..done]))
    invariant every i in 0..done { table.get(keys[i]) == all[i].1 }
    invariant every other: K {
      keys[..done].has(other) or table.get(other) == (old table).get(other)
    }

    table.put(key, value)
  }
}
