#!/bin/sh
# Adds the package to a new program and releases that. Generic code is checked again for each type
# and closure that an importer gives it, so this can fail even though the package's own proofs pass.
set -eu

package=$PWD
folder=$(mktemp -d)
trap 'rm -rf "$folder"' EXIT
stet new "$folder/importer" tool empty
cd "$folder/importer"
stet add "$package" local/detours > added
if grep -E 'unproved guard|may not terminate' added; then exit 1; fi

cat > src/main.stet <<'END'
import bytes { Bytes }
import json { Json }
import ./careful
import local/detours

data View { page: Text, zoom: F64 }

// These keys can be saved in one format only, or in none.
data Slug is Json { text: Text }
data Timings is Bytes { summary: detours.Summary<Duration> }
type Unsaved { number: Int }

fn main() {
  borrowed = detours.erase_loops(["a", "b", "a", "c"], url => url)
  Console.print(borrowed.direct().join(" "))
  for trip in borrowed.side_trips() { Console.print("{borrowed.steps_in(trip).size}") }

  urls: List<Text> = ["a", "b", "a", "c"]
  Console.print(detours.erase_loops(urls, url => url).restore().join(" "))

  out_and_back = List.filled_by(200_001, i => min(i, 200_000 - i))
  Console.print("{detours.erase_loops(out_and_back, place => place).side_trips().size}")

  // No proof can follow a closure that has effects.
  views = urls.map(page => View { page, zoom: 1.5 })
  timed = detours.erase_loops(views, view => (view.page, 0), cost: _ => Random.below(9))
  Console.print(timed.dead_ends().map(view => view.page).join(" "))

  careful.print_detours(urls)

  var summary = detours.Summary<Text>()
  summary.add(views, view => view.page, cost: _ => Random.below(9))
  summary.add(["a?1", "b", "a?2"], url => url.cut('?').0, direction: :backward)
  Console.print("{summary.link("a", "b")?.wrong_turns else 0}")
  careful.print_worst(summary, urls)

  var deep = detours.Summary<(Int, Bool)>()
  deep.add(out_and_back, place => (place, true))
  Console.print("{deep.links().size}")
  deep.rename((0, true), (0, false))
  Console.print("{deep.link((0, false), (1, true))?.wrong_turn_cost else 0}")

  careful.print_read_back(summary)
  deep_again = bytes.try_decode<detours.Summary<(Int, Bool)>>(bytes.encode(deep))
  Console.print("{deep_again?.links() == deep.links()}")

  var slugs = detours.Summary<Slug>()
  slugs.add(urls, text => Slug { text })
  Console.print("{json.decode<detours.Summary<Slug>>(json.encode(slugs)).total_cost}")

  var timings = Timings { summary: detours.Summary() }
  timings.summary.add([1s, 2s, 1s], wait => wait)
  Console.print("{bytes.try_decode<Timings>(bytes.encode(timings))?.summary.total_cost else 0}")

  var unsaved = detours.Summary<Unsaved>()
  unsaved.add([1, 2], number => Unsaved { number })
  Console.print("{unsaved.links().size}")
}
END

cat > src/careful.stet <<'END'
must not panic

import bytes
import json
import local/detours

pub fn print_detours(urls: [Text]) {
  trail = detours.erase_loops(urls, url => url)
  for trip in trail.detours() {
    if trail.has(trip) { Console.print("{trail.steps_in(trip).size}") }
  }
}

pub fn print_worst(day: detours.Summary<Text>, urls: [Text]) {
  var week = detours.Summary<Text>()
  week.add(urls, url => url)
  week.merge(day)
  if week.links().first() is some(link) { Console.print("{link.from}>{link.to}") }
  if week.place("b") is some(place) { Console.print("{place.abandoned} of {week.places().size}") }

  week.rename("a", "z")
  if week.links().first() is some(link) { Console.print("{link.from}>{link.to}") }
  week.rename("z", "b") catch detours.KeyInUse(e) { Console.print("{e}") }
}

pub fn print_read_back(week: detours.Summary<Text>) {
  from_json = json.try_decode<detours.Summary<Text>>(json.encode(week))
  from_bytes = bytes.try_decode<detours.Summary<Text>>(bytes.encode(week))
  Console.print("{from_json?.histories else 0} {from_bytes?.histories else 0}")
}
END

stet accept
stet release
out/main > printed
diff - printed <<'END'
a c
2
a b a c
100000
b
2
2
a>b
3 of 3
z>b
the summary already has another place with the new key
200000
200000
2 2
true
4
3
1
END

# A development build runs even the contracts that are proved, and complains of a slow one.
stet run 2>&1 | diff - printed
