#!/bin/sh
# Adds the package to a new program and releases that. Generic code is checked again for each type
# and closure that an importer gives it, so this can fail even though the package's own proofs pass.
set -eu

package=$PWD
folder=$(mktemp -d)
trap 'rm -rf "$folder"' EXIT
stet new "$folder/importer" tool empty
cd "$folder/importer"
stet add "$package" local/detours > added
if grep -E 'unproved guard|may not terminate' added; then exit 1; fi

cat > src/main.stet <<'END'
import ./careful
import local/detours

data View { page: Text, zoom: F64 }

fn main() {
  borrowed = detours.erase_loops(["a", "b", "a", "c"], url => url)
  Console.print(borrowed.direct().join(" "))
  for trip in borrowed.side_trips() { Console.print("{borrowed.steps_in(trip).size}") }

  urls: List<Text> = ["a", "b", "a", "c"]
  Console.print(detours.erase_loops(urls, url => url).restore().join(" "))

  out_and_back = List.filled_by(200_001, i => min(i, 200_000 - i))
  Console.print("{detours.erase_loops(out_and_back, place => place).side_trips().size}")

  // No proof can follow a closure that has effects.
  views = urls.map(page => View { page, zoom: 1.5 })
  timed = detours.erase_loops(views, view => (view.page, 0), cost: _ => Random.below(9))
  Console.print(timed.dead_ends().map(view => view.page).join(" "))

  careful.print_detours(urls)
}
END

cat > src/careful.stet <<'END'
must not panic

import local/detours

pub fn print_detours(urls: [Text]) {
  trail = detours.erase_loops(urls, url => url)
  for trip in trail.detours() {
    if trail.has(trip) { Console.print("{trail.steps_in(trip).size}") }
  }
}
END

stet release
out/main > printed
printf 'a c\n2\na b a c\n100000\nb\n2\n' | diff - printed

# A development build runs even the contracts that are proved, and complains of a slow one.
stet run 2>&1 | diff - printed
