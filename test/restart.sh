#!/bin/sh
# Runs a weekly report twice, so that the second run has nothing of the first but the file it saved.
set -eu

package=$PWD
folder=$(mktemp -d)
trap 'rm -rf "$folder"' EXIT
stet new "$folder/report" tool empty
cd "$folder/report"
stet add "$package" local/detours

cat > src/main.stet <<'END'
import bytes { Bytes }
import io
import json { Json }
import local/detours

data Report is Json, Bytes { week: Int, summary: detours.Summary<Text> }

fn summary_of(views: [(Str, Int)]) -> detours.Summary<Text> {
  var summary = detours.Summary<Text>()
  summary.add(views, key: view => view.0, cost: view => view.1)
  summary
}

fn print_totals_and_links(summary: detours.Summary<Text>) {
  Console.print("{(summary.histories, summary.total_cost, summary.direct_cost)}")
  for link in summary.links() {
    figures = (link.followed, link.wrong_turns, link.wrong_turn_cost)
    Console.print("{link.from}>{link.to} {figures}")
  }
}

fn print_places(summary: detours.Summary<Text>) {
  for p in summary.places() {
    visits = "{p.visits}, {p.histories}, {p.direct_cost}, {p.erased_cost}"
    turns = "{p.dead_ends}, {p.abandoned}, {p.side_trips}, {p.side_trip_cost}"
    Console.print("{p.key} ({visits}, {turns})")
  }
}

fn first_week() {
  summary = summary_of([("h", 5), ("b", 10), ("i", 40), ("b", 3), ("r", 20)])
  report = Report { week: 1, summary }
  io.save("report.json", json.encode(report))
  io.save("report.bin", bytes.encode(report))
}

fn second_week(take report: Report) {
  Console.print("week {report.week}")
  print_places(report.summary)
  print_totals_and_links(report.summary)

  report.summary.rename("b", "p")
  report.summary.merge(summary_of([("h", 4), ("p", 6), ("i", 25), ("p", 2), ("r", 30)]))
  print_totals_and_links(report.summary)
}

fn main() {
  [command] = Env.args() else panic("it takes one argument")
  if command == "save" {
    first_week()
  } else if command == "json" {
    second_week(json.decode<Report>(io.read("report.json")))
  } else {
    second_week(bytes.try_decode<Report>(io.read("report.bin")) else panic("it was refused"))
  }
}
END

cat > expected <<'END'
week 1
i (1, 1, 0, 40, 1, 1, 0, 0)
b (2, 1, 10, 3, 0, 0, 1, 43)
h (1, 1, 5, 0, 0, 0, 0, 0)
r (1, 1, 20, 0, 0, 0, 0, 0)
(1, 78, 35)
b>i (1, 1, 43)
h>b (1, 0, 0)
i>b (1, 0, 0)
b>r (1, 0, 0)
(2, 145, 75)
p>i (2, 2, 70)
h>p (2, 0, 0)
i>p (2, 0, 0)
p>r (2, 0, 0)
END

stet needs src/main.stet --fix

# This is what `stet accept` recorded for the program, with the first version that could save. Users
# have such records too. If the release refuses this one, so will theirs (see saving.stet).
cp -R "$package/test/accepted" saved
stet release
out/main save
for format in json bytes; do
  out/main "$format" > printed
  diff expected printed
done
