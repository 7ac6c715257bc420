# detours
A Stet package that erases the loops from a list of visited places. It leaves a direct trail, and a nested account of every side trip, with its dead ends and its cost. A summary adds up many such lists, by place and by link, and can be saved for a later run.

Add it to your project with `stet add PATH/TO/THIS/FOLDER local/detours`.

```stet
import local/detours

data View { page: Text, seconds: Int }

fn main() {
  views = [
    View { page: "home", seconds: 5 },
    View { page: "billing", seconds: 10 },
    View { page: "invoices", seconds: 40 },
    View { page: "billing", seconds: 3 },
    View { page: "refunds", seconds: 20 },
  ]

  trail = detours.erase_loops(views, key: view => view.page, cost: view => view.seconds)

  Console.print(trail.direct().map(view => view.page).join(" > "))  // home > billing > refunds
  Console.print(trail.dead_ends().map(view => view.page).join(", "))  // invoices
  for trip in trail.detours() {
    Console.print("{trip.cost} s from {views[trip.left_at].page}")  // 43 s from billing
  }
}
```

demo/main.stet is a longer program, which prints the nested side trips as an outline.

## Erasing loops
| Argument of `erase_loops` | What it says | Default |
|-|-|-|
| `visits` | The visits in order, of any type that can be copied | |
| `key` | Which place a visit is to | |
| `cost` | What a visit cost, as an Int in a unit such as milliseconds or cents | 1 for each |
| `is_essential` | Whether a visit has to stay on the direct trail | None does |
| `direction` | `:forward` erases each loop as it closes, and `:backward` works from the end | `:forward` |

It takes time and memory in proportion to the list, about a tenth of a second for a million visits with Int keys. It fails only with `CostOverflow`, when a total that it would report doesn't fit in an Int.

Here each letter is a place, `*` marks an essential visit, and side trips are in brackets.

| Visits | Forward | Backward | |
|-|-|-|-|
| `a b c b d` | `a b [c b] d` | `a [b c] b d` | The first visit to b stays, or the last. |
| `a b c d c b` | `a b [c [d c] b]` | `a [b [c d] c] b` | Side trips nest. The dead end is d. |
| `a b a c b d` | `a [b a] c b d` | `a [b a c] b d` | Loops that cross give different trails. |
| `a b c* b d` | `a b c* b d` | `a b c* b d` | A loop around an essential visit stays. |
| `a b c b* d` | `a [b c] b* d` | `a [b c] b* d` | An essential visit stands for its place. |
| `a b* c b* d` | `a b* [c] b* d` | `a b* [c] b* d` | Two essential visits both stay. |

## Reading a trail
| On a `Trail` | What it gives |
|-|-|
| `direct()` | The visits that weren't erased |
| `dead_ends()` | The visits at which the visitor gave up and turned back |
| `detours()` | The side trips that leave from the direct trail |
| `side_trips()` | The side trips at every depth, in the order they began |
| `direct_cost`, `total_cost` | The cost of the direct trail, and of all the visits |
| `restore()` | The original list, made by putting the side trips back |
| `steps` | The direct trail with its detours in place, each step being `:visit(visit)` or `:side_trip(trip)` |
| `steps_in(trip)` | The same for one of this trail's side trips. It panics for any other |
| `has(trip)` | Whether a side trip is one of this trail's, at any depth |
| `outline()` | A line with a `depth` and a `step` for every step, so that you needn't recurse |

A `Visit` has your `item`, its `position` in the list, its `cost` and `is_dead_end`. A `SideTrip` has the positions `left_at` and `back_at`, the range `start..end` that it erased, its `cost` with its nested side trips, and its `own_cost` without them. Two side trips are equal if those six fields are, even if they're from different trails.

## Summing up many visitors
This finds a site's worst links, which are those whose wrong turns cost its visitors the most.

```stet
import local/detours

data View { page: Text, seconds: Int }

fn view(page: Str, seconds: Int) -> View { View { page, seconds } }

fn main() {
  histories: List<List<View>> = [
    [view("home", 5), view("billing", 10), view("invoices", 40), view("billing", 3)],
    [view("home", 4), view("billing", 6), view("plans", 20), view("billing", 2), view("home", 1)],
    [view("billing", 7), view("invoices", 25), view("billing", 2), view("refunds", 9)],
  ]

  var summary = detours.Summary<Text>()
  for views in histories { summary.add(views, key: seen => seen.page, cost: seen => seen.seconds) }

  for link in summary.links().first_items(3) {
    Console.print("{link.from} > {link.to}: {link.wrong_turn_cost} s")
  }

  // billing > invoices: 70 s
  // home > billing: 29 s
  // billing > plans: 22 s
}
```

**The links' costs overlap, so don't total them.** A wrong turn's cost includes the side trips nested in it, so the 22 s above are also part of the 29 s. All the time that was lost is `total_cost - direct_cost`, which here is 99 s. The places' costs don't overlap, and may be totalled.

| On a `Summary` | What it does |
|-|-|
| `add(visits, key, …)` | Erases one history's loops and adds it. It has the same arguments and defaults as `erase_loops` |
| `merge(other)` | Adds another summary's histories after this one's, as days into a week |
| `rename(old_key, new_key)` | Gives a place a new key, in its links too |
| `histories`, `total_cost`, `direct_cost` | The number of histories, the cost of all their visits, and that of their direct trails |
| `places()` | Every place, with the highest `erased_cost` first |
| `links()` | Every link, with the highest `wrong_turn_cost` first |
| `place(key)`, `link(from, to)` | One place or link, or none if it was never met |

Ties go to the one that was met first. Equal keys are the same place across histories, but no loop or link spans two of them. A summary keeps its keys, so their type can't borrow. For text, use `Summary<Text>`, and `key` may still return a `Str`.

| A `Place` has its `key` and | What it counts |
|-|-|
| `visits`, `histories` | Its visits, and the histories that visited it |
| `direct_cost`, `erased_cost` | The cost of its visits on direct trails, and of its other visits |
| `dead_ends` | Its visits that were dead ends |
| `abandoned` | The histories in which it had a dead end, and is nowhere on the direct trail |
| `side_trips` | The side trips that left from it, at any depth, reloads included |
| `side_trip_cost` | Those side trips' own costs, without the ones nested in them |

A link is a move from one place straight to a different one, in the order it happened, whichever direction erases the loops. So a reload is no link, and no wrong turn.

| A `Link` has its `from` and `to`, and | What it counts |
|-|-|
| `followed` | How often it was followed |
| `wrong_turns` | The side trips, at any depth, whose first move it was |
| `wrong_turn_cost` | Those side trips' costs, with the ones nested in them |

`add` and `merge` fail with `CostOverflow` if a figure that the summary would then report doesn't fit in an Int, and `add` also if the history would fail alone. After a failure the summary is as it was, and still usable.

A summary's memory grows with its different places and links, and `add` takes time in proportion to its history. With Int keys, 200,000 histories of ten random visits over 50,000 places take about a second and 100 MB, and with short Text keys, two or three seconds and 430 MB. One history of a million deeply nested visits takes about a second, and 600 MB while it's being added.

## Saving a summary
A summary can be saved as JSON or as bytes, alone or inside a record of your own, whenever its keys can. Summaries with other keys work in every other way. This weekly report adds to what its last run saved.

```stet
import io
import json { Json }
import local/detours

data Report { weeks: Int, summary: detours.Summary<Text> }
Report is Json { is_saved = true }

fn read_report() -> Report {
  // Only a missing file starts afresh. A damaged one stops the run, and isn't overwritten.
  saved = io.read("report.json") catch io.Error { reason: :missing, .. } {
    return Report { weeks: 0, summary: detours.Summary() }
  }

  json.decode<Report>(saved)
}

fn main() {
  var report = read_report()
  report.weeks += 1
  report.summary.add(["/", "/billing", "/invoices", "/billing", "/refunds"], key: url => url)
  io.save("report.json", json.encode(report))

  // This prints 1 on the first run, and 2 on the second.
  Console.print("{report.summary.link("/billing", "/invoices")?.wrong_turns else 0}")
}
```

| A summary alone | To save it | To read it back | If that's refused |
|-|-|-|-|
| As JSON | `json.encode(summary)` | `json.decode<detours.Summary<Text>>(saved)` | It fails with a `json.Error` |
| As bytes | `bytes.encode(summary)` | `bytes.try_decode<detours.Summary<Text>>(saved)` | It returns none |

For a record in bytes, write `Report is Bytes`. If the key is a record or a variant of yours, give it a line too, such as `Page is Json, Bytes`, to save a summary alone. A key has to read back equal to what was saved, so don't `skip` any of its fields.

What's read back gives the same totals, listings and lookups as the original. Later adds, merges and renames give the same answers and refusals, ties included.

Reading is refused, with no crash, if the data:
- is cut short, or lacks a figure
- has a negative count
- has a link from a place to itself, or to or from a missing place
- has the same place or link twice
- has places whose direct, erased or side trips' costs don't add up to its totals

**Other edits may not be noticed,** since there's no checksum. A count that's wrong but not negative is accepted, and so are a changed `wrong_turn_cost`, a link that was removed, a cost that was moved to another place, and a new order of ties.

Saving and reading take time in proportion to the places and links. For 50,000 places and 1.8 million links with short Text keys, the two together take about a second, and 600 MB on top of the original summary. That one is 170 MB as JSON, and 50 MB as bytes.

## When a page moves
Say /billing has become /payments. To carry last week's summary over to the new address, read it back, and rename the place there **before you merge** this week's in. This example makes both in one run, to be short.

```stet
import local/detours

fn main() {
  var last_week = detours.Summary<Text>(), this_week = detours.Summary<Text>()
  last_week.add(["/", "/billing", "/invoices", "/billing", "/refunds"], key: url => url)
  this_week.add(["/", "/payments", "/invoices", "/payments", "/refunds"], key: url => url)

  last_week.rename("/billing", "/payments")
  last_week.merge(this_week)

  for link in last_week.links().first_items(1) {
    Console.print("{link.from} > {link.to}: {link.wrong_turns}")  // /payments > /invoices: 2
  }
}
```

The place and its links keep their figures and their positions in the listings, the totals stay as they were, and the old key gives nothing. Renaming a key that was never met, or a place to its own key, changes nothing and isn't an error.

**A rename can't join two places.** It fails with `KeyInUse` if another place has the new key, and the summary is then as it was. Nor is it remembered, so a later history or merge that uses the old key starts a new place. While visitors may still use both addresses, have `key` return the new one for both.

A rename takes time in proportion to the summary's places and links, and about as much memory again while it runs. For 50,000 places and two million links, that's a quarter of a second with Int keys, and under a second with short Text keys.

## What's proved
These hold in both directions, for any places, costs and essential visits:
- Putting the side trips back gives the original list exactly.
- The direct trail is some of the visits, in order. It starts and ends at the original places, and only goes from one place to another if the visitor did.
- Every essential visit is on the direct trail.
- If the direct trail has two visits to a place, then an essential visit lies between them, or both are essential.
- Every side trip, at any depth, is a loop: `back_at` is the next visit to the place that it left at `left_at`. It erases every visit between those two, and none outside them.
- `total_cost` is the cost of all the visits, and `direct_cost` that of the direct trail. A side trip's `cost` is that of the visits in its range, and its `own_cost` that of the visits among its own steps.
- `direct_cost` and the detours' costs add up to `total_cost`. So do `direct_cost` and the own costs at every depth.
- `side_trips()` and `outline()` are in order: each entry is inside or after every entry before it. The outline has each visit once, and a line's `depth` counts the side trips around it.
- `steps_in` accepts every side trip that its trail gives you. The steps that it returns cover just that side trip's range, and the visits among them add up to its `own_cost`.
- `erase_loops` doesn't fail if no cost is negative and their total fits in an Int.
- Every call ends, and no history makes the package panic or run out of stack.

And of a summary:
- Each history that's added counts once, and adds the cost of all its visits to `total_cost`.
- The places' direct and erased costs add up to `total_cost`, and their direct costs alone to `direct_cost`. `direct_cost` and the places' side trips' own costs add up to `total_cost` too.
- A refused history, merge or rename leaves the summary exactly as it was.
- A merge adds up each figure of the two summaries, and is refused just when one of those sums doesn't fit. `add` does the same with one history's figures, but working those out is only tested.
- Merging a day into a week gives the same summary as adding the day's histories to the week one by one, ties included. If none of those would be refused, nor is the merge.
- `places()` and `links()` list each place and link once, with the figures that looking it up gives, and the highest cost first. Ties keep the order in which the summary took them in.
- After a rename, the new key gives the figures that the old key gave, for the place and for each link to or from it, and the old key gives nothing. The other keys, all the figures and totals, and the order of ties stay as they were.
- A rename is refused just when the two keys differ and both are places. If they're equal, or the old key isn't a place, the summary stays exactly as it was.
- No count is ever negative, and no link leads from a place to itself.
- The totals, places and links that a summary saves read back unchanged, as JSON and as bytes. They're always accepted, and give exactly that summary again, down to the order of ties.
- Totals, places and links that were read are refused just when they have a negative count, a link from a place to itself or to or from a missing place, a repeated place or link, or costs that don't add up. Otherwise the summary has just those figures. So no data gives you one whose costs don't add up.

### Where the proofs stop
- The rules are proved for two kinds of visit: records with an Int key and any cost, essential or not, and plain text with the default cost and nothing essential. That merging matches adding is proved for the records alone, and assumes that Maps with the same entries in the same order behave alike. Saving is proved for Int and Text keys, and makes the same assumption. Other types run the same code, but your release doesn't prove the rules for them.
- The proofs don't cover running out of memory, or a `key`, `cost` or `is_essential` of yours that panics, never returns or has effects.
- Saving is proved in two halves: from a summary to a record of its totals, places and links and back, and from that record to JSON or bytes and back. That `encode` and `decode` join the two up is only tested.
- A side trip doesn't say which history it's from. If another history's trail has an equal one, its `steps_in` accepts yours, and returns that history's visits.
- Your own guards may not be provable from these rules. Under `must not panic`, test `has(trip)` before `steps_in(trip)`, and write `views.get(trip.left_at)` in place of `views[trip.left_at]`.

## What's only tested
- Which loops each direction erases, that a loop inside a side trip gets a side trip of its own, which of a loop's two ends stays, the dead ends, the order of `detours()`, and that `detours()`, `side_trips()` and `outline()` neither leave out nor repeat a side trip that costs nothing. These are compared with a slow model on every walk of up to nine visits, on every choice of essential visits among up to seven, and on generated walks, some with 300 visits and side trips over 20 deep.
- That `has` is false for every side trip that `side_trips()` doesn't list, on every pair of walks of up to five visits.
- That with negative or huge costs, `CostOverflow` comes only when a reported total doesn't fit.
- That the time is in proportion to the list. test/large.stet runs walks of a million visits under a time limit, with side trips nested half a million deep. Nothing checks a trail's memory.
- Working out one history's figures: its direct cost, what it adds to each place and link, and which of those it met first. Also that this fails only if `erase_loops` would, and that a `Place` or a `Link` has each figure in the right field. These are compared with a slow model on every history of up to five visits among three places, and on generated runs of adding, merging and renaming, some with extreme costs.
- That `add` takes time in proportion to its history, and that more histories of the same places and links take no more memory. test/large_summary.stet adds 200,000 histories over 50,000 places, and one of a million visits, under a time limit.
- That a rename takes time in proportion to the summary. The same script renames a place that has a million links, under a time limit.
- Saving a summary and reading it back as a whole. That's compared with the slow model after every step of generated runs, tried with other kinds of key, and done across two runs of a program (test/restart.sh).
- That data which is cut short or lacks a figure is refused, and that what this version saves can still be read.
- That saving and reading take time in proportion to the summary. test/large_summary.stet does both for almost two million links, under a time limit.
- That another program can add the package with no warning of a panic or an endless loop, and be released with its own types (test/importer.sh).
