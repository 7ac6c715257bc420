# detours
This Stet package shows where visitors lose their way. You give it the places that someone visited, such as the pages of a help site, and it erases the loops. What's left is the *direct trail*, which is the way they could have gone. Each erased loop is kept as a *side trip*, with its dead ends and its cost.

A *summary* adds up many visitors' lists, or *histories*, to show which places and links cost them the most. It can be saved for a later run.

It's proved that no visit or cost is lost. The last section says what else is proved, and what's only tested.

## Getting started
Make a program, and add this package to it.

```sh
stet new trails tool empty
cd trails
stet add PATH/TO/THIS/FOLDER local/detours
```

Put this in src/main.stet, and run it with `stet run`. Each later example is a whole program too, and its comments show what it prints.

```stet
import local/detours

data View { page: Text, seconds: Int }

fn main() {
  views = [
    View { page: "home", seconds: 5 },
    View { page: "billing", seconds: 10 },
    View { page: "invoices", seconds: 40 },
    View { page: "billing", seconds: 3 },
    View { page: "refunds", seconds: 20 },
  ]

  trail = detours.erase_loops(views, key: view => view.page, cost: view => view.seconds)

  Console.print(trail.direct().map(view => view.page).join(" > "))  // home > billing > refunds
  Console.print(trail.dead_ends().map(view => view.page).join(", "))  // invoices
  for trip in trail.detours() {
    Console.print("{trip.cost} s from {views[trip.left_at].page}")  // 43 s from billing
  }
}
```

demo/main.stet is a longer program, which prints the nested side trips as an outline.

## Erasing loops
| Argument of `erase_loops` | What it says | Default |
|-|-|-|
| `visits` | The visits in order, of any type that can be copied | |
| `key` | Which place a visit is to | |
| `cost` | What a visit cost, as an Int in a unit such as milliseconds or cents. It may be negative | 1 for each |
| `is_essential` | Whether a visit has to stay on the direct trail | None does |
| `direction` | `:forward` erases each loop as it closes, and `:backward` works from the end | `:forward` |

`erase_loops` takes time and memory in proportion to the list, which comes to about a tenth of a second for a million visits with Int keys. It fails only with `CostOverflow`, when a total that it would report doesn't fit in an Int.

Here each letter is a place, `*` marks an essential visit, and side trips are in brackets.

| Visits | Forward | Backward | |
|-|-|-|-|
| `a b c b d` | `a b [c b] d` | `a [b c] b d` | The first visit to b stays, or the last. |
| `a b c d c b` | `a b [c [d c] b]` | `a [b [c d] c] b` | Side trips nest. The dead end is d. |
| `a b a c b d` | `a [b a] c b d` | `a [b a c] b d` | Loops that cross give different trails. |
| `a b c* b d` | `a b c* b d` | `a b c* b d` | A loop around an essential visit stays. |
| `a b c b* d` | `a [b c] b* d` | `a [b c] b* d` | An essential visit stands for its place. |
| `a b* c b* d` | `a b* [c] b* d` | `a b* [c] b* d` | Two essential visits both stay. |

## Reading a trail
| On a `Trail` | What it gives |
|-|-|
| `direct()` | The visits that weren't erased |
| `dead_ends()` | The visits at which the visitor gave up and turned back |
| `detours()` | The side trips that leave from the direct trail |
| `side_trips()` | The side trips at every depth, in the order they began |
| `direct_cost`, `total_cost` | The cost of the direct trail, and of all the visits |
| `restore()` | The original list, made by putting the side trips back |
| `steps` | The direct trail with its detours in place, each step being `:visit(visit)` or `:side_trip(trip)` |
| `steps_in(trip)` | The same for one of this trail's side trips. It panics for any other |
| `has(trip)` | Whether a side trip is one of this trail's, at any depth |
| `outline()` | A line with a `depth` and a `step` for every step, so that you needn't recurse |

A `Visit` has your `item`, its `position` in the list, its `cost` and `is_dead_end`. A `SideTrip` has the positions `left_at` and `back_at`, the range `start..end` that it erased, its `cost` with its nested side trips, and its `own_cost` without them. Two side trips are equal if those six fields are, even if they're from different trails.

## Summing up many visitors
This finds a site's worst links, which are those whose wrong turns cost its visitors the most.

```stet
import local/detours

data View { page: Text, seconds: Int }

fn view(page: Str, seconds: Int) -> View { View { page, seconds } }

fn main() {
  histories: List<List<View>> = [
    [view("home", 5), view("billing", 10), view("invoices", 40), view("billing", 3)],
    [view("home", 4), view("billing", 6), view("plans", 20), view("billing", 2), view("home", 1)],
    [view("billing", 7), view("invoices", 25), view("billing", 2), view("refunds", 9)],
  ]

  var summary = detours.Summary<Text>()
  for views in histories { summary.add(views, key: seen => seen.page, cost: seen => seen.seconds) }

  for link in summary.links().first_items(3) {
    Console.print("{link.from} > {link.to}: {link.wrong_turn_cost} s")
  }

  // billing > invoices: 70 s
  // home > billing: 29 s
  // billing > plans: 22 s
}
```

**The links' costs overlap, so don't total them.** A wrong turn's cost includes the side trips nested in it, so the 22 s above are also part of the 29 s. All the time that was lost is `total_cost - direct_cost`, which here is 99 s. The places' costs don't overlap, and may be totalled.

| On a `Summary` | What it does |
|-|-|
| `add(visits, key, …)` | Erases one history's loops and adds it. It has the same arguments and defaults as `erase_loops` |
| `merge(other)` | Adds another summary's histories after this one's, as days into a week |
| `rename(old_key, new_key)` | Gives a place a new key, in its links too |
| `histories`, `total_cost`, `direct_cost` | The number of histories, the cost of all their visits, and that of their direct trails |
| `places()` | Every place, with the highest `erased_cost` first |
| `links()` | Every link, with the highest `wrong_turn_cost` first |
| `place(key)`, `link(from, to)` | One place or link, or none if it was never met |

Ties go to the one that was met first. Equal keys are the same place across histories, but no loop or link spans two of them. A summary keeps its keys, so their type can't borrow. For text, use `Summary<Text>`, and `key` may still return a `Str`.

| A `Place` has its `key` and | What it counts |
|-|-|
| `visits`, `histories` | Its visits, and the histories that visited it |
| `direct_cost`, `erased_cost` | The cost of its visits on direct trails, and of its other visits |
| `dead_ends` | Its visits that were dead ends |
| `abandoned` | The histories in which it had a dead end, and is nowhere on the direct trail |
| `side_trips` | The side trips that left from it, at any depth, reloads included |
| `side_trip_cost` | Those side trips' own costs, without the ones nested in them |

A link is a move from one place straight to a different one, in the order it happened, whichever direction erases the loops. So a reload is no link, and no wrong turn.

| A `Link` has its `from` and `to`, and | What it counts |
|-|-|
| `followed` | How often it was followed |
| `wrong_turns` | The side trips, at any depth, whose first move it was |
| `wrong_turn_cost` | Those side trips' costs, with the ones nested in them |

`add` and `merge` fail with `CostOverflow` if a figure that the summary would then report doesn't fit in an Int, and `add` also if the history would fail alone. After a failure the summary is as it was, and still usable.

A summary's memory grows with its different places and links, and `add` takes time in proportion to its history. With Int keys, 200,000 histories of ten random visits over 50,000 places take about a second and 100 MB, and with short Text keys, two or three seconds and 430 MB. One history of a million deeply nested visits takes about a second, and 600 MB while it's being added.

## Saving a summary
A summary can be saved as JSON or as bytes, alone or inside a record of your own, whenever its keys can. Summaries with other keys work in every other way. This weekly report adds to what its last run saved.

```stet
import io
import json { Json }
import local/detours

data Report { weeks: Int, summary: detours.Summary<Text> }
Report is Json { is_saved = true }

fn read_report() -> Report {
  // Only a missing file starts afresh. A damaged one stops the run, and isn't overwritten.
  saved = io.read("report.json") catch io.Error { reason: :missing, .. } {
    return Report { weeks: 0, summary: detours.Summary() }
  }

  json.decode<Report>(saved)
}

fn main() {
  var report = read_report()
  report.weeks += 1
  report.summary.add(["/", "/billing", "/invoices", "/billing", "/refunds"], key: url => url)
  io.save("report.json", json.encode(report))

  // This prints 1 on the first run, and 2 on the second.
  Console.print("{report.summary.link("/billing", "/invoices")?.wrong_turns else 0}")
}
```

A new program may not touch any file, so allow report.json before you run this one. The first command adds `may edit report.json` to your package.stet. The second records the saved format, which a release requires, in a folder that you should commit.

```sh
stet needs src/main.stet --fix
stet accept
stet run
```

| A summary alone | To save it | To read it back | If that's refused |
|-|-|-|-|
| As JSON | `json.encode(summary)` | `json.decode<detours.Summary<Text>>(saved)` | It fails with a `json.Error` |
| As bytes | `bytes.encode(summary)` | `bytes.try_decode<detours.Summary<Text>>(saved)` | It returns none |

For a record in bytes, write `Report is Bytes`. If the key is a record or a variant of yours, give it a line too, such as `Page is Json, Bytes`, to save a summary alone. A key has to read back equal to what was saved, so don't `skip` any of its fields.

What's read back gives the same totals, listings and lookups as the original. Later adds, merges and renames give the same answers and refusals, ties included.

Reading is refused, with no crash, if the data:
- is cut short, or lacks a figure
- has a negative count
- has a link from a place to itself, or to or from a missing place
- has the same place or link twice
- has places whose direct, erased or side trips' costs don't add up to its totals

**Other edits may not be noticed,** since there's no checksum. A count that's wrong but not negative is accepted, and so are a changed `wrong_turn_cost`, a link that was removed, a cost that was moved to another place, and a new order of ties.

Saving and reading take time in proportion to the places and links. For 50,000 places and 1.8 million links with short Text keys, the two together take about a second, and 600 MB on top of the original summary. That one is 170 MB as JSON, and 50 MB as bytes.

## When a page moves
Say /billing has become /payments. To carry last week's summary over to the new address, read it back, and rename the place there **before you merge** this week's in. This example makes both in one run, to be short.

```stet
import local/detours

fn main() {
  var last_week = detours.Summary<Text>(), this_week = detours.Summary<Text>()
  last_week.add(["/", "/billing", "/invoices", "/billing", "/refunds"], key: url => url)
  this_week.add(["/", "/payments", "/invoices", "/payments", "/refunds"], key: url => url)

  last_week.rename("/billing", "/payments")
  last_week.merge(this_week)

  for link in last_week.links().first_items(1) {
    Console.print("{link.from} > {link.to}: {link.wrong_turns}")  // /payments > /invoices: 2
  }
}
```

The place and its links keep their figures and their positions in the listings, the totals stay as they were, and the old key gives nothing. Renaming a key that was never met, or a place to its own key, changes nothing and isn't an error, even if the new key is in use.

**A rename can't join two places.** It fails with `KeyInUse` if another place has the new key, and the summary is then as it was. Nor is it remembered, so a later history or merge that uses the old key starts a new place. While visitors may still use both addresses, have `key` return the new one for both.

A rename takes time in proportion to the summary's places and links, and about as much memory again while it runs. For 50,000 places and two million links, that's a quarter of a second with Int keys, and under a second with short Text keys.

## What's proved, and what's only tested
*Proved* means that Stet's prover has shown a rule to hold for every history, and *tested* means that it held on the ones that were tried.

**It's proved that nothing gets lost.** Putting the side trips back gives your original list, every side trip is a loop that the visitor really made, and the costs add up to your total. A summary's places account for all of its cost too. Merging adds the figures up, renaming keeps them, and a change that's refused leaves the summary as it was. No history makes the package panic or run forever.

**The finer choices are only tested.** Those are which loops get erased, which visits are dead ends, and what a history adds to each place and link. Tests compare them with slow, simple models, on every short history and on many generated ones. Saving is proved in two halves, and only tested as a whole. Speed is only tested too.

To run the proofs and the tests yourself, use `stet prove --thorough` and `stet test --thorough --scripts` in this folder.

### Where the proofs stop
- They cover two kinds of visit. One is a record with an Int key and any cost, essential or not. The other is plain text with the default cost and nothing essential. Saving is proved for Int and Text keys. Other types run the same code, but your release doesn't prove the rules for them.
- That merging matches adding is proved for those records alone. That proof and the one of saving assume that Maps with the same entries in the same order behave alike.
- They don't cover running out of memory, or a `key`, `cost` or `is_essential` of yours that panics, never returns or has effects.
- A side trip doesn't say which history it's from. If another history's trail has an equal one, its `steps_in` accepts yours, and returns that history's visits.
- Your own guards may not be provable from these rules. Under `must not panic`, test `has(trip)` before `steps_in(trip)`, and write `views.get(trip.left_at)` in place of `views[trip.left_at]`.

### Trails in detail
These are proved for both directions:
- The direct trail is some of the visits, in order, with every essential one. It starts and ends at the original places, and only makes moves that the visitor made. It has a place twice only if both visits are essential, or an essential one lies between them.
- A side trip ends at the next visit to the place that it left. It erases every visit between those two, and none outside them.
- Each cost is the sum for the visits that it covers. `direct_cost` makes up `total_cost` together with the detours' costs, or with the own costs at every depth.
- In `side_trips()` and `outline()`, each entry is inside or after every earlier one. The outline has each visit once, at its true depth.
- `steps_in` accepts every side trip that its trail gives you, and its steps cover just that range.
- `erase_loops` succeeds if no cost is negative and their total fits in an Int. No call runs out of stack.

Besides the choice of loops and dead ends, tests alone check how loops nest, which of a loop's two ends stays, and the order of `detours()`. They also check that no listing drops or repeats a side trip that costs nothing, that `has` is false for one that isn't listed, and that negative or huge costs are refused only when a total doesn't fit.

### Summaries in detail
These are proved:
- The places' direct costs add up to `direct_cost`. Their erased costs make up the rest of `total_cost`, and so do their side trips' costs. No count is negative, and no link leads from a place to itself.
- `add` counts a history once, and adds the cost of all its visits to `total_cost`.
- `merge` adds up each figure, and is refused just when a sum doesn't fit. `add` does the same with one history's figures. If histories can be added both to an empty day and to a week, then merging that day into the week gives the same summary as adding them, ties included.
- `rename` moves a place's figures and links to the new key, changes nothing else, and is refused just when the keys are two different places.
- The listings have each place and link once, as it's looked up, with the highest cost first. Ties keep the order in which the summary took them in.
- A summary's totals, places and links read back unchanged from both formats, and they give exactly that summary again. Figures that were read are refused just for the last four reasons under "Saving a summary", and otherwise the summary has just those figures.

Tests alone check how one history's figures are worked out, including its direct cost and what it met first, and that this fails only if `erase_loops` would. They also check that a `Place` or a `Link` has each figure in the right field, that `encode` and `decode` join up the two proved halves of saving, that data which is cut short or lacks a figure is refused, and that what the first version saved is still read.

### What the scripts test
The scripts in test/ run this page's examples, and release other programs that add the package. Under a time limit, they erase a million visits, add 200,000 histories, rename a place that has a million links, and save almost two million links. They check that more histories of the same places and links take no more memory, but nothing checks a trail's memory.
