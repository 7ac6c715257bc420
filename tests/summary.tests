// Tries adding, merging and renaming as an importer would, on worked examples and on the edges of
// the rules. saving.tests does the same for saving.
import detours { CostOverflow, Direction, KeyInUse, Summary }
import ./comparing { have_same_answers }
import ./notation { add, least, links, most, places, summary_of, totals }

fn merged(take summary: Summary<Text>, other: Summary<Text>) -> Summary<Text> {
  summary.merge(other)
  summary
}

test "a summary starts empty, and an empty history only counts as a history" {
  summary = summary_of(List.filled(2, ""))
  expect totals(Summary<Text>()) == (0, 0, 0)
  expect totals(summary) == (2, 0, 0)
  expect places(summary).is_empty() and links(summary).is_empty()
}

test "three visitors are summed up" {
  summary = summary_of(["h:5 b:10 i:40 b:3 r:20", "h:4 b:6 r:30", "b:7 i:25 b:2 i:9"])
  expect totals(summary) == (3, 161, 91)
  expect places(summary) == [
    "i (3, 2, 9, 65, 2, 1, 0, 0)",
    "b (5, 3, 23, 5, 0, 0, 2, 70)",
    "h (2, 2, 9, 0, 0, 0, 0, 0)",
    "r (2, 2, 50, 0, 0, 0, 0, 0)",
  ]

  expect links(summary) == ["b>i (3, 2, 70)", "h>b (2, 0, 0)", "i>b (2, 0, 0)", "b>r (2, 0, 0)"]

  expect summary.place("b") == summary.places()[1]
  expect summary.place("z") is none
  expect summary.link("b", "i") == summary.links()[0]
  expect summary.link("r", "h") is none
}

test "nested side trips are counted once" {
  summary = summary_of(["a:1 b:2 c:4 d:8 c:16 b:32 e:64"])
  expect totals(summary) == (1, 127, 67)
  expect places(summary) == [
    "b (2, 1, 2, 32, 0, 0, 1, 36)",
    "c (2, 1, 0, 20, 0, 0, 1, 24)",
    "d (1, 1, 0, 8, 1, 1, 0, 0)",
    "a (1, 1, 1, 0, 0, 0, 0, 0)",
    "e (1, 1, 64, 0, 0, 0, 0, 0)",
  ]

  expect links(summary) == [
    "b>c (1, 1, 60)", "c>d (1, 1, 24)", "a>b (1, 0, 0)", "d>c (1, 0, 0)", "c>b (1, 0, 0)",
    "b>e (1, 0, 0)",
  ]
}

test "a history can be erased backward" {
  summary = summary_of(["a:1 b:2 c:4 d:8 c:16 b:32 e:64"], :backward)
  expect totals(summary) == (1, 127, 97)
  expect places(summary) == [
    "c (2, 1, 0, 20, 0, 0, 1, 12)",
    "d (1, 1, 0, 8, 1, 1, 0, 0)",
    "b (2, 1, 32, 2, 0, 0, 1, 18)",
    "a (1, 1, 1, 0, 0, 0, 0, 0)",
    "e (1, 1, 64, 0, 0, 0, 0, 0)",
  ]

  expect links(summary) == [
    "b>c (1, 1, 30)", "c>d (1, 1, 12)", "a>b (1, 0, 0)", "d>c (1, 0, 0)", "c>b (1, 0, 0)",
    "b>e (1, 0, 0)",
  ]
}

test "working backward, the very first visit can be erased" {
  summary = summary_of(["a:1 b:2 c:4 b:8 a:16 d:32"], :backward)
  expect totals(summary) == (1, 63, 48)
  expect places(summary) == [
    "b (2, 1, 0, 10, 0, 0, 1, 6)",
    "c (1, 1, 0, 4, 1, 1, 0, 0)",
    "a (2, 1, 16, 1, 0, 0, 1, 9)",
    "d (1, 1, 32, 0, 0, 0, 0, 0)",
  ]

  expect links(summary)
    == ["a>b (1, 1, 15)", "b>c (1, 1, 6)", "c>b (1, 0, 0)", "b>a (1, 0, 0)", "a>d (1, 0, 0)"]
}

test "one summary can hold histories that were erased in both directions" {
  var summary = Summary<Text>()
  for direction in Direction.all { add(edit summary, "a:1 b:2 a:4 c:8 b:16 d:32", direction) }
  expect totals(summary) == (2, 126, 106)
  expect places(summary) == [
    "a (4, 2, 2, 8, 0, 0, 1, 6)",
    "c (2, 2, 8, 8, 1, 1, 0, 0)",
    "b (4, 2, 32, 4, 1, 0, 1, 14)",
    "d (2, 2, 64, 0, 0, 0, 0, 0)",
  ]

  expect links(summary)
    == ["b>a (2, 1, 14)", "a>b (2, 1, 6)", "a>c (2, 0, 0)", "c>b (2, 0, 0)", "b>d (2, 0, 0)"]
}

test "a reload is a side trip, but neither a link nor a wrong turn" {
  summary = summary_of(["a a b b a b a c"])
  expect totals(summary) == (1, 8, 2)
  expect places(summary)
    == ["a (4, 1, 1, 3, 0, 0, 3, 5)", "b (3, 1, 0, 3, 2, 1, 1, 1)", "c (1, 1, 1, 0, 0, 0, 0, 0)"]

  expect links(summary) == ["a>b (2, 2, 5)", "b>a (2, 0, 0)", "a>c (1, 0, 0)"]
}

test "essential visits stay on the direct trail" {
  summary = summary_of(["a b c* d b", "b* c b*"])
  expect totals(summary) == (2, 8, 7)
  expect places(summary) == [
    "c (2, 2, 1, 1, 1, 1, 0, 0)",
    "a (1, 1, 1, 0, 0, 0, 0, 0)",
    "b (4, 2, 4, 0, 0, 0, 1, 1)",
    "d (1, 1, 1, 0, 0, 0, 0, 0)",
  ]

  expect links(summary)
    == ["b>c (2, 1, 1)", "a>b (1, 0, 0)", "c>d (1, 0, 0)", "d>b (1, 0, 0)", "c>b (1, 0, 0)"]
}

test "by default each visit costs one, none is essential and loops are erased forward" {
  var summary = Summary<Text>()
  summary.add(["a", "b", "a", "c", "b", "d"], url => url)
  expect totals(summary) == (1, 6, 4)
}

test "a history is refused if it would fail alone, even where the totals would fit" {
  var summary = summary_of(["a:-5"])
  expect add(edit summary, "a:{most} b:1") fails CostOverflow {}
  expect totals(summary) == (1, -5, -5)
}

test "a history is refused if the total or the direct cost wouldn't fit" {
  var summary = summary_of(["a:{most}"])
  expect add(edit summary, each("b:0 b:1", "b:1 b:-1")) fails CostOverflow {}
  expect totals(summary) == (1, most, most)
}

test "a history or a merge is refused if one place's cost wouldn't fit, and leaves no trace" {
  var summary = summary_of(["a:9223372036854775807 b:-10"])
  if each(true, false) {
    expect add(edit summary, "c:1 a:1") fails CostOverflow {}
  } else {
    expect summary.merge(summary_of(["c:1 a:1"])) fails CostOverflow {}
  }

  expect totals(summary) == (1, 9223372036854775797, 9223372036854775797)
  expect summary.place("a")?.visits == 1
  expect summary.place("c") is none and summary.link("c", "a") is none

  add(edit summary, "c:1")
  expect totals(summary) == (2, 9223372036854775798, 9223372036854775798)
}

test "a history's cost at a place needn't fit by itself, if the summary's then does" {
  history = "a*:{most} b*:-{most} a*:5"
  expect summary_of([history]) fails CostOverflow {}
  expect summary_of(["a:-5", history]).place("a")?.direct_cost == most
}

test "the lowest cost there is comes last" {
  summary = summary_of(["a:0 a:{least}", "b:0", "c:0 c:{most}"])
  expect summary.places().map(place => place.key) == ["c", "b", "a"]

  turns = summary_of(["a:0 b:{least} a:0", "c:0 d:{most} c:0"])
  expect turns.links().map(link => link.from) == ["c", "b", "d", "a"]
}

test "a history is refused if only a link's cost wouldn't fit" {
  // The second wrong turn's cost is in a nested side trip, so it's at other places than the
  // first's.
  var summary = summary_of(["a:0 b:{most} a:0 c:-10"])
  before = copy summary
  expect add(edit summary, "a:0 b:0 d:1 b:0 a:0") fails CostOverflow {}
  expect have_same_answers(before, summary)
}

test "a summary that's merged in loses ties to the one that it joins" {
  first = summary_of(["a b", ""])
  second = summary_of(["b a"])
  a = "a (2, 2, 2, 0, 0, 0, 0, 0)"
  b = "b (2, 2, 2, 0, 0, 0, 0, 0)"

  in_order = merged(first, second)
  expect totals(in_order) == (3, 4, 4)
  expect places(in_order) == [a, b]
  expect links(in_order) == ["a>b (1, 0, 0)", "b>a (1, 0, 0)"]

  swapped = merged(second, first)
  expect totals(swapped) == (3, 4, 4)
  expect places(swapped) == [b, a]
  expect links(swapped) == ["b>a (1, 0, 0)", "a>b (1, 0, 0)"]

  expect have_same_answers(first, merged(first, Summary()))
  expect have_same_answers(second, merged(second, Summary()))
}

test "ties after a merge go by when places and links were met, and not by how they were listed" {
  var summary = merged(Summary(), summary_of(["a:0 b:0 c:1 b:0"]))
  expect summary.places()[0].key == "c" and summary.links()[0].to == "c"

  // This cancels the cost that put those first.
  add(edit summary, "b:0 c:-1 b:0")
  expect summary.places().map(place => place.key) == ["a", "b", "c"]
  expect summary.links().map(link => link.from) == ["a", "b", "c"]
}

test "a merge is refused if a count wouldn't fit" {
  // Merging a summary into itself doubles it. Here the histories run out first, or else the visits.
  (history, doublings) = each(("", 62), ("a:0 a:0", 61))
  var summary = summary_of([history])
  for _ in 0..doublings { summary.merge(summary) }
  expect summary.histories == 2.pow(doublings)

  before = copy summary
  expect summary.merge(summary) fails CostOverflow {}
  expect have_same_answers(before, summary)
}

test "a merge only needs its final figures to fit" {
  expect summary_of(["a:{most}", "a:1", "a:-1"]) fails CostOverflow {}
  expect merged(summary_of(["a:{most}"]), summary_of(["a:1", "a:-1"])).total_cost == most
}

test "a renamed place and its links keep their figures, and the old key gives nothing" {
  var summary = summary_of(["h:5 b:10 i:40 b:3 r:20", "h:4 b:6 r:30", "b:7 i:25 b:2 i:9"])
  summary.rename("b", "p")
  expect totals(summary) == (3, 161, 91)
  expect places(summary) == [
    "i (3, 2, 9, 65, 2, 1, 0, 0)",
    "p (5, 3, 23, 5, 0, 0, 2, 70)",
    "h (2, 2, 9, 0, 0, 0, 0, 0)",
    "r (2, 2, 50, 0, 0, 0, 0, 0)",
  ]

  expect links(summary) == ["p>i (3, 2, 70)", "h>p (2, 0, 0)", "i>p (2, 0, 0)", "p>r (2, 0, 0)"]

  expect summary.place("p") == summary.places()[1]
  expect summary.link("p", "i") == summary.links()[0]
  expect summary.link("h", "p") == summary.links()[1]
  expect summary.place("b") is none
  expect summary.link("b", "i") is none and summary.link("h", "b") is none
}

test "a renamed place and its links keep their positions among ties" {
  var summary = summary_of(["a b c d"])
  summary.rename("b", "z")
  expect totals(summary) == (1, 4, 4)
  expect places(summary) == ["a", "z", "c", "d"].map(key => "{key} (1, 1, 1, 0, 0, 0, 0, 0)")
  expect links(summary) == ["a>z (1, 0, 0)", "z>c (1, 0, 0)", "c>d (1, 0, 0)"]
}

test "last week's summary is carried over to a page's new address" {
  var summary = summary_of(["h:5 b:10 i:40 b:3 r:20"])
  summary.rename("b", "p")
  summary.merge(summary_of(["h:4 p:6 i:25 p:2 r:30"]))
  expect totals(summary) == (2, 145, 75)
  expect places(summary) == [
    "i (2, 2, 0, 65, 2, 2, 0, 0)",
    "p (4, 2, 16, 5, 0, 0, 2, 70)",
    "h (2, 2, 9, 0, 0, 0, 0, 0)",
    "r (2, 2, 50, 0, 0, 0, 0, 0)",
  ]

  expect links(summary) == ["p>i (2, 2, 70)", "h>p (2, 0, 0)", "i>p (2, 0, 0)", "p>r (2, 0, 0)"]
}

test "a rename isn't remembered, so the old key starts a new place" {
  var summary = summary_of(["a b a c"])
  summary.rename("b", "x")
  if each(true, false) {
    add(edit summary, "a b a x")
  } else {
    summary.merge(summary_of(["a b a x"]))
  }

  expect totals(summary) == (2, 8, 4)
  expect places(summary) == [
    "a (4, 2, 2, 2, 0, 0, 2, 4)",
    "x (2, 2, 1, 1, 1, 1, 0, 0)",
    "b (1, 1, 0, 1, 1, 1, 0, 0)",
    "c (1, 1, 1, 0, 0, 0, 0, 0)",
  ]

  expect links(summary)
    == ["a>x (2, 1, 2)", "a>b (1, 1, 2)", "x>a (1, 0, 0)", "a>c (1, 0, 0)", "b>a (1, 0, 0)"]
}

test "renaming a key that was never met, or a place to its own key, changes nothing" {
  var summary = summary_of(["a:1 b:2 a:4 c:8"])

  // The last one is no error either, though its new key is in use.
  renames: List<(Text, Text)> = [("y", "z"), ("b", "b"), ("y", "a")]
  for (old_key, new_key) in renames {
    summary.rename(old_key, new_key)
    expect totals(summary) == (1, 15, 9)
    expect places(summary)
      == ["a (2, 1, 1, 4, 0, 0, 1, 6)", "b (1, 1, 0, 2, 1, 1, 0, 0)", "c (1, 1, 8, 0, 0, 0, 0, 0)"]

    expect links(summary) == ["a>b (1, 1, 6)", "b>a (1, 0, 0)", "a>c (1, 0, 0)"]
    expect summary.place("y") is none and summary.place("z") is none
  }

  var empty = Summary<Text>()
  empty.rename("a", "b")
  expect totals(empty) == (0, 0, 0)
  expect places(empty).is_empty() and links(empty).is_empty()
}

test "after a rename, it's the new key whose cost has to fit" {
  var summary = summary_of(["a:9223372036854775807 b:-10"])
  summary.rename("a", "c")
  expect add(edit summary, "c:1") fails CostOverflow {}
  expect totals(summary) == (1, 9223372036854775797, 9223372036854775797)

  add(edit summary, "a:1")
  expect totals(summary) == (2, 9223372036854775798, 9223372036854775798)
  expect places(summary) == [
    "c (1, 1, 9223372036854775807, 0, 0, 0, 0, 0)",
    "b (1, 1, -10, 0, 0, 0, 0, 0)",
    "a (1, 1, 1, 0, 0, 0, 0, 0)",
  ]

  expect links(summary) == ["c>b (1, 0, 0)"]
}

test "a rename to another place's key is refused, and leaves no trace" {
  // The other place is linked to b, has the same neighbor as b, or has no links at all.
  var summary = summary_of(["h:5 b:10 i:40 b:3", "h:4 p:6", "q:0"])
  before = copy summary
  expect summary.rename("b", each("i", "p", "q")) fails KeyInUse {}
  expect have_same_answers(before, summary)
}

test "a key that was given up is free again, so two places can trade keys through a spare one" {
  var summary = summary_of(["a:1 b:2 a:4 c:8"])
  summary.rename("a", "t")
  summary.rename("b", "a")
  summary.rename("t", "b")
  expect have_same_answers(summary_of(["b:1 a:2 b:4 c:8"]), summary)
}
