// Tries a summary as an importer would, on the cases of its ticket and on the edges of its rules.
import detours { CostOverflow, Direction, Summary }

// A history is written as words, such as "a b:10 c*". A word's first letter is its place, a number
// after a colon is its cost, and a * marks it as essential.
fn add(edit summary: Summary<Text>, history: Str, direction: Direction = :forward) {
  summary.add(
    history.words().list(),
    key: word => word[..1],
    cost: word => (word.cut(':').1 else "1").to_int() else panic("a cost has to be an Int"),
    is_essential: word => word.has('*'),
    direction: direction,
  )
}

fn summary_of(histories: [Str], direction: Direction = :forward) -> Summary<Text> {
  var summary = Summary<Text>()
  for history in histories { add(edit summary, history, direction) }
  summary
}

fn totals(summary: Summary<Text>) -> (Int, Int, Int) {
  (summary.histories, summary.total_cost, summary.direct_cost)
}

const most = Int.max_value()

test "a summary starts empty, and an empty history only counts as a history" {
  summary = summary_of(List.filled(2, ""))
  expect totals(Summary<Text>()) == (0, 0, 0)
  expect totals(summary) == (2, 0, 0)
}

test "three visitors are summed up" {
  summary = summary_of(["h:5 b:10 i:40 b:3 r:20", "h:4 b:6 r:30", "b:7 i:25 b:2 i:9"])
  expect totals(summary) == (3, 161, 91)
}

test "nested side trips are counted once" {
  summary = summary_of(["a:1 b:2 c:4 d:8 c:16 b:32 e:64"])
  expect totals(summary) == (1, 127, 67)
}

test "a history can be erased backward" {
  summary = summary_of(["a:1 b:2 c:4 d:8 c:16 b:32 e:64"], :backward)
  expect totals(summary) == (1, 127, 97)
}

test "a reload is a side trip, but neither a link nor a wrong turn" {
  summary = summary_of(["a a b b a b a c"])
  expect totals(summary) == (1, 8, 2)
}

test "essential visits stay on the direct trail" {
  summary = summary_of(["a b c* d b", "b* c b*"])
  expect totals(summary) == (2, 8, 7)
}

test "by default each visit costs one, none is essential and loops are erased forward" {
  var summary = Summary<Text>()
  summary.add(["a", "b", "a", "c", "b", "d"], url => url)
  expect totals(summary) == (1, 6, 4)
}

test "a history is refused if it would fail alone, even where the totals would fit" {
  var summary = summary_of(["a:-5"])
  expect add(edit summary, "a:{most} b:1") fails CostOverflow {}
  expect totals(summary) == (1, -5, -5)
}

test "a history is refused if the total or the direct cost wouldn't fit" {
  var summary = summary_of(["a:{most}"])
  expect add(edit summary, each("b:0 b:1", "b:1 b:-1")) fails CostOverflow {}
  expect totals(summary) == (1, most, most)
}
