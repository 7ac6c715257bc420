// Tries how a summary behaves once it's read back, reading what's been damaged, and saving many
// kinds of key. summary_model.tests also saves and reads back between generated changes.
import bytes { Bytes }
import codec
import detours { CostOverflow, Direction, KeyInUse, Link, Place, Summary }
import json { Json }
import ./comparing { Format, have_same_answers }
import ./notation { add, links, most, places, summary_of, totals }

test "ties after reading back go by when places and links were met, and not by the listings" {
  var summary = each(Format.all).read_back(summary_of(["a:0 b:0 c:1 b:0"]))
  expect summary.places().map(place => place.key) == ["c", "a", "b"]
  expect links(summary) == ["b>c (1, 1, 1)", "a>b (1, 0, 0)", "c>b (1, 0, 0)"]

  add(edit summary, "b:0 c:-1 b:0")
  expect totals(summary) == (2, 0, 0)
  expect places(summary)
    == ["a (1, 1, 0, 0, 0, 0, 0, 0)", "b (4, 2, 0, 0, 0, 0, 2, 0)", "c (2, 2, 0, 0, 2, 2, 0, 0)"]

  expect links(summary) == ["a>b (1, 0, 0)", "b>c (2, 2, 0)", "c>b (2, 0, 0)"]
}

test "a summary with no places reads back" {
  histories = each(0, 2)
  summary = each(Format.all).read_back(summary_of(List.filled(histories, "")))
  expect totals(summary) == (histories, 0, 0)
  expect places(summary).is_empty() and links(summary).is_empty()
}

test "costs whose running sum wouldn't fit read back, and still limit what can be added" {
  var summary = each(Format.all).read_back(summary_of(["a:{most} b:{most} c:-{most}"]))
  expect totals(summary) == (1, most, most)
  expect places(summary) == [
    "a (1, 1, {most}, 0, 0, 0, 0, 0)",
    "b (1, 1, {most}, 0, 0, 0, 0, 0)",
    "c (1, 1, -{most}, 0, 0, 0, 0, 0)",
  ]

  expect links(summary) == ["a>b (1, 0, 0)", "b>c (1, 0, 0)"]

  before = copy summary
  expect add(edit summary, "a:1 d:-1") fails CostOverflow {}
  expect have_same_answers(before, summary)
}

test "a summary reads back even if all the cost that was lost wouldn't fit in an Int" {
  summary = summary_of(["a:-{most} a:{most}", "b:0 b:{most}"])
  expect totals(summary) == (2, most, -most)
  expect have_same_answers(summary, each(Format.all).read_back(summary))
}

test "a renamed place reads back under its new key, and the old key stays free" {
  var original = summary_of(["a b a c"])
  original.rename("b", "x")
  var summary = each(Format.all).read_back(original)
  expect summary.rename("x", "c") fails KeyInUse {}

  add(edit summary, "a b a x")
  expect totals(summary) == (2, 8, 4)
  expect places(summary) == [
    "a (4, 2, 2, 2, 0, 0, 2, 4)",
    "x (2, 2, 1, 1, 1, 1, 0, 0)",
    "b (1, 1, 0, 1, 1, 1, 0, 0)",
    "c (1, 1, 1, 0, 0, 0, 0, 0)",
  ]

  expect links(summary)
    == ["a>x (2, 1, 2)", "a>b (1, 1, 2)", "x>a (1, 0, 0)", "a>c (1, 0, 0)", "b>a (1, 0, 0)"]
}

test "a summary that has been through both formats saves exactly as the original does" {
  var original = Summary<Text>()
  for direction in Direction.all { add(edit original, "a:1 b:2 a:4 c:8 b:16 d:32", direction) }
  summary = Format.bytes.read_back(Format.json.read_back(original))
  for format in Format.all { expect format.encode(summary) == format.encode(original) }
}

data Days is Json, Bytes { summaries: List<Summary<Text>> }

test "a list of summaries in a record reads back, and can then be merged" {
  days = Days { summaries: [summary_of(["a b a"]), Summary(), summary_of(["b a b"])] }
  var week = Summary<Text>()
  for day in each(Format.all).read_back(days).summaries { week.merge(day) }
  expect totals(week) == (2, 6, 2)
  expect places(week) == ["a (3, 2, 1, 2, 1, 1, 1, 2)", "b (3, 2, 1, 2, 1, 1, 1, 2)"]
  expect links(week) == ["a>b (2, 1, 2)", "b>a (2, 1, 2)"]
}

test "the highest count of histories is read, and leaves no room for another" {
  var summary = json.decode<Summary<Text>>(
    `{"histories":9223372036854775807,"total_cost":0,"direct_cost":0,"places":[],"links":[]}`
  )

  before = copy summary
  expect add(edit summary, "") fails CostOverflow {}
  expect have_same_answers(before, summary)

  summary.merge(Summary())
  expect totals(summary) == (most, 0, 0)
}

// What a saved summary holds. This one can be edited at will, and then written in either format.
data Saved is Json, Bytes {
  histories: Int,
  total_cost: Int,
  direct_cost: Int,
  places: List<Place<Text>>,
  links: List<Link<Text>>,
}

// Its places were met as h, b, i, r, and its links as h>b, b>i, i>b, b>r.
fn last_week() -> Summary<Text> { summary_of(["h:5 b:10 i:40 b:3 r:20"]) }

// Edits last week's saved summary, and reads that. A test that calls this is run for each format.
fn read_edited(change: fn(edit Saved)) -> Summary<Text>? {
  var saved = json.decode<Saved>(json.encode(last_week()))
  change(edit saved)
  format = each(Format.all)
  format.decode<Summary<Text>>(format.encode(saved))
}

test "data that wasn't changed is accepted, so the refusals below are for their edits" {
  expect read_edited(_ => {}) is some(summary) and have_same_answers(last_week(), summary)
}

// Users keep these in files, so every later version has to read them.
const first_json = """
  \{"histories": 1, "total_cost": 78, "direct_cost": 35, "places": [
    \{"key": "h", "visits": 1, "histories": 1, "direct_cost": 5, "erased_cost": 0,
     "dead_ends": 0, "abandoned": 0, "side_trips": 0, "side_trip_cost": 0},
    \{"key": "b", "visits": 2, "histories": 1, "direct_cost": 10, "erased_cost": 3,
     "dead_ends": 0, "abandoned": 0, "side_trips": 1, "side_trip_cost": 43},
    \{"key": "i", "visits": 1, "histories": 1, "direct_cost": 0, "erased_cost": 40,
     "dead_ends": 1, "abandoned": 1, "side_trips": 0, "side_trip_cost": 0},
    \{"key": "r", "visits": 1, "histories": 1, "direct_cost": 20, "erased_cost": 0,
     "dead_ends": 0, "abandoned": 0, "side_trips": 0, "side_trip_cost": 0}
  ], "links": [
    \{"from": "h", "to": "b", "followed": 1, "wrong_turns": 0, "wrong_turn_cost": 0},
    \{"from": "b", "to": "i", "followed": 1, "wrong_turns": 1, "wrong_turn_cost": 43},
    \{"from": "i", "to": "b", "followed": 1, "wrong_turns": 0, "wrong_turn_cost": 0},
    \{"from": "b", "to": "r", "followed": 1, "wrong_turns": 0, "wrong_turn_cost": 0}
  ]}
  """

const first_bytes = """
  852b0b2c2f247325bc3de301a409ee00e5042b0bab110c788c9879a025bca9e60100010000004168050002000101182b
  0341620a00010101000018284169000101000100000041721400a405610ab815481e363732f741624168000100416941
  62182b010141624169000100417241620001001823184e
  """

test "what the first version saved is still read" {
  expect have_same_answers(last_week(), json.decode<Summary<Text>>(first_json))
  saved = codec.from_hex(first_bytes.replace("\n", "")) else panic("it isn't hex")
  expect bytes.try_decode<Summary<Text>>(saved) is some(summary)
    and have_same_answers(last_week(), summary)
}

test "data that's cut short anywhere is refused" {
  format = each(Format.all)
  saved = format.encode(last_week())
  for size in 0..saved.size { expect format.decode<Summary<Text>>(saved[..size]) is none }
}

test "data that lacks a field is refused, even where its figure was 0" {
  name = each("histories", "total_cost", "places", "links", "key", "abandoned", "wrong_turns")
  text = json.encode(last_week()).replace("\"{name}\"", `"other"`)
  expect json.try_decode<Summary<Text>>(text) is none
}

test "costs that don't add up are refused" {
  expect read_edited(saved => match each(0..3) {
    0 => saved.places[2].erased_cost = 41
    1 => saved.places[0].direct_cost = Int.max_value()
    else => saved.places[1].side_trip_cost = 44
  }) is none
}

test "a change to any one cost that's part of a total is refused" {
  at = each(0..4)
  cost = each(Int.min_value(), -1, 1, Int.max_value())
  expect read_edited(saved => match each(0..5) {
    0 => saved.total_cost = cost
    1 => saved.direct_cost = cost
    2 => saved.places[at].direct_cost = cost
    3 => saved.places[at].erased_cost = cost
    else => saved.places[at].side_trip_cost = cost
  }) is none
}

test "costs that would only add up if their sum wrapped round are refused" {
  // The total of these four is 2^64 + 43.
  costs = [Int.max_value(), Int.max_value(), 2, 43]
  is_erased = each(true, false)
  expect read_edited(
    saved => for at, cost in costs {
      if is_erased {
        saved.places[at].erased_cost = cost
      } else {
        saved.places[at].side_trip_cost = cost
      }
    }
  ) is none
}

test "any negative count is refused" {
  at = each(0..4)
  count = each(-1, Int.min_value())
  expect read_edited(saved => match each(0..8) {
    0 => saved.histories = count
    1 => saved.places[at].visits = count
    2 => saved.places[at].histories = count
    3 => saved.places[at].dead_ends = count
    4 => saved.places[at].abandoned = count
    5 => saved.places[at].side_trips = count
    6 => saved.links[at].followed = count
    else => saved.links[at].wrong_turns = count
  }) is none
}

test "a link to or from a missing place, or from a place to itself, is refused" {
  (from, to) = each<(Text, Text)>(("b", "z"), ("z", "r"), ("b", "b"))
  expect read_edited(saved => saved.links[3] = Link { ..saved.links[3], from, to }) is none
}

test "a place that's there twice is refused, though the costs in the data add up" {
  // h's direct cost is shared between two rows, so either one alone would lose some.
  expect read_edited(saved => {
    saved.places.push(Place { ..saved.places[0], direct_cost: 2 })
    saved.places[0].direct_cost = 3
  }) is none
}

test "a link that's there twice is refused" {
  expect read_edited(saved => saved.links.push(saved.links[each(0..4)])) is none
}

test "whatever one byte is changed to, a summary that's read has costs that add up" {
  format = each(Format.all)
  saved = format.encode(last_week())
  var accepted = 0
  for at in 0..saved.size {
    for byte in 0..256 {
      var damaged = copy saved
      damaged[at] = u8(byte)
      summary = format.decode<Summary<Text>>(damaged) else continue
      listed = summary.places()
      expect listed.sum(place => place.direct_cost + place.erased_cost) == summary.total_cost
      expect summary.direct_cost + listed.sum(place => place.side_trip_cost) == summary.total_cost
      accepted += 1
    }
  }

  expect accepted > saved.size
}

// Makes a link from each key to each other, and checks that they all read back.
fn check_keys<K: Key + Copy + Owned + Json + Bytes<bytes.Anywhere>>(keys: [K]) {
  var summary = Summary<K>()
  for from in keys {
    for to in keys { summary.add([from, to, from], key => key) }
  }

  expect summary.places().size == keys.size and summary.links().size == keys.size * (keys.size - 1)
  for format in Format.all { expect have_same_answers(summary, format.read_back(summary)) }
}

const odd_texts: List<Text> = ["", "a>b", "a,b", "say \"a\"\nor b", "a", "b"]

test "keys that are whole numbers, pairs or odd texts read back as they were" {
  check_keys([0, -1, 7, 2.pow(53) + 1, Int.min_value(), Int.max_value()])
  check_keys(odd_texts.map(text => (1, text)) + [(-1, "a")])
  check_keys(odd_texts)
}

test "keys that are optionals, lists or nothing at all read back as they were" {
  check_keys<Int?>([none, 0, 1])
  check_keys<List<Text>>([[], [""], ["a", "b"], ["a,b"]])
  check_keys([()])
}

type Page = home | article(Int)
Page is Json, Bytes

test "keys that are a variant of the caller's own read back" {
  var original = Summary<Page>()
  original.add([Page.home, :article(1), :home, :article(2)], page => page)
  summary = each(Format.all).read_back(original)
  expect totals(summary) == (1, 4, 2)
  expect places(summary) == [
    "home (2, 1, 1, 1, 0, 0, 1, 2)",
    "article(1) (1, 1, 0, 1, 1, 1, 0, 0)",
    "article(2) (1, 1, 1, 0, 0, 0, 0, 0)",
  ]

  expect links(summary)
    == ["home>article(1) (1, 1, 2)", "article(1)>home (1, 0, 0)", "home>article(2) (1, 0, 0)"]
}

data Address { site: Text, page: Int }
data Report is Json, Bytes { summary: Summary<Address> }

test "inside a record, a key that's a data record needs no line of its own" {
  var report = Report { summary: Summary() }
  report.summary.add([1, 2, 1], page => Address { site: "help", page })
  expect have_same_answers(report.summary, each(Format.all).read_back(report).summary)
}
