// Compares the package with a slow model, which erases each loop at the moment that it closes.
import detours { Direction, Step, Trail }

type Place = home | search | faq | contact  // With only four, most walks have loops.
data Page { place: Place }

// A trail is compared as positions in the original list, with brackets around each side trip.
type Token = open | visit(Int) | close

// A place on the model's trail, with each visit to it and what happened between those.
data Stop { place: Place, visits: List<Int>, between: List<List<Token>> }

fn stop_tokens(stop: Stop) -> List<Token> {
  var tokens: List<Token> = [:visit(stop.visits[0])]
  for i, inside in stop.between {
    tokens.push(:open)
    tokens.extend(inside)
    tokens.extend([:visit(stop.visits[i + 1]), :close])
  }

  tokens
}

fn model_forward(walk: [Page]) -> List<Token> {
  var stops = List<Stop>()
  for position, page in walk {
    if stops.find_last_where(stop => stop.place == page.place) is some(at) {
      inside = stops.split_off(at + 1).flat_map(stop_tokens)
      stops[at].between.push(inside)
      stops[at].visits.push(position)
    } else {
      stops.push(Stop { place: page.place, visits: [position], between: [] })
    }
  }

  stops.flat_map(stop_tokens)
}

fn model(walk: [Page], direction: Direction) -> List<Token> {
  if direction is :forward { return model_forward(walk) }
  model_forward(walk.reversed()).reversed().map(token => match token {
    :open => Token.close
    :visit(position) => Token.visit(walk.size - 1 - position)
    :close => Token.open
  })
}

fn tokens_of(found: Trail<Page>, steps: [Step<Page>]) -> List<Token> {
  var tokens = List<Token>()
  for step in steps {
    match step {
      :visit(visit) => tokens.push(:visit(visit.position))
      :side_trip(trip) => {
        tokens.push(:open)
        tokens.append(tokens_of(found, found.steps_in(trip)))
        tokens.push(:close)
      }
    }
  }

  tokens
}

fn check_walk(walk: [Page], direction: Direction) {
  found = detours.erase_loops(walk, page => page.place, direction: direction)
  expect tokens_of(found, found.steps) == model(walk, direction)
  expect found.restore() == walk
}

test "any walk agrees with the model" (walk: List<Page>, direction: Direction) {
  check_walk(walk, direction)
}

test "every walk of seven visits agrees with the model" {
  direction = each(Direction.all)
  for code in 0..4.pow(7) {
    check_walk(List.filled_by(7, i => Page { place: Place.all[code / 4.pow(i) % 4] }), direction)
  }
}
