// What makes a trail a true account of its list, and the lemmas that its proofs need.
part of trail

// What a trail is an account of, with an entry in each list for each visit. This is an ordinary
// record so that its items keep the limits of their type, which a proof's own list would forget.
type Walk<T> { items: List<T>, costs: List<Int>, places: List<Size> } where items.size == costs.size

spec fn Walk.size(self) -> Int { @items.size }

// Whether the steps follow each other from start to end, with no gap and no overlap.
spec fn covers<T>(steps: [Step<T>], start: Int, end: Int) -> Bool {
  end == (if steps.is_empty() { start } else { steps[steps.size - 1].end() })
    and every i, step in steps {
      step.start() == if i == 0 { start } else { steps[i - 1].end() }
    }
}

// Whether a step says what the list does about the positions that it covers.
spec fn is_true<T>(step: Step<T>, table: [Row<T>], walk: Walk<T>) -> Bool {
  if not (step.start() < step.end() <= walk.size()) { return false }
  match step {
    :visit(visit) =>
      identical(visit.item, walk.items[visit.position]) and visit.cost == walk.costs[visit.position]
    :side_trip(trip) => trip.back_at < table.size
      and table[trip.back_at].trip == trip
      and trip.erases_a_loop(walk.places)
      and covers(table[trip.back_at].steps, trip.start, trip.end)
      and trip.cost == walk.costs[trip.start..trip.end].sum()
      and trip.own_cost == own_cost_of(table[trip.back_at].steps)
      and trip.cost == trip.own_cost + table[trip.back_at].steps.sum(inner => inner.trip_cost())
  }
}

// Whether the steps are a true account of the list up to end, at every depth.
spec fn accounts_for<T>(steps: [Step<T>], table: [Row<T>], walk: Walk<T>, end: Int) -> Bool {
  0 <= end <= walk.size()
    and covers(steps, 0, end)
    and (every step in steps { is_true(step, table, walk) })
    and every back_at, row in table {
      every step in row.steps { is_true(step, table, walk) and step.rank() <= back_at }
    }
    and every row in table {
      if row.trip is some(trip) { is_true(Step<T>.side_trip(trip), table, walk) }
    }
}

spec fn visits_in<T>(steps: [Step<T>]) -> [T] {
  steps.filter_map(step => if step is :visit(visit) { visit.item } else { none })
}

spec fn cost_of<T>(steps: [Step<T>]) -> Int { steps.sum(step => step.cost()) }
spec fn own_cost_of<T>(steps: [Step<T>]) -> Int { steps.sum(step => step.visit_cost()) }

spec fn Step.trip_cost(self) -> Int {
  if self is :side_trip(trip) { trip.cost } else { 0 }
}

spec fn Step.trip_own_cost(self) -> Int {
  if self is :side_trip(trip) { trip.own_cost } else { 0 }
}

// Whether an open loop's steps begin with the visit that it left at, or just after that.
spec fn OpenLoop.begins_in<T>(self, steps: [Step<T>]) -> Bool {
  @first_step <= steps.size
    and @left_at
      <= (if @first_step == 0 { 0 } else { steps[@first_step - 1].end() })
      <= @left_at + 1
}

// The steps that no open loop will erase.
spec fn settled_steps<T>(steps: [Step<T>], open: [OpenLoop]) -> [Step<T>] {
  if open.is_empty() { steps } else { steps[..min(open[0].first_step, steps.size)] }
}

proof fn costs_split<T>(steps: [Step<T>]) {
  claim cost_of(steps) == own_cost_of(steps) + steps.sum(step => step.trip_cost())
  claim cost_of(steps)
    == own_cost_of(steps) + steps.filter_map(step => step.trip()).sum(trip => trip.cost)

  if not steps.is_empty() { costs_split(steps[..steps.size - 1]) }
}

proof fn costs_match<T>(steps: [Step<T>], table: [Row<T>], walk: Walk<T>, start: Int, end: Int) {
  require 0 <= start <= walk.size(), covers(steps, start, end)
  require every step in steps { is_true(step, table, walk) }

  claim start <= end <= walk.size()
  claim cost_of(steps) == walk.costs[start..end].sum()
  claim if is_affordable(walk.costs) {
    0 <= own_cost_of(steps) <= walk.costs[start..end].sum() <= walk.costs.sum()
  }

  if steps.last() is some(last) {
    costs_match(steps[..steps.size - 1], table, walk, start, last.start())
  }
}
