// A direct trail with its side trips, and the ways to read one.
//
// Side trips can nest half as deep as the list is long. So a trail keeps their steps in one table,
// and nothing here recurses, nor does copying, comparing or dropping a trail.
part proofs/trail

import ./loops { Mark, are_balanced, kept_by }
import ./rules { is_affordable, select_next, selected }

// One of the caller's visits, with its position in the original list and its cost.
pub data Visit<T> { item: T, position: Size, cost: Int, is_dead_end: Bool }

// An erased loop. The visitor left a place at the position left_at, and was next there at back_at.
// The visits at start..end were erased, counting those of the side trips nested in this one.
pub type SideTrip {
  pub readonly left_at: Size,
  pub readonly back_at: Size,
  pub readonly start: Size,
  pub readonly end: Size,
  pub readonly cost: Int,      // This counts the nested side trips.
  pub readonly own_cost: Int,  // This leaves them out.
  row: Size,                   // This is where the trail's table has its steps.
}

SideTrip is Equal

pub type Step<T> = visit(Visit<T>) | side_trip(SideTrip)

// A line of a trail's outline. Its depth counts the side trips that the step is inside.
pub data Line<T> { depth: Size, step: read Step<T> }

pub type Trail<T> {
  // The visits of the direct trail and the side trips between them, in the order they happened.
  pub readonly steps: List<Step<T>>,
  pub readonly direct_cost: Int,
  pub readonly total_cost: Int,
  table: List<List<Step<T>>>,

  // The list that the trail was made from, each visit's cost, and whether it's on the direct trail.
  // Only claims can read these.
  pub readonly original: ProofOnly<List<T>>,
  pub readonly costs: ProofOnly<List<Int>>,
  pub readonly kept: ProofOnly<List<Bool>>,
}
  claim accounts_for(@steps, @table, @original, @costs, @original.size)
  claim identical(visits_in(@steps), selected(@original, @kept))
  claim @total_cost == @costs.sum() and @total_cost == cost_of(@steps)
  claim @direct_cost == selected(@costs, @kept).sum() and @direct_cost == own_cost_of(@steps)

// One of the totals that a trail reports is outside Int's range.
pub data CostOverflow {}

CostOverflow is Shown {
  fn text(self) -> Text { "the visits' costs add up to more than an Int can hold" }
}

// Returns the visits that weren't erased.
pub fn Trail.direct<T: Copy>(self) -> List<T> {
  claim identical(result, selected(@original, @kept))

  @steps.filter_map(step => step.item())
}

// Returns the side trips that leave from the direct trail. Their costs and direct_cost add up to
// total_cost.
pub fn Trail.detours(self) -> List<SideTrip> {
  claim @direct_cost + result.sum(trip => trip.cost) == @total_cost
  claim every trip in result {
    trip.start < trip.end <= @costs.size and trip.cost == @costs[trip.start..trip.end].sum()
  }

  proof costs_split(@steps)
  @steps.filter_map(step => step.trip())
}

// Returns the side trips at every depth, in the order they began. Their own costs and direct_cost
// add up to total_cost.
pub fn Trail.side_trips(self) -> List<SideTrip> { @outline().filter_map(line => line.step.trip()) }

// Returns a side trip's own visits and the side trips between them, in the order they happened.
// The side trip has to be one of this trail's.
pub fn Trail.steps_in(self, trip: SideTrip) -> [Step<T>] { @table[trip.row] }

// Returns the steps at every depth in the order they began, so a side trip comes just before its
// own steps.
pub fn Trail.outline(self) -> List<Line<T>> {
  claim identical(visits_on(result), @original)

  var lines = List<Line<T>>(), waiting = lines_in_reverse(@steps, 0)
  spec var done = 0
  while waiting.pop() is some(line) {
    invariant 0 <= done <= @original.size and identical(visits_on(lines), @original[..done])
    invariant done == if waiting.last() is some(top) { top.step.start() } else { @original.size }
    invariant every i, entry in waiting {
      is_true(entry.step, @table, @original, @costs)
        and entry.depth + entry.step.rank() <= @table.size
        and entry.step.end() == if i == 0 { @original.size } else { waiting[i - 1].step.start() }
    }

    decreases (@original.size - done, if waiting.last() is some(top) { top.step.rank() } else { 0 })

    lines.push(line)
    if line.step is :side_trip(trip) {
      waiting.append(lines_in_reverse(@steps_in(trip), line.depth + 1))
    }

    spec done = if line.step is :visit(_) { done + 1 } else { done }
  }

  lines
}

fn lines_in_reverse<T>(steps: [Step<T>], depth: Size) -> List<Line<T>> {
  claim result.size == steps.size
  claim every i, line in result {
    line.depth == depth and identical(line.step, steps[steps.size - 1 - i])
  }

  var lines = List<Line<T>>()
  for step in reverse steps { lines.push(Line { depth, step }) }
  lines
}

// Returns the visits at which the visitor gave up and turned back, in the order they happened.
pub fn Trail.dead_ends<T: Copy>(self) -> List<T> {
  var items = List<T>()
  for line in @outline() {
    if line.step is :visit(visit) and visit.is_dead_end { items.push(visit.item) }
  }

  items
}

// Puts every side trip back where it was taken, which gives the original list.
pub fn Trail.restore<T: Copy>(self) -> List<T> {
  claim identical(result, @original)

  var items = List<T>()
  for line in @outline() {
    if line.step is :visit(visit) { items.push(visit.item) }
  }

  items
}

fn Step.item<T: Copy>(self) -> T? {
  if self is :visit(visit) { visit.item } else { none }
}

fn Step.trip(self) -> SideTrip? {
  if self is :side_trip(trip) { trip } else { none }
}

fn Step.cost(self) -> Int {
  match self {
    :visit(visit) => visit.cost
    :side_trip(trip) => trip.cost
  }
}

fn Step.visit_cost(self) -> Int {
  if self is :visit(visit) { visit.cost } else { 0 }
}

fn Step.start(self) -> Int {
  match self {
    :visit(visit) => visit.position
    :side_trip(trip) => trip.start
  }
}

fn Step.end(self) -> Int {
  match self {
    :visit(visit) => visit.position + 1
    :side_trip(trip) => trip.end
  }
}

// A loop that hasn't closed yet. Its steps are those from first_step on.
type OpenLoop { left_at: Size, first_step: Size }

// A trail that's being built.
type Draft<T> {
  steps: List<Step<T>>,
  table: List<List<Step<T>>>,
  items: ProofOnly<List<T>>,
  costs: ProofOnly<List<Int>>,
}

spec fn Draft.reaches(self, end: Int) -> Bool { accounts_for(@steps, @table, @items, @costs, end) }

spec fn Draft.end(self) -> Int {
  if @steps.is_empty() { 0 } else { @steps[@steps.size - 1].end() }
}

// Adds the visits to a trail one by one, and folds each loop into a side trip as it closes.
pub fn build<T: Copy>(visits: [T], costs: [Int], dead_ends: [Bool], marks: [Mark]) -> Trail<T> {
  proved require visits.size == costs.size == dead_ends.size == marks.size and are_balanced(marks)

  claim if succeeds { identical(result.original, visits) and result.costs == costs }
  claim if succeeds { result.kept == kept_by(marks) }
  claim if is_affordable(costs) { succeeds }

  var draft = Draft<T> { steps: [], table: [], items: proof_only(visits), costs: proof_only(costs) }
  var open = List<OpenLoop>()
  spec kept = kept_by(marks)
  for position, mark in marks {
    spec settled = settled_steps(draft.steps, open)

    invariant identical(draft.items, visits) and draft.costs == costs and draft.reaches(position)
    invariant open.size == if position == 0 { 0 } else { marks[position - 1].open_after() }
    invariant every j, later in open {
      later.first_step <= draft.steps.size
        and every i in 0..j { open[i].first_step <= later.first_step }
    }

    invariant identical(visits_in(settled), selected(visits, kept[..position]))
    invariant own_cost_of(settled) == selected(costs, kept[..position]).sum()

    spec before = settled_steps(draft.steps, open)
    visit = Visit {
      item: visits[position],
      position,
      cost: costs[position],
      is_dead_end: dead_ends[position],
    }

    if mark.fate is :joins_loop_before { draft.add(visit) }
    if mark.closes_loop { draft.fold(open.remove(open.size - 1), position) }
    prove open.size == mark.depth
    prove identical(visits_in(settled_steps(draft.steps, open)), visits_in(before))
    prove own_cost_of(settled_steps(draft.steps, open)) == own_cost_of(before)
    if mark.fate is :stays { draft.add(visit) }
    if mark.opens_loop {
      open.push(OpenLoop { left_at: position, first_step: draft.steps.size })
    }

    if mark.fate is :joins_loop_after { draft.add(visit) }

    spec now_settled = settled_steps(draft.steps, open)
    prove identical(
      visits_in(now_settled),
      visits_in(before) + if kept[position] { [visits[position]] } else { [] },
    )
    prove own_cost_of(now_settled)
      == own_cost_of(before) + if kept[position] { costs[position] } else { 0 }
    proof select_next(visits, kept, position)
    proof select_next(costs, kept, position)
  }

  proof costs_match(draft.steps, draft.table, visits, costs, 0, visits.size)
  (total_cost, direct_cost) = add_costs(draft.steps)
  Trail {
    steps: draft.steps,
    direct_cost,
    total_cost,
    table: draft.table,
    original: draft.items,
    costs: draft.costs,
    kept: proof_only(kept),
  }
}

fn Draft.add(edit self, take visit: Visit<T>) {
  proved require @reaches(visit.position) and is_true(Step<T>.visit(visit), @table, @items, @costs)

  claim @reaches(old visit.position + 1)
  claim identical(@steps, old @steps + [Step<T>.visit(old visit)])

  @steps.push(:visit(visit))
}

// Moves a loop's steps to the table, and leaves a side trip in their place.
fn Draft.fold(edit self, closed: OpenLoop, back_at: Size) {
  proved require @reaches(@end()) and closed.first_step <= @steps.size

  claim if succeeds {
    @reaches((old self).end())
      and closed.first_step <= @steps.size
      and identical(@steps[..closed.first_step], (old @steps)[..closed.first_step])
      and identical(visits_in(@steps), visits_in((old @steps)[..closed.first_step]))
      and own_cost_of(@steps) == own_cost_of((old @steps)[..closed.first_step])
  }

  claim if is_affordable(old @costs) { succeeds }

  // A loop has nothing to erase if it's between adjacent visits, and neither of them joins it.
  if closed.first_step == @steps.size { return }

  erased = @steps.split_off(closed.first_step)
  start = erased[0].start()
  end = erased[erased.size - 1].end()
  proof costs_match(erased, @table, @items, @costs, start, end)
  (cost, own_cost) = add_costs(erased)
  row = @table.size
  @steps.push(:side_trip(SideTrip {
    left_at: closed.left_at,
    back_at,
    start,
    end,
    cost,
    own_cost,
    row,
  }))

  @table.push(erased)
}

// Returns the cost of all the steps, and that of the visits alone. Costs may be negative, so a sum
// can leave Int's range and come back.
fn add_costs<T>(steps: [Step<T>]) -> (Int, Int) {
  claim if succeeds {
    result.0 == cost_of(steps) and result.1 == own_cost_of(steps)
  }

  claim if 0 <= own_cost_of(steps) <= cost_of(steps) <= Int.max_value() { succeeds }

  all = Int.of(steps.sum(step => i128(step.cost()))) else fail CostOverflow {}
  visits = Int.of(steps.sum(step => i128(step.visit_cost()))) else fail CostOverflow {}
  (all, visits)
}
