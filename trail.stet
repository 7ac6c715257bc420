// A direct trail with its side trips, and the ways to read one.
//
// Side trips can nest half as deep as the list is long. So a trail keeps their steps in one table,
// and nothing here recurses, nor does copying, comparing or dropping a trail.
import ./loops { Mark }

// One of the caller's visits, with its position in the original list and its cost.
pub data Visit<T> { item: T, position: Size, cost: Int, is_dead_end: Bool }

// An erased loop. The visitor left a place at the position left_at, and was next there at back_at.
// The visits at start..end were erased, counting those of the side trips nested in this one.
pub type SideTrip {
  pub readonly left_at: Size,
  pub readonly back_at: Size,
  pub readonly start: Size,
  pub readonly end: Size,
  pub readonly cost: Int,      // This counts the nested side trips.
  pub readonly own_cost: Int,  // This leaves them out.
  row: Size,                   // This is where the trail's table has its steps.
}

SideTrip is Equal

pub type Step<T> = visit(Visit<T>) | side_trip(SideTrip)

// A line of a trail's outline. Its depth counts the side trips that the step is inside.
pub data Line<T> { depth: Size, step: read Step<T> }

pub type Trail<T> {
  // The visits of the direct trail and the side trips between them, in the order they happened.
  pub readonly steps: List<Step<T>>,
  pub readonly direct_cost: Int,
  pub readonly total_cost: Int,
  table: List<List<Step<T>>>,
}

// One of the totals that a trail reports is outside Int's range.
pub data CostOverflow {}

CostOverflow is Shown {
  fn text(self) -> Text { "the visits' costs add up to more than an Int can hold" }
}

// Returns the visits that weren't erased.
pub fn Trail.direct<T: Copy>(self) -> List<T> { @steps.filter_map(step => step.item()) }

// Returns the side trips that leave from the direct trail. Their costs and direct_cost add up to
// total_cost.
pub fn Trail.detours(self) -> List<SideTrip> { @steps.filter_map(step => step.trip()) }

// Returns the side trips at every depth, in the order they began. Their own costs and direct_cost
// add up to total_cost.
pub fn Trail.side_trips(self) -> List<SideTrip> { @outline().filter_map(line => line.step.trip()) }

// Returns a side trip's own visits and the side trips between them, in the order they happened.
// The side trip has to be one of this trail's.
pub fn Trail.steps_in(self, trip: SideTrip) -> [Step<T>] { @table[trip.row] }

// Returns the steps at every depth in the order they began, so a side trip comes just before its
// own steps.
pub fn Trail.outline(self) -> List<Line<T>> {
  var lines = List<Line<T>>(), waiting = List<Line<T>>()
  for step in reverse @steps { waiting.push(Line { depth: 0, step }) }
  while waiting.pop() is some(line) {
    lines.push(line)
    if line.step is :side_trip(trip) {
      for step in reverse @steps_in(trip) { waiting.push(Line { depth: line.depth + 1, step }) }
    }
  }

  lines
}

// Returns the visits at which the visitor gave up and turned back, in the order they happened.
pub fn Trail.dead_ends<T: Copy>(self) -> List<T> {
  var items = List<T>()
  for line in @outline() {
    if line.step is :visit(visit) and visit.is_dead_end { items.push(visit.item) }
  }

  items
}

// Puts every side trip back where it was taken, which gives the original list.
pub fn Trail.restore<T: Copy>(self) -> List<T> {
  var items = List<T>()
  for line in @outline() {
    if line.step is :visit(visit) { items.push(visit.item) }
  }

  items
}

fn Step.item<T: Copy>(self) -> T? {
  if self is :visit(visit) { visit.item } else { none }
}

fn Step.trip(self) -> SideTrip? {
  if self is :side_trip(trip) { trip } else { none }
}

fn Step.cost(self) -> Int {
  match self {
    :visit(visit) => visit.cost
    :side_trip(trip) => trip.cost
  }
}

fn Step.visit_cost(self) -> Int {
  if self is :visit(visit) { visit.cost } else { 0 }
}

fn Step.start(self) -> Int {
  match self {
    :visit(visit) => visit.position
    :side_trip(trip) => trip.start
  }
}

fn Step.end(self) -> Int {
  match self {
    :visit(visit) => visit.position + 1
    :side_trip(trip) => trip.end
  }
}

// A loop that hasn't closed yet. Its steps are those from first_step on.
type OpenLoop { left_at: Size, first_step: Size }

// Adds the visits to a trail one by one, and folds each loop into a side trip as it closes.
pub fn build<T: Copy>(visits: [T], costs: [Int], dead_ends: [Bool], marks: [Mark]) -> Trail<T> {
  var steps = List<Step<T>>(), table = List<List<Step<T>>>(), open = List<OpenLoop>()
  for position, mark in marks {
    visit = Visit {
      item: visits[position],
      position,
      cost: costs[position],
      is_dead_end: dead_ends[position],
    }

    if mark.fate is :joins_loop_before { steps.push(:visit(visit)) }
    if mark.closes_loop {
      closed = open.pop() else panic("a loop closes only after it opens")
      fold(edit steps, edit table, closed, position)
    }

    if mark.fate is :stays { steps.push(:visit(visit)) }
    if mark.opens_loop {
      open.push(OpenLoop { left_at: position, first_step: steps.size })
    }

    if mark.fate is :joins_loop_after { steps.push(:visit(visit)) }
  }

  (total_cost, direct_cost) = add_costs(steps)
  Trail { steps, direct_cost, total_cost, table }
}

// Moves a loop's steps to the table, and leaves a side trip in their place.
fn fold<T>(
  edit steps: List<Step<T>>,
  edit table: List<List<Step<T>>>,
  closed: OpenLoop,
  back_at: Size,
) {
  // A loop has nothing to erase if it's between adjacent visits, and neither of them joins it.
  if closed.first_step == steps.size { return }

  erased = steps.split_off(closed.first_step)
  start = erased[0].start()
  end = erased[erased.size - 1].end()
  (cost, own_cost) = add_costs(erased)
  steps.push(:side_trip(SideTrip {
    left_at: closed.left_at,
    back_at,
    start,
    end,
    cost,
    own_cost,
    row: table.size,
  }))

  table.push(erased)
}

// Returns the cost of all the steps, and that of the visits alone. Costs may be negative, so a sum
// can leave Int's range and come back.
fn add_costs<T>(steps: [Step<T>]) -> (Int, Int) {
  all = Int.of(steps.sum(step => i128(step.cost()))) else fail CostOverflow {}
  visits = Int.of(steps.sum(step => i128(step.visit_cost()))) else fail CostOverflow {}
  (all, visits)
}
