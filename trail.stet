// A direct trail with its side trips, and the ways to read one.
//
// Side trips can nest half as deep as the list is long. So a trail keeps their steps in one table,
// and nothing here recurses, nor does copying, comparing or dropping a trail.
part building, proofs/trail, proofs/outline

import ./loops { Mark, are_balanced, are_paired, kept_by, mark_real_loops, stays_open, still_open }
import ./rules { is_affordable, is_loop, selected }

// One of the caller's visits, with its position in the original list and its cost.
pub data Visit<T> { item: T, position: Size, cost: Int, is_dead_end: Bool }

// An erased loop. The visitor left a place at the position left_at, and was next there at back_at.
// The visits at start..end were erased, counting those of the side trips nested in this one.
pub type SideTrip {
  pub readonly left_at: Size,
  pub readonly back_at: Size,
  pub readonly start: Size,
  pub readonly end: Size,
  pub readonly cost: Int,      // This counts the nested side trips.
  pub readonly own_cost: Int,  // This leaves them out.
}

SideTrip is Equal

// Whether the side trip leaves a place and comes back to it, and erases all that's between those
// two visits and nothing outside them.
pub spec fn SideTrip.erases_a_loop<P: Exact + Equal>(self, places: [P]) -> Bool {
  is_loop(places, @left_at, @back_at)
    and @left_at <= @start <= @left_at + 1
    and @back_at <= @end <= @back_at + 1
}

pub type Step<T> = visit(Visit<T>) | side_trip(SideTrip)

// A line of a trail's outline. Its depth counts the side trips that the step is inside.
pub data Line<T> { depth: Size, step: read Step<T> }

// What a line costs if it's a visit on the direct trail, and if it's one that was erased.
internal spec fn Line.direct_cost(self) -> Int {
  if @depth == 0 { @step.visit_cost() } else { 0 }
}

internal spec fn Line.erased_cost(self) -> Int {
  if @depth == 0 { 0 } else { @step.visit_cost() }
}

// The side trip that came back at a visit, if one did, and its own steps.
type Row<T> { trip: SideTrip? = none, steps: List<Step<T>> = [] }

pub type Trail<T> {
  // The visits of the direct trail and the side trips between them, in the order they happened.
  pub readonly steps: List<Step<T>>,
  pub readonly direct_cost: Int,
  pub readonly total_cost: Int,
  table: List<Row<T>>,  // This has a row for each visit.
  walk: ProofOnly<Walk<T>>,

  // The list that the trail was made from, each visit's cost, a number for its place, and whether
  // it's on the direct trail. Only claims can read these.
  pub readonly original: ProofOnly<List<T>>,
  pub readonly costs: ProofOnly<List<Int>>,
  pub readonly places: ProofOnly<List<Size>>,
  pub readonly kept: ProofOnly<List<Bool>>,
} where have_rows(steps, table.size) and is_closed(table)
  claim identical(@original, @walk.items) and @costs == @walk.costs and @places == @walk.places
  claim @table.size == @walk.size()
  claim accounts_for(@steps, @table, @walk, @original.size)
  claim identical(visits_in(@steps), selected(@original, @kept))
  claim @total_cost == @costs.sum() and @total_cost == cost_of(@steps)
  claim @direct_cost == selected(@costs, @kept).sum() and @direct_cost == own_cost_of(@steps)

// One of the totals that a trail reports is outside Int's range.
pub data CostOverflow {}

CostOverflow is Shown {
  fn text(self) -> Text { "the visits' costs add up to more than an Int can hold" }
}

// Returns the visits that weren't erased.
pub fn Trail.direct<T: Copy>(self) -> List<T> {
  claim identical(result, selected(@original, @kept))

  @steps.filter_map(step => step.item())
}

// Returns the side trips that leave from the direct trail. Their costs and direct_cost add up to
// total_cost.
pub fn Trail.detours(self) -> List<SideTrip> {
  claim @direct_cost + result.sum(trip => trip.cost) == @total_cost
  claim every trip in result { @has(trip) and trip.erases_a_loop(@places) }
  claim every trip in result {
    trip.start < trip.end <= @costs.size
      and trip.cost == @costs[trip.start..trip.end].sum()
      and trip.own_cost == own_cost_of(@steps_in(trip))
  }

  proof costs_split(@steps)
  @steps.filter_map(step => step.trip())
}

// Returns the side trips at every depth, in the order they began. Their own costs and direct_cost
// add up to total_cost.
pub fn Trail.side_trips(self) -> List<SideTrip> {
  claim @direct_cost + result.sum(trip => trip.own_cost) == @total_cost
  claim every trip in result { @has(trip) and trip.erases_a_loop(@places) }
  claim every trip in result {
    trip.start < trip.end <= @costs.size
      and trip.cost == @costs[trip.start..trip.end].sum()
      and trip.own_cost == own_cost_of(@steps_in(trip))
  }

  // A later side trip is either after an earlier one or inside it, so no two cross.
  claim every j, later in result {
    every i in 0..j {
      comes_first(result[i].start, result[i].end, later.start, later.end)
    }
  }

  lines = @outline()
  proof trips_keep_order(lines)
  proof own_costs_match(lines)
  lines.filter_map(line => line.step.trip())
}

// Whether the side trip equals one of this trail's, at any depth. It takes constant time.
pub fn Trail.has(self, trip: SideTrip) -> Bool {
  trip.back_at < @table.size and @table[trip.back_at].trip == trip
}

// Whether steps_in accepts each of the side trips among these steps.
pub spec fn Trail.has_trips_among(self, steps: [Step<T>]) -> Bool {
  every step in steps {
    if step is :side_trip(trip) { @has(trip) }
  }
}

// Returns a side trip's own visits and the side trips between them, in the order they happened.
pub fn Trail.steps_in(self, trip: SideTrip) -> [Step<T>] {
  require @has(trip)

  // Wherever the side trip came from, these are never the steps of some other one.
  claim covers(result, trip.start, trip.end) and own_cost_of(result) == trip.own_cost
  claim @has_trips_among(result)

  @table[trip.back_at].steps
}

// Returns the steps at every depth in the order they began, so a side trip comes just before its
// own steps.
pub fn Trail.outline(self) -> List<Line<T>> {
  claim identical(visits_on(result), @original)
  claim every line in result { is_true(line.step, @table, @walk) }
  claim every line in result {
    if line.step is :side_trip(trip) { @has(trip) }
  }

  claim are_in_order(result) and have_true_depths(result)
  claim @direct_cost + result.sum(line => line.step.trip_own_cost()) == @total_cost

  // A summary adds costs up from these lines.
  claim follow_on(result) and count_visits(result) == @costs.size
  claim result.sum(line => line.direct_cost()) == @direct_cost
  claim result.sum(line => line.erased_cost()) == @total_cost - @direct_cost

  proof costs_split(@steps)
  var lines = List<Line<T>>(), waiting = @lines_in_reverse(none, 0)
  lines.reserve(@table.size + @table.count(row => row.trip is not none))

  // Both loops are counted, so that an importer can see that they end without proving any claims.
  // The invariants show that neither count cuts the outline short.
  for done in 0..@table.size {
    invariant waiting.all(entry => entry.depth <= lines.size and entry.step.rank() <= @table.size)
    invariant @is_outlined_to(done, lines, waiting)
    invariant @is_paid_by(lines, waiting)
    invariant @is_split_by(lines, waiting)
    invariant follow_on(lines) and count_visits(lines) == done
    invariant are_in_order(lines) and have_true_depths(lines) and may_come_next(lines, waiting)

    // Go into each side trip that starts here, as far as the next visit.
    for entered in 0..@table.size + 1 {
      invariant waiting.all(entry => entry.depth <= lines.size and entry.step.rank() <= @table.size)
      invariant @is_outlined_to(done, lines, waiting)
      invariant @is_paid_by(lines, waiting)
      invariant @is_split_by(lines, waiting)
      invariant follow_on(lines) and count_visits(lines) == done
      invariant are_in_order(lines) and have_true_depths(lines) and may_come_next(lines, waiting)
      invariant waiting.last() is some(top) and entered + top.step.rank() <= @table.size

      line = waiting.pop() else break
      proof listing_keeps_order(lines, line, waiting)
      lines.push(line)
      prove may_come_next(lines, waiting)
      :side_trip(trip) = line.step else break
      inside = @lines_in_reverse(trip, line.depth + 1)
      proof covering_is_ordered(@table[trip.back_at].steps, trip.start, trip.end)
      prove every entry in inside {
        trip.start <= entry.step.start() and entry.step.end() <= trip.end
      }

      prove may_come_next(lines, inside)
      waiting.append(inside)
    }
  }

  lines
}

// Returns the lines for a side trip's own steps, or with no side trip for the direct trail's.
fn Trail.lines_in_reverse(self, inside: SideTrip?, depth: Size) -> List<Line<T>> {
  require if inside is some(trip) { trip.back_at < @table.size }

  spec level = if inside is some(trip) { @table[trip.back_at].steps } else { @steps }
  claim result.all(line => line.depth == depth and line.step.rank() <= @table.size)
  claim result.size == level.size
  claim every i, line in result { identical(line.step, level[level.size - 1 - i]) }
  claim result.sum(line => line.step.trip_cost()) == level.sum(step => step.trip_cost())
  claim result.sum(line => line.direct_cost()) == if depth == 0 { own_cost_of(level) } else { 0 }
  claim result.sum(line => line.erased_cost()) == if depth == 0 { 0 } else { own_cost_of(level) }

  steps = if inside is some(trip) { @table[trip.back_at].steps } else { @steps }
  var lines = List<Line<T>>()
  for at, step in reverse steps {
    spec done = own_cost_of(steps[at..])

    invariant lines.sum(line => line.direct_cost()) == if depth == 0 { done } else { 0 }
    invariant lines.sum(line => line.erased_cost()) == if depth == 0 { 0 } else { done }

    lines.push(Line { depth, step })
  }

  lines
}

// Returns the visits at which the visitor gave up and turned back, in the order they happened.
pub fn Trail.dead_ends<T: Copy>(self) -> List<T> {
  var items = List<T>()
  for line in @outline() {
    if line.step is :visit(visit) and visit.is_dead_end { items.push(visit.item) }
  }

  items
}

// Puts every side trip back where it was taken, which gives the original list.
pub fn Trail.restore<T: Copy>(self) -> List<T> {
  claim identical(result, @original)

  // erase_loops calls this in a claim, which needs to know that it returns.
  claim never panics
  claim terminates

  var items = List<T>()
  for line in @outline() {
    if line.step is :visit(visit) { items.push(visit.item) }
  }

  items
}

fn Step.item<T: Copy>(self) -> T? {
  if self is :visit(visit) { visit.item } else { none }
}

fn Step.trip(self) -> SideTrip? {
  if self is :side_trip(trip) { trip } else { none }
}

fn Step.cost(self) -> Int {
  match self {
    :visit(visit) => visit.cost
    :side_trip(trip) => trip.cost
  }
}

fn Step.visit_cost(self) -> Int {
  if self is :visit(visit) { visit.cost } else { 0 }
}

fn Step.start(self) -> Int {
  match self {
    :visit(visit) => visit.position
    :side_trip(trip) => trip.start
  }
}

fn Step.end(self) -> Int {
  match self {
    :visit(visit) => visit.position + 1
    :side_trip(trip) => trip.end
  }
}

// A row only refers to earlier ones, so a step's rank falls on the way into a side trip.
fn Step.rank(self) -> Int {
  if self is :side_trip(trip) { trip.back_at + 1 } else { 0 }
}

// Whether a table of this size has a row for each side trip among the steps.
fn have_rows<T>(steps: [Step<T>], size: Size) -> Bool { steps.all(step => step.rank() <= size) }

// Whether the table has every row that its own steps refer to.
fn is_closed<T>(table: [Row<T>]) -> Bool { table.all(row => have_rows(row.steps, table.size)) }
