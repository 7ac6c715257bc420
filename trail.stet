// A direct trail with its side trips, and the ways to read one. steps.stet has what it's made of,
// building.stet makes one, and outline.stet has the reader that goes to every depth.
//
// Side trips can nest half as deep as the list is long. So a trail keeps their steps in one table,
// and nothing here recurses, nor does copying, comparing or dropping a trail.
part building, outline, steps, proofs/trail, proofs/outline

import ./loops { Mark, are_balanced, are_paired, kept_by, mark_real_loops, stays_open, still_open }
import ./rules { is_affordable, is_loop, selected }

// The side trip that came back at a visit, if one did, and its own steps.
type Row<T> { trip: SideTrip? = none, steps: List<Step<T>> = [] }

pub type Trail<T> {
  // The visits of the direct trail and the side trips between them, in the order they happened.
  pub readonly steps: List<Step<T>>,
  pub readonly direct_cost: Int,
  pub readonly total_cost: Int,
  table: List<Row<T>>,  // This has a row for each visit.
  walk: ProofOnly<Walk<T>>,

  // The list that the trail was made from, each visit's cost, a number for its place, and whether
  // it's on the direct trail. Only claims can read these.
  pub readonly original: ProofOnly<List<T>>,
  pub readonly costs: ProofOnly<List<Int>>,
  pub readonly places: ProofOnly<List<Size>>,
  pub readonly kept: ProofOnly<List<Bool>>,
} where have_rows(steps, table.size) and is_closed(table)
  claim identical(@original, @walk.items) and @costs == @walk.costs and @places == @walk.places
  claim @table.size == @walk.size()
  claim accounts_for(@steps, @table, @walk, @original.size)
  claim identical(visits_in(@steps), selected(@original, @kept))
  claim @total_cost == @costs.sum() and @total_cost == cost_of(@steps)
  claim @direct_cost == selected(@costs, @kept).sum() and @direct_cost == own_cost_of(@steps)

// A figure is outside Int's range. It may be one of the totals that a trail reports, or any cost or
// count of a summary.
pub data CostOverflow {}

CostOverflow is Shown {
  fn text(self) -> Text { "the visits' costs add up to more than an Int can hold" }
}

// Returns the visits that weren't erased.
pub fn Trail.direct<T: Copy>(self) -> List<T> {
  claim identical(result, selected(@original, @kept))

  @steps.filter_map(step => step.item())
}

// Returns the side trips that leave from the direct trail. Their costs and direct_cost add up to
// total_cost.
pub fn Trail.detours(self) -> List<SideTrip> {
  claim @direct_cost + result.sum(trip => trip.cost) == @total_cost
  claim every trip in result { @bears_out(trip) }

  proof costs_split(@steps)
  @steps.filter_map(step => step.trip())
}

// Returns the side trips at every depth, in the order they began. Their own costs and direct_cost
// add up to total_cost.
pub fn Trail.side_trips(self) -> List<SideTrip> {
  claim @direct_cost + result.sum(trip => trip.own_cost) == @total_cost
  claim every trip in result { @bears_out(trip) }

  // A later side trip is either after an earlier one or inside it, so no two cross.
  claim every j, later in result {
    every i in 0..j {
      comes_first(result[i].start, result[i].end, later.start, later.end)
    }
  }

  lines = @outline()
  proof trips_keep_order(lines)
  proof own_costs_match(lines)
  lines.filter_map(line => line.step.trip())
}

// Whether the side trip is one of this trail's, is a real loop, and costs what its visits did.
spec fn Trail.bears_out(self, trip: SideTrip) -> Bool {
  @has(trip)
    and trip.erases_a_loop(@places)
    and trip.start < trip.end <= @costs.size
    and trip.cost == @costs[trip.start..trip.end].sum()
    and trip.own_cost == own_cost_of(@steps_in(trip))
}

// Whether the side trip equals one of this trail's, at any depth. It takes constant time.
pub fn Trail.has(self, trip: SideTrip) -> Bool {
  trip.back_at < @table.size and @table[trip.back_at].trip == trip
}

// Whether steps_in accepts each of the side trips among these steps.
pub spec fn Trail.has_trips_among(self, steps: [Step<T>]) -> Bool {
  every step in steps {
    if step is :side_trip(trip) { @has(trip) }
  }
}

// Returns a side trip's own visits and the side trips between them, in the order they happened.
pub fn Trail.steps_in(self, trip: SideTrip) -> [Step<T>] {
  require @has(trip)

  // Wherever the side trip came from, these are never the steps of some other one.
  claim covers(result, trip.start, trip.end) and own_cost_of(result) == trip.own_cost
  claim @has_trips_among(result)

  @table[trip.back_at].steps
}

// Returns the visits at which the visitor gave up and turned back, in the order they happened.
pub fn Trail.dead_ends<T: Copy>(self) -> List<T> {
  var items = List<T>()
  for line in @outline() {
    if line.step is :visit(visit) and visit.is_dead_end { items.push(visit.item) }
  }

  items
}

// Puts every side trip back where it was taken, which gives the original list.
pub fn Trail.restore<T: Copy>(self) -> List<T> {
  claim identical(result, @original)

  // erase_loops calls this in a claim, which needs to know that it returns.
  claim never panics
  claim terminates

  // With filter_map, T would have to be Owned, and visits may be borrowed.
  var items = List<T>()
  for line in @outline() {
    if line.step.item() is some(item) { items.push(item) }
  }

  items
}

// A row only refers to earlier ones, so a step's rank falls on the way into a side trip.
fn Step.rank(self) -> Int {
  if self is :side_trip(trip) { trip.back_at + 1 } else { 0 }
}

// Whether a table of this size has a row for each side trip among the steps.
fn have_rows<T>(steps: [Step<T>], size: Size) -> Bool { steps.all(step => step.rank() <= size) }

// Whether the table has every row that its own steps refer to.
fn is_closed<T>(table: [Row<T>]) -> Bool { table.all(row => have_rows(row.steps, table.size)) }
