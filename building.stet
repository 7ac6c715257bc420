// Makes a trail from the marks that say where its loops are.
part of trail

// A loop that hasn't closed yet. Its steps are those from first_step on.
type OpenLoop { left_at: Size, first_step: Size }

// A trail that's being built.
type Draft<T> { steps: List<Step<T>>, table: List<Row<T>>, walk: ProofOnly<Walk<T>> }

spec fn Draft.reaches(self, end: Int) -> Bool { accounts_for(@steps, @table, @walk, end) }

// Adds the visits to a trail one by one, and folds each loop into a side trip as it closes.
// Only the proofs read places.
internal fn build<T: Copy>(
  visits: [T],
  costs: [Int],
  dead_ends: [Bool],
  marks: [Mark],
  places: [Size],
) -> Trail<T> {
  require visits.size == costs.size == dead_ends.size == marks.size
  proved require are_balanced(marks) and mark_real_loops(marks, places)

  claim if succeeds { identical(result.original, visits) and result.costs == costs }
  claim if succeeds { result.kept == kept_by(marks) and result.places == places }
  claim if is_affordable(costs) { succeeds }

  spec walk = Walk<T> { items: visits, costs, places }
  var draft = Draft<T> { steps: [], table: [], walk: proof_only(walk) }
  draft.table.reserve(visits.size)
  var open = List<OpenLoop>()
  spec kept = kept_by(marks)
  for position, mark in marks {
    spec settled = settled_steps(draft.steps, open)

    // The draft is a true account of the visits so far, with the loops that the marks say are open.
    invariant identical(draft.walk, walk) and draft.reaches(position)
    invariant draft.table.size == position
    invariant have_rows(draft.steps, draft.table.size)
    invariant is_closed(draft.table)
    invariant open.size == still_open(marks[..position])

    // The open loops start in order. The first two lines are simple enough to remove fold's guard.
    invariant open.is_empty() or open[open.size - 1].first_step <= draft.steps.size
    invariant every j in 1..open.size { open[j - 1].first_step <= open[j].first_step }
    invariant every j, later in open {
      later.first_step <= draft.steps.size
        and every i in 0..j { open[i].first_step <= later.first_step }
    }

    // Each open loop is one that the marks opened, and its steps begin where it left.
    invariant every depth, entry in open {
      stays_open(marks, entry.left_at, position) and marks[entry.left_at].depth == depth
    }

    invariant every entry in open { entry.begins_in(draft.steps) }
    invariant identical(visits_in(settled), selected(visits, kept[..position]))
    invariant own_cost_of(settled) == selected(costs, kept[..position]).sum()

    visit = Visit {
      item: visits[position],
      position,
      cost: costs[position],
      is_dead_end: dead_ends[position],
    }

    draft.table.push(Row {})
    if mark.fate is :joins_loop_before { draft.add(visit) }

    // This is mark.closes_loop, in a form that shows that a loop is open.
    if mark.depth < open.size {
      end = if mark.fate is :joins_loop_before { position + 1 } else { position }
      prove are_paired(marks, open[open.size - 1].left_at, position)
      draft.fold(open.remove(open.size - 1), position, end)
    }

    prove open.size == mark.depth
    prove every entry in open { entry.begins_in(draft.steps) }
    prove identical(visits_in(settled_steps(draft.steps, open)), visits_in(settled))
    prove own_cost_of(settled_steps(draft.steps, open)) == own_cost_of(settled)
    if mark.fate is :stays { draft.add(visit) }
    if mark.opens_loop {
      open.push(OpenLoop { left_at: position, first_step: draft.steps.size })
    }

    if mark.fate is :joins_loop_after { draft.add(visit) }

    spec now_settled = settled_steps(draft.steps, open)
    prove identical(
      visits_in(now_settled),
      visits_in(settled) + if kept[position] { [visits[position]] } else { [] },
    )
    prove own_cost_of(now_settled)
      == own_cost_of(settled) + if kept[position] { costs[position] } else { 0 }
  }

  proof costs_match(draft.steps, draft.table, walk, 0, visits.size)
  (total_cost, direct_cost) = add_costs(draft.steps)
  Trail {
    steps: draft.steps,
    direct_cost,
    total_cost,
    table: draft.table,
    walk: draft.walk,
    original: proof_only(visits),
    costs: proof_only(costs),
    places: proof_only(places),
    kept: proof_only(kept),
  }
}

fn Draft.add(edit self, take visit: Visit<T>) {
  proved require @reaches(visit.position) and is_true(Step<T>.visit(visit), @table, @walk)

  claim @steps.size == old @steps.size + 1
  claim @reaches(old visit.position + 1)
  claim identical(@steps, old @steps + [Step<T>.visit(old visit)])

  @steps.push(:visit(visit))
}

// Moves a loop's steps to the table, and leaves a side trip in their place. The draft has
// the visits before end. It's inline so that build can see that the new side trip has a row.
inline fn Draft.fold(edit self, closed: OpenLoop, back_at: Size, end: Size) {
  require closed.first_step <= @steps.size and back_at == @table.size - 1
  proved require @table[back_at].trip is none
  proved require @reaches(end) and back_at <= end <= back_at + 1
  proved require closed.begins_in(@steps) and is_loop(@walk.places, closed.left_at, back_at)

  claim closed.first_step <= @steps.size
  claim if succeeds {
    @reaches(end)
      and identical(@steps[..closed.first_step], (old @steps)[..closed.first_step])
      and identical(visits_in(@steps), visits_in((old @steps)[..closed.first_step]))
      and own_cost_of(@steps) == own_cost_of((old @steps)[..closed.first_step])
  }

  claim if is_affordable(old @walk.costs) { succeeds }

  // A loop has nothing to erase if it's between adjacent visits, and neither of them joins it.
  if closed.first_step == @steps.size { return }

  erased = @steps.split_off(closed.first_step)
  start = erased[0].start()
  proof costs_match(erased, @table, @walk, start, end)
  proof costs_split(erased)
  (cost, own_cost) = add_costs(erased)
  trip = SideTrip { left_at: closed.left_at, back_at, start, end, cost, own_cost }
  @steps.push(:side_trip(trip))
  @table[back_at] = Row { trip, steps: erased }
}

// Returns the cost of all the steps, and that of the visits alone. Costs may be negative, so a sum
// can leave Int's range and come back.
fn add_costs<T>(steps: [Step<T>]) -> (Int, Int) {
  claim if succeeds {
    result.0 == cost_of(steps) and result.1 == own_cost_of(steps)
  }

  claim if 0 <= own_cost_of(steps) <= cost_of(steps) <= Int.max_value() { succeeds }

  all = Int.of(steps.sum(step => i128(step.cost()))) else fail CostOverflow {}
  visits = Int.of(steps.sum(step => i128(step.visit_cost()))) else fail CostOverflow {}
  (all, visits)
}
