// Sums up many histories.
import ./detours { Direction, erase_loops, never_essential, unit_cost }
import ./trail { CostOverflow }

pub type Summary<K: Key + Copy + Owned> {
  pub readonly histories: Int = 0,
  pub readonly total_cost: Int = 0,
  pub readonly direct_cost: Int = 0,
}

// Returns a summary of no histories.
pub fn Summary.new() -> Summary<K> { Summary {} }

// Erases one history's loops, as erase_loops would, and adds it to the summary. If it fails, the
// summary is as it was.
pub fn Summary.add<K, T: Copy>(
  edit self,
  visits: [T],
  key: fn(T) -> K,
  cost: fn(T) -> Int = unit_cost,
  is_essential: fn(T) -> Bool = never_essential,
  direction: Direction = :forward,
) fails CostOverflow {
  trail = erase_loops(visits, key, cost, is_essential, direction)
  histories = @histories.checked_add(1) else fail CostOverflow {}
  total_cost = @total_cost.checked_add(trail.total_cost) else fail CostOverflow {}
  direct_cost = @direct_cost.checked_add(trail.direct_cost) else fail CostOverflow {}

  // A failure doesn't undo edits, so nothing is changed until every figure is known to fit.
  @histories = histories
  @total_cost = total_cost
  @direct_cost = direct_cost
}
