// Lists a trail's steps at every depth, without recursing.
part of trail

// A line of a trail's outline. Its depth counts the side trips that the step is inside.
pub data Line<T> { depth: Size, step: read Step<T> }

// Returns the steps at every depth in the order they began, so a side trip comes just before its
// own steps.
pub fn Trail.outline(self) -> List<Line<T>> {
  claim identical(visits_on(result), @original)
  claim every line in result { is_true(line.step, @table, @walk) }
  claim every line in result {
    if line.step is :side_trip(trip) { @has(trip) }
  }

  claim are_in_order(result) and have_true_depths(result)
  claim @direct_cost + result.sum(line => line.step.trip_own_cost()) == @total_cost

  // A summary adds costs up from these lines.
  claim follow_on(result) and count_visits(result) == @costs.size
  claim result.sum(line => line.direct_cost()) == @direct_cost
  claim result.sum(line => line.erased_cost()) == @total_cost - @direct_cost

  proof costs_split(@steps)
  var lines = List<Line<T>>(), waiting = @lines_in_reverse(none, 0)
  lines.reserve(@table.size + @table.count(row => row.trip is not none))

  // Both loops are counted, so that an importer can see that they end without proving any claims.
  // The invariants show that neither count cuts the outline short. The first of them stays out of
  // is_on_track, since there it would leave a guard for an importer's release to prove.
  for done in 0..@table.size {
    invariant waiting.all(entry => entry.depth <= lines.size and entry.step.rank() <= @table.size)
    invariant @is_on_track(done, lines, waiting)

    // Go into each side trip that starts here, as far as the next visit.
    for entered in 0..@table.size + 1 {
      invariant waiting.all(entry => entry.depth <= lines.size and entry.step.rank() <= @table.size)
      invariant @is_on_track(done, lines, waiting)
      invariant waiting.last() is some(top) and entered + top.step.rank() <= @table.size

      line = waiting.pop() else break
      proof listing_keeps_order(lines, line, waiting)
      lines.push(line)
      prove may_come_next(lines, waiting)
      :side_trip(trip) = line.step else break
      inside = @lines_in_reverse(trip, line.depth + 1)
      proof covering_is_ordered(@table[trip.back_at].steps, trip.start, trip.end)
      prove every entry in inside {
        trip.start <= entry.step.start() and entry.step.end() <= trip.end
      }

      prove may_come_next(lines, inside)
      waiting.append(inside)
    }
  }

  lines
}

// Returns the lines for a side trip's own steps, or with no side trip for the direct trail's.
fn Trail.lines_in_reverse(self, inside: SideTrip?, depth: Size) -> List<Line<T>> {
  require if inside is some(trip) { trip.back_at < @table.size }

  spec level = if inside is some(trip) { @table[trip.back_at].steps } else { @steps }
  claim result.all(line => line.depth == depth and line.step.rank() <= @table.size)
  claim result.size == level.size
  claim every i, line in result { identical(line.step, level[level.size - 1 - i]) }
  claim result.sum(line => line.step.trip_cost()) == level.sum(step => step.trip_cost())
  claim result.sum(line => line.direct_cost()) == if depth == 0 { own_cost_of(level) } else { 0 }
  claim result.sum(line => line.erased_cost()) == if depth == 0 { 0 } else { own_cost_of(level) }

  steps = if inside is some(trip) { @table[trip.back_at].steps } else { @steps }
  var lines = List<Line<T>>()
  for at, step in reverse steps {
    spec done = own_cost_of(steps[at..])

    invariant lines.sum(line => line.direct_cost()) == if depth == 0 { done } else { 0 }
    invariant lines.sum(line => line.erased_cost()) == if depth == 0 { 0 } else { done }

    lines.push(Line { depth, step })
  }

  lines
}
