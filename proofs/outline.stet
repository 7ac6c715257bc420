// What makes an outline right, and the invariants of the loops that make one.
part of trail

spec fn visits_on<T>(lines: [Line<T>]) -> [T] {
  lines.filter_map(line => if line.step is :visit(visit) { visit.item } else { none })
}

spec fn trips_on<T>(lines: [Line<T>]) -> [SideTrip] {
  lines.filter_map(line => if line.step is :side_trip(trip) { trip } else { none })
}

// What both of outline's loops keep true, once done visits have been listed.
spec fn Trail.is_on_track(self, done: Int, lines: [Line<T>], waiting: [Line<T>]) -> Bool {
  @is_outlined_to(done, lines, waiting)
    and @is_paid_by(lines, waiting)
    and @is_split_by(lines, waiting)
    and follow_on(lines)
    and count_visits(lines) == done
    and are_in_order(lines)
    and have_true_depths(lines)
    and may_come_next(lines, waiting)
}

// Whether the lines have the first done visits, and the waiting ones, from last to first, the rest.
spec fn Trail.is_outlined_to(self, done: Int, lines: [Line<T>], waiting: [Line<T>]) -> Bool {
  0 <= done <= @original.size
    and identical(visits_on(lines), @original[..done])
    and (every line in lines { is_true(line.step, @table, @walk) })
    and done == (if waiting.last() is some(top) { top.step.start() } else { @original.size })
    and every i, entry in waiting {
      is_true(entry.step, @table, @walk)
        and entry.step.end() == (if i == 0 { @original.size } else { waiting[i - 1].step.start() })
        and every below in 0..i { entry.step.end() <= waiting[below].step.start() }
    }
}

// Whether the detours' cost is all there, as a listed side trip's own or as a waiting one's.
spec fn Trail.is_paid_by(self, lines: [Line<T>], waiting: [Line<T>]) -> Bool {
  lines.sum(line => line.step.trip_own_cost()) + waiting.sum(line => line.step.trip_cost())
    == @total_cost - @direct_cost
}

// Whether the visits' costs are all there, as a listed line's, a waiting one's or one inside that.
spec fn Trail.is_split_by(self, lines: [Line<T>], waiting: [Line<T>]) -> Bool {
  lines.sum(line => line.direct_cost()) + waiting.sum(line => line.direct_cost()) == @direct_cost
    and lines.sum(line => line.erased_cost()) + waiting.sum(line => line.erased_cost())
      == lines.sum(line => line.step.trip_own_cost())
}

// The next four are for summaries, which add costs up from an outline's lines.

// What a line costs if it's a visit on the direct trail, and if it's one that was erased.
internal spec fn Line.direct_cost(self) -> Int {
  if @depth == 0 { @step.visit_cost() } else { 0 }
}

internal spec fn Line.erased_cost(self) -> Int {
  if @depth == 0 { 0 } else { @step.visit_cost() }
}

internal spec fn count_visits<T>(lines: [Line<T>]) -> Int {
  lines.count(line => line.step is :visit(_))
}

// Whether the visits among the lines have the positions 0, 1, 2 and so on.
internal spec fn follow_on<T>(lines: [Line<T>]) -> Bool {
  every i, line in lines {
    if line.step is :visit(visit) { visit.position == count_visits(lines[..i]) }
  }
}

// Whether the later range of visits is after start..end, or inside it.
spec fn comes_first(start: Int, end: Int, later_start: Int, later_end: Int) -> Bool {
  end <= later_start or (start <= later_start and later_end <= end)
}

spec fn Line.may_precede(self, later: Line<T>) -> Bool {
  comes_first(@step.start(), @step.end(), later.step.start(), later.step.end())
}

spec fn are_in_order<T>(lines: [Line<T>]) -> Bool {
  every j, later in lines {
    every i in 0..j { lines[i].may_precede(later) }
  }
}

// How many of these lines are side trips that haven't ended by this position.
spec fn depth_after<T>(lines: [Line<T>], position: Int) -> Int {
  lines.count(line => line.step is :side_trip(trip) and position < trip.end)
}

spec fn have_true_depths<T>(lines: [Line<T>]) -> Bool {
  every i, line in lines { line.depth == depth_after(lines[..i], line.step.start()) }
}

// Whether each waiting line would keep the outline in order, and has the right depth all along it.
spec fn may_come_next<T>(lines: [Line<T>], waiting: [Line<T>]) -> Bool {
  every entry in waiting {
    (every line in lines { line.may_precede(entry) })
      and every position in entry.step.start()..entry.step.end() {
        entry.depth == depth_after(lines, position)
      }
  }
}

proof fn own_costs_match<T>(lines: [Line<T>]) {
  claim trips_on(lines).sum(trip => trip.own_cost) == lines.sum(line => line.step.trip_own_cost())

  if not lines.is_empty() { own_costs_match(lines[..lines.size - 1]) }
}

proof fn trips_keep_order<T>(lines: [Line<T>]) {
  require are_in_order(lines)

  spec trips = trips_on(lines)
  claim every j, later in trips {
    every i in 0..j {
      comes_first(trips[i].start, trips[i].end, later.start, later.end)
    }
  }

  if not lines.is_empty() { trips_keep_order(lines[..lines.size - 1]) }
}

proof fn covering_is_ordered<T>(steps: [Step<T>], start: Int, end: Int) {
  require covers(steps, start, end), every step in steps { step.start() < step.end() }

  claim start <= end
  claim every j, step in steps {
    start <= step.start()
      and step.end() <= end
      and every i in 0..j { steps[i].end() <= step.start() }
  }

  if steps.last() is some(last) {
    covering_is_ordered(steps[..steps.size - 1], start, last.start())
  }
}

// Listing a line keeps the outline's order and depths. It doesn't affect the lines that wait after
// it, and puts what's inside it one level down.
proof fn listing_keeps_order<T>(lines: [Line<T>], line: Line<T>, waiting: [Line<T>]) {
  require are_in_order(lines), have_true_depths(lines), line.step.start() < line.step.end()
  require may_come_next(lines, waiting), may_come_next(lines, [line])
  require every entry in waiting { line.step.end() <= entry.step.start() }

  claim are_in_order(lines + [line]) and have_true_depths(lines + [line])
  claim may_come_next(lines + [line], waiting)
  claim if line.step is :side_trip(trip) {
    every position in trip.start..trip.end {
      depth_after(lines + [line], position) == line.depth + 1
    }
  }
}
