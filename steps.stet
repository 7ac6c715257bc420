// The steps that a trail is made of, which are visits and side trips.
part of trail

// One of the caller's visits, with its position in the original list and its cost.
pub data Visit<T> { item: T, position: Size, cost: Int, is_dead_end: Bool }

// An erased loop. The visitor left a place at the position left_at, and was next there at back_at.
// The visits at start..end were erased, counting those of the side trips nested in this one.
pub type SideTrip {
  pub readonly left_at: Size,
  pub readonly back_at: Size,
  pub readonly start: Size,
  pub readonly end: Size,
  pub readonly cost: Int,      // This counts the nested side trips.
  pub readonly own_cost: Int,  // This leaves them out.
}

SideTrip is Equal

// Whether the side trip leaves a place and comes back to it, and erases all that's between those
// two visits and nothing outside them.
pub spec fn SideTrip.erases_a_loop<P: Exact + Equal>(self, places: [P]) -> Bool {
  is_loop(places, @left_at, @back_at)
    and @left_at <= @start <= @left_at + 1
    and @back_at <= @end <= @back_at + 1
}

pub type Step<T> = visit(Visit<T>) | side_trip(SideTrip)

fn Step.item<T: Copy>(self) -> T? {
  if self is :visit(visit) { visit.item } else { none }
}

fn Step.trip(self) -> SideTrip? {
  if self is :side_trip(trip) { trip } else { none }
}

fn Step.cost(self) -> Int {
  match self {
    :visit(visit) => visit.cost
    :side_trip(trip) => trip.cost
  }
}

fn Step.visit_cost(self) -> Int {
  if self is :visit(visit) { visit.cost } else { 0 }
}

fn Step.start(self) -> Int {
  match self {
    :visit(visit) => visit.position
    :side_trip(trip) => trip.start
  }
}

fn Step.end(self) -> Int {
  match self {
    :visit(visit) => visit.position + 1
    :side_trip(trip) => trip.end
  }
}
