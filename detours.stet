// Erases the loops from a list of visited places, leaving a direct trail and a nested account of
// every side trip.

pub module

must not panic
must terminate

import ./dead_ends { find_dead_ends }
import ./loops
import ./places { number_places }
import ./rules { is_affordable, is_direct_trail, selected }
import ./summary
import ./trail

pub type Trail<T> = trail.Trail<T>
pub type Step<T> = trail.Step<T>
pub type Visit<T> = trail.Visit<T>
pub type SideTrip = trail.SideTrip
pub type Line<T> = trail.Line<T>
pub type CostOverflow = trail.CostOverflow
pub type Summary<K: Key + Copy + Owned> = summary.Summary<K>
pub type Place<K> = summary.Place<K>
pub type Link<K> = summary.Link<K>
pub type KeyInUse = summary.KeyInUse

// Forward erases each loop as it closes, and keeps the visit that arrived at a place. Backward
// works from the end, and keeps the visit that left it for the last time.
pub type Direction = forward | backward

// Splits visits into a direct trail and side trips. Visits with equal keys are to the same place.
// A visit that is_essential stays on the direct trail, and no loop around it is erased.
pub fn erase_loops<T: Copy, K: Key + Copy>(
  visits: [T],
  key: fn(T) -> K,
  cost: fn(T) -> Int = unit_cost,
  is_essential: fn(T) -> Bool = never_essential,
  direction: Direction = :forward,
) -> Trail<T> fails CostOverflow {
  claim if succeeds { identical(result.restore(), visits) }
  claim if succeeds {
    identical(result.direct(), selected(visits, result.kept))
      and is_direct_trail(visits.map(key), visits.map(is_essential), result.kept)
  }

  claim if succeeds {
    result.costs == visits.map(cost)
      and result.total_cost == visits.sum(cost)
      and result.direct_cost == selected(visits.map(cost), result.kept).sum()
      and result.direct_cost + result.detours().sum(trip => trip.cost) == result.total_cost
  }

  // The readers' claims are about the trail's numbers for the places, which match the keys.
  spec keys = visits.map(key)
  claim if succeeds {
    result.places.size == visits.size and every i in 0..visits.size {
      every j in 0..visits.size {
        (result.places[i] == result.places[j]) == (keys[i] == keys[j])
      }
    }
  }

  claim if succeeds { result.has_trips_among(result.steps) }
  claim if is_affordable(visits.map(cost)) { succeeds }

  places = number_places(visits.map(key))
  essential = visits.map(is_essential)
  marks = match direction {
    :forward => loops.mark_forward(places, essential)
    :backward => loops.mark_backward(places, essential)
  }

  trail.build(visits, visits.map(cost), find_dead_ends(places, marks), marks, places)
}

// The default for cost, with which a cost is a count of visits.
pub fn unit_cost<T>(_visit: T) -> Int { 1 }

// The default for is_essential.
pub fn never_essential<T>(_visit: T) -> Bool { false }
