// This file is only here for its proofs, and the package's users can't import it.
import ./detours { Direction, Trail }

pub data Page { place: Int, cost: Int, is_essential: Bool }

// A generic function is proved for the closures that it's given. These let each visit have any
// place and any cost, and be essential or not.
pub fn erase_any(walk: [Page], direction: Direction) -> Trail<Page> {
  detours.erase_loops(
    walk,
    page => page.place,
    page => page.cost,
    page => page.is_essential,
    direction,
  )
}

// The proofs also have to hold where visits and keys are text, whose size has a limit.
pub fn erase_urls(urls: [Text], direction: Direction) -> Trail<Text> {
  detours.erase_loops(urls, url => url, direction: direction)
}

// The ways to read a trail that no claim above calls.
pub fn count_findings(trail: Trail<Page>) -> Int {
  trail.side_trips().size + trail.dead_ends().size
}
