# Notes

## Open questions about the spec
- **Which visit stays when a loop closes on an essential one?** The essential one does, and the earlier visit to that place is erased, since keeping both would repeat a place for no reason. So `a b c b* d` gives `a b* d`. If both are essential, both stay and what lay between them is erased.
- **What is a dead end?** The spec doesn't say. Here it's a visit that didn't close a loop itself, and from which the visitor went straight back to close one. So `a b c b a` has just c. And `a b c* d b` has none, since a loop around an essential visit isn't erased.
- **Who pays for a repeated visit?** The side trip does. Working forward, that's the visit that came back, and working backward it's the one that set out.
- **May a cost be negative?** Yes, since the totals still add up.
- **Should a side trip belong to one history?** Here it's a plain value, so that two trails can be compared. The price is that `steps_in` can't tell another history's side trip from its own, if their positions and costs are all the same. Telling them apart would take an id from the caller for each history.

## Rules that must always hold
1. Putting the side trips back gives me my original list, exactly.
2. The direct trail starts where I started, ends where I ended, and never takes a step that I didn't take.
3. A visit that I marked essential is never erased.
4. The direct trail repeats a place only to keep an essential visit.
5. The costs of the trail and its detours add up to my total, with nothing lost or counted twice. So do the trail's cost and the own costs of the side trips at every depth.
6. A long or deeply nested history never crashes or stalls my program.
7. Every side trip is a loop that I really made: it leaves a place, and ends when I'm next there.
8. When I ask for a side trip's steps, I never get those of a different one.

## Other rules
- A second visit in a row to one place, such as a reload, is erased as a side trip with no dead end. A dead end that was reloaded counts once.
- A dead end is a visit and not a place, so its place may be on the direct trail too, as b is in `a b a b`.
- The side trips from one place stand side by side, and don't nest in each other.
- On the way to an essential visit to the same place, each side trip pays for the visit that set out, as in `[b c] [b d] b*`. After the last such visit, it pays for the one that came back. Between two of them, the direction decides: forward gives `b* [c] [b d] b*`, and backward `b* [c b] [d] b*`.
- An empty list gives an empty trail that costs 0.
