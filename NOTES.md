# Notes

## Open questions about the spec
None.

## Rules that must always hold
1. Putting the side trips back gives me my original list, exactly.
2. The direct trail starts where I started, ends where I ended, and never takes a step that I didn't take.
3. A visit that I marked essential is never erased.
4. The direct trail repeats a place only to keep an essential visit.
5. The costs of the trail and its detours add up to my total, with nothing lost or counted twice. So do the trail's cost and the own costs of the side trips at every depth.
6. A long or deeply nested history never crashes or stalls my program.
7. Every side trip is a loop that I really made: it leaves a place, and ends when I'm next there.
8. When I ask for a side trip's steps, I never get those of a different one.
9. In a summary, the places' direct and erased costs add up to the total of all my histories, with nothing lost or counted twice. So do the direct cost and the places' side trips' own costs.
10. A refused history, merge or rename leaves no trace.
11. Merging summaries gives the same answers as adding all their histories to one.
12. A renamed place and its links have the same figures under the new key as they had under the old one.
13. A summary that I save and read back answers just as the original would, now and after any later change.
14. No data that I read gives me a summary whose costs don't add up.

## Other rules
### Trails
- When a loop closes on an essential visit, that visit stays and the earlier one to its place is erased, so `a b c b* d` gives `a b* d`. If both are essential, both stay and what lay between them is erased.
- A dead end is a visit that didn't close a loop itself, and from which the visitor went straight back to close one. So `a b c b a` has just c. Turning back past an essential visit makes none, as in `a b c* d b`, since that loop isn't erased.
- The side trip pays for a repeated visit. Working forward, that's the visit that came back, and working backward it's the one that set out.
- A cost may be negative.
- A side trip is a plain value, and doesn't belong to one history. So `steps_in` accepts another history's side trip, if its positions and costs are all the same as those of one of its own.
- A second visit in a row to one place, such as a reload, is erased as a side trip with no dead end. A dead end that was reloaded counts once.
- A dead end is a visit and not a place, so its place may be on the direct trail too, as b is in `a b a b`.
- The side trips from one place stand side by side, and don't nest in each other.
- On the way to an essential visit to the same place, each side trip pays for the visit that set out, as in `[b c] [b d] b*`. After the last such visit, it pays for the one that came back. Between two of them, the direction decides: forward gives `b* [c] [b d] b*`, and backward `b* [c b] [d] b*`.
- An empty list gives an empty trail that costs 0.

### Summaries
- Each history is erased just as it would be alone. Equal keys are the same place across histories, but no loop or link spans two of them. An empty history counts as a history, and changes nothing else.
- A place is abandoned by a history that had a dead end there, and has that place nowhere on its direct trail. That counts once for the history.
- A link is a move straight to a different place, in the order it happened, whichever direction erases the loops. A side trip's first move is a wrong turn, so a reload is a side trip but no wrong turn.
- Places are listed by erased cost, and links by the cost of their wrong turns, highest first. Ties go to the one that was met first, and a summary that's merged in counts as met after the one that it joins.
- Adding a history fails with `CostOverflow` if the history would fail alone, or if a figure that the summary would then report doesn't fit. Merging fails if such a figure doesn't fit. That goes for counts as well as costs, and no other history or merge is refused.
- Only the figures at the end of a call have to fit. So a history is accepted even if its own cost at one place is too large for an Int, when the summary's negative cost there makes up for it. And a merge can succeed where adding its histories one by one would be refused partway.
- A summary's memory grows with its different places and links, and not with the number of histories. Adding a history takes time in proportion to that history, however large the summary is.

### Renames
- After a rename, the old key gives nothing, for the place or for its links. They still count as met when they first were, so they keep their positions in the listings, and the totals don't change.
- Renaming a key that was never met, or a place to its own key, changes nothing and isn't an error. That's so even if the new key is in use, so repeating a rename is harmless until the old key is met again.
- Any other rename to a key that's in use fails with `KeyInUse`. The owner wants no call that joins two places.
- A rename isn't remembered. Later histories and merges that use the new key add to the renamed place, and those that use the old key start a new place, which counts as met then. For rule 11, a summary's earlier histories count as having used the new key.
- A rename may take time in proportion to the summary's places and links.

### Saving
- A summary can be saved as JSON or as bytes, alone or inside a record, whenever its keys can. Summaries with other keys work in every other way.
- What's saved is the totals, and the places and links in the order they were met, with the field names of `Place` and `Link`. Later versions have to go on reading it.
- Reading is refused if the data is cut short or lacks a figure, or has a negative count, a link from a place to itself, a link to or from a missing place, or costs that don't add up as rule 9 says. The sums are exact, so no part of one has to fit in an Int.
- A place or a link that's there twice is refused too, since keeping either one would lose the other's figures. Other edits needn't be noticed.
- Saving and reading take time in proportion to the places and links.
