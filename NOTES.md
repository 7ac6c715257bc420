# Notes

## Open questions about the spec
None.

## Rules that must always hold
1. Putting the side trips back gives me my original list, exactly.
2. The direct trail starts where I started, ends where I ended, and never takes a step that I didn't take.
3. A visit that I marked essential is never erased, and the direct trail repeats a place only to keep one.
4. The costs of the trail and its detours add up to my total, with nothing lost or counted twice. So do the trail's cost and the own costs of the side trips at every depth.
5. A long or deeply nested history never crashes or stalls my program.
6. Every side trip is a loop that I really made: it leaves a place, and ends when I'm next there.
7. When I ask for a side trip's steps, I never get those of a different one.
8. In every summary, whatever data it was read from, the places' direct and erased costs add up to the total of all my histories, with nothing lost or counted twice. So do the direct cost and the places' side trips' own costs.
9. A refused history, merge or rename leaves no trace.
10. Merging summaries gives the same answers as adding all their histories to one. Histories from before a rename count as having used the new key.
11. A renamed place and its links have the same figures under the new key as they had under the old one.
12. A summary that I save and read back answers just as the original would, now and after any later change.

## Other rules
### Trails
- A dead end is a visit that didn't close a loop itself, and from which the visitor went straight back to close one. So `a b c b a` has just c. Turning back past an essential visit makes none, as in `a b c* d b`, since that loop isn't erased. A dead end's place may be on the direct trail too, as b is in `a b a b`.
- A second visit in a row to one place, such as a reload, is erased as a side trip with no dead end. A dead end that was reloaded counts once.
- The side trips from one place stand side by side, and don't nest in each other.
- On the way to an essential visit to the same place, each side trip pays for the visit that set out, as in `[b c] [b d] b*`. After the last such visit, it pays for the one that came back. Between two of them, the direction decides: forward gives `b* [c] [b d] b*`, and backward `b* [c b] [d] b*`.
- An empty list gives an empty trail that costs 0.

### Summaries
- An empty history counts as a history, and changes nothing else.
- For ties, a summary that's merged in counts as met after the one that it joins. A place that's started under a key which a rename gave up counts as met then.
- Only the figures at the end of a call have to fit in an Int, and that goes for counts as well as costs. So a history is accepted even if its own cost at one place is too large, when the summary's negative cost there makes up for it. A merge can succeed where adding its histories one by one would be refused partway, and the sums that a reader checks are exact.
- The owner wants no call that joins two places.
- What's saved is the totals, and the places and links in the order they were met, with the field names of `Place` and `Link`. Later versions have to go on reading it.
