# Reviews

## 2027-01-09, after renaming was added (4951754)
No bug was found.

### For the owner to decide
Both are documented, and the package does what README.md says.

1. **A summary that already has both addresses can't be mended.** Add `h b i b r` and `h p i p r`, and rename b to p. That fails with `KeyInUse`, and b>i and p>i stay listed apart, each with half the cost. It happens if the weeks were merged first, as in the ticket's trial, or if the page moved midweek. Should there be a call that joins two places? This is the open question in NOTES.md.
2. **Another visitor's trail may accept your side trip.** Take the detour of `a b a`, and give it to the trail of `x secret x`. `has` is true, and `steps_in` returns `secret x`. With the default cost, any two side trips of the same shape and position are equal, so a caller who mixes up two trails gets the wrong visitor's pages with no warning. Is that a fair price for side trips that compare as plain values?

### What was tried
All of it was run from separate programs that added the package.
- 120,000 random trails, adds, merges and renames, compared with a new model in Python. They covered both directions, essential visits, empty histories, costs that all tie, costs at Int's limits, merging a summary into itself, and renaming to a key that's in use or was given up. Every figure and listing agreed, as did the 10,946 refusals.
- Odd keys: empty text, a NUL, text that differs only in case or in how an accent is written, `none`, `()`, tuples and lists. Also visits that are optionals or NaN.
- A million visits with no loops, in one place, out and back, and around a hub, and with Int keys that differ only in their high bits or URLs that differ only in the middle. Erasing, adding, renaming, merging, listing and looking up together took under 2 s with Int keys, and under 5 s with long URLs.
- 200,000 each of refused adds, refused or needless renames, small merges, and adds after a rename, on a summary of about two million links. No batch took over a quarter of a second.
- A trail's memory, which no test checks. A program that erases and restores a walk peaks at 280 to 380 MB for a million visits, and under four times that for four million.
- README.md's three examples, which print what they say.
