# Reviews

## 2027-01-09, after renaming was added (4951754)
No bug was found.

### For the owner to decide
Both are documented, and the package does what README.md says.

1. **A summary that already has both addresses can't be mended.** Add `h b i b r` and `h p i p r`, and rename b to p. That fails with `KeyInUse`, and b>i and p>i stay listed apart, each with half the cost. It happens if the weeks were merged first, as in the ticket's trial, or if the page moved midweek. Should there be a call that joins two places? This is the open question in NOTES.md.
2. **Another visitor's trail may accept your side trip.** Take the detour of `a b a`, and give it to the trail of `x secret x`. `has` is true, and `steps_in` returns `secret x`. With the default cost, any two side trips of the same shape and position are equal, so a caller who mixes up two trails gets the wrong visitor's pages with no warning. Is that a fair price for side trips that compare as plain values?

### What was tried
All of it was run from separate programs that added the package.
- 120,000 random trails, adds, merges and renames, compared with a new model in Python. They covered both directions, essential visits, empty histories, costs that all tie, costs at Int's limits, merging a summary into itself, and renaming to a key that's in use or was given up. Every figure and listing agreed, as did the 10,946 refusals.
- Odd keys: empty text, a NUL, text that differs only in case or in how an accent is written, `none`, `()`, tuples and lists. Also visits that are optionals or NaN.
- A million visits with no loops, in one place, out and back, and around a hub, and with Int keys that differ only in their high bits or URLs that differ only in the middle. Erasing, adding, renaming, merging, listing and looking up together took under 2 s with Int keys, and under 5 s with long URLs.
- 200,000 each of refused adds, refused or needless renames, small merges, and adds after a rename, on a summary of about two million links. No batch took over a quarter of a second.
- A trail's memory, which no test checks. A program that erases and restores a walk peaks at 280 to 380 MB for a million visits, and under four times that for four million.
- README.md's three examples, which print what they say.

## 2027-01-09, a second look at the same code (bef65a1)
No bug was found.

### For the owner to decide
The two questions above still stand, and there's one more.

3. **A summary can't be saved and read back, so a restart loses last week's.** The ticket keeps last week's summary after its histories are gone. But `data Saved is Json { week: Summary<Text> }` doesn't compile, and nor does it with `Bytes`. `places()` and `links()` can be saved as JSON, but no call turns them into a summary that can be renamed or merged. So "When a page moves" only works in a program that has been running since last week, which README.md doesn't say. No ticket asks for saving. Should it be added?

### What was tried
All of it was run from separate programs that added the package, and aimed at what the first review left out.
- 50,000 walks built from a known answer, with nested side trips, reloads and essential visits. Each gave the nesting and dead ends that it was built with, and the same trail and costs when it was reversed and erased backward.
- One change at a time to 100,000 random walks, in both directions. Erasing a direct trail again, or marking all its visits essential, left it as it was. An extra reload changed neither the trail's places nor any count of dead ends, abandonments or wrong turns. Swapping two keys by three renames matched swapping them in the history, and didn't touch a copy of the summary.
- A million visits in 14 more combinations of shape and key, such as a walk on a grid, a comb, every visit essential, and keys that are records, variants, decimals or i128s. None took over half a second to erase, or much over 3 s to add.
- Closures that keep state, each of which was called once for each visit, in order. Also seven days summed up in concurrent tasks and merged, which matched adding their histories to one summary.
- The package inside JavaScript, Wasm and Python libraries. All three gave the same answers on 20,000 runs of adding, merging and renaming, with costs beyond 2^53 and at Int's limits. Erasing, adding and renaming a million deeply nested visits took 2.5 s in Wasm, and 19 s and about 2.5 GB in JavaScript.
- Importers' releases with recursive keys, with closures that may panic, and with record keys under `must not panic` and `must terminate`. All were accepted.
- Short keys cut from 100 KB lines, and then 2,000 renames, which peaked at 15 MB for 40,000 links. Also doubling a summary until a count of visits wouldn't fit, which was refused at the right merge.
