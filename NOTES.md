# Notes

## Open questions
- **Which guide point limits a band?** SPEC.md doesn't say. It's the first one that the band would
  reach, by a corner or by a side. Neighbors of one band could then never overlap, so a pattern may
  name another kind of point as the limit.
- **What if a third thread lies on the one that's passed under?** A needle can't go beneath the lower
  thread and stay above the upper one, so at that spot it goes beneath both.

## Rules that must always hold
1. Every matching center is found, and is stitched exactly once in each round.
2. Later thread lies over earlier thread, unless I asked for an underpass.
3. A band never passes its limiting guide point, and doesn't stop while it has room for a round that
   I asked for.
4. The last round that I'm told is the last round that's stitched.
5. Each round lies one thread outside the one before it, with its corners on the guide circles.
6. The thread lengths add up all that's stitched, so I don't buy too little.
