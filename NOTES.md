# Notes

## Rules that must always hold
1. Every matching center is found, and is stitched exactly once in each round.
2. Later thread lies over earlier thread, unless I asked for an underpass.
3. A band never passes its limiting guide point, and doesn't stop while it has room for a round that
   I asked for.
4. The last round that I'm told is the last round that's stitched.
5. Each round lies one thread outside the one before it, with its corners on the guide circles.
6. The thread lengths add up all that's stitched, so I don't buy too little.
7. The report's overs and unders are those of the ball that's drawn.
8. A ball of more than 10000 polygons is refused before anything is saved, and no smaller one is
   refused for its size or cut short.
9. Following the worksheet's steps, from any two neighboring pins, stitches the ball that's drawn:
   every round once, in its order, color and place.
10. Every round at every center comes from exactly one piece, which is long enough for all of its
    rounds, and no longer than the needleful.
11. What the worksheet tells me to buy is exactly what it tells me to cut.
12. A band's border is its outermost round, and the last of its rounds to be stitched.
13. A line of colors is never silently taken for a comment.
14. I'm told of two bands of the same centers, shape and `toward` exactly when their widths overlap.

## Other rules

### Mistakes in a pattern
- A length can't be finer than 0.001 mm, nor a thread finer than a hundred-millionth of the
  circumference, where its overlaps would be lost in rounding error.
- A band with no room for a single round is a mistake. One that just touches its limit has room.
- Too many polygons are told after any other mistake, except a round that needs more than the
  needleful, which comes last. Every mistake is told before any trouble with the folder, and
  nothing is saved.

### The ball
- Each polygon is stitched counterclockwise, which decides the hand of a weave. A side that runs
  alongside the one it weaves with, and heads neither in nor out, lies on top.
- A side follows a great circle, so a round is a full thread wide where it's nearest the center, and
  is packed tighter toward the corners. At those of the largest triangles, it's about half as wide.
- The guide circles lie under every band, and their thread is in the lengths by color. The wrap isn't.

### The report and the worksheet
- If two kinds of guide point would stop a band at the same distance, the report names the kind with
  more lines.
- The report's lengths are rounded up to a centimeter, each by itself, so the rows may add up to a
  little more than the total. Two spellings of one color are one row.
- A crossing is counted each time that the middle of one thread goes from one side of another's to
  the other side, even at a corner. One that touches it, or lies along it, and turns back isn't counted.
  One that lies along it and goes on to the far side is judged at the end of that stretch where it's
  inside the other's polygon.
- A band that passes under or weaves with itself is in its own Passes from its first round on. Passes
  leaves out the bands that an underpass takes a thread beneath without being asked to.

### The pictures
- Each view looks from where its caption says, with north upward, and all four are the same size.
  layers.svg looks from where tilted.svg does.
- layers.svg has a frame for each change of color or band. If that makes more than eight, it shows
  eight that are evenly spread, from the bare guides to the finished ball.
- A thread is drawn with dark edges and a lighter middle, even if it's black, so that you can see
  which of two of one color is on top.
- Where a band is on top, nothing beneath it shows in the seam between two of its rounds. Only where
  rounds are about a pixel wide or less, as at the ball's rim, can a viewer still blend in a trace.
  And the point of a thread that lies over one round and under the next may blur by a pixel or two.
- Coordinates are rounded to a hundredth of a pixel, and an edge follows its arc to within a tenth.
  That can leave a hairline in a thread that's cut by an underpass. Where the cut meets the next
  round at a shallow angle, the hairline can run on a little way along the seam.
- A picture widens to hold a long name. The room is estimated, since the viewer chooses the font.
- Each picture is saved whole or not at all. It replaces any file of its name in the folder, unless
  that file is the pattern itself, and then none is saved.
