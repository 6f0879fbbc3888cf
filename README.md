# Thread Ball Geometry

This command helps you plan a temari, a Japanese thread ball, before you stitch it. You describe the
ball in a short text file, called a pattern. The command works out which thread lies over which,
draws the ball from several sides, and tells you how much of each color it takes.

A temari is first divided by **guide circles**, which meet at **guide points**. A point is named for
how many lines leave it, so four circles meet at an `8-way` point. You pick a kind of point, and
every point of that kind becomes a **center**. A **round** is one polygon of thread, such as a square,
stitched once around each center. A **band** is a series of rounds of one shape, each lying just
outside the last, so that it widens by a thread at a time.

## An example

This pattern is examples/linked.temari. It has three bands.

    # Squares that grow past the 4-way points and link with their neighbors. The triangles are stitched
    # afterward, and slipped under them.
    circumference 28cm
    division C8
    wrap #5c1220
    guides #d9b44a

    band squares
      shape square
      around 8-way
      toward 4-way
      start 30mm
      rounds 8
      limit 6-way
      colors #1d3557 #2a6f97*2 #61a5c2*2 #bfe0ee ivory*2
      weave squares

    band triangles
      shape triangle
      around 6-way
      toward 8-way
      start 14mm
      rounds 9
      colors ivory #f6c453*3 #e8892b*4 ivory
      under squares

    band eyes
      shape octagon
      around 8-way
      start 4mm
      rounds 10
      colors #1d3557*2 #2a6f97*2 #61a5c2*2 #bfe0ee*2 ivory*2

From the top of the project, build the command, and give it the pattern and a folder for the pictures:

    stet build
    tmp/main examples/linked.temari tmp/linked

It prints this report:

    C8 ball, 280 mm around, in 0.7 mm thread

    Band       Shape       Centers  Last round  Limit        Gap   Thread
    squares    square    6 x 8-way           8  6-way   6.972 mm  10.11 m
    triangles  triangle  8 x 6-way           9  8-way   7.127 mm  11.07 m
    eyes       octagon   6 x 8-way          10  4-way  22.237 mm   2.96 m

    Later thread  Earlier thread  Crosses over  Passes under
    squares       squares                  768           768
    triangles     squares                    0          3456
    eyes          triangles                528             0

    Color     Thread
    #d9b44a   2.52 m
    #1d3557   1.58 m
    #2a6f97   2.95 m
    #61a5c2   3.13 m
    #bfe0ee   2.00 m
    ivory     5.89 m
    #f6c453   3.47 m
    #e8892b   5.16 m
    Total    26.66 m

It also saves five pictures in tmp/linked, which you can open in a browser. `north.svg`,
`equator.svg`, `south.svg` and `tilted.svg` show the finished ball with its thread lengths, and
`layers.svg` shows the colors building up. Add `--worksheet` to also print what to mark, cut, stitch
and buy. There are more patterns in examples/.

## Patterns

Each line is a keyword and its value, and a line that starts with `#` is a comment, unless it starts
with a color. The ball comes first, and then the bands, in the order that they're stitched.

| The ball | | If it's left out |
|-|-|-|
| `circumference` | A length in `cm` or `mm` | required |
| `division` | `C8`, from the octahedron, or `C10`, from the icosahedron | required |
| `thread` | The thread's width | `0.7mm` |
| `wrap` | The bare ball's color, as a CSS name or as `#rrggbb` | dark blue |
| `guides` | The guide circles' color | `goldenrod` |
| `bite` | For the worksheet, the thread that each corner's stitch takes. It may be zero | `2mm` |
| `tail` | For the worksheet, the spare at each end of a piece of thread. It may be zero | `5cm` |
| `needleful` | For the worksheet, the longest piece that you'll stitch with | `100cm` |

| A band | | If it's left out |
|-|-|-|
| `around` | The kind of guide point at the polygon's center | required |
| `shape` | The polygon, from the table below | required |
| `toward` | For a shape marked †, the kind of point that its corners aim at | required for those |
| `colors` | A color for each round, where `red*3` is three rounds. The list repeats | required |
| `border` | One color, as for `wrap`, for one more round that finishes the band | none |
| `start` | The shortest distance from the center to a side, inside the first round | `0mm` |
| `rounds` | The most rounds to stitch, inside any border | as many as fit |
| `limit` | The kind of guide point that the band mustn't pass, with a corner or a side | any kind |
| `together` | Takes turns with the band above, a round at a time | waits until that one is done |
| `under` | Bands whose thread this one passes under: any above it, or itself at other centers | none |
| `weave` | Bands that it links with: under on the way into their polygons, and over on the way out | none |

This table says how many guide points of each kind a ball has, and which shapes go around them.

| Point | On C8 | On C10 | Shapes |
|-|-:|-:|-|
| `10-way` | | 12 | `pentagon` †, `decagon` |
| `8-way` | 6 | | `square` †, `octagon` |
| `6-way` | 8 | 20 | `triangle` †, `hexagon` |
| `4-way` | 12 | 30 | `square`, `diamond` |

A list of colors goes on one line. So that none is lost as a comment, a line whose first word is a
color such as `#61a5c2` or `#bad`, up to any `*`, is a mistake wherever it stands. A space after the
`#` always makes a comment.

A ball may have at most 10000 polygons: each band's centers times the rounds that it really gets,
added up over the bands. More is a mistake in the pattern, and nothing is saved. The usual cause is
a slip in `thread` or `circumference`.

### Borders

A border is its band's outermost round, and the last to be stitched. `rounds` and `colors` describe
the rounds inside it, so `rounds 4`, `colors crimson` and `border gold` stitch four crimson rounds,
and then a gold round 5. It passes under, weaves, takes its turn and shares a piece of thread as
any other round does.

A border stays within the limit too. A band that grows to its limit ends on its border, with one
round fewer inside it, or with none if only one round fits. So with room for four rounds, that band
gets three crimson and the gold, and its last round is told as `4 of 5`.

## Reading the report

The first table has a row for each band. A last round of `3 of 10` means that the limit stopped the
band early. The gap is how much more a band could widen before it touches its limit.

The second table counts the crossings: how often the thread of one band goes over and under thread
that's already on the ball. That may be the same band's, around another center. In the example, the
squares weave with each other, and go over 768 times and under 768 times.

The last table has the thread of each color. The report's lengths are of what lies on the ball. The
worksheet adds the tails and the small stitch at each corner.

### Over or under, and ties at a crossing

A new thread goes just beneath the lowest thread that it must pass under at that spot, by `under` or
by `weave`. So it's also beneath all that lies on that thread. A crossing counts as under if the
later thread is anywhere beneath the earlier one, at the spot where their middles cross.

If that spot is exactly on a third band's edge or corner line, the crossing is judged a hair along
the later thread, just inside the earlier thread's polygon. Should the later thread run right along
that line, it's judged on the side toward its own center. The line between two rounds isn't an edge.

### Bands that lie along each other

A band may be stitched along another, and so hide it without crossing it. Under the crossings, the
report has a line for each two bands with the same `around`, `shape` and `toward` whose widths overlap:

    Bands a and b lie along each other for 3.5 mm of their width.

A band's width runs from its `start` to the outer edge of the last round that it really gets, border
included. Bands that only touch get no line. A line names the higher band in the pattern first, and
the lines are in the order of their second bands, and then their first. No other way of hiding a band
is told, so look at the pictures too.

## The worksheet

    tmp/main examples/linked.temari tmp/linked --worksheet

That prints the same report and saves the same pictures, and then prints four more parts. Distances
are along the ball, to the nearest 0.1 mm, with halves rounded up. A **piece** is one length of
thread that you cut.

1. **Marking:** how far apart the nearest guide points are.
2. **Guide circles:** each is one piece, of the circumference and two tails, whatever the needleful.
3. **Steps:** a row for each round of each band, in stitching order. Stitch it at every center.
4. **To buy:** each color's pieces and their exact sum, with the guide circles, and then the total.

Each round takes its centers from north to south, and then eastward. Pin any two neighboring 8-way
points, or 10-way on a C10 ball, as north and home. East is to the right when north is up. Eastward
begins at the line from north through home to south, and a center on that line comes first.

| In a step | |
|-|-|
| Color | Spelled as in the report |
| Cut | The new pieces that begin here, one for each center. With `-`, go on with the band's last ones, which wait at their centers |
| To | The distance from the center to a corner of the thread's middle, under the kind of point that the corner's guide line leads to first |
| Passes | The bands that this round was asked to go under or weave with, whether or not they meet. A weave counts for both bands. Another band that has no thread on the ball yet is left out |

A piece stitches whole, consecutive rounds of one band in one color. Its length is those rounds, a
bite for each of their corners and two tails, rounded up once to a centimeter. It takes as many
rounds as keep that at or under the needleful.

With `--worksheet`, a round that needs more than the needleful by itself is a mistake in the pattern,
and nothing is saved. The message names the first such round, and the piece that it needs.

## When something goes wrong

The command exits with 1 for a mistake in the pattern, 2 for a wrong command line or a pattern that
can't be read, and 3 if the output can't be written. The pictures are replaced one after another, so
a save that fails or is interrupted can leave some of the old ball and some of the new. Run the
command again after a failed save.

## How long it takes

An ordinary ball takes under a second, or a few if it's densely woven. The time grows with the square
of the number of rounds, so a densely woven ball of 10000 polygons can take a minute or so. Dozens of
woven bands can take minutes, even well under that limit, and nothing is printed meanwhile.

Dozens of overlapping bands worked `together` are slow too, and can save hundreds of megabytes. One
ball of 60 such bands took 46 seconds, and its pictures came to 531 MB.

## What's proved and what's tested

A rule that's proved holds in every run that finishes. One that's only tested has been tried on some
patterns, and could still fail on another. These two commands check them all:

    stet prove --thorough
    stet test --thorough --scripts

In short, the counting of rounds, their order and their colors are proved, and so are the worksheet's
sums. **The overlaps in the pictures and the report's overs and unders aren't proved, and nor is it
proved that you'll cut and buy enough.**

The proofs are about the ball and the worksheet as the command works them out. Three jobs that they
all depend on are only tested:
- Reading the pattern file.
- The geometry: finding the centers and listing them from north to south, choosing a band's limit,
  placing polygons on the ball, and measuring every distance and length of thread.
- Drawing, printing and saving the results, and saving nothing after a refusal.

It's checked at run time that the command reads only the pattern and the folder, and writes only in
the folder.

### What's proved, and where each proof stops

**The stitching order**
- Each of a band's centers is stitched exactly once in each round, and nothing else is stitched.
- A band waits for those above it, unless it says `together`. Bands that are together take turns, a
  round at a time. Every round of a band visits its centers in the same order.

**How a band grows**
- A band begins at its start, each round is one thread farther out than the last, and no thread's
  outer edge is past the limit.
- A band has no more rounds than you asked for, counting a border as one, and has fewer only if the
  next wouldn't fit.
- The last round that you're told, such as `3` or `3 of 10`, is the last that's stitched.
- No ball has more than 10000 polygons. A pattern is refused for its size only if the rounds that its
  bands really get make more than that, and the refusal has their exact count.

*Only tested:* that a band with room is never refused for lack of it.

**Colors and borders**
- Each round but a border has the color that its band's list gives it.
- A band with a border has it at every center, even if only one round fits. The band's other rounds
  are inside the border, and are stitched before it.

**Bands that lie along each other**
- Two bands are listed as lying along each other just when they have the same `around`, `shape` and
  `toward`, and their widths overlap. Each pair is listed once, in order, with the exact length.

**The rule for which of two threads is on top**
- The later thread is on top, unless you asked for `under` or `weave`.
- With `under`, it always passes beneath the earlier thread of the band that you named.
- With `weave`, it passes beneath on its way in, and over on its way out. So where one thread heads
  in as the other heads out, it doesn't matter which was stitched first.

*Only tested:* applying that rule to a ball, which means finding where threads meet and which way
they're heading, and stacking three or more.

**The worksheet**
- It has one step for each round of the ball, in the ball's order and colors, and no other.
- A band's Passes ask for just the underpasses that the rule above gives it.
- What it tells you to buy is exactly what it tells you to cut, in pieces and in length, for each
  color and in all.

*Only tested:* putting a band's Passes on its steps, without the bands that have no thread yet.

**The rule for cutting pieces**
- Every round comes from exactly one piece, of its band and color.
- A piece is its rounds and two tails, rounded up once. It's no longer than the needleful, and takes
  as many rounds as it can.
- Cutting is refused just when a round is too long by itself, and for the first such round.

*Only tested:* the guide circles' pieces, and applying that rule to a ball. That means giving it the
tail, the needleful and each round's color and length with its bites, and putting each piece on its
step, once for each center.

### What the tests try, and what they could miss

What's only tested is mostly compared with a model of a maker and a needle. The model has its own
guide points, polygons, limits and stitching order, and doesn't read the pattern file. The pictures
and the numbers are compared on generated patterns of three bands, and on one tangled pattern of
four, whose bands come with and without borders.

**Patterns and saving**
- Mistakes in a pattern and the exit codes are tested by examples.
- Generated words are put on every line of a pattern, to see that a line of colors is refused, and
  that any other line that starts with `#` is a comment.
- Saving is tested under simulated kills, power cuts and disk failures.

**The geometry and the report**
- The guide circles, the centers and every shape out to every limit are tried on both divisions.
- The last rounds, limits, gaps, crossings and thread lengths are compared wherever the report or a
  legend gives them. Overs and unders are judged by the same stack of threads as the pictures are.
- Crossings are also tried for pairs of threads that run exactly through guide points, and so meet at
  corners, and on a third band's edges and corner lines.
- The printed lines on bands that lie along each other are tried for every two shapes, and for
  generated widths.

**The pictures**
- All five are checked on a grid of pixels for the viewpoint and size, the guide circles, and the
  color and edges of the thread that's on top. The color is also judged at single pixels, away from
  the threads' edges, and one hairline where an underpass cuts a thread is measured.
- At random spots of all five, a pixel on the seam between two rounds must have at least 95% of its
  color from those two, when it's blended as a browser does it.
- Thread of any color must show its edges, the highlight and the shadow must leave the colors
  showing, and long names must fit, by an estimate of their width.
- The patterns in examples/, a ball of 1 m around and one of exactly 10000 polygons are run to see
  that they give well-formed pictures.

*Could be missed:* a fault that falls between the grid's pixels, or is less than a pixel wide. Seams
aren't judged near the rim, or right beside an underpass or a thread that may be on top. How the
highlight and the shadow look isn't tested, and no test uses a real browser.

**The worksheet**
- Its steps, purchases and refusals are compared with a maker who keeps a thread at each center: for
  every shape out to every limit, on generated patterns, and on the tangled one.
- Its order of centers must be the drawn one, from every pair of neighboring pins.
- The marking is tested by examples. The longest worksheet, of 1666 steps, is run to see that it adds up.
