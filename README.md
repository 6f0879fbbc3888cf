# Thread Ball Geometry

Plans a temari, a Japanese thread ball. You choose the ball, its guide circles and the polygons to
stitch. The command repeats each polygon around all of its matching centers, widens it by a thread
per round, works out what lies over what, and draws the result.

    stet build
    tmp/main examples/linked.temari tmp/linked

That prints each band's last round, how often the bands cross over and under each other, and how
much thread of each color they take. It saves five pictures in the folder: `north.svg`,
`equator.svg`, `south.svg` and `tilted.svg`, each with the thread lengths, and `layers.svg`, which
shows the colors building up. There are more patterns in examples/.

It exits with 1 for a mistake in the pattern, 2 for a wrong command line or a pattern that can't be
read, and 3 if the output can't be written.

## Patterns

Each line is a keyword and its value, and a line that starts with `#` is a comment. The ball comes
first, and then the bands, in the order that they're stitched.

    circumference 28cm
    division C8

    band squares
      shape square
      around 8-way
      toward 4-way
      start 30mm
      rounds 8
      limit 6-way
      colors steelblue*5 ivory*3
      weave squares

| The ball | | If it's left out |
|-|-|-|
| `circumference` | A length in `cm` or `mm` | required |
| `division` | `C8`, from the octahedron, or `C10`, from the icosahedron | required |
| `thread` | The thread's width | `0.7mm` |
| `wrap` | The bare ball's color, as a CSS name or as `#rrggbb` | dark blue |
| `guides` | The guide circles' color | `goldenrod` |

| A band | | If it's left out |
|-|-|-|
| `around` | The kind of guide point at the polygon's center | required |
| `shape` | The polygon, from the table below | required |
| `toward` | For a shape marked †, the kind of point that its corners aim at | required for those |
| `colors` | A color for each round, where `red*3` is three rounds. The list repeats | required |
| `start` | The distance from the center to the middle of a side, inside the first round | `0mm` |
| `rounds` | The most rounds to stitch | as many as fit |
| `limit` | The kind of guide point that the band mustn't pass, with a corner or a side | any kind |
| `together` | Takes turns with the band above, a round at a time | waits until that one is done |
| `under` | Bands whose thread this one passes under: any above it, or itself at other centers | none |
| `weave` | Bands that it links with: under on the way into their polygons, and over on the way out | none |

A guide point is named for how many guide lines leave it.

| Point | On C8 | On C10 | Shapes |
|-|-:|-:|-|
| `10-way` | | 12 | `pentagon` †, `decagon` |
| `8-way` | 6 | | `square` †, `octagon` |
| `6-way` | 8 | 20 | `triangle` †, `hexagon` |
| `4-way` | 12 | 30 | `square`, `diamond` |

In the report, a last round of `3 of 10` means that the limit stopped the band early, and the gap is
how much more it could widen. Thread lengths are of what lies on the ball, so add your own allowance
for tails and for the small stitch at each corner.

An ordinary ball takes up to a second. The time grows with the square of the number of rounds, so a
densely woven ball of 2 m around, in 0.5 mm thread, takes about half a minute.

## What's proved and what's tested

Proved:
- The stitching order has each of a band's centers exactly once in each round, and nothing else. A
  band never goes back to an earlier round. Finding the centers is only tested.
- Each round starts one thread farther out than the last, and no thread's outer edge is beyond the
  distance to the limit. A band has no more rounds than you asked for, and has fewer only if the next
  wouldn't fit. Measuring the distance to the limit, and placing the rounds on the ball, is only
  tested.
- The rule for two threads puts the later on top, unless an underpass was requested between their
  bands, and never ignores a request. Woven threads have the same one on top whichever came first.
  Finding where threads meet and which way they're heading, and drawing that, is only tested.

Only tested:
- The guide circles, centers, polygons and limits, for every shape on both divisions.
- The overlaps, and the colors in the SVG, against a model of a needle on generated patterns.
- The counts of crossings, the thread lengths, the report and the reading of patterns.

It's checked at run time that the command reads only the pattern and the folder, and writes only in
the folder.
