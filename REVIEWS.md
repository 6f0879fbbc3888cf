# Reviews

## 2027-01-08, after borders were added

No bug was found.

Tried:
- 4000 generated patterns of one to four bands, with borders, `together`, `under` and `weave`, against
  a separate model: last rounds, limits, gaps, each band's thread, every worksheet step, sampled pixels
  of two views, and the crossings of balls of up to 130 polygons. 62 differed, where woven sides run
  alongside each other. They agree once a side's heading is judged by its two ends, as NOTES.md allows.
- A border with room for none, one, or all but one of the rounds; one that respells the color before
  it; and the wrong `border` lines that the ticket lists. Two pictures were looked at in a browser.
- Odd names, colors, lengths and line endings; the smallest and largest balls; and six of nearly
  10000 polygons, of which five took 12 to 34 s.
- A pattern from a pipe, behind a link or named as a picture; links and folders in a picture's place;
  a full standard output; and eight runs saving into one folder at once.

For the owner to decide:
1. **A border can take a band's only round, with no warning.** On a 28cm C8 ball, give a `square`
   band `around 8-way`, `toward 4-way`, `start 26.5mm`, `colors crimson` and `border gold`. It's all
   gold, its last round is `1`, and crimson isn't in the report. With `rounds 4`, it says `1 of 5`.
   Should it be refused? This is the open question in NOTES.md.
2. **A list of colors that runs on to a second line can lose that line.** After `colors #1d3557*2`,
   a line `#61a5c2*2` is a comment, so the band is all #1d3557, and the command exits with 0. Should a
   comment that begins with a color be a mistake?
3. **A failed save leaves pictures of two balls.** Save basket.temari, put a folder in place of
   south.svg, and save linked.temari there. It exits with 3. north.svg and equator.svg show the new
   ball, and tilted.svg and layers.svg the old. README.md warns of this. Is the warning enough?
4. **Dozens of woven bands take minutes, with nothing printed.** A 40cm C8 ball in 0.5mm thread, with
   36 bands of 32 rounds that each weave with themselves and all above, took 166 s. With 16 rounds it
   took 30 s. README.md says only "longer" than half a minute.
5. **The worksheet says to take the centers eastward, but not from where.** A maker who begins at
   another guide line can get a few overlaps within a round the other way up from the pictures.
   Should it name the first center?

## 2027-01-08, a second look, where the first didn't go

No bug was found. The five questions above are still open.

Tried:
- The overs and unders of 600 generated balls of three to seven bands and up to 2490 polygons, against
  a separate model. 22 differed, each with two bands on the very same line, where the model counted
  rounding error as crossings. All agree once it leaves those out, as NOTES.md says to.
- All five pictures of 24 such balls, in thick thread, as a browser draws them without the shading.
  Of 9 million pixels, 17 differed from the model, and a finer look found each to be on an edge.
- 400 patterns in round numbers, which have many ties. With no `border`, the report, worksheet and
  pictures are byte for byte those of the build before borders. With one, they're those of the same
  colors spelled out. Shuffling a band's lines changes nothing, and scaling the ball changes no crossing.
- A pattern cut short at every byte, and 3000 with lines lost or moved, or with extreme lengths, counts
  and colors. None panicked, and none that was refused printed a report or made the folder.
- Options in any order; paths with `..`, wildcards or bytes that aren't UTF-8; a pattern given twice
  over; the report or a picture as the pattern; and dark thread, and wide or right-to-left names.
- One band of 8000 to 10000 polygons, in five shapes, took 5 to 25 s. 200 bands of one round, each
  woven with itself, took 18 s. The largest picture, a layers.svg of 72 MB, opens in a browser.

For the owner to decide:
1. **A band can be wholly hidden while the report says "No threads cross."** On a 28cm C8 ball, give
   two `square` bands `around 8-way` and `toward 4-way`, and forget `start`. The first has `rounds 5`
   and `colors crimson`, and the second `rounds 8` and `colors ivory`. The ivory covers all of the
   crimson, whose 0.42 m is still listed, and adding `weave` changes no picture. That follows NOTES.md,
   but you read that table to learn whether a band will show. Should it tell of a band that lies along
   another?
2. **Thread that's underneath can show as faint dashes between two rounds.** On the same ball, give one
   such band, `a`, `start 30mm`, `limit 8-way`, `rounds 20`, `colors navy*3 white*3` and `weave a`. In
   a browser, south.svg has pale dashes where navy lies over white. They stay hairlines when you zoom
   in. NOTES.md names only the seam within a thread that an underpass cuts. Are these acceptable too?
