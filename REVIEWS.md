# Reviews

## 2027-01-08, after borders were added

No bug was found.

Tried:
- 4000 generated patterns of one to four bands, with borders, `together`, `under` and `weave`, against
  a separate model: last rounds, limits, gaps, each band's thread, every worksheet step, sampled pixels
  of two views, and the crossings of balls of up to 130 polygons. 62 differed, where woven sides run
  alongside each other. They agree once a side's heading is judged by its two ends, as NOTES.md allows.
- A border with room for none, one, or all but one of the rounds; one that respells the color before
  it; and the wrong `border` lines that the ticket lists. Two pictures were looked at in a browser.
- Odd names, colors, lengths and line endings; the smallest and largest balls; and six of nearly
  10000 polygons, of which five took 12 to 34 s.
- A pattern from a pipe, behind a link or named as a picture; links and folders in a picture's place;
  a full standard output; and eight runs saving into one folder at once.

For the owner to decide:
1. **A border can take a band's only round, with no warning.** On a 28cm C8 ball, give a `square`
   band `around 8-way`, `toward 4-way`, `start 26.5mm`, `colors crimson` and `border gold`. It's all
   gold, its last round is `1`, and crimson isn't in the report. With `rounds 4`, it says `1 of 5`.
   Should it be refused? This is the open question in NOTES.md.
2. **A list of colors that runs on to a second line can lose that line.** After `colors #1d3557*2`,
   a line `#61a5c2*2` is a comment, so the band is all #1d3557, and the command exits with 0. Should a
   comment that begins with a color be a mistake?
3. **A failed save leaves pictures of two balls.** Save basket.temari, put a folder in place of
   south.svg, and save linked.temari there. It exits with 3. north.svg and equator.svg show the new
   ball, and tilted.svg and layers.svg the old. README.md warns of this. Is the warning enough?
4. **Dozens of woven bands take minutes, with nothing printed.** A 40cm C8 ball in 0.5mm thread, with
   36 bands of 32 rounds that each weave with themselves and all above, took 166 s. With 16 rounds it
   took 30 s. README.md says only "longer" than half a minute.
5. **The worksheet says to take the centers eastward, but not from where.** A maker who begins at
   another guide line can get a few overlaps within a round the other way up from the pictures.
   Should it name the first center?
