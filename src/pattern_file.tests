const ball = "circumference 28cm\ndivision C8\n"
const band = "band a\nshape hexagon\naround 6-way\ncolors red\n"

const every_setting = """
  # A comment.
  circumference 30.5 cm
  division c10
  thread 0.5mm
  wrap black
  guides #c0c0c0
  bite 1.5mm
  tail 4cm
  needleful 60cm

  band stars
    shape pentagon
    around 10-way
    toward 4-way
    colors white*2 crimson
    border gold
    start 12mm
    rounds 9
    limit 6-way

  band leaves
    shape diamond
    around 4-way
    colors green
    together
    under stars
    weave leaves
  """

fn mistake_in(text: Str) -> Text {
  _ = parse(text) catch mistake { return mistake.message }
  "no mistake"
}

test "every setting is read" {
  parsed = parse(every_setting)
  expect (parsed.circumference, parsed.division, parsed.thread_width) == (305_000, :c10, 500)
  expect (parsed.wrap.color.rgba, parsed.guides.color.rgba) == (0x000000ff, 0xc0c0c0ff)
  expect (parsed.bite, parsed.tail, parsed.needleful) == (1500, 40_000, 600_000)

  stars = parsed.bands[0]
  expect stars.figure == Figure { shape: :pentagon, around: :ten_way, toward: [:four_way] }
  expect (stars.name, stars.start, stars.rounds, stars.limit) == ("stars", 12_000, 9, :six_way)
  expect stars.border?.color.rgba == 0xffd700ff
  expect parsed.bands[1].figure.toward == [:ten_way, :six_way]
  expect parsed.bands[1].stage == stars.stage
  expect parsed.underpasses == [
    Underpass { band: 1, other: 0, style: :under },
    Underpass { band: 1, other: 1, style: :weave },
  ]
}

test "colors repeat as the band grows" {
  stars = parse(every_setting).bands[0]
  expect List.filled_by(7, round => stars.stripe_dye(round).name).join(" ")
    == "white white crimson white white crimson white"
}

test "settings that are left out have defaults" {
  parsed = parse(ball + band + band.replace("band a", "band b"))
  expect parsed.thread_width == 700
  expect (parsed.wrap.color.rgba, parsed.guides.name) == (0x1c2541ff, "goldenrod")
  expect (parsed.bite, parsed.tail, parsed.needleful) == (2000, 50_000, 1_000_000)
  expect (parsed.bands[0].start, parsed.bands[0].rounds, parsed.bands[0].limit) == (0, none, none)
  expect parsed.bands[0].border is none
  expect parsed.bands[0].stage < parsed.bands[1].stage
}

test "a file from a Windows editor reads the same" {
  expect parse("\u{feff}" + every_setting.replace("\n", "\r\n")) == parse(every_setting)
}

test "a mistake in the ball says what to write" {
  expect mistake_in("") == "the ball needs a line for 'circumference'"
  expect mistake_in("circumference 0cm") == "line 1: circumference can't be zero"
  expect mistake_in("circumference 28")
    == "line 1: circumference must be a length such as 0.7mm or 28cm, no finer than 0.001mm"
  expect mistake_in("circumference 28cm\ndivision C6")
    == "line 2: division must be C8 (octahedron) or C10 (icosahedron)"
  expect mistake_in(ball + "division C8") == "line 3: division is given twice"
  expect mistake_in(ball + "thread 0mm") == "line 3: thread can't be zero"
  expect mistake_in(ball + "wrap transparent")
    == "line 3: 'transparent' isn't a solid color, such as crimson or #f4a6b8"
  expect mistake_in(ball + "size 9cm")
    == "line 3: the ball has no setting 'size', only circumference, division, thread, wrap, guides,"
      + " bite, tail, needleful"
}

test "a bite and a tail may be zero, but not a needleful" {
  parsed = parse(ball + "bite 0mm\ntail 0cm")
  expect (parsed.bite, parsed.tail) == (0, 0)
  expect mistake_in(ball + "needleful 0cm") == "line 3: needleful can't be zero"

  keyword = each("bite", "tail", "needleful")
  expect mistake_in(ball + "{keyword} -1mm")
    == "line 3: {keyword} must be a length such as 0.7mm or 28cm, no finer than 0.001mm"
}

test "a figure has to fit the guide lines" {
  expect mistake_in(ball + band.replace("6-way", "10-way"))
    == "line 5: here, around must be 8-way or 6-way or 4-way"
  expect mistake_in(ball + band.replace("hexagon", "square"))
    == "line 4: here, shape must be triangle or hexagon"
  expect mistake_in(ball + band + "toward 4-way")
    == "line 7: this hexagon has a corner on every guide line, so leave out 'toward'"

  triangle = band.replace("hexagon", "triangle")
  expect mistake_in(ball + triangle) == "band a needs a line for 'toward'"
  expect mistake_in(ball + triangle + "toward 6-way")
    == "line 7: here, toward must be 8-way or 4-way"
}

test "any other mistake in a band says what to write" {
  expect mistake_in(ball + "band") == "line 3: a band needs a name of one word"
  expect mistake_in(ball + band + band) == "line 7: two bands are named a"
  expect mistake_in(ball + band + "rounds 0")
    == "line 7: '0' isn't a number of rounds, which starts at 1"
  expect mistake_in(ball + band.replace("red", "red*"))
    == "line 6: '' isn't a number of rounds, which starts at 1"
  expect mistake_in(ball + band.replace("red", "")) == "line 6: colors needs at least one color"
  expect mistake_in(ball + band + "together")
    == "line 7: there's no band above to work together with"
  expect mistake_in(ball + band + "together no") == "line 7: together takes no value"
}

test "a border may stand anywhere among its band's settings" {
  var lines = band.lines().map(line => Text(line))
  lines.insert(each(1..=4), "border #1d3557")
  expect parse(ball + lines.join("\n")).bands[0].border?.color.rgba == 0x1d3557ff
}

test "a border is one solid color, with no count" {
  value = each("", "golden", "transparent", "gold silver", "#fff #000", "gold*2", "gold*1")
  expect mistake_in(ball + band + "border {value}")
    == "line 7: '{value}' isn't a solid color, such as crimson or #f4a6b8"
}

test "a band has at most one border, and the ball has none" {
  expect mistake_in(ball + band + "border gold\nborder gold") == "line 8: border is given twice"
  expect mistake_in(ball + "border gold").starts_with("line 3: the ball has no setting 'border'")
}

test "an underpass has to name a band that's begun, once" {
  expect mistake_in(ball + band + "under") == "line 7: under needs the name of a band"
  expect mistake_in(ball + band + "weave b") == "line 7: 'b' isn't this band, or one above it"
  expect mistake_in(ball + band + "under a\nweave a") == "line 8: this band already passes under a"
}

// Few digits, so that an alpha is often solid. The last one isn't hex.
table Digit | text: Str {
  zero      | "0"
  small_f   | "f"
  capital_f | "F"
  g         | "g"
}

type DigitCount = Int where 0 <= it <= 9

// Puts a line that starts with the word above each line of a pattern in turn, and below the last.
fn expect_a_comment_unless_a_color(word: Str) {
  is_color = mistake_in(ball + band.replace("red", word)) == "no mistake"
  for line in ["{word}", "  {word}*2", "\t{word} ivory\r", "{word}*", "{word}*x*2 and more"] {
    expect parse("# {line}\n{every_setting}") == parse(every_setting)
    for place in 0..=every_setting.lines().size {
      var lines = every_setting.lines().map(other => Text(other))
      lines.insert(place, line)
      text = "\u{feff}" + lines.join("\n")
      if is_color {
        expect mistake_in(text).starts_with("line {place + 1}: '{word}' is a color:")
      } else {
        expect parse(text) == parse(every_setting)
      }
    }
  }
}

test "wherever it stands, a line is a comment just if 'colors' would refuse its #word" (
  digits: [Digit; 9],
  count: DigitCount,
) {
  expect_a_comment_unless_a_color("#" + digits[..count].map(digit => digit.text).join(""))
}

test "a #word that happens to spell a solid color isn't a comment" {
  expect_a_comment_unless_a_color(
    each("#bad", "#beef", "#decade", "#c0ffeeff", "#face", "#red", "##fff", "#fff,")
  )
}

test "a damaged file is read or refused, without a panic" (position: u16, inserted: Text) {
  at = Int(position) % every_setting.size
  _ = mistake_in(every_setting[..at] + inserted + every_setting[at + 1..])
}
