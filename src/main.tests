// What the tests of the whole command share. They run the real main on a simulated machine, and
// each subject has a file:
// - main_report.tests: the printed report, and the same numbers in the pictures' legends.
// - main_refusals.tests: mistakes in a pattern or a command line, which exit with 1 or 2.
// - main_saving.tests: replacing the pictures, and saves that fail.
// - main_worksheet.tests: the printed worksheet.
// - main_borders.tests: a band's border, in the report, the worksheet and the refusals.
// - main_pictures.tests: what the saved pictures show.
import server/scenarios { CommandResult, read_file, run_command, write_file }
import ./plans { Plan }
import ./viewer { Picture }

pub const two_bands = """
  circumference 36cm
  division C8
  thread 1mm

  band squares
    shape square
    around 8-way
    toward 4-way
    colors white crimson
    start 32mm
    rounds 10

  band triangles
    shape triangle
    around 6-way
    toward 4-way
    colors crimson
    start 15mm
    rounds 2
  """

pub const two_bands_report = """
  C8 ball, 360 mm around, in 1 mm thread

  Band       Shape       Centers  Last round  Limit       Gap  Thread
  squares    square    6 x 8-way     3 of 10  4-way  0.264 mm  4.17 m
  triangles  triangle  8 x 6-way           2  4-way  2.471 mm  2.45 m

  No threads cross.

  Color      Thread
  goldenrod  3.24 m
  white      2.78 m
  crimson    3.84 m
  Total      9.85 m

  """

pub const crimson_faces = """
  circumference 25cm
  division C8
  thread 1mm
  band faces
  shape square
  around 8-way
  toward 6-way
  start 20mm
  rounds 8
  colors crimson*7 white

  """

// A test adds the rest of the band, which needs at least its colors.
pub const unfinished_squares = """
  circumference 28cm
  division C8

  band a
    shape square
    around 8-way
    toward 4-way

  """

pub fn navy_and_white(request: Str) -> Text {
  "{unfinished_squares}start 30mm\nlimit 8-way\nrounds 20\ncolors navy*3 white*3\n{request}"
}

pub fn with_pattern(pattern: Str, scene: fn()) {
  scenarios.run(main, autostart: false, () => {
    write_file("pattern", pattern)
    scene()
  })
}

// Runs the command on a plan, and passes on its report.
pub fn after_stitching(plan: Plan, scene: fn(Str)) {
  with_pattern(plan.file(), () => {
    run = run_command("pattern out")
    expect (run.exit_code, run.stderr) == (0, "")
    scene(run.stdout)
  })
}

pub fn refusal(exit_code: u8, message: Str) -> CommandResult {
  CommandResult { exit_code, stderr: "temari: {message}\n" }
}

pub const picture_names: List<Text> = ["north", "equator", "south", "tilted", "layers"]

pub fn saved_files(folder: Str) -> List<Text?> {
  picture_names.map(name => read_file("{folder}/{name}.svg"))
}

pub fn has_no_pictures(folder: Str) -> Bool { saved_files(folder).all(file => file is none) }

pub fn saved_picture(name: Str) -> Picture {
  viewer.open(read_file("out/{name}.svg") else panic("the picture is saved"))
}
