// Tests replacing the pictures, and saves that fail.
import server/scenarios { read_file, run_command, write_file }
import ./main { picture_names, refusal, saved_files, saved_picture, two_bands, with_pattern }

test "a second run replaces every picture of the first" with scenarios {
  with_pattern(two_bands, () => {
    expect run_command("pattern out").exit_code == 0
    write_file("pattern", two_bands.replace("36cm", "40cm"))
    expect run_command("pattern out").exit_code == 0
    for name in picture_names {
      expect saved_picture(name).lines()[0] == "C8 ball, 400 mm around, in 1 mm thread"
    }
  })
}

test "pictures that can't be saved exit with 3" with scenarios {
  with_pattern(two_bands, () => {
    write_file("out", "a file is in the way")
    expect run_command("pattern out") == refusal(3, "\"out\": it isn't a folder")
  })
}

test "a picture never replaces the pattern" with scenarios {
  pattern = each(two_bands, "circumference 36cm\ndivision C8\nthread 1mm\n")
  with_pattern(pattern, () => {
    write_file("layers.svg", pattern)
    expect run_command("layers.svg .") == refusal(3, "a picture would replace the pattern")
    expect read_file("layers.svg") == pattern
    expect saved_files(".").count(file => file is not none) == 1
  })
}

test "whatever fails, each picture is whole, and all are new if the run succeeds" with scenarios {
  set_time_limit(120s)
  with_pattern("circumference 30cm\ndivision C8", () => {
    expect run_command("pattern out").exit_code == 0
    write_file("pattern", "circumference 40cm\ndivision C8")
    expect run_command("pattern fresh").exit_code == 0
    (stale, fresh) = (saved_files("out"), saved_files("fresh"))

    run = simulate(() => run_command("pattern out"))
    for index, file in saved_files("out") {
      expect file == fresh[index] or (run.exit_code != 0 and file == stale[index])
    }

    expect run_command("pattern out").exit_code == 0
    expect saved_files("out") == fresh
  })
}
