// These tests run the real main on a simulated machine.
import file_details
import server/scenarios { CommandResult, read_file, run_command, write_file }
import ./samples { painters, warning }

const plank = "plank 4 m 100 N\nsupport 0 m\nsupport 4 m\nwalker 600 N\n"
const one_walker = "plank 4 m 20 kg\nsupport 0 m\nsupport 4 m\nwalker 80 kg\n"

fn with_tool(scene: fn()) {
  scenarios.run(main, autostart: false, files: [("in", plank)], scene)
}

// The animation and its summary.

test "the SVG is printed or saved, and the summary goes to standard error" with scenarios {
  with_tool(() => {
    summary = "Worst bending: 650 N·m sagging at 2 m, after 2 m.\n"
    printed = run_command("in")
    expect printed.exit_code == 0 and printed.stderr == summary
    expect printed.stdout.starts_with("<svg ") and printed.stdout.ends_with("</svg>\n")
    expect run_command("", input: plank) == printed
    expect run_command("in --out a.svg") == CommandResult { stderr: summary }
    expect read_file("a.svg") == printed.stdout
  })
}

test "of two walkers who tie, the earlier frame is the frozen one" with scenarios {
  input = "plank 4 m 0 N\nsupport 0 m\nsupport 4 m\nwalker 800 N\nspacing 1 m\nwalker 800 N\n"
  with_tool(() => {
    expect run_command("--out a.svg", input: input)
      == CommandResult { stderr: "Worst bending: 1225 N·m sagging at 2.25 m, after 2.25 m.\n" }
  })
}

test "--time sets the pace" with scenarios {
  with_tool(() => {
    // The walker crosses between the two pauses, which take a second each.
    expect run_command("in --time 16s").stdout.contains("begin='17000ms' end='18000ms'")
    expect run_command("in --time 0s").exit_code == 2
  })
}

test "a beam that tips isn't an error, and its animation ends there" with scenarios {
  with_tool(() => {
    verdict = "The plank tips to the right about the support at 3 m, after 3.501 m."
    printed =
      run_command("", input: "plank 4 m 600 N\nsupport 0 m\nsupport 3 m\nwalker 1200 N\nstep 60 cm")
    expect printed.exit_code == 0 and printed.stderr.starts_with("{warning}\n{verdict}")
    expect printed.stdout.cut_text("<g class='lcs-ending'>").1?.contains(verdict) == true
  })
}

test "a plank that balances after 5.5 m tips a millimetre later, whatever the step" with scenarios {
  (step, is_long) = each(("1 m", true), ("6 m", true), ("50 cm", true), ("37 cm", false))
  first_line = if is_long { "{warning}\n" } else { "" }
  with_tool(() => {
    input = "plank 6 m 1200 N\nsupport 0 m\nsupport 4 m\nwalker 800 N\nstep {step}"
    expect run_command("-o a.svg", input: input).stderr == """
      {first_line}The plank tips to the right about the support at 4 m, after 5.501 m.
      Worst bending until then: 1600 N·m hogging at 4 m, after 5.5 m.

      """
  })
}

// Mistakes in the description.

test "a mistake in the description exits with 1, and a missing file with 2" with scenarios {
  with_tool(() => {
    expect run_command("", input: plank + "support 5 m") == CommandResult {
      exit_code: 1,
      stderr: "span: line 5: this support is beyond the end of the beam\n",
    }

    expect run_command("", input: "")
      == CommandResult { exit_code: 1, stderr: "span: there's no plank or ladder\n" }
    write_file("binary", [u8(255)])
    expect run_command("binary")
      == CommandResult { exit_code: 1, stderr: "span: the description isn't UTF-8 text\n" }
    expect run_command("x")
      == CommandResult { exit_code: 2, stderr: "span: \"x\": no such file or folder\n" }
  })
}

test "a support a millimetre past the end is refused, and no file is written" with scenarios {
  input = "plank 4 m 20 kg\nsupport 4.001 m\nsupport 0 m\nwalker 80 kg\n"
  with_tool(() => {
    expect run_command("--out a.svg", input: input) == CommandResult {
      exit_code: 1,
      stderr: "span: line 2: this support is beyond the end of the beam\n",
    }

    expect read_file("a.svg") is none
  })
}

test "a second weight on a walker's line is refused, and a number in a name isn't" with scenarios {
  beam = "plank 4 m 0 N\nsupport 0 m\nsupport 4 m\n"
  (walkers, line) = each(
    ("walker 80 kg + 20 kg", 4),
    ("walker 80 kg Ada\nspacing 1 m\nwalker 700 N Ben (tools 0.2kN)", 6),
  )

  with_tool(() => {
    expect run_command("-o a.svg", input: beam + walkers)
      == CommandResult { exit_code: 1, stderr: "span: line {line}: a walker has only one weight\n" }
    expect read_file("a.svg") is none
    name = each("Painter 2 Nick", "+ 20. kg")
    expect run_command("-o a.svg", input: beam + "walker 80 kg {name}")
      == CommandResult { stderr: "Worst bending: 785 N·m sagging at 2 m, after 2 m.\n" }
  })
}

test "a film of more than 20000 frames is refused, even if the beam tips at once" with scenarios {
  rest = "20 kg\nsupport 5 m\nsupport 15 m\nwalker 90 kg\nstep 1 mm\n"
  with_tool(() => {
    expect run_command("-o a.svg", input: "plank 19.997 m {rest}").stderr == """
      The plank tips to the left about the support at 5 m, after 0 m.
      Worst bending until then: 123 N·m hogging at 5 m, before anyone steps on.

      """
    saved = read_file("a.svg")
    expect run_command(each("", "-o a.svg", "-o new.svg"), input: "plank 19.998 m {rest}")
      == CommandResult {
        exit_code: 1,
        stderr: "span: the walk has more than 20000 frames: check the units, or give a longer step\n",
      }

    expect read_file("a.svg") == saved and read_file("new.svg") is none
  })
}

// Saving with --out.

test "the description is never overwritten, and a failed save exits with 3" with scenarios {
  with_tool(() => {
    expect run_command("in -o ./in")
      == CommandResult { exit_code: 2, stderr: "span: --out would overwrite the description\n" }
    expect read_file("in") == plank
    expect run_command("in -o nowhere/a.svg").exit_code == 3
  })
}

test "a description that comes on standard input isn't overwritten either" with scenarios {
  with_tool(() => {
    expect run_command("-o in", input: plank).exit_code == 2
    expect read_file("in") == plank
  })
}

test "however the description is read and --out is spelled, only other files are replaced" (
  weight: u8,
) with scenarios {
  text = "{plank}step 2 m\nspacing 1 m\nwalker {weight} N\n"
  source = each("in", "link", "")
  (out, is_description) = each(("in", true), ("./in", true), ("link", true), ("other", false))
  with_tool(() => {
    write_file("in", text)
    write_file("other", text.replace("600", "700"))
    file_details.make_symlink("in", "link")
    outcome = run_command("{source} -o {out}", input: if source.is_empty() { text } else { "" })
    expect outcome.exit_code == if is_description { 2 } else { 0 }
    expect read_file("in") == text
    expect read_file("other")?.starts_with("<svg ") == not is_description
  })
}

// Long steps.

test "a long step begins the summary with a warning, whatever the options" with scenarios {
  input = "plank 6 m 15 kg\nsupport 0 m\nsupport 3 m\nsupport 6 m\nwalker 80 kg\nstep 3 m\n"
  options = each("", "--shear", "--table", "--after 1.5m")
  with_tool(() => {
    outcome = run_command("{options} -o a", input: input)
    expect outcome.exit_code == 0 and read_file("a") is not none
    expect outcome.stderr.starts_with(
      "{warning}\nWorst bending: 27.6 N·m hogging at 3 m, before anyone steps on.\n"
    )
  })
}

test "a still shows what a long step missed" with scenarios {
  input = "plank 6 m 15 kg\nsupport 0 m\nsupport 3 m\nsupport 6 m\nwalker 80 kg\nstep 3 m\n"
  with_tool(() => {
    expect run_command("--after 1.5m -o a", input: input).stderr == """
      {warning}
      Worst bending: 27.6 N·m hogging at 3 m, before anyone steps on.
      After 1.5 m: bending 561 N·m sagging at 1.5 m. Supports: 392 N at 0 m, 540 N at 3 m, lifted off at 6 m.

      """
  })
}

// The shear.

test "--shear ends the summary with the worst shear" with scenarios {
  with_tool(() => {
    input = "plank 10 m 2 kN\nsupport 0 m\nsupport 10 m\nwalker 4 kN\nspacing 2 m\nwalker 6 kN\n"
    expect run_command("--shear --out a.svg", input: input) == CommandResult {
      stderr: """
        Worst bending: 23644 N·m sagging at 4.6 m, after 6.6 m.
        Worst shear: 10200 N at 0 m, after 2 m.

        """,
    }

    expect read_file("a.svg")?.contains(">Shear, N<") == true
    expect not run_command("", input: input).stdout.lower_ascii().contains("shear")
  })
}

test "after a tipping, --shear gives the worst until then" with scenarios {
  with_tool(() => {
    input = "plank 6 m 1200 N\nsupport 0 m\nsupport 4 m\nwalker 800 N\nstep 1 m\n"
    expect run_command("--shear --out a.svg", input: input) == CommandResult {
      stderr: """
        {warning}
        The plank tips to the right about the support at 4 m, after 5.501 m.
        Worst bending until then: 1600 N·m hogging at 4 m, after 5.5 m.
        Worst shear until then: 1300 N at 4 m, after 4 m.

        """,
    }
  })
}

test "the worst shear is found as a walker passes a support between two steps" with scenarios {
  input = "plank 4.4 m 0 N\nsupport 0 m\nsupport 1.56 m\nsupport 3.25 m\nsupport 4.4 m\n"
    + "walker 400 N\nspacing 1.45 m\nwalker 850 N\n"
  with_tool(() => {
    expect run_command("--shear -o a.svg", input: input).stderr.ends_with("""
      Worst bending: 278 N·m sagging at 2.15 m, after 3.6 m.
      Worst shear: 907 N at 1.56 m, after 3.01 m.

      """)
  })
}

// The table.

test "--table prints or saves the table, whatever --shear and --time are" with scenarios {
  with_tool(() => {
    printed = run_command("in --table")
    expect printed.exit_code == 0
    expect printed.stdout.lines()[..2] == [
      "at_m,sagging_Nm,sagging_after_m,hogging_Nm,hogging_after_m,pos_shear_N,pos_shear_after_m,neg_shear_N,neg_shear_after_m,push_N,push_after_m,pull_N,pull_after_m",
      "0.000,0.000,,0.000,,650.000,0.000,0.000,,650.000,0.000,0.000,",
    ]

    others = each("", "--shear", "--time 1s")
    summary = run_command("in {others}").stderr
    expect run_command("in --table {others}")
      == CommandResult { stdout: printed.stdout, stderr: summary }
    expect run_command("in --table {others} --out a.csv") == CommandResult { stderr: summary }
    expect read_file("a.csv") == printed.stdout
  })
}

test "--table reads mixed units, CR LF and supports that are out of order" with scenarios {
  input = "# A left overhang, with the supports out of order.\r\n\r\nsupport 3 m fastened\r\n"
    + "ladder 300 cm 0.3 kN\r\nsupport 1000 mm\r\nwalker 600 N Ada\r\nstep 20 cm\r\n"
  with_tool(() => {
    printed = run_command("--table", input: input)
    expect printed.exit_code == 0
    expect printed.stderr == "Worst bending: 650 N·m hogging at 1 m, after 0 m.\n"
    expect printed.stdout.cut('\n').1 == """
      0.000,0.000,,0.000,,0.000,,600.000,0.000,,,,
      0.100,0.000,,60.500,0.000,0.000,,610.000,0.000,,,,
      0.200,0.000,,122.000,0.000,0.000,,620.000,0.000,,,,
      0.300,0.000,,184.500,0.000,0.000,,630.000,0.000,,,,
      0.400,0.000,,248.000,0.000,0.000,,640.000,0.000,,,,
      0.500,0.000,,312.500,0.000,0.000,,650.000,0.000,,,,
      0.600,0.000,,378.000,0.000,0.000,,660.000,0.000,,,,
      0.700,0.000,,444.500,0.000,0.000,,670.000,0.000,,,,
      0.800,0.000,,512.000,0.000,0.000,,680.000,0.000,,,,
      0.900,0.000,,580.500,0.000,0.000,,690.000,0.000,,,,
      1.000,0.000,,650.000,0.000,725.000,1.000,700.000,0.000,1125.000,0.000,0.000,
      1.200,81.000,1.200,567.000,0.000,645.000,1.200,0.000,,,,,
      1.400,184.000,1.400,488.000,0.000,565.000,1.400,35.000,1.400,,,,
      1.600,259.000,1.600,413.000,0.000,485.000,1.600,115.000,1.600,,,,
      1.800,306.000,1.800,342.000,0.000,405.000,1.800,195.000,1.800,,,,
      2.000,325.000,2.000,275.000,0.000,325.000,0.000,275.000,2.000,,,,
      2.200,316.000,2.200,212.000,0.000,305.000,0.000,355.000,2.200,,,,
      2.400,279.000,2.400,153.000,0.000,285.000,0.000,435.000,2.400,,,,
      2.600,214.000,2.600,98.000,0.000,265.000,0.000,515.000,2.600,,,,
      2.800,121.000,2.800,47.000,0.000,245.000,0.000,595.000,2.800,,,,
      3.000,0.000,,0.000,,225.000,0.000,675.000,3.000,675.000,3.000,225.000,0.000

      """
  })
}

test "--table has the same summary, refusals and exit codes as the SVG" with scenarios {
  (arguments, input) = each(
    ("-o a", "plank 6 m 1200 N\nsupport 0 m\nsupport 4 m\nwalker 800 N\nstep 1 m"),
    ("-o a", "plank 6 m 20 kg\nsupport 0 m\nsupport 2 m\nwalker 70 kg"),
    ("", "plank 40 m 0 N\nsupport 0 m\nsupport 40 m\nwalker 1 N\nstep 1 mm"),
    ("", "plank 4 m"),
    ("in -o in", ""),
    ("in --time 0s", ""),
    ("missing", ""),
  )

  with_tool(() => {
    expect run_command("--table {arguments}", input: input) == run_command(arguments, input: input)
    expect read_file("in") == plank
  })
}

test "a table that can't be saved exits with 3" with scenarios {
  with_tool(() => {
    outcome = run_command("in --table -o nowhere/a.csv")
    expect outcome.exit_code == 3 and outcome.stderr.starts_with("span: couldn't write the table: ")
  })
}

// Stills.

test "--after saves a still, and ends the summary with that moment" with scenarios {
  (arguments, input, ending) = each(
    (
      "--after 1m",
      one_walker,
      """
        Worst bending: 883 N·m sagging at 2 m, after 2 m.
        After 1 m: bending 662 N·m sagging at 1 m. Supports: 687 N at 0 m, 294 N at 4 m.
        """,
    ),
    (
      "--after 235cm --shear",
      painters,
      """
        Worst bending: 789 N·m sagging at 1.25 m, after 2.35 m.
        Worst shear: 1388 N at 3 m, after 4.1 m.
        After 2.35 m: bending 789 N·m sagging at 1.25 m. Supports: 647 N at 0 m, 991 N at 3 m, lifted off at 6 m.
        """,
    ),
    (
      "--after 4m --time 12s",
      "plank 4 m 40 kg\nsupport 0 m fastened\nsupport 1.5 m\nwalker 75 kg Diver\n",
      """
        Worst bending: 2146 N·m hogging at 1.5 m, after 4 m.
        After 4 m: bending 2146 N·m hogging at 1.5 m. Supports: pulls 1357 N at 0 m, 2485 N at 1.5 m.
        """,
    ),
    (
      "--after 1234mm",
      "plank 4 m 0 N\nsupport 0 m\nsupport 4 m\nwalker 800 N\nstep 1 m\n",
      """
        Worst bending: 800 N·m sagging at 2 m, after 2 m.
        After 1.234 m: bending 683 N·m sagging at 1.234 m. Supports: 553 N at 0 m, 247 N at 4 m.
        """,
    ),
    (
      "--after 5m",
      "plank 4 m 0 N\nsupport 0 m\nsupport 4 m\nwalker 800 N\nspacing 6 m\nwalker 600 N\n",
      """
        Worst bending: 800 N·m sagging at 2 m, after 2 m.
        After 5 m: bending 0 N·m. Supports: 0 N at 0 m, 0 N at 4 m.
        """,
    ),
    (
      "--after 6m",
      "plank 6 m 1200 N\nsupport 0 m\nsupport 4 m\nwalker 800 N\nstep 1 m\n",
      """
        The plank tips to the right about the support at 4 m, after 5.501 m.
        Worst bending until then: 1600 N·m hogging at 4 m, after 5.5 m.
        After 6 m: the plank has tipped.
        """,
    ),
    (
      "--after 3.6m",
      "plank 4 m 600 N\nsupport 0 m\nsupport 3 m\nwalker 1200 N\nspacing 3.6 m\nwalker 1200 N\n",
      """
        The plank tips to the right about the support at 3 m, after 3.501 m.
        Worst bending until then: 1031 N·m sagging at 1.45 m, after 1.45 m.
        After 3.6 m: the plank has tipped.
        """,
    ),
  )

  with_tool(() => {
    outcome = run_command("{arguments} --out still.svg", input: input)
    expect outcome.exit_code == 0 and outcome.stdout == ""
    expect outcome.stderr.ends_with("{ending}\n")
    saved = read_file("still.svg") else panic("the still is saved")
    expect saved.starts_with("<svg ") and not saved.contains("<set")
    expect saved.contains(">Shear, N<") == arguments.contains("--shear")
  })
}

test "a still is the same printed or saved, in any unit, and at any pace" with scenarios {
  with_tool(() => {
    printed = run_command("in --after 2.35m")
    expect printed.exit_code == 0 and printed.stdout.contains(">Walked 2.350 m ")
    expect run_command("in --after {each("235cm", "2350mm", "2.3500m --time 1s")}") == printed
    expect run_command("in --after 2.35m -o a.svg") == CommandResult { stderr: printed.stderr }
    expect read_file("a.svg") == printed.stdout
    expect run_command("in --after 2.35m -o in").exit_code == 2 and read_file("in") == plank
    expect run_command("in --after 2.35m -o nowhere/a.svg").exit_code == 3
  })
}

test "two stills in one page have their own beams, and don't style its title" with scenarios {
  with_tool(() => {
    first = run_command("--after 1m", input: painters).stdout
    second = run_command("--after 8m", input: painters).stdout
    beam = (second.cut_text("<use href='#").1 else panic("the beam is drawn")).cut('\'').0
    expect second.contains("id='{beam}'") and not first.contains("id='{beam}'")
    expect not first.contains(".title ")
  })
}

test "--after runs from the first step on to the last walker at the right end" with scenarios {
  with_tool(() => {
    expect run_command("--after {each("0m", "9.5m")}", input: painters).exit_code == 0
    expect run_command("--after 9.501m", input: painters) == CommandResult {
      exit_code: 2,
      stderr: "span: --after is past the end of the walk, which is after 9.5 m\n",
    }
  })
}

test "a wrong --after exits with 2, is named, and writes nothing" with scenarios {
  wrong = each(
    "-1m",
    "-1mm",
    "1",
    "1 m",
    "m",
    "1km",
    "1.0005m",
    "0.05cm",
    "0.5mm",
    "4.001m",
    "99999999999999999999m",
    "1m --table",
  )

  out = each("", "-o old.svg", "-o new.svg")
  with_tool(() => {
    write_file("old.svg", "old")
    outcome = run_command("in {out} --after {wrong}")
    expect outcome.exit_code == 2 and outcome.stdout == "" and outcome.stderr.contains("--after")
    expect read_file("old.svg") == "old" and read_file("new.svg") is none
  })
}

test "a space before the unit is blamed on --after, and a second file isn't" with scenarios {
  with_tool(() => {
    expect run_command("in {each("--after 2.35 m", "--after=235 cm")}").stderr
      == "span: --after takes no space before its unit, as in 2.35m (see --help)\n"
    expect run_command("in {each("m", "other --after 1m")}").stderr
      == "span: too many arguments for [FILE]: expected at most 1 (see --help)\n"
  })
}
