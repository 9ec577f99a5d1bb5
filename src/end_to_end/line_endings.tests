// LF, CR LF, a lone CR and the byte order mark, in a job, in the shop file and in a paste.
import server/scenarios { CommandResult, becomes_true, run_command, start_command }
import ../main {
  first_table, in_example_shop, job_start, one_of_each, open_console, pasted, press, run_lines,
  start_answers, with_shop,
}

test "a line may end in CR LF" with scenarios {
  with_shop(one_of_each, () => {
    expect run_lines("bend 90 50 outside\r\n").stdout.ends_with("48003  101000\n")
  })
}

test "a lone CR ends a comment in a job" with scenarios {
  job = "{job_start()}# thicker\rthickness 3\nbend 90 50 outside\n"
  with_shop(one_of_each, () => {
    expect run_command("shop.txt", input: job) == CommandResult {
      stdout: start_answers + """
        Still needed: bend.
        3 mm sheet, punch P88, die V16
        step  bend  angle  flange (mm)  side     lift (mm)  X (µm)  R (µm)
           1  B1       90           50  outside          0   47176  101500

        """,
    }
  })
}

test "a lone CR counts as a line, and so does CR LF" with scenarios {
  job = "# job 12\rthickness 2\r\npunch P88\rdie V16\nbend 90 50 outside\r\r"
    + "thickness 3,0\rbend 90 60 outside\r"
  with_shop(one_of_each, () => {
    expect run_command("shop.txt", input: job) == CommandResult {
      exit_code: 1,
      stdout: start_answers + first_table("50", x: "48003"),
      stderr: "line 7: the thickness must be 0.001 to 1000000 mm, with up to 3 decimals, not \"3,0\"\n",
    }
  })
}

test "a lone CR ends a comment in the shop file" with scenarios {
  job = "{job_start()}bend 90 56 outside\nbend 90 50 outside lift -1\n"
  with_shop("{one_of_each}\n# steps\rresolution x 1 r 0.3\n", () => {
    expect run_command("shop.txt", input: job) == CommandResult {
      exit_code: 1,
      stdout: start_answers + """
        2 mm sheet, punch P88, die V16
        step  bend  angle  flange (mm)  side     lift (mm)  X (µm)  R (µm)
           1  B1       90           56  outside          0   54000  101100
        2 mm sheet, punch P88, die V16
        step  bend  angle  flange (mm)  side     lift (mm)
           1  B1       90           56  outside          0
           2  B2       90           50  outside         -1
        Refused: B2 needs R 99900 µm, below the die's shoulder at 100000 µm, once it's rounded.

        """,
    }
  })
}

table Ending | text: Str {
  lf         | "\n"
  cr         | "\r"
  cr_lf      | "\r\n"
}

// Ends the lines with each of the endings in turn.
fn with_endings(lines: [Str], endings: [Ending]) -> Text {
  var text = ""
  for index, line in lines {
    ending = endings[index % endings.size]

    // After a CR, an empty line's LF would only be the other half of that ending.
    joins_up = line.is_empty() and ending is :lf and text.ends_with("\r")
    text.add("{line}{if joins_up { "\r\n" } else { ending.text }}")
  }

  text
}

table JobLine | text: Str {
  blank       | ""
  comment     | "# thicker"
  sheet       | "thickness 3"
  punch       | "punch P88"
  die         | "die V16"
  bend        | "bend 90 50 outside"
  too_long    | "bend 90 700 outside"
  remove      | "remove B1"
  new         | "new"
}

table ShopLine | text: Str {
  blank        | ""
  comment      | "# steps"
  resolution   | "resolution x 1 r 0.3"
  die          | "die V8 angle 88 opening 8 height 80"
}

test "the kind of line ending changes no answer, in a job or in the shop file" (
  extra_lines: [ShopLine; 3],
  job_lines: List<JobLine>,
  endings: [Ending; 7],
) with scenarios {
  listing = extra_lines.map(line => line.text) + one_of_each.lines()
  job = job_start().lines() + job_lines.map(line => line.text) + ["tools", "oops"]
  with_shop(with_endings(listing, [:lf]), () => {
    plain = run_command("shop.txt", input: with_endings(job, [:lf]))
    scenarios.write_file("shop.txt", with_endings(listing, endings))
    expect run_command("shop.txt", input: with_endings(job, endings)) == plain
  })
}

test "a line is answered as soon as it ends, even if its CR and LF come apart" with scenarios {
  (ending, rest) = each(("\n", ""), ("\r", ""), ("\r\n", ""), ("\r", "\n"))
  in_example_shop(() => {
    process = start_command("shop.txt")
    process.type_text("thickness 2{ending}")
    expect becomes_true(1s, () => process.stdout() == "Still needed: punch, die, bend.\n")
    process.type_text("{rest}die V99{ending}")
    expect process.wait_for_exit(1s) == 1
    expect process.stderr().starts_with("line 2: ")
  })
}

test "a byte order mark is dropped from the start of a job, and nowhere else" with scenarios {
  ending = each(Ending.all).text
  in_example_shop(() => {
    expect run_command("shop.txt", input: "\u{feff}thickness 2{ending}\u{feff}show{ending}")
      == CommandResult {
        exit_code: 1,
        stdout: "Still needed: punch, die, bend.\n",
        stderr: "line 2: \"\u{feff}show\" isn't a command. Type help for the list\n",
      }
  })
}

test "the kind of line ending changes nothing in a paste" with scenarios {
  lines: [Str] = ["# thicker", "thickness 3", "", "show all", "die V8"]
  paste = pasted(with_endings(lines, [each(Ending.all), each(Ending.all)]))
  in_example_shop(() => {
    console = open_console()
    press(console, paste, "error: expected show\nEverything after line 4 was skipped.\nbackgauge>")
    expect console.stdout() == "Still needed: punch, die, bend.\n"
  })
}

test "a job and a shop file with byte order marks reach the ends of the travel" with scenarios {
  job = "\u{feff}" + job_start() + """
    bend 90 601.997 outside lift -1
    bend 90 601.998 outside
    bend 90 50 outside lift 149.001

    """
  with_shop("\u{feff}{one_of_each}\n", () => {
    expect run_command("shop.txt", input: job) == CommandResult {
      exit_code: 1,
      stdout: start_answers + """
        2 mm sheet, punch P88, die V16
        step  bend  angle  flange (mm)  side     lift (mm)  X (µm)  R (µm)
           1  B1       90      601.997  outside         -1  600000  100000
        2 mm sheet, punch P88, die V16
        step  bend  angle  flange (mm)  side     lift (mm)
           1  B1       90      601.997  outside         -1
           2  B2       90      601.998  outside          0
        Refused: B2 needs X 600001 µm, outside the travel of 5000 to 600000 µm.
        2 mm sheet, punch P88, die V16
        step  bend  angle  flange (mm)  side     lift (mm)
           1  B1       90      601.997  outside         -1
           2  B2       90      601.998  outside          0
           3  B3       90           50  outside    149.001
        Refused: B2 needs X 600001 µm, outside the travel of 5000 to 600000 µm.
        Refused: B3 needs R 250001 µm, outside the travel of 60000 to 250000 µm.

        """,
    }
  })
}
