// Piped jobs: when a line is answered, and what stops the job.
import server/scenarios { CommandResult, becomes_true, run_command, start_command }
import ../main {
  first_table, in_example_shop, job_start, one_of_each, run_lines, start_answers, with_shop,
}

test "each line is answered before the next is read" with scenarios {
  in_example_shop(() => {
    process = start_command("shop.txt")
    process.type_text("thickness 2\n")
    expect becomes_true(1s, () => process.stdout() == "Still needed: punch, die, bend.\n")
    process.type_text("quit\n")
    expect process.wait_for_exit(1s) == 1
  })
}

test "piped input goes on past a refusal, which a later line can mend" with scenarios {
  with_shop(one_of_each, () => {
    job = "{job_start()}bend 90 700 outside\nflange B1 70 outside\nnew\n"
    expect run_command("shop.txt", input: job) == CommandResult {
      stdout: start_answers + """
        2 mm sheet, punch P88, die V16
        step  bend  angle  flange (mm)  side     lift (mm)
           1  B1       90          700  outside          0
        Refused: B1 needs X 698003 µm, outside the travel of 5000 to 600000 µm.
        2 mm sheet, punch P88, die V16
        step  bend  angle  flange (mm)  side     lift (mm)  X (µm)  R (µm)
           1  B1       90           70  outside          0   68003  101000
        Still needed: thickness, punch, die, bend.

        """,
    }
  })
}

test "piped input stops at its first mistake" with scenarios {
  with_shop(one_of_each, () => {
    job = "{job_start()}bend 90 50 outside\nthickness 3,0\nbend 90 60 outside\n"
    expect run_command("shop.txt", input: job) == CommandResult {
      exit_code: 1,
      stdout: start_answers + first_table("50", x: "48003"),
      stderr: "line 5: the thickness must be 0.001 to 1000000 mm, with up to 3 decimals, not \"3,0\"\n",
    }
  })
}

test "the first mistake is reported with its line, and no other is" with scenarios {
  with_shop(one_of_each, () => {
    expect run_lines("\nthickness\nbend 90 50 outside\noops\n") == CommandResult {
      exit_code: 1,
      stdout: start_answers,
      stderr: "line 5: expected thickness MM\n",
    }
  })
}

test "a mistake ends the console though the pipe is still open" with scenarios {
  in_example_shop(() => {
    process = start_command("shop.txt")
    process.type_text("die V99\n")
    expect process.wait_for_exit(1s) == 1
  })
}

test "a new with a mistake in it ends no part" with scenarios {
  with_shop(one_of_each, () => {
    expect run_lines("new part\n")
      == CommandResult { exit_code: 1, stdout: start_answers, stderr: "line 4: expected new\n" }
  })
}

test "stray bytes are a mistake, and never reach the screen" with scenarios {
  in_example_shop(() => {
    expect run_command("shop.txt", input: concat(["remove \u{1b}[2J", [0xff]])) == CommandResult {
      exit_code: 1,
      stderr: "line 1: a bend has a name such as B1, not \"\u{fffd}[2J\u{fffd}\"\n",
    }
  })
}

test "a number with an exponent is a mistake" with scenarios {
  with_shop(one_of_each, () => {
    expect run_command("shop.txt", input: "{job_start()}bend 90 4e2 outside\n") == CommandResult {
      exit_code: 1,
      stdout: start_answers,
      stderr: "line 4: the flange must be 0.001 to 1000000 mm, with up to 3 decimals, not \"4e2\"\n",
    }

    job = "{job_start()}bend 90 50 outside\nchange B1 9E1 60 outside\nshow\n"
    expect run_command("shop.txt", input: job) == CommandResult {
      exit_code: 1,
      stdout: start_answers + first_table("50", x: "48003"),
      stderr: "line 5: the angle must be 0.01 to 179.99 degrees, with up to 2 decimals, not \"9E1\"\n",
    }
  })
}

test "a number may have a sign, spare zeros, or a point at either end" with scenarios {
  with_shop(one_of_each, () => {
    job = "thickness 2.0000\npunch P88\ndie V16\nbend 90. +050.5 outside lift -.5\n"
    expect run_command("shop.txt", input: job) == CommandResult {
      stdout: start_answers + """
        2 mm sheet, punch P88, die V16
        step  bend  angle  flange (mm)  side     lift (mm)  X (µm)  R (µm)
           1  B1       90         50.5  outside       -0.5   48503  100500

        """,
    }
  })
}
