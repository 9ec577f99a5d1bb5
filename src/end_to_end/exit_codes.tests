// Which parts count as failed, in a pipe and at a terminal, and the exit code that follows.
import server/scenarios { CommandResult, becomes_true, run_command, start_command }
import ../main {
  first_table, in_example_shop, job_start, one_of_each, run_lines, screen, start_answers, with_shop,
}

test "the exit code says whether the last setup was refused" with scenarios {
  with_shop(one_of_each, () => {
    expect run_command("shop.txt") == CommandResult {}
    expect run_lines("bend 90 700 outside").exit_code == 1
    expect run_lines("bend 90 700 outside\nflange B1 70 outside").exit_code == 0
    expect run_lines("bend 90 70 outside\nquit\nflange B1 700 outside").exit_code == 0
  })
}

test "a piped job with no die is a failure, whether it ends or quits" with scenarios {
  job = "thickness 2\npunch P88\nbend 90 50 outside\n" + each("", "quit\ndie V16\n")
  with_shop(one_of_each, () => {
    expect run_command("shop.txt", input: job) == CommandResult {
      exit_code: 1,
      stdout: """
        Still needed: punch, die, bend.
        Still needed: die, bend.
        step  bend  angle  flange (mm)  side     lift (mm)
           1  B1       90           50  outside          0
        Still needed: die.

        """,
    }
  })
}

test "a pipe exits with 0 just when its setup has every part or none" with scenarios {
  parts = [
    each("", "thickness 2\n"),
    each("", "punch P88\n"),
    each("", "die V16\n"),
    each("", "bend 90 50 outside\n"),
  ]
  (job, given) = (parts.join(""), parts.count(part => not part.is_empty()))
  with_shop(one_of_each, () => {
    for ending in ["", "tools\n", "new\n", "quit\nnew\n"] {
      expect run_command("shop.txt", input: job + ending).exit_code
        == if given is 0 | 4 { 0 } else { 1 }
    }
  })
}

test "a bend that was removed is no part of a piped setup" with scenarios {
  with_shop(one_of_each, () => {
    expect run_command("shop.txt", input: "bend 90 50 outside\nremove B1\n").exit_code == 0
    expect run_lines("bend 90 50 outside\nremove B1\n").exit_code == 1
  })
}

test "new doesn't hide a part that's refused, and the next part is still answered" with scenarios {
  job = "{job_start()}bend 90 700 outside\nnew\n{job_start()}bend 90 50 outside\n"
  with_shop(one_of_each, () => {
    expect run_command("shop.txt", input: job) == CommandResult {
      exit_code: 1,
      stdout: start_answers
        + """
          2 mm sheet, punch P88, die V16
          step  bend  angle  flange (mm)  side     lift (mm)
             1  B1       90          700  outside          0
          Refused: B1 needs X 698003 µm, outside the travel of 5000 to 600000 µm.
          Still needed: thickness, punch, die, bend.

          """
        + start_answers
        + first_table("50", x: "48003"),
      stderr: "line 5: the part that ends here is refused\n",
    }
  })
}

test "new doesn't hide a part that has no die, and an empty part doesn't count" with scenarios {
  job = "new\nthickness 2\npunch P88\nbend 90 50 outside\nnew\nquit\n"
  with_shop(one_of_each, () => {
    expect run_command("shop.txt", input: job) == CommandResult {
      exit_code: 1,
      stdout: """
        Still needed: thickness, punch, die, bend.
        Still needed: punch, die, bend.
        Still needed: die, bend.
        step  bend  angle  flange (mm)  side     lift (mm)
           1  B1       90           50  outside          0
        Still needed: die.
        Still needed: thickness, punch, die, bend.

        """,
      stderr: "line 5: the part that ends here is half made\n",
    }
  })
}

table Part | job: Str                            | fault: Str? {
  empty    | ""                                  | none
  emptied  | "bend 90 700 outside\nremove B1\n"  | none
  good     | "bend 90 50 outside\ndie V16\npunch P88\nthickness 2\n" | none
  mended   | "bend 90 700 outside\ndie V16\npunch P88\nthickness 2\nflange B1 70 outside\n" | none
  too_long | "bend 90 700 outside\ndie V16\npunch P88\nthickness 2\n" | "refused"
  spoilt   | "bend 90 50 outside\ndie V16\npunch P88\nthickness 2\nthickness 20\n# done\n" | "refused"
  no_die   | "bend 90 700 outside\npunch P88\nthickness 2\ntools\n" | "half made"
  no_bend  | "die V16\npunch P88\nthickness 2\n" | "half made"
}

type Parts = List<Part> where it.size <= 6

test "a pipe exits with 0 just when no part fails, and reports each one that new ends" (
  ended: Parts,
  final: Part,
  quits: Bool,
) with scenarios {
  var job = "", errors = ""
  for index, part in ended {
    job.add(part.job + if index % 2 == 0 { "new\n" } else { " NEW \n" })
    if part.fault is some(fault) {
      errors.add("line {job.count("\n")}: the part that ends here is {fault}\n")
    }
  }

  job.add(final.job + if quits { "quit\nnew\n" } else { "" })
  with_shop(one_of_each, () => {
    // Each part is answered as it would be in a job of its own.
    alone = ended.map(part => "{part.job}new\n") + [Text(final.job)]
    expect run_command("shop.txt", input: job) == CommandResult {
      exit_code: if errors.is_empty() and final.fault is none { 0 } else { 1 },
      stdout: alone.map(lines => run_command("shop.txt", input: lines).stdout).join(""),
      stderr: errors,
    }
  })
}

test "a half-made setup at a terminal exits with 0" with scenarios {
  in_example_shop(() => {
    console = start_command(each("shop.txt", "TERM=dumb shop.txt"), has_terminal: true)
    console.type_text("thickness 2\r")
    expect becomes_true(1s, () => screen(console).contains("Still needed: punch, die, bend."))
    if each(true, false) { console.type_text("quit\r") } else { console.close_input() }
    expect console.wait_for_exit(1s) == 0
  })
}

test "at a terminal, new forgets a part that's refused or half made" with scenarios {
  // The offer to edit is declined with Ctrl-C. A plain terminal makes no offer.
  (arguments, decline) = each(("shop.txt", "\u{3}"), ("TERM=dumb shop.txt", ""))
  with_shop(one_of_each, () => {
    console = start_command(arguments, has_terminal: true)
    console.type_text("thickness 2\rnew\r{job_start()}bend 90 700 outside\r".replace("\n", "\r"))
    expect becomes_true(1s, () => screen(console).contains("Refused: B1"))
    console.type_text("{decline}new\rquit\r")
    expect console.wait_for_exit(1s) == 0
    expect not console.terminal_output().contains("ends here")
  })
}
