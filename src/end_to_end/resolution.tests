// X and R in a shop whose gauge is set in steps.
import server/scenarios { CommandResult, run_command }
import ../main { job_start, one_of_each, start_answers, with_resolution, with_shop }

test "X and R are given to the gauge's resolution" with scenarios {
  job = job_start() + """
    bend 90 50 outside
    bend 135 50 outside lift 2.3

    """
  with_resolution("x 0.01 r 0.5", () => {
    expect run_command("shop.txt", input: job) == CommandResult {
      stdout: start_answers + """
        2 mm sheet, punch P88, die V16
        step  bend  angle  flange (mm)  side     lift (mm)  X (µm)  R (µm)
           1  B1       90           50  outside          0   48000  101000
        2 mm sheet, punch P88, die V16
        step  bend  angle  flange (mm)  side     lift (mm)  X (µm)  R (µm)
           1  B1       90           50  outside          0   48000  101000
           2  B2      135           50  outside        2.3   49390  103500

        """,
    }
  })
}

test "a figure that's halfway goes up, and R is rounded after its lift" with scenarios {
  job = job_start() + """
    bend 90 50.047 outside lift 0.5
    bend 90 50.046 outside lift 0.499

    """
  with_resolution("x 0.1 r 1", () => {
    expect run_command("shop.txt", input: job) == CommandResult {
      stdout: start_answers + """
        2 mm sheet, punch P88, die V16
        step  bend  angle  flange (mm)  side     lift (mm)  X (µm)  R (µm)
           1  B1       90       50.047  outside        0.5   48100  102000
        2 mm sheet, punch P88, die V16
        step  bend  angle  flange (mm)  side     lift (mm)  X (µm)  R (µm)
           1  B1       90       50.047  outside        0.5   48100  102000
           2  B2       90       50.046  outside      0.499   48000  101000

        """,
    }
  })
}

test "a web has the same rounded X from either side" with scenarios {
  job = job_start() + """
    bend 90 30 outside
    bend 90 96 inside from B1
    flange B2 100 outside

    """
  with_resolution("x 0.01 r 0.5", () => {
    expect run_command("shop.txt", input: job) == CommandResult {
      stdout: start_answers + """
        2 mm sheet, punch P88, die V16
        step  bend  angle  flange (mm)  side     lift (mm)  X (µm)  R (µm)
           1  B1       90           30  outside          0   28000  101000
        2 mm sheet, punch P88, die V16
        step  bend  angle  flange (mm)  side            lift (mm)  X (µm)  R (µm)
           1  B1       90           30  outside                 0   28000  101000
           2  B2       90           96  inside from B1          0   98000  104500
        2 mm sheet, punch P88, die V16
        step  bend  angle  flange (mm)  side             lift (mm)  X (µm)  R (µm)
           1  B1       90           30  outside                  0   28000  101000
           2  B2       90          100  outside from B1          0   98000  104500

        """,
    }
  })
}

test "with a resolution, a refusal keeps its exact figures" with scenarios {
  job = job_start() + """
    bend 90 700 outside
    flange B1 70 outside
    bend 90 50 outside lift -5.123

    """
  with_resolution("x 0.01 r 0.5", () => {
    expect run_command("shop.txt", input: job) == CommandResult {
      exit_code: 1,
      stdout: start_answers + """
        2 mm sheet, punch P88, die V16
        step  bend  angle  flange (mm)  side     lift (mm)
           1  B1       90          700  outside          0
        Refused: B1 needs X 698003 µm, outside the travel of 5000 to 600000 µm.
        2 mm sheet, punch P88, die V16
        step  bend  angle  flange (mm)  side     lift (mm)  X (µm)  R (µm)
           1  B1       90           70  outside          0   68000  101000
        2 mm sheet, punch P88, die V16
        step  bend  angle  flange (mm)  side     lift (mm)
           1  B1       90           70  outside          0
           2  B2       90           50  outside     -5.123
        Refused: B2 needs R 95877 µm, below the die's shoulder at 100000 µm.

        """,
    }
  })
}

const tool_lists = """
  punch  angle  radius (mm)
  P88       88          0.8

  die  angle  opening (mm)  height (mm)
  V16     88            16          100


  """

test "multiples count from 0, and not from the start of the travel" with scenarios {
  listing = """
    resolution x 0.025 r 0.3
    gauge x 5.01 to 600 r 60.1 to 250
    punch P88 angle 88 radius 0.8
    die V16 angle 88 opening 16 height 100
    """
  job = "tools\n{job_start()}bend 90 50.02 outside\n"
  with_shop(listing, () => {
    expect run_command("shop.txt", input: job) == CommandResult {
      stdout: tool_lists + """
        The gauge travels 5010 to 600000 µm in X, and 60100 to 250000 µm in R.
        Its resolution is 25 µm in X, and 300 µm in R.
        Still needed: punch, die, bend.
        Still needed: die, bend.
        Still needed: bend.
        2 mm sheet, punch P88, die V16
        step  bend  angle  flange (mm)  side     lift (mm)  X (µm)  R (µm)
           1  B1       90        50.02  outside          0   48025  101100

        """,
    }
  })
}

test "a shop with no resolution gets exact figures, and no line about it" with scenarios {
  job = "tools\n{job_start()}bend 135 50 outside lift 2.3\n"
  with_shop(one_of_each, () => {
    expect run_command("shop.txt", input: job) == CommandResult {
      stdout: tool_lists + """
        The gauge travels 5000 to 600000 µm in X, and 60000 to 250000 µm in R.
        Still needed: punch, die, bend.
        Still needed: die, bend.
        Still needed: bend.
        2 mm sheet, punch P88, die V16
        step  bend  angle  flange (mm)  side     lift (mm)  X (µm)  R (µm)
           1  B1      135           50  outside        2.3   49393  103300

        """,
    }
  })
}

test "rounding can take X past the travel, or a flange off the shoulder" with scenarios {
  listing = """
    gauge x 5 to 599.99 r 60 to 250
    punch P88 angle 88 radius 0.8
    die V16 angle 88 opening 16 height 100
    resolution x 0.1 r 1
    """
  job = job_start() + """
    bend 90 601.946 outside
    bend 90 601.947 outside
    bend 90 11.346 outside

    """
  with_shop(listing, () => {
    expect run_command("shop.txt", input: job) == CommandResult {
      exit_code: 1,
      stdout: start_answers + """
        2 mm sheet, punch P88, die V16
        step  bend  angle  flange (mm)  side     lift (mm)  X (µm)  R (µm)
           1  B1       90      601.946  outside          0  599900  101000
        2 mm sheet, punch P88, die V16
        step  bend  angle  flange (mm)  side     lift (mm)
           1  B1       90      601.946  outside          0
           2  B2       90      601.947  outside          0
        Refused: B2 needs X 600000 µm, outside the travel of 5000 to 599990 µm, once it's rounded.
        2 mm sheet, punch P88, die V16
        step  bend  angle  flange (mm)  side     lift (mm)
           1  B1       90      601.946  outside          0
           2  B2       90      601.947  outside          0
           3  B3       90       11.346  outside          0
        Refused: B2 needs X 600000 µm, outside the travel of 5000 to 599990 µm, once it's rounded.
        Refused: B3 has too short a flange: X is 9300 µm, and these tools need 9317 µm, once it's rounded.

        """,
    }
  })
}
