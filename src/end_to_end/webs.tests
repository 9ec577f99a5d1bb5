// Bends that start at another bend, with `from`.
import server/scenarios { CommandResult, run_command }
import ../main { first_table, job_start, one_of_each, start_answers, with_shop }

const lip_job = job_start() + "bend 90 30 outside\n"

const lip_answers = start_answers + first_table("30", x: "28003")

test "a channel's web has the same X from either side, whatever the first flange is"
    with scenarios {
  job = lip_job + """
    bend 90 100 outside from B1
    flange B2 96 inside
    flange B1 40 outside

    """
  with_shop(one_of_each, () => {
    expect run_command("shop.txt", input: job) == CommandResult {
      stdout: lip_answers + """
        2 mm sheet, punch P88, die V16
        step  bend  angle  flange (mm)  side             lift (mm)  X (µm)  R (µm)
           1  B1       90           30  outside                  0   28003  101000
           2  B2       90          100  outside from B1          0   98003  104560
        2 mm sheet, punch P88, die V16
        step  bend  angle  flange (mm)  side            lift (mm)  X (µm)  R (µm)
           1  B1       90           30  outside                 0   28003  101000
           2  B2       90           96  inside from B1          0   98003  104560
        2 mm sheet, punch P88, die V16
        step  bend  angle  flange (mm)  side            lift (mm)  X (µm)  R (µm)
           1  B1       90           40  outside                 0   38003  101000
           2  B2       90           96  inside from B1          0   98003  104560

        """,
    }
  })
}

test "an order that gauges from a bend before it's made is refused, and kept until it's mended"
    with scenarios {
  job = lip_job + """
    bend 90 100 outside from B1
    order B2 B1
    change B1 90 30 outside from B2
    change B1 90 30 outside
    order B1 B2

    """
  with_shop(one_of_each, () => {
    expect run_command("shop.txt", input: job) == CommandResult {
      stdout: lip_answers + """
        2 mm sheet, punch P88, die V16
        step  bend  angle  flange (mm)  side             lift (mm)  X (µm)  R (µm)
           1  B1       90           30  outside                  0   28003  101000
           2  B2       90          100  outside from B1          0   98003  104560
        2 mm sheet, punch P88, die V16
        step  bend  angle  flange (mm)  side             lift (mm)
           1  B2       90          100  outside from B1          0
           2  B1       90           30  outside                  0
        Refused: B2 starts at B1, which isn't made yet.
        2 mm sheet, punch P88, die V16
        step  bend  angle  flange (mm)  side             lift (mm)
           1  B2       90          100  outside from B1          0
           2  B1       90           30  outside from B2          0
        Refused: B2 starts at B1, which isn't made yet.
        2 mm sheet, punch P88, die V16
        step  bend  angle  flange (mm)  side             lift (mm)
           1  B2       90          100  outside from B1          0
           2  B1       90           30  outside                  0
        Refused: B2 starts at B1, which isn't made yet.
        2 mm sheet, punch P88, die V16
        step  bend  angle  flange (mm)  side             lift (mm)  X (µm)  R (µm)
           1  B1       90           30  outside                  0   28003  101000
           2  B2       90          100  outside from B1          0   98003  104560

        """,
    }
  })
}

test "a bend can start at one of 90 degrees or less, and at no other" with scenarios {
  job = lip_job + """
    bend 135 60 inside FROM b1 lift 2.5
    change B1 90.01 30 outside
    change B1 88 30 outside

    """
  with_shop(one_of_each, () => {
    expect run_command("shop.txt", input: job) == CommandResult {
      stdout: lip_answers + """
        2 mm sheet, punch P88, die V16
        step  bend  angle  flange (mm)  side            lift (mm)  X (µm)  R (µm)
           1  B1       90           30  outside                 0   28003  101000
           2  B2      135           60  inside from B1        2.5   62221  107060
        2 mm sheet, punch P88, die V16
        step  bend  angle  flange (mm)  side            lift (mm)
           1  B1    90.01           30  outside                 0
           2  B2      135           60  inside from B1        2.5
        Refused: B2 starts at B1, which is more open than 90 degrees.
        2 mm sheet, punch P88, die V16
        step  bend  angle  flange (mm)  side            lift (mm)  X (µm)  R (µm)
           1  B1       88           30  outside                 0   28060  101000
           2  B2      135           60  inside from B1        2.5   62221  107060

        """,
    }
  })
}

test "a web has to be longer by the outer radius, and isn't named when its start is refused"
    with scenarios {
  job = lip_job + """
    bend 90 15.873 outside from B1
    flange B2 15.874 outside
    flange B1 5 outside

    """
  with_shop(one_of_each, () => {
    expect run_command("shop.txt", input: job) == CommandResult {
      exit_code: 1,
      stdout: lip_answers + """
        2 mm sheet, punch P88, die V16
        step  bend  angle  flange (mm)  side             lift (mm)
           1  B1       90           30  outside                  0
           2  B2       90       15.873  outside from B1          0
        Refused: B2 has too short a flange: X is 13876 µm, and these tools need 13877 µm.
        2 mm sheet, punch P88, die V16
        step  bend  angle  flange (mm)  side             lift (mm)  X (µm)  R (µm)
           1  B1       90           30  outside                  0   28003  101000
           2  B2       90       15.874  outside from B1          0   13877  104560
        2 mm sheet, punch P88, die V16
        step  bend  angle  flange (mm)  side             lift (mm)
           1  B1       90            5  outside                  0
           2  B2       90       15.874  outside from B1          0
        Refused: B1 has too short a flange: X is 3003 µm, and these tools need 9317 µm.

        """,
    }
  })
}

test "removing a bend that another starts at stops a pipe" with scenarios {
  job = lip_job + """
    bend 90 100 outside from B1
    bend 90 20 inside from B2
    change B2 90 100 outside
    remove B1
    remove B2
    show

    """
  with_shop(one_of_each, () => {
    expect run_command("shop.txt", input: job) == CommandResult {
      exit_code: 1,
      stdout: lip_answers + """
        2 mm sheet, punch P88, die V16
        step  bend  angle  flange (mm)  side             lift (mm)  X (µm)  R (µm)
           1  B1       90           30  outside                  0   28003  101000
           2  B2       90          100  outside from B1          0   98003  104560
        2 mm sheet, punch P88, die V16
        step  bend  angle  flange (mm)  side             lift (mm)  X (µm)  R (µm)
           1  B1       90           30  outside                  0   28003  101000
           2  B2       90          100  outside from B1          0   98003  104560
           3  B3       90           20  inside from B2           0   22003  104560
        2 mm sheet, punch P88, die V16
        step  bend  angle  flange (mm)  side            lift (mm)  X (µm)  R (µm)
           1  B1       90           30  outside                 0   28003  101000
           2  B2       90          100  outside                 0   98003  101000
           3  B3       90           20  inside from B2          0   22003  104560
        2 mm sheet, punch P88, die V16
        step  bend  angle  flange (mm)  side            lift (mm)  X (µm)  R (µm)
           1  B2       90          100  outside                 0   98003  101000
           2  B3       90           20  inside from B2          0   22003  104560

        """,
      stderr: "line 9: B2 can't be removed while B3 starts at it\n",
    }
  })
}

test "a punch that sets the radius can take a web's R past the travel" with scenarios {
  listing = """
    gauge x 5 to 600 r 60 to 104.06
    punch P88 angle 88 radius 0.8
    punch P88-R3 angle 88 radius 3
    die V16 angle 88 opening 16 height 100
    """
  job = """
    thickness 1.5
    punch P88
    die V16
    bend 90 30 outside
    bend 90 100 outside from B1
    punch P88-R3

    """
  with_shop(listing, () => {
    expect run_command("shop.txt", input: job) == CommandResult {
      exit_code: 1,
      stdout: start_answers + """
        1.5 mm sheet, punch P88, die V16
        step  bend  angle  flange (mm)  side     lift (mm)  X (µm)  R (µm)
           1  B1       90           30  outside          0   28402  100750
        1.5 mm sheet, punch P88, die V16
        step  bend  angle  flange (mm)  side             lift (mm)  X (µm)  R (µm)
           1  B1       90           30  outside                  0   28402  100750
           2  B2       90          100  outside from B1          0   98402  104060
        1.5 mm sheet, punch P88-R3, die V16
        step  bend  angle  flange (mm)  side             lift (mm)
           1  B1       90           30  outside                  0
           2  B2       90          100  outside from B1          0
        Refused: B2 needs R 104500 µm, outside the travel of 60000 to 104060 µm.

        """,
    }
  })
}

test "a bend that starts at itself stops a pipe, whether it's changed or new" with scenarios {
  (line, message) = each(
    ("change B1 90 30 outside from B1", "B1 can't start at itself"),
    ("bend 90 100 outside from B2", "there's no bend B2"),
  )
  with_shop(one_of_each, () => {
    expect run_command("shop.txt", input: "{lip_job}{line}\n")
      == CommandResult { exit_code: 1, stdout: lip_answers, stderr: "line 5: {message}\n" }
  })
}
