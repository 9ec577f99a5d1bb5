// Whole jobs that pick tools, and add, change and reorder bends from the sheet's edge.
import server/scenarios { CommandResult, run_command }
import ../main { job_start, one_of_each, start_answers, with_shop }

const several_tools = """
  gauge x 5 to 600 r 60 to 250
  punch P88 angle 88 radius 0.8
  punch Acute30 angle 30 radius 1
  die V16 angle 88 opening 16 height 100
  die V16-30 angle 30 opening 16 height 100
  die V40 angle 85 opening 40 height 120
  """

test "help lists the commands, and explains their words" with scenarios {
  with_shop(one_of_each, () => {
    expect run_command("shop.txt", input: "help\n") == CommandResult {
      stdout: """
        thickness MM                                   set the sheet's thickness
        punch NAME                                     pick the punch
        die NAME                                       pick the die
        bend ANGLE MM outside|inside [from BEND] [lift MM]
                                                       add a bend and its flange
        flange BEND MM outside|inside                  change a bend's flange
        change BEND ANGLE MM outside|inside [from BEND] [lift MM]
                                                       retype a whole bend
        remove BEND                                    remove a bend
        order BEND BEND ...                            put all the bends in a new order
        show                                           print the positions
        tools                                          list the shop's tools
        new                                            start another part
        help                                           print this list
        quit                                           leave

        ANGLE is in degrees between the legs, where 180 would be flat.
        BEND is a name such as B1. A lift raises the finger, or lowers it if negative.
        A flange runs from the sheet's edge to the bend. With from B1, it runs from B1,
        whose outer face stands up against the finger. Then outside is between the outer
        faces, and inside between the inner ones. B1 has to be made first, and be no
        more open than 90 degrees.
        At a terminal, Tab completes names, and punch, die or order alone opens a menu.

        """,
    }
  })
}

test "a sharp bend is refused until both tools are sharp enough" with scenarios {
  job = job_start() + """
    bend 45 50 outside
    PUNCH acute30
    die v16-30
    bend 45 48 Inside

    """
  with_shop(several_tools, () => {
    expect run_command("shop.txt", input: job) == CommandResult {
      stdout: start_answers + """
        2 mm sheet, punch P88, die V16
        step  bend  angle  flange (mm)  side     lift (mm)
           1  B1       45           50  outside          0
        Refused: B1 is sharper than the punch's 88 degrees.
        2 mm sheet, punch Acute30, die V16
        step  bend  angle  flange (mm)  side     lift (mm)
           1  B1       45           50  outside          0
        Refused: B1 is sharper than the die's 88 degrees.
        2 mm sheet, punch Acute30, die V16-30
        step  bend  angle  flange (mm)  side     lift (mm)  X (µm)  R (µm)
           1  B1       45           50  outside          0   49285  101000
        2 mm sheet, punch Acute30, die V16-30
        step  bend  angle  flange (mm)  side     lift (mm)  X (µm)  R (µm)
           1  B1       45           50  outside          0   49285  101000
           2  B2       45           48  inside           0   49285  101000

        """,
    }
  })
}

test "a new thickness or die moves an open bend's two dimensions apart" with scenarios {
  job = job_start() + """
    bend 135 50 outside
    bend 135 49.172 inside
    thickness 20
    die V40
    thickness 1.519

    """
  with_shop(several_tools, () => {
    expect run_command("shop.txt", input: job) == CommandResult {
      stdout: start_answers + """
        2 mm sheet, punch P88, die V16
        step  bend  angle  flange (mm)  side     lift (mm)  X (µm)  R (µm)
           1  B1      135           50  outside          0   49393  101000
        2 mm sheet, punch P88, die V16
        step  bend  angle  flange (mm)  side     lift (mm)  X (µm)  R (µm)
           1  B1      135           50  outside          0   49393  101000
           2  B2      135       49.172  inside           0   49393  101000
        20 mm sheet, punch P88, die V16
        step  bend  angle  flange (mm)  side     lift (mm)
           1  B1      135           50  outside          0
           2  B2      135       49.172  inside           0
        Refused: B1 curves across 17267 µm, more than the die's opening of 16000 µm.
        Refused: B2 curves across 17267 µm, more than the die's opening of 16000 µm.
        20 mm sheet, punch P88, die V40
        step  bend  angle  flange (mm)  side     lift (mm)  X (µm)  R (µm)
           1  B1      135           50  outside          0   43159  130000
           2  B2      135       49.172  inside           0   50615  130000
        1.519 mm sheet, punch P88, die V40
        step  bend  angle  flange (mm)  side     lift (mm)  X (µm)  R (µm)
           1  B1      135           50  outside          0   49520  120760
           2  B2      135       49.172  inside           0   49321  120760

        """,
    }
  })
}

test "a removed bend's name isn't used again until new" with scenarios {
  job = job_start() + """
    bend 90 20 outside lift 3
    bend 90 30 outside
    remove B2
    bend 90 40 outside
    change b1 90 20 outside
    new
    bend 90 50 outside
    thickness 2
    punch P88
    die V16

    """
  with_shop(one_of_each, () => {
    expect run_command("shop.txt", input: job) == CommandResult {
      stdout: start_answers + """
        2 mm sheet, punch P88, die V16
        step  bend  angle  flange (mm)  side     lift (mm)  X (µm)  R (µm)
           1  B1       90           20  outside          3   18003  104000
        2 mm sheet, punch P88, die V16
        step  bend  angle  flange (mm)  side     lift (mm)  X (µm)  R (µm)
           1  B1       90           20  outside          3   18003  104000
           2  B2       90           30  outside          0   28003  101000
        2 mm sheet, punch P88, die V16
        step  bend  angle  flange (mm)  side     lift (mm)  X (µm)  R (µm)
           1  B1       90           20  outside          3   18003  104000
        2 mm sheet, punch P88, die V16
        step  bend  angle  flange (mm)  side     lift (mm)  X (µm)  R (µm)
           1  B1       90           20  outside          3   18003  104000
           2  B3       90           40  outside          0   38003  101000
        2 mm sheet, punch P88, die V16
        step  bend  angle  flange (mm)  side     lift (mm)  X (µm)  R (µm)
           1  B1       90           20  outside          0   18003  101000
           2  B3       90           40  outside          0   38003  101000
        Still needed: thickness, punch, die, bend.
        step  bend  angle  flange (mm)  side     lift (mm)
           1  B1       90           50  outside          0
        Still needed: thickness, punch, die.
        step  bend  angle  flange (mm)  side     lift (mm)
           1  B1       90           50  outside          0
        Still needed: punch, die.
        step  bend  angle  flange (mm)  side     lift (mm)
           1  B1       90           50  outside          0
        Still needed: die.
        2 mm sheet, punch P88, die V16
        step  bend  angle  flange (mm)  side     lift (mm)  X (µm)  R (µm)
           1  B1       90           50  outside          0   48003  101000

        """,
    }
  })
}

test "an order moves whole bends, and one that repeats a bend is a mistake" with scenarios {
  job = job_start() + """
    bend 90 20 outside
    bend 90 30 outside
    order B2 B1
    show
    order B1 B1
    show

    """
  with_shop(one_of_each, () => {
    expect run_command("shop.txt", input: job) == CommandResult {
      exit_code: 1,
      stdout: start_answers + """
        2 mm sheet, punch P88, die V16
        step  bend  angle  flange (mm)  side     lift (mm)  X (µm)  R (µm)
           1  B1       90           20  outside          0   18003  101000
        2 mm sheet, punch P88, die V16
        step  bend  angle  flange (mm)  side     lift (mm)  X (µm)  R (µm)
           1  B1       90           20  outside          0   18003  101000
           2  B2       90           30  outside          0   28003  101000
        2 mm sheet, punch P88, die V16
        step  bend  angle  flange (mm)  side     lift (mm)  X (µm)  R (µm)
           1  B2       90           30  outside          0   28003  101000
           2  B1       90           20  outside          0   18003  101000
        2 mm sheet, punch P88, die V16
        step  bend  angle  flange (mm)  side     lift (mm)  X (µm)  R (µm)
           1  B2       90           30  outside          0   28003  101000
           2  B1       90           20  outside          0   18003  101000

        """,
      stderr: "line 8: an order has to name every bend once\n",
    }
  })
}
