// Reading the shop file, and the errors that stop the console from starting.
import server/scenarios { CommandResult, run_command }
import ../main { in_example_shop, job_start, one_of_each, with_resolution, with_shop }

test "the shop's tools are listed" with scenarios {
  in_example_shop(() => {
    expect run_command("shop.txt", input: "tools") == CommandResult {
      stdout: """
        punch      angle  radius (mm)
        P88-R0.8      88          0.8
        P88-R3        88            3
        Gooseneck     85          0.6
        Acute30       30            1

        die     angle  opening (mm)  height (mm)
        V8         88             8           80
        V16        88            16          100
        V16-30     30            16          100
        V40        85            40          120

        The gauge travels 5000 to 600000 µm in X, and 60000 to 250000 µm in R.

        """,
    }
  })
}

test "the travel is that of the shop in the file" with scenarios {
  listing = """
    gauge x 20 to 40.5 r 51 to 55
    punch P angle 88 radius 0.8
    die V angle 88 opening 16 height 50
    """
  with_shop(listing, () => {
    reachable = "thickness 2\npunch P\ndie V\nbend 90 42.497 outside lift 4\n"
    expect run_command("shop.txt", input: reachable).stdout.ends_with(" 40500   55000\n")

    too_far = "{reachable}bend 90 42.498 outside\nbend 90 30 outside lift 4.001\n"
    result = run_command("shop.txt", input: too_far)
    expect result.exit_code == 1
    expect result.stdout.lines().last_items(2) == [
      "Refused: B2 needs X 40501 µm, outside the travel of 20000 to 40500 µm.",
      "Refused: B3 needs R 55001 µm, outside the travel of 51000 to 55000 µm.",
    ]
  })
}

// How a run ends if the shop file has this problem.
fn shop_error(problem: Str) -> CommandResult {
  CommandResult { exit_code: 2, stderr: "backgauge: in the shop file, {problem}\n" }
}

test "the console doesn't start without a good shop file" with scenarios {
  with_shop("\npunch P", () => {
    expect run_command("").exit_code == 2
    expect run_command("x")
      == CommandResult { exit_code: 2, stderr: "backgauge: \"x\": no such file or folder\n" }
    expect run_command("shop.txt")
      == shop_error("line 2: expected punch NAME angle DEGREES radius MM")
  })
}

test "a shop file with an exponent in it can't be used" with scenarios {
  with_shop(one_of_each.replace("600", "6e2"), () => {
    problem = `the travel must be -1000000 to 1000000 mm, with up to 3 decimals, not "6e2"`
    expect run_command("shop.txt", input: "tools\n") == shop_error("line 1: {problem}")
  })
}

test "a misspelt resolution line is told that there is such a line" with scenarios {
  with_shop("{one_of_each}\nresolutoin x 0.1 r 1\n", () => {
    problem = "expected a gauge, a resolution, a punch or a die"
    expect run_command("shop.txt", input: "thickness 2\n") == shop_error("line 4: {problem}")
  })
}

test "a shop file with a bad resolution, or a second one, can't be used" with scenarios {
  (steps, message) = each(
    (
      "x 0 r 0.5",
      "line 4: the X resolution must be 0.001 to 1 mm, with up to 3 decimals, not \"0\"",
    ),
    ("x 0.01 r 0.5\nresolution x 0.01 r 0.5", "line 5: the resolution is listed twice"),
  )
  with_resolution(steps, () => {
    expect run_command("shop.txt", input: "thickness 2\n") == shop_error(message)
  })
}

test "a shop file with an X resolution above 1 mm can't be used" with scenarios {
  step = each("10", "1.001")
  with_resolution("x {step} r 0.5", () => {
    problem = "the X resolution must be 0.001 to 1 mm, with up to 3 decimals, not \"{step}\""
    expect run_command("shop.txt", input: "thickness 2\n") == shop_error("line 4: {problem}")
  })
}

test "X's resolution may be just 1 mm, and R's may be more" with scenarios {
  with_resolution("x 1 r 10", () => {
    expect run_command("shop.txt", input: "{job_start()}bend 90 56 outside\n").stdout
      .ends_with(" 54000  100000\n")
  })
}

test "a shop file with two dies whose names differ only in case can't be used" with scenarios {
  with_shop("{one_of_each}\ndie v16 angle 30 opening 16 height 100\n", () => {
    expect run_command("shop.txt", input: "thickness 2\n")
      == shop_error("line 4: v16 is listed twice")
  })
}
