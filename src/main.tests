// These tests run the real main on a simulated machine.
import server/scenarios { CommandResult, becomes_true, run_command, start_command }
import ./samples { shop_file }

fn in_shop(scene: fn()) {
  files: [(Str, [u8])] = [("shop.txt", shop_file), ("bad.txt", "\npunch P")]
  scenarios.run(main, autostart: false, files: files, scene)
}

test "the shop's tools are listed" with scenarios {
  in_shop(() => {
    expect run_command("shop.txt", input: "tools") == CommandResult {
      stdout: """
        punch      angle  radius (mm)
        P88-R0.8      88          0.8
        P88-R3        88            3
        Gooseneck     85          0.6
        Acute30       30            1

        die     angle  opening (mm)  height (mm)
        V8         88             8           80
        V16        88            16          100
        V16-30     30            16          100
        V40        85            40          120

        The gauge travels 5000 to 600000 µm in X, and 60000 to 250000 µm in R.

        """,
    }
  })
}

test "the console doesn't start without a good shop file" with scenarios {
  in_shop(() => {
    expect run_command("").exit_code == 2
    expect run_command("x")
      == CommandResult { exit_code: 2, stderr: "backgauge: \"x\": no such file or folder\n" }
    expect run_command("bad.txt") == CommandResult {
      exit_code: 2,
      stderr: "backgauge: in the shop file, line 2: expected punch NAME angle DEGREES radius MM\n",
    }
  })
}

const tooling_lines = "thickness 2\npunch P88-R0.8\ndie V16\n"

fn run_lines(lines: Str) -> CommandResult { run_command("shop.txt", input: tooling_lines + lines) }

test "the exit code says whether the last setup was refused" with scenarios {
  in_shop(() => {
    expect run_command("shop.txt") == CommandResult {}
    expect run_lines("bend 90 700 outside").exit_code == 1
    expect run_lines("bend 90 700 outside\nflange B1 70 outside").exit_code == 0
    expect run_lines("bend 90 70 outside\nquit\nflange B1 700 outside").exit_code == 0
  })
}

test "a mistake is reported with its line, and the rest is still read" with scenarios {
  in_shop(() => {
    result = run_lines("\nthickness\nbend 90 50 outside\r\n")
    expect result.stderr == "line 5: expected thickness MM\n"
    expect result.stdout.ends_with("48003  101000\n")
    expect result.exit_code == 1
  })
}

test "stray bytes are a mistake, and never reach the screen" with scenarios {
  in_shop(() => {
    expect run_command("shop.txt", input: concat(["remove \u{1b}[2J", [0xff]])) == CommandResult {
      exit_code: 1,
      stderr: "line 1: a bend has a name such as B1, not \"\u{fffd}[2J\u{fffd}\"\n",
    }
  })
}

test "each line is answered before the next is read" with scenarios {
  in_shop(() => {
    process = start_command("shop.txt")
    process.type_text("thickness 2\n")
    expect becomes_true(1s, () => process.stdout() == "Still needed: punch, die, bend.\n")
    process.type_text("quit\n")
    expect process.wait_for_exit(1s) == 0
  })
}
