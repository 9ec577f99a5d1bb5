// These tests run the real main on a simulated machine.
import server/scenarios { CommandResult, run_command }
import ./samples { shop_file }

fn in_shop(scene: fn()) {
  files: [(Str, [u8])] = [("shop.txt", shop_file), ("bad.txt", "\npunch P")]
  scenarios.run(main, autostart: false, files: files, scene)
}

test "the shop's tools are listed" with scenarios {
  in_shop(() => {
    expect run_command("shop.txt") == CommandResult {
      stdout: """
        punch      angle  radius (mm)
        P88-R0.8      88          0.8
        P88-R3        88            3
        Gooseneck     85          0.6
        Acute30       30            1

        die     angle  opening (mm)  height (mm)
        V8         88             8           80
        V16        88            16          100
        V16-30     30            16          100
        V40        85            40          120

        The gauge travels 5000 to 600000 µm in X, and 60000 to 250000 µm in R.

        """,
    }
  })
}

test "the console doesn't start without a good shop file" with scenarios {
  in_shop(() => {
    expect run_command("").exit_code == 2
    expect run_command("x")
      == CommandResult { exit_code: 2, stderr: "backgauge: \"x\": no such file or folder\n" }
    expect run_command("bad.txt") == CommandResult {
      exit_code: 2,
      stderr: "backgauge: in the shop file, line 2: expected punch NAME angle DEGREES radius MM\n",
    }
  })
}
