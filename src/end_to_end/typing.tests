// The console at a terminal: typing, Tab, pastes and the offer to edit.
import server/scenarios { start_command }
import ../main {
  in_example_shop, job_start, one_of_each, open_console, pasted, press, screen, three_bends,
  with_shop,
}

test "a typo or Ctrl-C loses only the line, and Ctrl-D leaves" with scenarios {
  with_shop(one_of_each, () => {
    console = open_console(job_start())
    press(console, "die\u{3}", "\nbackgauge>")
    press(console, "thickness\r", "error: expected thickness MM\nbackgauge>")
    press(console, "bend 90 50 outside\r", "48003  101000\nbackgauge>")
    console.type_text("\u{4}")
    expect console.wait_for_exit(1s) == 0
  })
}

test "a terminal that can't be drawn on gets plain lines, even after a mistake" with scenarios {
  in_example_shop(() => {
    console = start_command("TERM=dumb shop.txt", has_terminal: true)
    press(console, "thickness 2\r", "Still needed: punch, die, bend.")
    press(console, "oops\rdie V16\r", "Still needed: punch, bend.")
    console.type_text("quit\r")
    expect console.wait_for_exit(1s) == 0
  })
}

test "Tab completes a tool's name" with scenarios {
  in_example_shop(() => {
    console = open_console()
    press(console, "punch go\t", "backgauge> punch Gooseneck")
    press(console, "\r", "Still needed: thickness, die, bend.\nbackgauge>")
  })
}

test "Tab completes from, the bend after it, and then lift" with scenarios {
  with_shop(one_of_each, () => {
    console = open_console("{job_start()}bend 90 30 outside\n")
    press(console, "bend 90 96 inside f\t", "backgauge> bend 90 96 inside from")
    press(console, " \t", "from B1")
    press(console, " \t", "from B1 lift")
    press(console, " 1\r", "98003  105560\nbackgauge>")
  })
}

test "pasted lines run one by one, as far as a mistake" with scenarios {
  in_example_shop(() => {
    console = open_console()
    paste = pasted("thickness 2\rdie V8\rshow all\rpunch Acute30")
    press(console, paste, "error: expected show\nEverything after line 3 was skipped.\nbackgauge>")
    press(console, "show\r", "Still needed: punch, bend.\nbackgauge>")
  })
}

// `io.print_error` lets colour codes through, and this one would hide all that's printed after it.
test "a pasted colour code doesn't reach the screen in an error" with scenarios {
  in_example_shop(() => {
    console = open_console()
    press(console, pasted("remove \u{1b}[8m"), "not \"\u{fffd}[8m\"\nbackgauge>")
  })
}

test "a paste stops at quit, with no offer to edit" with scenarios {
  with_shop(one_of_each, () => {
    console = open_console(job_start())
    console.type_text(pasted("bend 90 700 outside\rquit\rremove B1"))
    expect console.wait_for_exit(1s) == 1
  })
}

test "a refused bend is offered for editing" with scenarios {
  with_shop(one_of_each, () => {
    console = open_console(job_start() + three_bends)
    press(console, "flange B2 700 inside\r", "to 600000 µm.\nEdit B2 now? [Y/n]")
    press(console, "\r", "backgauge> change B2 90 700 inside")
    press(console, "{"\u{7f}".repeat(8)} inside\r", "38003  101000\nbackgauge>")
    expect screen(console)
      .contains("2  B2       90           70  inside           0   70003  101000")
  })
}

test "of several refused bends, the one that's made first is offered" with scenarios {
  in_example_shop(() => {
    // All three flanges are too short for this die. B2 comes first, and is neither B1 nor B3.
    short_bends = "bend 90 20 outside\nbend 90 21 outside lift 1\nbend 90 22 outside\n"
    console = open_console("{job_start("P88-R0.8")}{short_bends}order B2 B3 B1\n")
    press(console, "die V40\r", "Edit B2 now? [Y/n]")
    press(console, "\r", "backgauge> change B2 90 21 outside lift 1")
    press(console, "\u{3}", "\nbackgauge>")
    press(console, "flange B2 50 outside\r", "Edit B3 now? [Y/n]")
    press(console, "n\r", "\nbackgauge>")
    press(console, "order B2 B1 B3\r", "Edit B1 now? [Y/n]")
  })
}

test "declining the edit leaves the setup refused" with scenarios {
  with_shop(one_of_each, () => {
    console = open_console(job_start())
    press(console, "bend 90 50 outside lift -2\r", "Edit B1 now? [Y/n]")
    press(console, each("n\r", "\u{3}"), "\nbackgauge>")
    press(console, "show\r", "below the die's shoulder at 100000 µm.\nbackgauge>")
    console.type_text("quit\r")
    expect console.wait_for_exit(1s) == 1
  })
}
