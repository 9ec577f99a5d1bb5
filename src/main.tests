// These tests, and those in end_to_end/, run the real main on a simulated machine.
import unicode
import extra/tui
import server/scenarios { CommandResult, HostProcess, becomes_true, run_command, start_command }
import ./command { bend_arguments }
import ./reach { Bend, BendNumber }
import ./samples { shop_file }

// Runs the scene on a machine whose shop.txt holds the listing.
pub fn with_shop(listing: [u8], scene: fn()) {
  scenarios.run(main, autostart: false, files: [("shop.txt", listing)], scene)
}

// The shop of examples/shop.txt, for a test that needs a choice of tools.
pub fn in_example_shop(scene: fn()) { with_shop(shop_file, scene) }

pub const one_of_each = """
  gauge x 5 to 600 r 60 to 250
  punch P88 angle 88 radius 0.8
  die V16 angle 88 opening 16 height 100
  """

pub fn with_resolution(steps: Str, scene: fn()) {
  with_shop("{one_of_each}\nresolution {steps}\n", scene)
}

// The three lines that a job starts with. The usual punch is the one in `one_of_each`.
pub fn job_start(punch: Str = "P88") -> Text { "thickness 2\npunch {punch}\ndie V16\n" }

pub const start_answers =
  "Still needed: punch, die, bend.\nStill needed: die, bend.\nStill needed: bend.\n"

// The answer to `bend 90 FLANGE outside`, straight after `job_start()`.
pub fn first_table(flange: Str, x: Str) -> Text {
  """
    2 mm sheet, punch P88, die V16
    step  bend  angle  flange (mm)  side     lift (mm)  X (µm)  R (µm)
       1  B1       90  {flange.pad_start(11)}  outside          0  {x.pad_start(6)}  101000

    """
}

// Pipes in `job_start()`, and then the lines.
pub fn run_lines(lines: Str) -> CommandResult {
  run_command("shop.txt", input: job_start() + lines)
}

pub const three_bends = "bend 90 20 outside\nbend 90 30 outside\nbend 90 40 outside\n"

// The terminal's rows, without those that are blank.
pub fn screen(console: HostProcess) -> Text {
  var pane = tui.Pane.new(80, 24, 0)
  _ = pane.push(console.terminal_output().bytes)
  pane.frame(0)
    .text()
    .lines()
    .map(row => row.trim_end())
    .filter(row => not row.is_empty())
    .join("\n")
}

// Types the keys, and waits for the screen to end with the text.
pub fn press(console: HostProcess, keys: Str, expected: Str) {
  console.type_text(keys)
  _ = becomes_true(1s, () => screen(console).ends_with(expected))
  expect screen(console).last_bytes(expected.size) == expected
}

pub fn open_console(lines: Str = "") -> HostProcess {
  console = start_command("shop.txt", has_terminal: true)
  press(console, lines.replace("\n", "\r"), "\nbackgauge>")
  console
}

// The keys of a paste that the terminal marks, and then Enter.
pub fn pasted(text: Str) -> Text { "\u{1b}[200~{text}\u{1b}[201~\r" }

test "Tab completes a tool's name" with scenarios {
  in_example_shop(() => {
    console = open_console()
    press(console, "punch go\t", "backgauge> punch Gooseneck")
    press(console, "\r", "Still needed: thickness, die, bend.\nbackgauge>")
  })
}

test "a typo or Ctrl-C loses only the line, and Ctrl-D leaves" with scenarios {
  with_shop(one_of_each, () => {
    console = open_console(job_start())
    press(console, "die\u{3}", "\nbackgauge>")
    press(console, "thickness\r", "error: expected thickness MM\nbackgauge>")
    press(console, "bend 90 50 outside\r", "48003  101000\nbackgauge>")
    console.type_text("\u{4}")
    expect console.wait_for_exit(1s) == 0
  })
}

test "pasted lines run one by one, as far as a mistake" with scenarios {
  in_example_shop(() => {
    console = open_console()
    paste = pasted("thickness 2\rdie V8\rshow all\rpunch Acute30")
    press(console, paste, "error: expected show\nEverything after line 3 was skipped.\nbackgauge>")
    press(console, "show\r", "Still needed: punch, bend.\nbackgauge>")
  })
}

// `io.print_error` lets colour codes through, and this one would hide all that's printed after it.
test "a pasted colour code doesn't reach the screen in an error" with scenarios {
  in_example_shop(() => {
    console = open_console()
    press(console, pasted("remove \u{1b}[8m"), "not \"\u{fffd}[8m\"\nbackgauge>")
  })
}

test "a paste stops at quit, with no offer to edit" with scenarios {
  with_shop(one_of_each, () => {
    console = open_console(job_start())
    console.type_text(pasted("bend 90 700 outside\rquit\rremove B1"))
    expect console.wait_for_exit(1s) == 1
  })
}

test "a terminal that can't be drawn on gets plain lines, even after a mistake" with scenarios {
  in_example_shop(() => {
    console = start_command("TERM=dumb shop.txt", has_terminal: true)
    press(console, "thickness 2\r", "Still needed: punch, die, bend.")
    press(console, "oops\rdie V16\r", "Still needed: punch, bend.")
    console.type_text("quit\r")
    expect console.wait_for_exit(1s) == 0
  })
}

const down = "\u{1b}[B"

test "a menu picks a tool" with scenarios {
  in_example_shop(() => {
    console = open_console(job_start("P88-R0.8") + three_bends)
    press(console, "die\r", "V40")
    press(console, "v8\r", "\nbackgauge>")
    press(console, "punch\r", "Acute30")
    press(console, "{down}{down}\r", "\nbackgauge>")
    expect screen(console).contains("2 mm sheet, punch Gooseneck, die V8")
  })
}

// Lists a punch and a die of each name. Each die has its own height, and so gives its own R.
fn shop_of(names: [Text]) -> Text {
  var listing = "gauge x 5 to 600 r 60 to 250\n"
  for index, name in names {
    listing.add("punch {name} angle 88 radius 0.8\n")
    listing.add("die {name} angle 88 opening 16 height {100 + index}\n")
  }

  listing
}

test "typing V8 in the die's menu picks v8, and not V80" with scenarios {
  listing = """
    gauge x 5 to 600 r 60 to 250
    punch Gooseneck angle 85 radius 0.6
    die v8 angle 88 opening 8 height 80
    die V80 angle 88 opening 80 height 120
    """
  with_shop(listing, () => {
    console = open_console("thickness 2\npunch Gooseneck\nbend 90 100 outside\n")
    press(console, "die\r", "V80")
    press(console, "V8\r", "98160   81000\nbackgauge>")
  })
}

test "a menu finds a punch with caps lock on" with scenarios {
  (typed, picked) = each(("GOOSENECK", "Gooseneck"), ("P88-r3", "P88-R3"), ("GOO", "Gooseneck"))
  in_example_shop(() => {
    console = open_console()
    press(console, "punch\r", "Acute30")
    press(console, "{typed}\r", "Punch {picked}\nStill needed: thickness, die, bend.\nbackgauge>")
  })
}

test "Enter picks no die for a name that the shop doesn't have" with scenarios {
  in_example_shop(() => {
    console = open_console("{job_start("P88-R0.8")}die V8\nbend 90 50 outside\n")
    press(console, "die\r", "V40")
    press(console, "V6", "\nDie V6  0/4")
    press(console, "\r0", "\nDie V60  0/4")
    press(console, "\u{1b}", "die\nDie\nbackgauge>")
    press(console, "show\r", " 81000\nbackgauge>")
  })
}

test "the die's menu lists just the names that hold what's typed" with scenarios {
  (typed, listed) = each(("v16", "2/4\n> V16\n  V16-30"), ("-30", "1/4\n> V16-30"))
  in_example_shop(() => {
    console = open_console()
    press(console, "die\r", "V40")
    press(console, typed, "\nDie {typed}  {listed}")
  })
}

test "the punch's menu finds the end of a name, but not scattered letters" with scenarios {
  in_example_shop(() => {
    console = open_console()
    press(console, "punch\r", "Acute30")
    press(console, "gsnk", "\nPunch gsnk  0/4")
    press(
      console,
      "\u{15}neck\r",
      "Punch Gooseneck\nStill needed: thickness, die, bend.\nbackgauge>",
    )
  })
}

test "V8 picks V80 in a shop with no V8" with scenarios {
  with_shop(shop_of(["V18", "V800", "V80"]), () => {
    console = open_console()
    press(console, "die\r", "V80")
    press(console, "V8\r", "\nDie V80\nStill needed: thickness, punch, bend.\nbackgauge>")
  })
}

// With so few letters, names often hold one another, or differ only by an accent.
table Letter | small: Str | capital: Str {
  v          | "v"        | "V"
  e          | "e"        | "E"
  accented   | "é"        | "É"
  sharp_s    | "ß"        | "SS"
  digit      | "8"        | "8"
  dash       | "-"        | "-"
}

type Spelling = List<(Letter, Bool)> where 1 <= it.size <= 3

fn spell(spelling: Spelling, swaps_case: Bool) -> Text {
  spelling
    .map(((letter, is_capital)) => if is_capital != swaps_case {
      letter.capital
    } else {
      letter.small
    })
    .join("")
}

// Types the keys after a sheet and a bend. Returns the answers, without the prompts and menus.
fn answers_to(keys: Str) -> Text {
  console = open_console()
  console.type_text("thickness 2\rbend 90 50 outside\r{keys}quit\r")
  expect console.wait_for_exit(1s) == 0
  console.stdout()
}

test "a whole name picks the same tool in a menu as on a line, whatever else is listed" (
  spellings: [Spelling; 6],
) with scenarios {
  listed = spellings.map(spelling => spell(spelling, swaps_case: false))
  typed = listed + spellings.map(spelling => spell(spelling, swaps_case: true))
  names = Map.of(listed, name => (unicode.name_key(name), name)).values()
  with_shop(shop_of(names), () => {
    on_lines = answers_to(typed.map(name => "punch {name}\rdie {name}\r").join(""))
    in_menus = answers_to(typed.map(name => "punch\r{name}\rdie\r{name}\r").join(""))
    expect on_lines.count("48003") == 2 * typed.size - 1
    expect in_menus == on_lines
  })
}

test "a menu shows all of a name, with its accents" with scenarios {
  long_name = "V".repeat(77) + "-30"  // The mark and the scrollbar take the other 3 columns.
  with_shop(shop_of(["O\u{308}2", long_name]), () => {
    press(open_console(), "die\r", "Die\n> O\u{308}2\n  {"V".repeat(77)}\n  -30")
  })
}

const up = "\u{1b}[A"
const page_up = "\u{1b}[5~"
const page_down = "\u{1b}[6~"

test "a menu's arrows wrap, its pages don't, and typing goes back to the top" with scenarios {
  (keys, picked) = each(
    ("", "V1"),
    (up, "V25"),
    ("{up}{down}{down}", "V2"),
    ("\u{e}\u{e}\u{10}", "V2"),
    (page_down, "V10"),
    (page_down.repeat(4), "V25"),
    ("{up}{page_up}", "V16"),
    ("{down}{page_up}", "V1"),
    ("{down}{down}2", "V2"),
    ("2{down}", "V20"),
    ("v2{down}", "V20"),
    ("2{down}\u{7f}", "V1"),
    ("zz\r{down}{up}\u{15}7", "V7"),
  )
  with_shop(shop_of(List.filled_by(25, index => "V{index + 1}")), () => {
    console = open_console()
    press(console, "die\r", "V10")
    press(console, "{keys}\r", "\nDie {picked}\nStill needed: thickness, punch, bend.\nbackgauge>")
  })
}

test "Esc, Ctrl-C or Ctrl-D leaves a menu with nothing picked" with scenarios {
  in_example_shop(() => {
    console = open_console()
    press(console, "die\r", "V40")
    press(console, "v1", "Die v1  2/4\n> V16\n  V16-30")
    press(console, each("\u{1b}", "\u{3}", "\u{4}"), "die\nDie\nbackgauge>")
    press(console, "show\r", "Still needed: thickness, punch, die, bend.\nbackgauge>")
  })
}

test "an Enter that's pressed before a menu is on the screen picks nothing" with scenarios {
  in_example_shop(() => {
    console = open_console()
    press(console, "die\r\r", "V40")
    press(console, "{down}\r", "Die V16\nStill needed: thickness, punch, bend.\nbackgauge>")
  })
}

test "a paste stops at a menu that's left with no choice" with scenarios {
  in_example_shop(() => {
    console = open_console()
    press(console, pasted(" DIE \rthickness 2"), "V40")
    press(console, "\u{1b}", "\nbackgauge>")
    press(console, "show\r", "Still needed: thickness, punch, die, bend.\nbackgauge>")
  })
}

test "menus put the bends in order" with scenarios {
  with_shop(one_of_each, () => {
    console = open_console(job_start() + three_bends)
    press(console, "order\r", "B3: 90 40 outside")
    press(console, "{down}{down}\r", "B2: 90 30 outside")
    press(
      console,
      "\r",
      """
           1  B3       90           40  outside          0   38003  101000
           2  B1       90           20  outside          0   18003  101000
           3  B2       90           30  outside          0   28003  101000
        backgauge>
        """,
    )
  })
}

test "typing B1 in the order's menu picks B1, and not B10" with scenarios {
  in_example_shop(() => {
    console = open_console("bend 90 120.5 outside\n" + "bend 90 20 outside\n".repeat(9))
    press(console, "order\r", "B10: 90 20 outside")
    console.type_text("B1\r")
    expect becomes_true(1s, () => screen(console).contains("Step 2"))
    expect screen(console).contains("Step 1 B1: 90 120.5 outside")
  })
}

// Names up to B21 have each other's digits, both at the start and in another order.
test "names typed in the order's menus give that order, whatever the bends are" (
  drawn: [Bend; 21],
  ranks: [u8; 21],
  is_lower_case: Bool,
) with scenarios {
  // A bend can only start at one that has been typed already.
  bends = List.filled_by(21, index => Bend {
    ..drawn[index],
    from: if index > 0 and drawn[index].from is some(start) {
      BendNumber(Int(start).floor_mod(index) + 1)
    } else {
      none
    },
  })

  numbers = List.filled_by(21, index => index + 1).sorted_by(number => ranks[number - 1])
  names = numbers.map(number => "B{number}")
  in_example_shop(() => {
    console = open_console()
    console.type_text(pasted(bends.map(bend => "bend {bend_arguments(bend)}").join("\r")))
    typed = names[..20].map(name => if is_lower_case { name.lower_ascii() } else { name })
    console.type_text("order\r{typed.join("\r")}\rquit\r")
    expect console.wait_for_exit(1s) == 0

    rows = screen(console).lines().filter(row => row.contains("side ")).last_items(21)
    expect rows.map(row => Text(row.words().list()[1])) == names
  })
}

test "Esc or Ctrl-C partway through the menus leaves the order alone" with scenarios {
  with_shop(one_of_each, () => {
    console = open_console(job_start() + three_bends)
    press(console, "order\r", "B3: 90 40 outside")
    press(console, "{down}{down}\r", "B2: 90 30 outside")
    press(console, each("\u{1b}", "\u{3}"), "\nbackgauge>")
    press(
      console,
      "show\r",
      "3  B3       90           40  outside          0   38003  101000\nbackgauge>",
    )
  })
}

test "a signal ends the console, even in a menu" with scenarios {
  in_example_shop(() => {
    console = open_console()
    press(console, "die\r", "V40")
    console.signal(:term)
    expect console.wait_for_exit(1s) == 143
  })
}

test "a refused bend is offered for editing" with scenarios {
  with_shop(one_of_each, () => {
    console = open_console(job_start() + three_bends)
    press(console, "flange B2 700 inside\r", "to 600000 µm.\nEdit B2 now? [Y/n]")
    press(console, "\r", "backgauge> change B2 90 700 inside")
    press(console, "{"\u{7f}".repeat(8)} inside\r", "38003  101000\nbackgauge>")
    expect screen(console)
      .contains("2  B2       90           70  inside           0   70003  101000")
  })
}

test "of several refused bends, the one that's made first is offered" with scenarios {
  in_example_shop(() => {
    // All three flanges are too short for this die. B2 comes first, and is neither B1 nor B3.
    short_bends = "bend 90 20 outside\nbend 90 21 outside lift 1\nbend 90 22 outside\n"
    console = open_console("{job_start("P88-R0.8")}{short_bends}order B2 B3 B1\n")
    press(console, "die V40\r", "Edit B2 now? [Y/n]")
    press(console, "\r", "backgauge> change B2 90 21 outside lift 1")
    press(console, "\u{3}", "\nbackgauge>")
    press(console, "flange B2 50 outside\r", "Edit B3 now? [Y/n]")
    press(console, "n\r", "\nbackgauge>")
    press(console, "order B2 B1 B3\r", "Edit B1 now? [Y/n]")
  })
}

test "declining the edit leaves the setup refused" with scenarios {
  with_shop(one_of_each, () => {
    console = open_console(job_start())
    press(console, "bend 90 50 outside lift -2\r", "Edit B1 now? [Y/n]")
    press(console, each("n\r", "\u{3}"), "\nbackgauge>")
    press(console, "show\r", "below the die's shoulder at 100000 µm.\nbackgauge>")
    console.type_text("quit\r")
    expect console.wait_for_exit(1s) == 1
  })
}

test "Tab completes from, the bend after it, and then lift" with scenarios {
  with_shop(one_of_each, () => {
    console = open_console("{job_start()}bend 90 30 outside\n")
    press(console, "bend 90 96 inside f\t", "backgauge> bend 90 96 inside from")
    press(console, " \t", "from B1")
    press(console, " \t", "from B1 lift")
    press(console, " 1\r", "98003  105560\nbackgauge>")
  })
}

test "the order's menu shows from, and the offer to edit keeps it" with scenarios {
  with_shop(one_of_each, () => {
    console = open_console("{job_start()}bend 90 30 outside\nbend 90 96 inside from B1 lift 1\n")
    press(console, "order\r", "B2: 90 96 inside from B1 lift 1")
    press(console, "b2\r", "Refused: B2 starts at B1, which isn't made yet.\nEdit B2 now? [Y/n]")
    press(console, "\r", "backgauge> change B2 90 96 inside from B1 lift 1")
  })
}

test "typing B1 in the order's menu picks B1, and not a bend that starts at it" with scenarios {
  in_example_shop(() => {
    console = open_console("bend 90 30 outside\nbend 90 40 outside from B1\norder B2 B1\n")
    press(console, "order\r", "B1: 90 30 outside")
    press(console, "B1\r", "Still needed: thickness, punch, die.\nbackgauge>")
    expect screen(console).contains("Step 1 B1: 90 30 outside")
  })
}

test "the order's menu searches the bends' names, and nothing else that it shows" with scenarios {
  bends = "bend 90 30 outside\nbend 90 96 inside from B1\nbend 90 20 outside\n"
  with_shop(one_of_each, () => {
    console = open_console(job_start() + bends)
    press(console, "order\r", "B3: 90 20 outside")
    press(console, "2", "\nStep 1 2  1/3\n> B2: 90 96 inside from B1")
    for shown in ["90", "side", "from", "B2:"] {
      press(console, "\u{15}{shown}", "\nStep 1 {shown}  0/3")
    }

    press(console, "\u{15}B1\r", "B3: 90 20 outside")
    press(console, "B1", "\nStep 2 B1  0/2")
    press(console, "\r0", "\nStep 2 B10  0/2")
  })
}
