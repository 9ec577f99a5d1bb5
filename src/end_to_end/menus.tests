// The menus of tools and of the bends' order.
import unicode
import server/scenarios { becomes_true }
import ../command { bend_arguments }
import ../geometry { Bend, BendNumber }
import ../main {
  in_example_shop, job_start, one_of_each, open_console, pasted, press, screen, three_bends,
  with_shop,
}

const down = "\u{1b}[B"
const up = "\u{1b}[A"
const page_up = "\u{1b}[5~"
const page_down = "\u{1b}[6~"

test "a menu picks a tool" with scenarios {
  in_example_shop(() => {
    console = open_console(job_start("P88-R0.8") + three_bends)
    press(console, "die\r", "V40")
    press(console, "v8\r", "\nbackgauge>")
    press(console, "punch\r", "Acute30")
    press(console, "{down}{down}\r", "\nbackgauge>")
    expect screen(console).contains("2 mm sheet, punch Gooseneck, die V8")
  })
}

// Lists a punch and a die of each name. Each die has its own height, and so gives its own R.
fn shop_of(names: [Text]) -> Text {
  var listing = "gauge x 5 to 600 r 60 to 250\n"
  for index, name in names {
    listing.add("punch {name} angle 88 radius 0.8\n")
    listing.add("die {name} angle 88 opening 16 height {100 + index}\n")
  }

  listing
}

test "typing V8 in the die's menu picks v8, and not V80" with scenarios {
  listing = """
    gauge x 5 to 600 r 60 to 250
    punch Gooseneck angle 85 radius 0.6
    die v8 angle 88 opening 8 height 80
    die V80 angle 88 opening 80 height 120
    """
  with_shop(listing, () => {
    console = open_console("thickness 2\npunch Gooseneck\nbend 90 100 outside\n")
    press(console, "die\r", "V80")
    press(console, "V8\r", "98160   81000\nbackgauge>")
  })
}

test "a menu finds a punch with caps lock on" with scenarios {
  (typed, picked) = each(("GOOSENECK", "Gooseneck"), ("P88-r3", "P88-R3"), ("GOO", "Gooseneck"))
  in_example_shop(() => {
    console = open_console()
    press(console, "punch\r", "Acute30")
    press(console, "{typed}\r", "Punch {picked}\nStill needed: thickness, die, bend.\nbackgauge>")
  })
}

test "Enter picks no die for a name that the shop doesn't have" with scenarios {
  in_example_shop(() => {
    console = open_console("{job_start("P88-R0.8")}die V8\nbend 90 50 outside\n")
    press(console, "die\r", "V40")
    press(console, "V6", "\nDie V6  0/4")
    press(console, "\r0", "\nDie V60  0/4")
    press(console, "\u{1b}", "die\nDie\nbackgauge>")
    press(console, "show\r", " 81000\nbackgauge>")
  })
}

test "the die's menu lists just the names that hold what's typed" with scenarios {
  (typed, listed) = each(("v16", "2/4\n> V16\n  V16-30"), ("-30", "1/4\n> V16-30"))
  in_example_shop(() => {
    console = open_console()
    press(console, "die\r", "V40")
    press(console, typed, "\nDie {typed}  {listed}")
  })
}

test "the punch's menu finds the end of a name, but not scattered letters" with scenarios {
  in_example_shop(() => {
    console = open_console()
    press(console, "punch\r", "Acute30")
    press(console, "gsnk", "\nPunch gsnk  0/4")
    press(
      console,
      "\u{15}neck\r",
      "Punch Gooseneck\nStill needed: thickness, die, bend.\nbackgauge>",
    )
  })
}

test "V8 picks V80 in a shop with no V8" with scenarios {
  with_shop(shop_of(["V18", "V800", "V80"]), () => {
    console = open_console()
    press(console, "die\r", "V80")
    press(console, "V8\r", "\nDie V80\nStill needed: thickness, punch, bend.\nbackgauge>")
  })
}

// With so few letters, names often hold one another, or differ only by an accent.
table Letter | small: Str | capital: Str {
  v          | "v"        | "V"
  e          | "e"        | "E"
  accented   | "é"        | "É"
  sharp_s    | "ß"        | "SS"
  digit      | "8"        | "8"
  dash       | "-"        | "-"
}

type Spelling = List<(Letter, Bool)> where 1 <= it.size <= 3

fn spell(spelling: Spelling, swaps_case: Bool) -> Text {
  spelling
    .map(((letter, is_capital)) => if is_capital != swaps_case {
      letter.capital
    } else {
      letter.small
    })
    .join("")
}

// Types the keys after a sheet and a bend. Returns the answers, without the prompts and menus.
fn answers_to(keys: Str) -> Text {
  console = open_console()
  console.type_text("thickness 2\rbend 90 50 outside\r{keys}quit\r")
  expect console.wait_for_exit(1s) == 0
  console.stdout()
}

test "a whole name picks the same tool in a menu as on a line, whatever else is listed" (
  spellings: [Spelling; 6],
) with scenarios {
  listed = spellings.map(spelling => spell(spelling, swaps_case: false))
  typed = listed + spellings.map(spelling => spell(spelling, swaps_case: true))
  names = Map.of(listed, name => (unicode.name_key(name), name)).values()
  with_shop(shop_of(names), () => {
    on_lines = answers_to(typed.map(name => "punch {name}\rdie {name}\r").join(""))
    in_menus = answers_to(typed.map(name => "punch\r{name}\rdie\r{name}\r").join(""))
    expect on_lines.count("48003") == 2 * typed.size - 1
    expect in_menus == on_lines
  })
}

test "a menu shows all of a name, with its accents" with scenarios {
  long_name = "V".repeat(77) + "-30"  // The mark and the scrollbar take the other 3 columns.
  with_shop(shop_of(["O\u{308}2", long_name]), () => {
    press(open_console(), "die\r", "Die\n> O\u{308}2\n  {"V".repeat(77)}\n  -30")
  })
}

test "a menu's arrows wrap, its pages don't, and typing goes back to the top" with scenarios {
  (keys, picked) = each(
    ("", "V1"),
    (up, "V25"),
    ("{up}{down}{down}", "V2"),
    ("\u{e}\u{e}\u{10}", "V2"),
    (page_down, "V10"),
    (page_down.repeat(4), "V25"),
    ("{up}{page_up}", "V16"),
    ("{down}{page_up}", "V1"),
    ("{down}{down}2", "V2"),
    ("2{down}", "V20"),
    ("v2{down}", "V20"),
    ("2{down}\u{7f}", "V1"),
    ("zz\r{down}{up}\u{15}7", "V7"),
  )
  with_shop(shop_of(List.filled_by(25, index => "V{index + 1}")), () => {
    console = open_console()
    press(console, "die\r", "V10")
    press(console, "{keys}\r", "\nDie {picked}\nStill needed: thickness, punch, bend.\nbackgauge>")
  })
}

test "Esc, Ctrl-C or Ctrl-D leaves a menu with nothing picked" with scenarios {
  in_example_shop(() => {
    console = open_console()
    press(console, "die\r", "V40")
    press(console, "v1", "Die v1  2/4\n> V16\n  V16-30")
    press(console, each("\u{1b}", "\u{3}", "\u{4}"), "die\nDie\nbackgauge>")
    press(console, "show\r", "Still needed: thickness, punch, die, bend.\nbackgauge>")
  })
}

test "an Enter that's pressed before a menu is on the screen picks nothing" with scenarios {
  in_example_shop(() => {
    console = open_console()
    press(console, "die\r\r", "V40")
    press(console, "{down}\r", "Die V16\nStill needed: thickness, punch, bend.\nbackgauge>")
  })
}

test "a paste stops at a menu that's left with no choice" with scenarios {
  in_example_shop(() => {
    console = open_console()
    press(console, pasted(" DIE \rthickness 2"), "V40")
    press(console, "\u{1b}", "\nbackgauge>")
    press(console, "show\r", "Still needed: thickness, punch, die, bend.\nbackgauge>")
  })
}

test "a signal ends the console, even in a menu" with scenarios {
  in_example_shop(() => {
    console = open_console()
    press(console, "die\r", "V40")
    console.signal(:term)
    expect console.wait_for_exit(1s) == 143
  })
}

test "menus put the bends in order" with scenarios {
  with_shop(one_of_each, () => {
    console = open_console(job_start() + three_bends)
    press(console, "order\r", "B3: 90 40 outside")
    press(console, "{down}{down}\r", "B2: 90 30 outside")
    press(
      console,
      "\r",
      """
           1  B3       90           40  outside          0   38003  101000
           2  B1       90           20  outside          0   18003  101000
           3  B2       90           30  outside          0   28003  101000
        backgauge>
        """,
    )
  })
}

test "typing B1 in the order's menu picks B1, and not B10" with scenarios {
  in_example_shop(() => {
    console = open_console("bend 90 120.5 outside\n" + "bend 90 20 outside\n".repeat(9))
    press(console, "order\r", "B10: 90 20 outside")
    console.type_text("B1\r")
    expect becomes_true(1s, () => screen(console).contains("Step 2"))
    expect screen(console).contains("Step 1 B1: 90 120.5 outside")
  })
}

test "typing B1 in the order's menu picks B1, and not a bend that starts at it" with scenarios {
  in_example_shop(() => {
    console = open_console("bend 90 30 outside\nbend 90 40 outside from B1\norder B2 B1\n")
    press(console, "order\r", "B1: 90 30 outside")
    press(console, "B1\r", "Still needed: thickness, punch, die.\nbackgauge>")
    expect screen(console).contains("Step 1 B1: 90 30 outside")
  })
}

test "the order's menu searches the bends' names, and nothing else that it shows" with scenarios {
  bends = "bend 90 30 outside\nbend 90 96 inside from B1\nbend 90 20 outside\n"
  with_shop(one_of_each, () => {
    console = open_console(job_start() + bends)
    press(console, "order\r", "B3: 90 20 outside")
    press(console, "2", "\nStep 1 2  1/3\n> B2: 90 96 inside from B1")
    for shown in ["90", "side", "from", "B2:"] {
      press(console, "\u{15}{shown}", "\nStep 1 {shown}  0/3")
    }

    press(console, "\u{15}B1\r", "B3: 90 20 outside")
    press(console, "B1", "\nStep 2 B1  0/2")
    press(console, "\r0", "\nStep 2 B10  0/2")
  })
}

// Names up to B21 have each other's digits, both at the start and in another order.
test "names typed in the order's menus give that order, whatever the bends are" (
  drawn: [Bend; 21],
  ranks: [u8; 21],
  is_lower_case: Bool,
) with scenarios {
  // A bend can only start at one that has been typed already.
  bends = List.filled_by(21, index => Bend {
    ..drawn[index],
    from: if index > 0 and drawn[index].from is some(start) {
      BendNumber(Int(start).floor_mod(index) + 1)
    } else {
      none
    },
  })

  numbers = List.filled_by(21, index => index + 1).sorted_by(number => ranks[number - 1])
  names = numbers.map(number => "B{number}")
  in_example_shop(() => {
    console = open_console()
    console.type_text(pasted(bends.map(bend => "bend {bend_arguments(bend)}").join("\r")))
    typed = names[..20].map(name => if is_lower_case { name.lower_ascii() } else { name })
    console.type_text("order\r{typed.join("\r")}\rquit\r")
    expect console.wait_for_exit(1s) == 0

    rows = screen(console).lines().filter(row => row.contains("side ")).last_items(21)
    expect rows.map(row => Text(row.words().list()[1])) == names
  })
}

test "Esc or Ctrl-C partway through the menus leaves the order alone" with scenarios {
  with_shop(one_of_each, () => {
    console = open_console(job_start() + three_bends)
    press(console, "order\r", "B3: 90 40 outside")
    press(console, "{down}{down}\r", "B2: 90 30 outside")
    press(console, each("\u{1b}", "\u{3}"), "\nbackgauge>")
    press(
      console,
      "show\r",
      "3  B3       90           40  outside          0   38003  101000\nbackgauge>",
    )
  })
}

test "the order's menu shows from, and the offer to edit keeps it" with scenarios {
  with_shop(one_of_each, () => {
    console = open_console("{job_start()}bend 90 30 outside\nbend 90 96 inside from B1 lift 1\n")
    press(console, "order\r", "B2: 90 96 inside from B1 lift 1")
    press(console, "b2\r", "Refused: B2 starts at B1, which isn't made yet.\nEdit B2 now? [Y/n]")
    press(console, "\r", "backgauge> change B2 90 96 inside from B1 lift 1")
  })
}
