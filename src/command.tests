import ./samples { bend_of }

fn mistake(line: Str) -> Text {
  _ = parse(line) catch e { return e.message }
  "none"
}

test "each command's words go in their places" {
  expect parse("thickness 1.5") == :thickness(1.5)
  expect parse("punch P88-R3") == :punch("P88-R3")
  expect parse("die V16") == :die("V16")
  expect parse("bend 120 25.4 outside") == :bend(bend_of(25.4, angle: 120))
  expect parse("bend 90 30 outside lift -0.5") == :bend(bend_of(30, lift: -0.5))
  expect parse("flange B12 40 inside") == :flange(12, Flange { length: 40, side: :inside })
  expect parse("change B2 100 30 outside lift 4") == :change(2, bend_of(30, angle: 100, lift: 4))
  expect parse("bend 90 30 outside from B1") == :bend(bend_of(30, from: 1))
  expect parse("change B2 90 30 outside FROM b1 lift 4")
    == :change(2, bend_of(30, lift: 4, from: 1))
  expect parse("remove B3") == :remove(3)
  expect parse("order B2 B1") == :order([2, 1])
}

test "case and spacing don't matter" {
  expect parse("  CHANGE\tb2  90 30 Outside LIFT 4 ") == :change(2, bend_of(30, lift: 4))
}

test "blank lines and comments are skipped" { expect parse(each("", " \t", " # bend 90")) is none }

test "the side is never assumed" {
  expect mistake("bend 90 30") == "expected bend ANGLE MM outside|inside [from BEND] [lift MM]"
  expect mistake("flange B1 30") == "expected flange BEND MM outside|inside"
  expect mistake("bend 90 30 side") == `a flange is outside or inside, not "side"`
}

test "no word is ignored" {
  line =
    each("thickness 1 5", "bend 90 30 inside 4", "bend 90 30 inside lift", "remove B1 B2", "new B1")
  expect mistake(line).starts_with("expected ")
}

test "from comes once, with a name, before any lift, and never on a flange line" {
  ending = each("from", "from B1 B2", "from B1 from B2", "from B1 lift", "lift 1 from B1")
  expect mistake("{each("bend", "change B3")} 90 30 inside {ending}").starts_with("expected ")
  expect mistake("flange B2 30 inside from B1") == "expected flange BEND MM outside|inside"
  expect mistake("bend 90 30 inside from 1") == `a bend has a name such as B1, not "1"`
}

test "a bend is named with its B" {
  name = each("2", "B", "B-1", "B1.5", "B99999999999999999999")
  expect mistake("remove {name}") == "a bend has a name such as B1, not \"{name}\""
}

expect mistake("fold 90") == `"fold" isn't a command. Type help for the list`

expect mistake("bend 180 30 inside")
  == `the angle must be 0.01 to 179.99 degrees, with up to 2 decimals, not "180"`

test "any words after any verb are read or rejected, with no panic" (
  verb: Verb,
  words: List<Text>,
) {
  _ = mistake("{verb.name} {words.join(" ")}")
}

test "a bend's words read back as that bend" (drawn: Bend, start: Size?) {
  bend = Bend { ..drawn, from: start.map(number => BendNumber(number)) }
  expect parse("bend {bend_arguments(bend)}") == :bend(bend)
}
