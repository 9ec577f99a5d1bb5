import ./samples { sample_shop, shop_file }
import ./units { as_typed }

const gauge_line = "gauge x 5 to 600 r 60 to 250\n"
const punch_line = "punch P angle 88 radius 1\n"
const die_line = "die V angle 88 opening 16 height 100\n"

fn problem(text: Str) -> Text {
  _ = parse(text) catch e { return e.message }
  "none"
}

test "each number goes in its place" {
  shop = sample_shop()
  expect shop.gauge == Gauge { x: Travel { low: 5, high: 600 }, r: Travel { low: 60, high: 250 } }
  expect shop.punch("P88-R0.8") == Punch { name: "P88-R0.8", angle: 88, radius: 0.8 }
  expect shop.die("V40") == Die { name: "V40", angle: 85, opening: 40, height: 120 }
}

test "any machine and tools read back as they were written" (
  gauge: Gauge,
  angles: (Angle, Angle),
  radius: Length,
  opening: Length,
  height: Length,
) {
  resolution_line = gauge.resolution.map(step => "resolution x {step.x} r {step.r}") else ""
  text = """
    {resolution_line}
    die V angle {angles.1} opening {opening} height {height}
    gauge x {gauge.x.low} to {gauge.x.high} r {as_typed(gauge.r.low)} to {as_typed(gauge.r.high)}
    punch P angle {angles.0} radius {radius}
    """
  expect parse(text) == Shop {
    gauge,
    punches: [Punch { name: "P", angle: angles.0, radius }],
    dies: [Die { name: "V", angle: angles.1, opening, height }],
  }
}

test "a travel may start below zero, or be a single position" {
  expect parse("gauge x -20 to 400 r 101 to 101\n{punch_line}{die_line}").gauge
    == Gauge { x: Travel { low: -20, high: 400 }, r: Travel { low: 101, high: 101 } }
}

test "the resolution may be on any line" {
  var lines: List<Text> = [gauge_line, punch_line, die_line]
  lines.insert(each(0..=3), "resolution x 0.01 r 0.5\n")
  expect parse(lines.join("")).gauge
    == Gauge { ..sample_shop().gauge, resolution: Resolution { x: 0.01, r: 0.5 } }
}

test "a resolution has both its numbers, and is only given once" {
  words = each("", "x 0.01", "r 0.5", "x 0.01 r", "r 0.5 x 0.01", "x 0.01 r 0.5 mm")
  expect problem("{gauge_line}resolution {words}") == "line 2: expected resolution x MM r MM"
  expect problem("resolution x 1 r 1\n{gauge_line}resolution x 1 r 1")
    == "line 3: the resolution is listed twice"
}

test "a resolution is written like any other length" {
  word = each("0", "-0.5", "0.0005", "1e1", "1000000.001", "fine")
  expect problem("resolution x {word} r 1")
    == "line 1: the X resolution must be 0.001 to 1 mm, with up to 3 decimals, not \"{word}\""
  expect problem("resolution x 1 r {word}")
    == "line 1: the resolution must be 0.001 to 1000000 mm, with up to 3 decimals, not \"{word}\""
}

test "a resolution is taken just when its X is at most 1 mm" (x: Length, r: Length) {
  expect problem("resolution x {x} r {r}\n{gauge_line}{punch_line}{die_line}")
    == if x <= 1 {
      "none"
    } else {
      "line 1: the X resolution must be 0.001 to 1 mm, with up to 3 decimals, not \"{x}\""
    }
}

test "a tool is found by its whole name, in either case" {
  expect sample_shop().punch("gooseNECK")?.name == "Gooseneck"
  expect sample_shop().die("V1") is none
  expect sample_shop().punch("V16") is none
}

test "a file saved on Windows is read" {
  expect problem("\u{feff}{gauge_line}{punch_line}{die_line}".replace("\n", "\r\n")) == "none"
}

test "a shop needs a gauge, a punch and a die" {
  expect problem("{punch_line}{die_line}") == "there's no gauge line"
  expect problem("{gauge_line}{die_line}") == "there's no punch"
  expect problem("{gauge_line}{punch_line}") == "there's no die"
}

test "a mistake is reported with its line" {
  expect problem("{gauge_line}\n{gauge_line}") == "line 3: the gauge is listed twice"
  expect problem("{punch_line}punch p angle 30 radius 2") == "line 2: p is listed twice"
  expect problem("{die_line}{die_line}") == "line 2: V is listed twice"
  expect problem("gauge x 9 to 5 r 0 to 1") == "line 1: the travel from 9 to 5 is backwards"
  expect problem("punch P radius 1 angle 88")
    == "line 1: expected punch NAME angle DEGREES radius MM"
  expect problem("press brake") == "line 1: expected a gauge, a resolution, a punch or a die"
  expect problem("die V angle 88 opening 0 height 1")
    == `line 1: the opening must be 0.001 to 1000000 mm, with up to 3 decimals, not "0"`
  expect problem("punch \u{1b}[2J angle 88 radius 1")
    == "line 1: the name has a control character in it"
}

test "a line of no known kind is told of every kind that there is" {
  kind = each(LineKind.all)
  typo = kind.name[..each(1..kind.name.size)]
  expect problem("{typo} {kind.arguments}").contains(" a {kind.name}")
}

test "a line that's cut short is told its whole form" {
  form = each(
    "gauge x MM to MM r MM to MM",
    "resolution x MM r MM",
    "punch NAME angle DEGREES radius MM",
    "die NAME angle DEGREES opening MM height MM",
  )
  expect problem(form.cut(' ').0) == "line 1: expected {form}"
}

test "a damaged file is read or refused, with no panic" (position: u16, new_byte: u8?) {
  var damaged = copy shop_file
  index = Int(position) % damaged.size
  if new_byte is some(byte) { damaged[index] = byte } else { damaged.truncate(index) }
  _ = problem(damaged.utf8_lossy())
}
