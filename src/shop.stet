// The shop's machine and tools, and the file that lists them.
import unicode { name_key }
import ./lines
import ./units { Angle, Length, Millimetres, Offset, XStep }

// Both ends can be reached.
pub data Travel { low: Offset, high: Offset } where low <= high

// The gauge can only be set to multiples of these.
pub data Resolution { x: XStep, r: Length }

pub data Gauge { x: Travel, r: Travel, resolution: Resolution? = none }

// `angle` is the sharpest bend that the tool can make.
pub data Punch { name: Text, angle: Angle, radius: Length }

// `opening` is the width of the V, and `height` is that of its shoulders above the table.
pub data Die { name: Text, angle: Angle, opening: Length, height: Length }

pub data Shop { gauge: Gauge, punches: List<Punch>, dies: List<Die> }

pub fn Travel.has(self, position: Millimetres) -> Bool { @low <= position <= @high }

pub fn Shop.punch(self, name: Str) -> Punch? {
  claim match result {
    some(found) => @punches.has(found) and name_key(found.name) == name_key(name)
    none => every punch in @punches { name_key(punch.name) != name_key(name) }
  }

  @punches.first_where(punch => is_same_name(punch.name, name))
}

pub fn Shop.die(self, name: Str) -> Die? {
  claim match result {
    some(found) => @dies.has(found) and name_key(found.name) == name_key(name)
    none => every die in @dies { name_key(die.name) != name_key(name) }
  }

  @dies.first_where(die => is_same_name(die.name, name))
}

pub fn Shop.punch_names(self) -> List<Text> { @punches.map(punch => punch.name) }

pub fn Shop.die_names(self) -> List<Text> { @dies.map(die => die.name) }

fn is_same_name(a: Str, b: Str) -> Bool { name_key(a) == name_key(b) }

pub data BadShop { message: Text }

// The kinds of line that the file can have. A line starts with the name of its kind.
table LineKind | arguments: Str {
  gauge        | "x MM to MM r MM to MM"
  resolution   | "x MM r MM"
  punch        | "NAME angle DEGREES radius MM"
  die          | "NAME angle DEGREES opening MM height MM"
}

// The lines of the file that have been read so far. Tools are keyed by `unicode.name_key`.
type Listing {
  gauge: Gauge? = none,
  resolution: Resolution? = none,
  punches: Map<Text, Punch> = Map(),
  dies: Map<Text, Die> = Map(),
}

pub fn parse(text: Str) -> Shop {
  var listing = Listing {}
  for index, line in lines.normalized(text).lines() {
    listing.add(line) catch e {
      message = match e {
        BadShop(bad) => bad.message
        units.BadNumber(bad) => bad.message()
      }

      fail BadShop { message: "line {index + 1}: {message}" }
    }
  }

  gauge = listing.gauge else fail BadShop { message: "there's no gauge line" }
  if listing.punches.is_empty() { fail BadShop { message: "there's no punch" } }
  if listing.dies.is_empty() { fail BadShop { message: "there's no die" } }
  Shop {
    gauge: Gauge { ..gauge, resolution: listing.resolution },
    punches: listing.punches.values(),
    dies: listing.dies.values(),
  }
}

fn Listing.add(edit self, line: Str) {
  words = line.words().list()
  first = words.first() else return
  if first.starts_with("#") { return }

  kind = LineKind.from_name(first) else fail wrong_form("a gauge, a resolution, a punch or a die")
  match (kind, words[1..]) {
    (:gauge, ["x", x_low, "to", x_high, "r", r_low, "to", r_high]) => {
      if @gauge is not none { fail BadShop { message: "the gauge is listed twice" } }
      @gauge = Gauge { x: parse_travel(x_low, x_high), r: parse_travel(r_low, r_high) }
    }
    (:resolution, ["x", x, "r", r]) => {
      if @resolution is not none { fail BadShop { message: "the resolution is listed twice" } }
      @resolution = Resolution { x: units.parse_x_step(x), r: units.parse_length("resolution", r) }
    }
    (:punch, [name, "angle", angle, "radius", radius]) => add_tool(edit @punches, name, Punch {
      name,
      angle: units.parse_angle(angle),
      radius: units.parse_length("radius", radius),
    })
    (:die, [name, "angle", angle, "opening", opening, "height", height]) => {
      add_tool(edit @dies, name, Die {
        name,
        angle: units.parse_angle(angle),
        opening: units.parse_length("opening", opening),
        height: units.parse_length("height", height),
      })
    }
    else => fail wrong_form("{kind.name} {kind.arguments}")
  }
}

fn wrong_form(expected: Str) -> BadShop { BadShop { message: "expected {expected}" } }

fn add_tool<T: Owned>(edit tools: Map<Text, T>, name: Str, take tool: T) {
  if name.chars.any(char => char.is_unsafe_to_print()) {
    fail BadShop { message: "the name has a control character in it" }
  }

  key = name_key(name)
  if tools.has(key) { fail BadShop { message: "{name} is listed twice" } }
  tools[key] = tool
}

fn parse_travel(from: Str, to: Str) -> Travel {
  (low, high) = (units.parse_offset("travel", from), units.parse_offset("travel", to))
  if low > high {
    fail BadShop { message: "the travel from {from} to {to} is backwards" }
  }

  Travel { low, high }
}
