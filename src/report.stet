// The wording and layout of what the console prints. Each text ends with a newline.
import unicode
import ./command { Verb, bend_name, side_words }
import ./geometry { Bend, BendNumber, Tooling }
import ./reach { Bends, Obstacle, Position, position, setting }
import ./setup { Setup }
import ./shop { Gauge, Shop, Travel }
import ./units { Millimetres, as_typed }

// The cells of one line of a table.
pub type Row = List<Text>

pub fn ready(
  gauge: Gauge,
  tooling: Tooling,
  bends: Bends,
  positions: Map<BendNumber, Position>,
) -> Text {
  proved require every number, bend in bends {
    positions.get(number) == setting(gauge, position(tooling, bend))
  }

  claim shows_positions(result, gauge, tooling, bends)

  heading(tooling) + lay_out(bend_rows(bends, positions))
}

pub fn refused(
  gauge: Gauge,
  tooling: Tooling,
  bends: Bends,
  obstacles: Map<BendNumber, Obstacle>,
) -> Text {
  claim shows_refusal(result, gauge, tooling, bends, obstacles)

  var text = heading(tooling) + lay_out(bend_rows(bends, none))
  spec table_text = text
  spec var lines = List<Text>()
  for number, obstacle in obstacles {
    invariant text == table_text + lines.join("")

    // The proof has its own copy of the line, since naming it in the code would allocate.
    text.add("Refused: {bend_name(number)} {explain(gauge, tooling, obstacle)}.\n")
    spec lines = lines + ["Refused: {bend_name(number)} {explain(gauge, tooling, obstacle)}.\n"]
  }

  prove explains_in_turn(Lines { all: lines }, gauge, tooling, obstacles)
  text
}

pub fn incomplete(setup: Setup) -> Text {
  claim shows_incomplete(result, setup)

  var missing = List<Text>()
  if setup.thickness is none { missing.push("thickness") }
  if setup.punch is none { missing.push("punch") }
  if setup.die is none { missing.push("die") }
  if setup.bends.is_empty() { missing.push("bend") }

  so_far = if setup.bends.is_empty() { "" } else { lay_out(bend_rows(setup.bends, none)) }
  "{so_far}Still needed: {missing.join(", ")}.\n"
}

fn heading(tooling: Tooling) -> Text {
  "{as_typed(tooling.thickness)} mm sheet, punch {tooling.punch.name}, die {tooling.die.name}\n"
}

fn bend_rows(bends: Bends, positions: read Map<BendNumber, Position>?) -> List<Row> {
  claim lists_bends(result, bends)
  claim match positions {
    some(known) => result[0][6..] == ["X (µm)", "R (µm)"] and every step, number in bends.keys() {
      known.get(number) is some(at) and ends_with_position(result[step + 1], at)
    }
    none => every row in result { row.size == 6 }
  }

  var rows: List<Row> = [["step", "bend", "angle", "flange (mm)", "side", "lift (mm)"]]
  if positions is not none { rows[0].append(["X (µm)", "R (µm)"]) }

  for number, bend in bends {
    var row: Row = [
      "{rows.size}",
      bend_name(number),
      as_typed(bend.angle),
      as_typed(bend.flange.length),
      side_words(bend),
      as_typed(bend.lift),
    ]

    if positions is some(known) {
      at = known[number]
      row.append(["{units.micrometres(at.x)}", "{units.micrometres(at.r)}"])
    }

    rows.push(row)
  }

  rows
}

fn lay_out(rows: [Row]) -> Text {
  unicode.format_table(rows, [:right, :left, :right, :right, :left, :right, :right, :right])
}

fn explain(gauge: Gauge, tooling: Tooling, obstacle: Obstacle) -> Text {
  (punch, die) = (tooling.punch, tooling.die)
  match obstacle {
    :start_not_made(start) => "starts at {bend_name(start)}, which isn't made yet"
    :start_too_open(start) => "starts at {bend_name(start)}, which is more open than 90 degrees"
    :sharper_than_punch => "is sharper than the punch's {as_typed(punch.angle)} degrees"
    :sharper_than_die => "is sharper than the die's {as_typed(die.angle)} degrees"
    :wider_than_die(width) =>
      "curves across {distance(width)}, more than the die's opening of {distance(die.opening)}"
    :x_outside_travel(x) => "needs X {distance(x)}, outside the travel of {travel(gauge.x)}"
    :flange_too_short(x, shortest) =>
      "has too short a flange: X is {distance(x)}, and these tools need {distance(shortest)}"
    :below_shoulder(r) =>
      "needs R {distance(r)}, below the die's shoulder at {distance(die.height)}"
    :r_outside_travel(r) => "needs R {distance(r)}, outside the travel of {travel(gauge.r)}"
    :once_rounded(cause) => "{explain(gauge, tooling, cause)}, once it's rounded"
  }
}

const usage_width = 45

pub fn help() -> Text {
  var commands = ""
  for verb in Verb.all {
    // A long usage has a line to itself, so that the list fits in 80 columns.
    usage = verb.usage()
    lead = if usage.size > usage_width { "{usage}\n{" ".repeat(usage_width)}" } else { usage }
    commands.add("{lead.pad_end(usage_width)}  {verb.purpose}\n")
  }

  notes = """
    ANGLE is in degrees between the legs, where 180 would be flat.
    BEND is a name such as B1. A lift raises the finger, or lowers it if negative.
    A flange runs from the sheet's edge to the bend. With from B1, it runs from B1,
    whose outer face stands up against the finger. Then outside is between the outer
    faces, and inside between the inner ones. B1 has to be made first, and be no
    more open than 90 degrees.
    At a terminal, Tab completes names, and punch, die or order alone opens a menu.
    """
  "{commands}\n{notes}\n"
}

pub fn tools(shop: Shop) -> Text {
  var punches: List<List<Text>> = [["punch", "angle", "radius (mm)"]]
  for punch in shop.punches {
    punches.push([punch.name, as_typed(punch.angle), as_typed(punch.radius)])
  }

  var dies: List<List<Text>> = [["die", "angle", "opening (mm)", "height (mm)"]]
  for die in shop.dies {
    dies.push([die.name, as_typed(die.angle), as_typed(die.opening), as_typed(die.height)])
  }

  var gauge = "The gauge travels {travel(shop.gauge.x)} in X, and {travel(shop.gauge.r)} in R.\n"
  if shop.gauge.resolution is some(step) {
    gauge.add("Its resolution is {distance(step.x)} in X, and {distance(step.r)} in R.\n")
  }

  [
    unicode.format_table(punches, [:left, :right, :right]),
    unicode.format_table(dies, [:left, :right, :right, :right]),
    gauge,
  ].join("\n")
}

fn travel(axis: Travel) -> Text { "{units.micrometres(axis.low)} to {distance(axis.high)}" }

fn distance(length: Millimetres) -> Text { "{units.micrometres(length)} µm" }

// The text is the heading and a table, in which each bend's row ends with its own X and R, as the
// gauge is to be set.
pub spec fn shows_positions(text: Str, gauge: Gauge, tooling: Tooling, bends: Bends) -> Bool {
  any rows: List<Row> {
    text == heading(tooling) + lay_out(rows)
      and lists_bends(rows, bends)
      and rows[0][6..] == ["X (µm)", "R (µm)"]
      and every step, bend in bends.values() {
        ends_with_position(rows[step + 1], setting(gauge, position(tooling, bend)))
      }
  }
}

// The text is the heading, a table with no positions, and a line for each of these obstacles.
pub spec fn shows_refusal(
  text: Str,
  gauge: Gauge,
  tooling: Tooling,
  bends: Bends,
  obstacles: Map<BendNumber, Obstacle>,
) -> Bool {
  any rows: List<Row> {
    lists_bends(rows, bends) and (every row in rows { row.size == 6 }) and any lines: Lines {
      text == heading(tooling) + lay_out(rows) + lines.all.join("")
        and explains_in_turn(lines, gauge, tooling, obstacles)
    }
  }
}

spec data Lines { all: List<Text> }

// Each line has a bend's name and the words for its reason. `explain` is never shown a bend, so it
// can't give away another's position.
spec fn explains_in_turn(
  lines: Lines,
  gauge: Gauge,
  tooling: Tooling,
  obstacles: Map<BendNumber, Obstacle>,
) -> Bool {
  lines.all.size == obstacles.size and every index, number in obstacles.keys() {
    reason = explain(gauge, tooling, obstacles.values()[index])
    lines.all[index] == "Refused: B{Int(number)} {reason}.\n"
  }
}

// The text is a table with no positions, if there are any bends, then what's missing, and no more.
pub spec fn shows_incomplete(text: Str, setup: Setup) -> Bool {
  any missing: List<Text> {
    needed = "Still needed: " + missing.join(", ") + ".\n"
    lists_missing(missing, setup)
      and if setup.bends.is_empty() {
        text == needed
      } else {
        any rows: List<Row> {
          lists_bends(rows, setup.bends)
            and (every row in rows { row.size == 6 })
            and text == lay_out(rows) + needed
        }
      }
  }
}

spec fn lists_missing(missing: [Text], setup: Setup) -> Bool {
  (every word in missing { word is "thickness" | "punch" | "die" | "bend" })
    and missing.has("thickness") == (setup.thickness is none)
    and missing.has("punch") == (setup.punch is none)
    and missing.has("die") == (setup.die is none)
    and missing.has("bend") == setup.bends.is_empty()
}

// Below the header there's a row for each bend, in order, that starts with its name and what was
// typed.
spec fn lists_bends(rows: [Row], bends: Bends) -> Bool {
  rows.size == bends.size + 1
    and rows[0].size >= 6
    and rows[0][..6] == ["step", "bend", "angle", "flange (mm)", "side", "lift (mm)"]
    and every step in 0..bends.size {
      starts_with_bend(rows[step + 1], step + 1, bends.keys()[step], bends.values()[step])
    }
}

spec fn starts_with_bend(row: Row, step: Int, number: BendNumber, bend: Bend) -> Bool {
  row.size >= 6
    and row[0] == "{step}"
    and row[1] == "B{Int(number)}"
    and row[2] == as_typed(bend.angle)
    and row[3] == as_typed(bend.flange.length)
    and match bend.from {
      some(start) => row[4] == "{bend.flange.side.name} from B{Int(start)}"
      none => row[4] == bend.flange.side.name
    }
    and row[5] == as_typed(bend.lift)
}

spec fn ends_with_position(row: Row, at: Position) -> Bool {
  row.size == 8 and row[6] == "{at.x.units}" and row[7] == "{at.r.units}"
}
