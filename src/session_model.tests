// Types generated edits into a session, and compares each answer with a plain model's. The model
// works in micrometres, from the standard's compensation value, and shares no code with the
// program.
import math { pi }
import ./command
import ./samples { shop_file }
import ./session { Session }
import ./shop

table ModelSheet | typed: Str | thickness: Int {
  usual          | "2"        | 2000
  odd            | "1.519"    | 1519
  thin           | "0.5"      | 500
  plate          | "10"       | 10_000
}

table ModelPunch | typed: Str | sharpest: Int | radius: Int {
  usual          | "P88-R0.8" | 88            | 800
  round          | "P88-R3"   | 88            | 3000
  acute          | "Acute30"  | 30            | 1000
}

table ModelDie | typed: Str | sharpest: Int | opening: Int | height: Int {
  v8           | "V8"       | 88            | 8000         | 80_000
  v16          | "V16"      | 88            | 16_000       | 100_000
  acute        | "V16-30"   | 30            | 16_000       | 100_000
  v40          | "V40"      | 85            | 40_000       | 120_000
}

// Between them, the last two round some bend past each of the limits.
table ModelSteps | shop_line: Str            | x: Int | r: Int {
  exact          | ""                        | 1      | 1
  usual          | "resolution x 0.01 r 0.5" | 10     | 500
  uneven         | "resolution x 0.9 r 0.3"  | 900    | 300
  coarse         | "resolution x 1 r 28"     | 1000   | 28_000
}

table ModelAngle | degrees: Int {
  square         | 90
  open           | 135
  nearly_flat    | 170
  overbent       | 88
  acute          | 45
}

// The flanges and lifts lie on both sides of each limit.
table ModelFlange | typed: Str     | length: Int | is_inside: Bool {
  stub            | "5 inside"     | 5000        | true
  barely_enough   | "11.4 outside" | 11_400      | false
  narrow          | "14 outside"   | 14_000      | false
  usual           | "50 outside"   | 50_000      | false
  matching        | "48 inside"    | 48_000      | true
  longest         | "599.9 inside" | 599_900     | true
  too_long        | "700 outside"  | 700_000     | false
}

table ModelLift | millimetres: Int {
  level         | 0
  lowest        | -1
  too_low       | -2
  high          | 160
  in_the_table  | -70
}

type Shape { angle: ModelAngle, flange: ModelFlange, lift: ModelLift }

type ModelBend { name: Text, shape: Shape, start: Text? }

fn ModelBend.from_words(self) -> Text {
  if @start is some(name) { " from {name}" } else { "" }
}

fn ModelBend.typed(self) -> Text {
  Shape { angle, flange, lift } = @shape
  lift_words = if lift is :level { "" } else { " lift {lift.millimetres}" }
  "{angle.degrees} {flange.typed}{@from_words()}{lift_words}"
}

type Edit =
  | add(Shape, start: u8?)
  | change(pick: u8, Shape, start: u8?)
  | set_flange(pick: u8, ModelFlange)
  | remove(pick: u8)
  | move_last(pick: u8)
  | set_sheet(ModelSheet)
  | set_punch(ModelPunch)
  | set_die(ModelDie)

type Model {
  steps: ModelSteps,
  sheet: ModelSheet = :usual,
  punch: ModelPunch = :usual,
  die: ModelDie = :v16,
  bends: List<ModelBend> = [],
  added: Int = 0,
}

fn Model.name_for(self, pick: u8?) -> Text? {
  if @bends.is_empty() { none } else { @bends[Int(try pick) % @bends.size].name }
}

// A line that the console has to reject.
type ModelMistake { line: Text }

// Makes the edit, and returns the line that an operator would type for it.
fn Model.apply(edit self, step: Edit) -> Text {
  match step {
    :add(shape, start) => {
      @added += 1
      bend = ModelBend { name: "B{@added}", shape, start: @name_for(start) }
      @bends.push(bend)
      "bend {bend.typed()}"
    }
    :set_sheet(sheet) => {
      @sheet = sheet
      "thickness {sheet.typed}"
    }
    :set_punch(punch) => {
      @punch = punch
      "punch {punch.typed}"
    }
    :set_die(die) => {
      @die = die
      "die {die.typed}"
    }
    _ if @bends.is_empty() => "show"
    :change(pick, shape, start) => {
      index = Int(pick) % @bends.size
      bend = ModelBend { name: @bends[index].name, shape, start: @name_for(start) }
      line = "change {bend.name} {bend.typed()}"
      if bend.start == bend.name { fail ModelMistake { line } }
      @bends[index] = bend
      line
    }
    :set_flange(pick, flange) => {
      edit bend = @bends[Int(pick) % @bends.size]
      bend.shape.flange = flange
      "flange {bend.name} {flange.typed}"
    }
    :remove(pick) => {
      index = Int(pick) % @bends.size
      line = "remove {@bends[index].name}"
      if @bends.any(bend => bend.start == @bends[index].name) { fail ModelMistake { line } }
      _ = @bends.remove(index)
      line
    }
    :move_last(pick) => {
      moved = @bends.remove(Int(pick) % @bends.size)
      @bends.push(moved)
      "order {@bends.map(bend => bend.name).join(" ")}"
    }
  }
}

fn nearest(micrometres: F64) -> Int { micrometres.round().to_int() else panic("it's finite") }

// Returns the closer of the multiples on either side, or the upper one in a tie.
fn on_step(micrometres: Int, step: Int) -> Int {
  above = micrometres.round_up(step)
  below = above - step
  if above - micrometres <= micrometres - below { above } else { below }
}

type Verdict = reached(x: Int, r: Int) | refused(reason: Text)

fn Model.verdict(self, index: Int) -> Verdict {
  ModelBend { shape, start, .. } = @bends[index]
  if start is some(name) {
    earlier = @bends[..index].first_where(bend => bend.name == name)
      else return :refused("starts at {name}, which isn't made yet")
    if earlier.shape.angle.degrees > 90 {
      return :refused("starts at {name}, which is more open than 90 degrees")
    }
  }

  (sheet, degrees) = (F64(@sheet.thickness), shape.angle.degrees)
  radius = F64(max(@punch.radius, @die.opening * 16 / 100))
  turn = pi * F64(180 - degrees) / 180.0
  correction = min(0.65 + (radius / sheet).log10() / 2.0, 1.0)
  arc = turn * (radius + sheet / 2.0 * correction)
  tangent = if degrees <= 90 { 1.0 } else { (1.0 - turn.cos()) / turn.sin() }
  compensation = arc - 2.0 * (radius + sheet) * tangent
  width = nearest((radius + sheet) * (2.0 - 2.0 * turn.cos()).sqrt())

  outside = shape.flange.length + if shape.flange.is_inside { nearest(sheet * tangent) } else { 0 }
  is_web = start is not none
  outer_radius = nearest(radius) + @sheet.thickness
  x = outside
    + nearest(compensation / 2.0)
    + if is_web and shape.flange.is_inside { @sheet.thickness } else { 0 }
  above_die = if is_web { outer_radius } else { (@sheet.thickness + 1) / 2 }
  r = @die.height + above_die + 1000 * shape.lift.millimetres
  (set_x, set_r) = (on_step(x, @steps.x), on_step(r, @steps.r))

  // The finished leg runs from the corner, past the curve's end, to the shoulder.
  half_angle = (pi - turn) / 2.0
  straight = F64(@die.opening) / 2.0 / half_angle.sin() - (radius + sheet) / half_angle.tan()
  shortest = max(@die.opening / 2 + 1, nearest(arc / 2.0) + nearest(straight))
    + if is_web { outer_radius } else { 0 }

  :refused(
    if degrees < @punch.sharpest {
      "is sharper than the punch's {@punch.sharpest} degrees"
    } else if degrees < @die.sharpest {
      "is sharper than the die's {@die.sharpest} degrees"
    } else if width > @die.opening {
      "curves across {width} µm, more than the die's opening of {@die.opening} µm"
    } else if @limit_passed(x, r, shortest) is some(reason) {
      reason
    } else if @limit_passed(set_x, set_r, shortest) is some(reason) {
      "{reason}, once it's rounded"
    } else {
      return :reached(set_x, set_r)
    }
  )
}

fn Model.limit_passed(self, x: Int, r: Int, shortest: Int) -> Text? {
  if x < shortest {
    "has too short a flange: X is {x} µm, and these tools need {shortest} µm"
  } else if r < @die.height {
    "needs R {r} µm, below the die's shoulder at {@die.height} µm"
  } else if x < 5000 or x > 600_000 {
    "needs X {x} µm, outside the travel of 5000 to 600000 µm"
  } else if r < 60_000 or r > 250_000 {
    "needs R {r} µm, outside the travel of 60000 to 250000 µm"
  } else {
    none
  }
}

fn Model.first_refused(self) -> Int? {
  for index in 0..@bends.size {
    if @verdict(index) is :refused(_) { return index }
  }

  none
}

// The lines of the whole answer, with one space between words.
fn Model.answer(self) -> List<Text> {
  if @bends.is_empty() { return ["Still needed: bend."] }

  var rows = List<Text>(), rows_with_positions = List<Text>(), refusals = List<Text>()
  for index, bend in @bends {
    Shape { angle, flange, lift } = bend.shape
    row =
      "{index + 1} {bend.name} {angle.degrees} {flange.typed}{bend.from_words()} {lift.millimetres}"
    rows.push(row)
    match @verdict(index) {
      :reached(x, r) => rows_with_positions.push("{row} {x} {r}")
      :refused(reason) => refusals.push("Refused: {bend.name} {reason}.")
    }
  }

  heading = "{@sheet.typed} mm sheet, punch {@punch.typed}, die {@die.typed}"
  header = "step bend angle flange (mm) side lift (mm)"
  if refusals.is_empty() {
    return [heading, "{header} X (µm) R (µm)"] + rows_with_positions
  }

  [heading, Text(header)] + rows + refusals
}

fn session_for(model: Model) -> Session {
  var session = Session.new(shop.parse("{shop_file.utf8_lossy()}{model.steps.shop_line}"))
  _ = session.answer("thickness {model.sheet.typed}")
  _ = session.answer("punch {model.punch.typed}")
  _ = session.answer("die {model.die.typed}")
  session
}

fn expect_same_answer(edit session: Session, edit model: Model, step: Edit) {
  typed = model.apply(step) catch ModelMistake(mistake) {
    expect session.answer(mistake.line) fails command.Mistake { .. }
    "show"
  }

  answer = session.answer(typed).text
  expect answer.lines().map(line => line.words().list().join(" ")) == model.answer()
}

// One bend at fault hides all the positions, so this takes those out of a copy to see the rest. A
// bend that starts at one of them is gauged from its edge first.
fn expect_same_once_mended(take session: Session, take model: Model) {
  while model.first_refused() is some(index) {
    step: Edit = match model.bends.find_where(bend => bend.start == model.bends[index].name) {
      some(user) => :change(u8(user), model.bends[user].shape, none)
      none => :remove(u8(index))
    }

    expect_same_answer(edit session, edit model, step)
  }
}

test "every answer matches the model" (edits: List<Edit>) {
  var model = Model { steps: each(ModelSteps.all) }
  var session = session_for(model)
  for step in edits {
    expect_same_answer(edit session, edit model, step)
    expect_same_once_mended(session, model)
  }
}

test "every bend matches the model, with every sheet and every pair of tools" {
  var model = Model {
    steps: each(ModelSteps.all),
    sheet: each(ModelSheet.all),
    punch: each(ModelPunch.all),
    die: each(ModelDie.all),
  }

  var session = session_for(model)
  usual = Shape { angle: :square, flange: :usual, lift: :level }
  expect_same_answer(edit session, edit model, :add(usual, none))

  // The last bend is the one that's tried, either alone or starting at the first.
  start: u8? = each(none, 0)
  if start is not none {
    expect_same_answer(edit session, edit model, :add(usual, start))
  }

  last = u8(model.bends.size - 1)

  for angle in ModelAngle.all {
    for flange in ModelFlange.all {
      for lift in ModelLift.all {
        expect_same_answer(
          edit session,
          edit model,
          :change(last, Shape { angle, flange, lift }, start),
        )
      }
    }
  }
}
