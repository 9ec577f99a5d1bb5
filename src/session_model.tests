// Types generated edits into a session, and compares each answer with a plain model's. The model
// knows square bends in 2 mm of sheet, and works in micrometres.
import ./samples { sample_shop }
import ./session { Session }

// `deduction` is what a square bend takes from an outside dimension, by calculator.
table ModelDie | opening: Int | height: Int | deduction: Int {
  v8           | 8000         | 80_000      | 1840
  v16          | 16_000       | 100_000     | 1997
}

// The flanges and lifts lie on both sides of each limit.
table ModelFlange | typed: Str     | outside: Int {
  stub            | "5 inside"     | 7000
  usual           | "50 outside"   | 50_000
  matching        | "48 inside"    | 50_000
  longest         | "599.9 inside" | 601_900
  too_long        | "700 outside"  | 700_000
}

table ModelLift | millimetres: Int {
  level         | 0
  lowest        | -1
  too_low       | -2
  high          | 160
}

type Edit =
  | add(ModelFlange, ModelLift)
  | set_flange(pick: u8, ModelFlange)
  | remove(pick: u8)
  | move_last(pick: u8)
  | set_die(ModelDie)

type ModelBend { name: Text, flange: ModelFlange, lift: ModelLift }
type Model { die: ModelDie = :v16, bends: List<ModelBend> = [], added: Int = 0 }

// Makes the edit, and returns the line that an operator would type for it.
fn Model.apply(edit self, step: Edit) -> Text {
  match step {
    :add(flange, lift) => {
      @added += 1
      @bends.push(ModelBend { name: "B{@added}", flange, lift })
      "bend 90 {flange.typed} lift {lift.millimetres}"
    }
    :set_die(die) => {
      @die = die
      "die {die.name}"
    }
    _ if @bends.is_empty() => "show"
    :set_flange(pick, flange) => {
      edit bend = @bends[Int(pick) % @bends.size]
      bend.flange = flange
      "flange {bend.name} {flange.typed}"
    }
    :remove(pick) => "remove {@bends.remove(Int(pick) % @bends.size).name}"
    :move_last(pick) => {
      moved = @bends.remove(Int(pick) % @bends.size)
      @bends.push(moved)
      "order {@bends.map(bend => bend.name).join(" ")}"
    }
  }
}

// Returns the bends that are refused, or else every bend with its X and R.
fn Model.summary(self) -> List<Text> {
  var refused = List<Text>(), positions = List<Text>()
  for bend in @bends {
    x = bend.flange.outside - @die.deduction
    r = @die.height + 1000 + 1000 * bend.lift.millimetres
    positions.push("{bend.name} {x} {r}")
    if x < 5000 or x > 600_000 or x <= @die.opening / 2 or r < @die.height or r > 250_000 {
      refused.push("refused {bend.name}")
    }
  }

  if refused.is_empty() { positions } else { refused }
}

fn summarize(answer: Str) -> List<Text> {
  var summary = List<Text>()
  for line in answer.lines() {
    match line.words().list() {
      ["Refused:", name, ..] => summary.push("refused {name}")
      [_, name, "90", _, _, _, x, r] => summary.push("{name} {x} {r}")
      else => {}
    }
  }

  summary
}

test "every answer matches the model" (edits: List<Edit>) {
  var session = Session.new(sample_shop()), model = Model {}
  for line in ["thickness 2", "punch P88-R0.8", "die V16"] { _ = session.answer(line) }
  for step in edits {
    answer = session.answer(model.apply(step))
    expect summarize(answer) == model.summary()
  }
}
