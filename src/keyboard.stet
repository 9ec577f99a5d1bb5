// The console at a terminal, with a line editor and menus.
import io
import printf
import screen_io { Interrupted, ScreenIo }
import terminal
import extra/prompt
import ./command { Mistake, Verb, bend_name }
import ./completion
import ./geometry { Bend, BendNumber }
import ./menu { Choice }
import ./reach { Bends }
import ./session { Session }

// Fails with NoTerminal, before it has read anything, if the terminal can't be drawn on.
pub fn run(edit session: Session) {
  var editor = prompt.Input.new("backgauge> ", [])
  while not session.has_quit {
    entry = terminal.prompt(screen => with ScreenIo = screen {
      editor.read(complete: before => completion.complete(session, before))
    })

    match entry {
      :text(text) => {
        before = copy session.setup
        answer_lines(edit session, text)
        is_edited = not session.setup.is_same_as(before)
        if is_edited and not session.has_quit { offer_edit(session, edit editor) }
      }
      :interrupted => {}
      :eof => break
    }
  }
}

// If the setup is refused, offers to put the first bend at fault on the next line, to be edited.
fn offer_edit(session: Session, edit editor: prompt.Input) {
  number = session.first_refused() else return
  name = bend_name(number)
  wants_edit = terminal.prompt(screen => with ScreenIo = screen {
    prompt.confirm("Edit {name} now?", true) catch Interrupted(_) { false }
  })

  if wants_edit {
    editor.set_text("change {name} {command.bend_arguments(session.setup.bends[number])}")
  }
}

// A paste may have several lines. They stop at a mistake, so that it doesn't scroll out of sight.
fn answer_lines(edit session: Session, text: Str) {
  lines = text.lines()
  for index, typed in lines {
    line = fill_from_menus(session, typed) else return
    reply = session.answer(line) catch Mistake(mistake) {
      io.print_error("error: {printf.replace_control_chars(mistake.message)}")
      if index + 1 < lines.size {
        io.print_error("Everything after line {index + 1} was skipped.")
      }

      return
    }

    io.write_stdout(reply.text)
    if session.has_quit { return }
  }
}

// Turns a bare `punch`, `die` or `order` into a whole command, and leaves any other line as it is.
// Returns none if the operator backs out of a menu.
fn fill_from_menus(session: Session, line: Str) -> Text? {
  match Verb.from_name(line.trim().lower_ascii()) {
    some(:punch) => "punch {try choose_name("Punch", session.shop.punch_names())}"
    some(:die) => "die {try choose_name("Die", session.shop.die_names())}"
    some(:order) if not session.setup.bends.is_empty() => {
      "order {(try choose_order(session.setup.bends)).join(" ")}"
    }
    else => line
  }
}

fn choose_name(question: Str, names: [Text]) -> Text? {
  names[try menu.choose(question, names.map(name => Choice { name, label: name }))]
}

// Asks for the bend at each step but the last, and returns their names.
fn choose_order(bends: Bends) -> List<Text>? {
  var left = bends.keys(), order = List<Text>()
  while not left.is_empty() {
    choices = left.map(number => bend_choice(number, bends[number]))
    index = if left.size == 1 { 0 } else { try menu.choose("Step {order.size + 1}", choices) }
    order.push(bend_name(left.remove(index)))
  }

  order
}

fn bend_choice(number: BendNumber, bend: Bend) -> Choice {
  name = bend_name(number)
  Choice { name, label: "{name}: {command.bend_arguments(bend)}" }
}
