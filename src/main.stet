// backgauge SHOP
//
// Exits with 1 if the last setup was refused, or if piped input had a mistake in it or ended any
// part refused or half made. Exits with 2 if the shop file, the input or the output can't be used.
import cli
import io
import printf
import screen_io { ScreenIo }
import system
import terminal { NoTerminal }
import ./command { Mistake }
import ./keyboard
import ./lines { LineReader }
import ./session { Session, is_sound }
import ./shop

// Nothing is printed but the answer to the latest line, apart from the prompts and the usage.
claim before io.write_stdout(bytes) {
  last Session.answer returned reply and bytes == reply.text.bytes
}

claim never uses Stdout except [io.write_stdout, terminal.prompt, ScreenIo, cli.read, cli.report]

// Every answer is worked out for the shop that was read from the file.
claim before Session.answer(session, _) {
  any io.read_text(_, _) returned listing {
    any shop.parse(text) returned machine { text == listing and identical(session.shop, machine) }
  }
}

// Only someone at a terminal is answered after a mistake.
claim before Session.answer(_, _) {
  Session.answer never failed or Terminal.is_terminal(:input) returned true
}

// Works out a press brake's backgauge positions. Type help for its commands.
data Options {
  shop: cli.File,  // the file that lists the gauge's travel, the punches and the dies
}

Options is cli.Cli { shop as "SHOP" }

// Answers the input, and returns whether it was a success.
fn converse(edit session: Session) -> Bool {
  claim if succeeds and result { may_count_as_success() }

  if Terminal.is_terminal(:input) { return answer_terminal(edit session) }
  answer_pipe(edit session)
}

// A pipe stops at its first mistake, and goes on past a part that fails. Returns whether it had
// neither.
fn answer_pipe(edit session: Session) -> Bool {
  claim if succeeds and result { is_sound_job() }

  var input = LineReader.new(io.stdin()), has_failed_part = false
  while not session.has_quit {
    // The flag misses no part that `new` has ended.
    invariant has_failed_part or new_ended_no_failed_part()

    // The session is as the latest answer left it, so its part is the last one.
    invariant last_part_is_sound() or not is_sound(session)

    line = input.read_line() else break
    reply = session.answer(line) catch Mistake(mistake) {
      report_mistake(input.line_number, mistake)
      return false
    }

    if reply.failed_part is some(fault) {
      io.print_error("line {input.line_number}: the part that ends here is {fault.words}")
      has_failed_part = true
    }

    io.write_stdout(reply.text)
  }

  not has_failed_part and session.fault() is none
}

// Returns true unless the last setup is refused, since the operator has already seen any mistake,
// and chose to leave any other part as it was.
fn answer_terminal(edit session: Session) -> Bool {
  io.print_error("Backgauge setup. Type lengths in mm, or help for the commands.")
  keyboard.run(edit session) catch NoTerminal(_) { answer_plain_terminal(edit session) }

  session.first_refused() is none
}

// A terminal that can't be drawn on gets whole lines, as a pipe does, but goes on past a mistake.
fn answer_plain_terminal(edit session: Session) {
  var input = LineReader.new(io.stdin())
  while not session.has_quit {
    line = input.read_line() else break
    reply = session.answer(line) catch Mistake(mistake) {
      report_mistake(input.line_number, mistake)
      continue
    }

    io.write_stdout(reply.text)
  }
}

fn report_mistake(line_number: Int, mistake: Mistake) {
  io.print_error("line {line_number}: {printf.replace_control_chars(mistake.message)}")
}

fn report_error(message: Str) -> u8 { io.report(2, "backgauge: {system.unquoted_line(message)}") }

fn main() -> u8 {
  claim if result == 0 { may_count_as_success() }

  options = cli.read<Options>("backgauge") catch e { return cli.report(e) }
  listing = io.read_text(options.shop.path()) catch e { return report_error("{e}") }
  machine = shop.parse(listing) catch e { return report_error("in the shop file, {e.message}") }

  var session = Session.new(machine)
  is_success = converse(edit session) catch e { return report_error("{e}") }
  if is_success { 0 } else { 1 }
}

// Piped input is only a success if its job is sound.
spec fn may_count_as_success() -> Bool {
  Terminal.is_terminal(:input) returned true or is_sound_job()
}

// No line was a mistake, and no part ended refused or half made.
spec fn is_sound_job() -> Bool {
  Session.answer never failed and new_ended_no_failed_part() and last_part_is_sound()
}

spec fn new_ended_no_failed_part() -> Bool {
  every Session.answer(_, _) returned reply { reply.failed_part is none }
}

spec fn last_part_is_sound() -> Bool {
  Session.answer never called
    or (last Session.answer(after_it, _) returned _ and is_sound(after_it))
}
