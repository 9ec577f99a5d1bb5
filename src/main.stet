// backgauge SHOP
//
// Exits with 1 if the last setup was refused, or if piped input had a mistake in it or ended any
// part refused or half made. Exits with 2 if the shop file, the input or the output can't be used.
import cli
import io
import printf
import screen_io { ScreenIo }
import system
import terminal { NoTerminal }
import ./command { Mistake }
import ./keyboard
import ./lines { LineReader }
import ./session { Session, is_sound }
import ./shop

// Nothing is printed but the answer to the latest line, apart from the prompts and the usage.
claim before io.write_stdout(bytes) { last Session.answer returned reply and bytes == reply.bytes }
claim never uses Stdout except [io.write_stdout, terminal.prompt, ScreenIo, cli.read, cli.report]

// Every answer is worked out for the shop that was read from the file.
claim before Session.answer(session, _) {
  any io.read_text(_, _) returned listing {
    any shop.parse(text) returned machine { text == listing and identical(session.shop, machine) }
  }
}

// Only someone at a terminal is answered after a mistake.
claim before Session.answer(_, _) {
  Session.answer never failed or Terminal.is_terminal(:input) returned true
}

// Works out a press brake's backgauge positions. Type help for its commands.
data Options {
  shop: cli.File,  // the file that lists the gauge's travel, the punches and the dies
}

Options is cli.Cli { shop as "SHOP" }

// Answers each line of standard input. Returns false if it stopped at a mistake, as a pipe does.
fn read_lines(edit session: Session, is_piped: Bool) -> Bool {
  var input = LineReader.new(io.stdin()), line_number = 0
  while not session.has_quit {
    invariant not is_piped or last_part_is_sound() or not is_sound(session)
    invariant not is_piped or new_ended_no_failed_part() or not session.failed_parts.is_empty()

    line = input.read_line() else break
    line_number += 1
    failed_before = session.failed_parts.size
    reply = session.answer(line) catch Mistake(mistake) {
      io.print_error("line {line_number}: {printf.replace_control_chars(mistake.message)}")
      if is_piped { return false }
      continue
    }

    if is_piped and session.failed_parts.get(failed_before) is some(fault) {
      io.print_error("line {line_number}: the part that ends here is {fault.words}")
    }

    io.write_stdout(reply)
  }

  true
}

// Returns whether it was a success. At a terminal, that's unless the last setup is refused, since
// the operator has already seen any mistake, and chose to leave any other part as it was.
fn converse(edit session: Session) -> Bool {
  claim if succeeds and result { may_count_as_success() }

  if not Terminal.is_terminal(:input) {
    return read_lines(edit session, is_piped: true)
      and session.failed_parts.is_empty()
      and session.fault() is none
  }

  io.print_error("Backgauge setup. Type lengths in mm, or help for the commands.")
  keyboard.run(edit session) catch NoTerminal(_) { _ = read_lines(edit session, is_piped: false) }

  session.first_refused() is none
}

fn report_error(message: Str) -> u8 { io.report(2, "backgauge: {system.unquoted_line(message)}") }

fn main() -> u8 {
  claim if result == 0 { may_count_as_success() }

  options = cli.read<Options>("backgauge") catch e { return cli.report(e) }
  listing = io.read_text(options.shop.path()) catch e { return report_error("{e}") }
  machine = shop.parse(listing) catch e { return report_error("in the shop file, {e.message}") }

  var session = Session.new(machine)
  is_success = converse(edit session) catch e { return report_error("{e}") }
  if is_success { 0 } else { 1 }
}

// Piped input is never a success after a mistake, or if any part in it ended refused or half made.
spec fn may_count_as_success() -> Bool {
  Terminal.is_terminal(:input) returned true
    or (Session.answer never failed and new_ended_no_failed_part() and last_part_is_sound())
}

spec fn new_ended_no_failed_part() -> Bool {
  every Session.answer(after_it, _) returned _ { after_it.failed_parts.is_empty() }
}

spec fn last_part_is_sound() -> Bool {
  Session.answer never called
    or (last Session.answer(after_it, _) returned _ and is_sound(after_it))
}
