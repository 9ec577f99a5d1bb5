// backgauge SHOP
//
// Exits with 1 if the last setup was refused or a line had a mistake in it, and with 2 if the shop
// file, the input or the output can't be used.
import cli
import io
import printf
import system
import ./command { Mistake }
import ./session { Session }
import ./shop

// Works out a press brake's backgauge positions. Type help for its commands.
data Options {
  shop: cli.File,  // the file that lists the gauge's travel, the punches and the dies
}

Options is cli.Cli { shop as "SHOP" }

// Answers each line of standard input, and returns how many had mistakes.
fn read_lines(edit session: Session) -> Int {
  var input = io.stdin(), line_number = 0, mistakes = 0
  while not session.has_quit {
    line = input.read_line() else break
    line_number += 1
    reply = session.answer(line.utf8_lossy()) catch Mistake(mistake) {
      io.print_error("line {line_number}: {printf.replace_control_chars(mistake.message)}")
      mistakes += 1
      continue
    }

    io.write_stdout(reply)
  }

  mistakes
}

fn report_error(message: Str) -> u8 { io.report(2, "backgauge: {system.unquoted_line(message)}") }

fn main() -> u8 {
  options = cli.read<Options>("backgauge") catch e { return cli.report(e) }
  listing = io.read_text(options.shop.path()) catch e { return report_error("{e}") }
  machine = shop.parse(listing) catch e { return report_error("in the shop file, {e.message}") }

  var session = Session.new(machine)
  mistakes = read_lines(edit session) catch e { return report_error("{e}") }
  if mistakes > 0 or session.is_refused() { 1 } else { 0 }
}
