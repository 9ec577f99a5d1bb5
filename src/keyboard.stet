// The console at a terminal, with a line editor.
import io
import printf
import screen_io { ScreenIo }
import terminal
import extra/prompt
import ./command { Mistake }
import ./completion
import ./session { Session }

// Fails with NoTerminal, before it has read anything, if the terminal can't be drawn on.
pub fn run(edit session: Session) {
  var editor = prompt.Input.new("backgauge> ", [])
  while not session.has_quit {
    entry = terminal.prompt(screen => with ScreenIo = screen {
      editor.read(complete: before => completion.complete(session, before))
    })

    match entry {
      :text(text) => answer_lines(edit session, text)
      :interrupted => {}
      :eof => break
    }
  }
}

// A paste may have several lines. They stop at a mistake, so that it doesn't scroll out of sight.
fn answer_lines(edit session: Session, text: Str) {
  lines = text.lines()
  for index, line in lines {
    reply = session.answer(line) catch Mistake(mistake) {
      io.print_error("error: {printf.replace_control_chars(mistake.message)}")
      if index + 1 < lines.size {
        io.print_error("Everything after line {index + 1} was skipped.")
      }

      return
    }

    io.write_stdout(reply)
    if session.has_quit { return }
  }
}
