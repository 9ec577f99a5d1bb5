// A menu that searches names, in either case. extra/prompt's looks the same and has the same keys,
// but it matches scattered letters anywhere in a label, minds case once a capital is typed, and may
// rank another name above the one that was typed in full.
import screen_io { ScreenIo }
import terminal
import unicode { name_key }
import extra/fuzzy
import extra/term_ui as ui
import extra/tui { Run, Style }

// `name` is what a typed line would call it. `label` starts with that, and is only shown.
pub data Choice { name: Text, label: Text }

const max_rows = 10

// `row` is the position of the mark among the choices that are shown.
type Menu { typed: Text = "", row: Size = 0, picked: Size? = none }

// Returns the index of the choice, or none at Esc, Ctrl-C or Ctrl-D.
pub fn choose(question: Str, choices: [Choice]) -> Size? {
  var menu = Menu {}
  options = ui.Options {
    theme: ui.Theme { selection: Style {}, inactive_selection: Style {} },
    leaves_type_ahead: true,
    drops_stray_enter: true,
  }

  ending = terminal.prompt(screen => with ScreenIo = screen {
    ui.run(edit menu, options, (edit draft, edit provider) => with ui.View = edit provider {
      draft.view(question, choices)
    })
  })

  if ending is :quit { menu.picked } else { none }
}

// Returns the indexes of the choices to show, in order. Typing always marks the first.
fn narrow(choices: [Choice], typed: Str) -> List<Size> {
  claim every index in result { is_named_by(choices[index], typed) }

  // A whole name, in any case, comes before whatever else is listed.
  claim if any choice in choices { name_key(choice.name) == name_key(typed) } {
    result.first() is some(first) and name_key(choices[first].name) == name_key(typed)
  }

  // The key has no capitals, so the query ignores case, but it spells ß as ss. A name is only
  // folded to suit if it has to be, since its capitals tell the ranking where its words start.
  key = name_key(typed)
  query = fuzzy.query(key)
  names = choices.map(choice => {
    if query.score(choice.name) is none { name_key(choice.name) } else { choice.name }
  })

  // The query is only trusted to rank, since it also matches scattered letters and ignores accents.
  ranked = query.best_match_indexes(names, names.size)
    .filter(index => name_key(choices[index].name).contains(key))
  named = choices.find_where(choice => name_key(choice.name) == key) else return ranked
  [named] + ranked.filter(index => index != named)
}

// The name holds what was typed, unbroken. A key ignores case, and spaces at either end.
spec fn is_named_by(choice: Choice, typed: Str) -> Bool {
  name_key(choice.name).contains(name_key(typed))
}

fn Menu.view(edit self, question: Str, choices: [Choice]) {
  // Whatever the keys are, nothing is picked but a choice whose name holds what was typed.
  claim if old @picked is none and @picked is some(index) { is_named_by(choices[index], @typed) }

  shown = narrow(choices, @typed)
  ui.intercept_keys(event => {
    match event {
      :key(:up, :plain) | :key(:char('p'), :ctrl) => @move_mark(-1, shown.size)
      :key(:down, :plain) | :key(:char('n'), :ctrl) => @move_mark(1, shown.size)
      :key(:escape, :plain) | :key(:char('c' | 'd'), :ctrl) => finish(question, "")
      else => return false
    }

    true
  })

  ui.row(() => {
    ui.label("{question} ", style: Style { bold: true }, width: :fixed(question.size + 1))

    // `shown` is from before the field took its keys, so the pick isn't made from that.
    is_entered = ui.text_input("typed", edit @typed, width: :fit)
    if is_entered and narrow(choices, @typed).get(@row) is some(index) {
      @picked = index
      finish(question, choices[index].label)
    }

    if not @typed.is_blank() or choices.size > max_rows {
      ui.label(" {shown.size}/{choices.size}", style: ui.theme().muted)
    }
  })

  if ui.has_changed("search", @typed) { @row = 0 }
  @row = ui.list(
    "choices",
    shown.size,
    @row,
    takes_focus: false,
    height: :at_most(max_rows),
    row => {
      draw_choice(choices[shown[row]], @typed, is_marked: row == @row)
    },
  )
}

// Wraps round at either end.
fn Menu.move_mark(edit self, step: Int, count: Size) {
  if count > 0 { @row = (@row + step).floor_mod(count) }
}

// The menu is erased when it ends, so this leaves the question and its answer on the screen.
fn finish(question: Str, answer: Str) {
  ui.print_runs([Run { text: "{question} ", style: Style { bold: true } }, Run { text: answer }])
  ui.quit()
}

// Underlines the letters that matched.
fn draw_choice(choice: Choice, typed: Str, is_marked: Bool) {
  style = if is_marked { Style { color: :cyan } } else { Style {} }
  matched = fuzzy.query(name_key(typed)).match_offsets(choice.name)
  var runs = List<Run>(), offset = 0
  for letter in unicode.graphemes(choice.label) {
    is_match = matched.has(offset)
    runs.push(Run { text: letter, style: Style { ..style, bold: is_match, underline: is_match } })
    offset += letter.size
  }

  ui.row(() => {
    ui.label(if is_marked { ">" } else { "" }, style: style, width: :fixed(2))
    ui.styled_text(runs, width: :fill)
  })
}
