// A menu that searches names, in either case. extra/prompt's looks the same and has the same keys,
// but it matches scattered letters anywhere in a label, minds case once a capital is typed, and may
// rank another name above the one that was typed in full.
import screen_io { ScreenIo }
import terminal
import unicode { name_key }
import extra/fuzzy
import extra/term_ui as ui
import extra/tui { Run, Style }

// `name` is what a typed line would call it. `label` starts with that, and is only shown.
pub data Choice { name: Text, label: Text }

const max_rows = 10

// `row` is the position of the mark among the choices that are shown.
type Menu { typed: Text = "", row: Size = 0, picked: Size? = none }

// Returns the index of the choice, or none at Esc, Ctrl-C or Ctrl-D.
pub fn choose(question: Str, choices: [Choice]) -> Size? {
  var menu = Menu {}
  options = ui.Options {
    theme: ui.Theme { selection: Style {}, inactive_selection: Style {} },
    leaves_type_ahead: true,
    drops_stray_enter: true,
  }

  ending = terminal.prompt(screen => with ScreenIo = screen {
    ui.run(edit menu, options, (edit draft, edit provider) => with ui.View = edit provider {
      draft.view(question, choices)
    })
  })

  if ending is :quit { menu.picked } else { none }
}

// The indexes of the choices to show, in order, and the query that ranked them.
type Matches { indexes: List<Size>, query: fuzzy.Query }

// Lists the choices whose name holds what's typed, and then ranks them. Typing always marks the
// first.
fn narrow(choices: [Choice], typed: Str) -> Matches {
  claim every index in result.indexes { is_named_by(choices[index], typed) }

  // A whole name, in any case, comes before whatever else is listed.
  claim if any choice in choices { name_key(choice.name) == name_key(typed) } {
    result.indexes.first() is some(first) and name_key(choices[first].name) == name_key(typed)
  }

  key = name_key(typed)
  name_keys = choices.map(choice => name_key(choice.name))
  listed = List
    .filled_by(choices.size, index => Size(index))
    .filter(index => name_keys[index].contains(key))

  query = fuzzy.query(key)
  ranked = best_match_first(choices, listed, query)
  whole = name_keys.find(key) else return Matches { indexes: ranked, query }
  Matches { indexes: [whole] + ranked.filter(index => index != whole), query }
}

// The query is only trusted to rank, since it also matches scattered letters and ignores accents.
fn best_match_first(choices: [Choice], listed: [Size], query: fuzzy.Query) -> List<Size> {
  // The query has no capitals, so it ignores case, but it spells ß as ss. A name is only folded to
  // suit if it has to be, since its capitals tell the ranking where its words start.
  names = listed.map(index => {
    name = choices[index].name
    if query.score(name) is none { name_key(name) } else { name }
  })

  query.best_match_indexes(names, names.size).map(at => listed[at])
}

// The name holds what was typed, unbroken. A key ignores case, and spaces at either end.
spec fn is_named_by(choice: Choice, typed: Str) -> Bool {
  name_key(choice.name).contains(name_key(typed))
}

fn Menu.view(edit self, question: Str, choices: [Choice]) {
  // Whatever the keys are, nothing is picked but a choice whose name holds what was typed.
  claim if old @picked is none and @picked is some(index) { is_named_by(choices[index], @typed) }

  Matches { indexes: shown, query } = narrow(choices, @typed)
  ui.intercept_keys(event => {
    match event {
      :key(:up, :plain) | :key(:char('p'), :ctrl) => @move_mark(-1, shown.size)
      :key(:down, :plain) | :key(:char('n'), :ctrl) => @move_mark(1, shown.size)
      :key(:escape, :plain) | :key(:char('c' | 'd'), :ctrl) => finish(question, "")
      else => return false
    }

    true
  })

  ui.row(() => {
    ui.label("{question} ", style: Style { bold: true }, width: :fixed(question.size + 1))

    // `shown` is from before the field took its keys, so the pick isn't made from that.
    is_entered = ui.text_input("typed", edit @typed, width: :fit)
    if is_entered and narrow(choices, @typed).indexes.get(@row) is some(index) {
      @picked = index
      finish(question, choices[index].label)
    }

    if not @typed.is_blank() or choices.size > max_rows {
      ui.label(" {shown.size}/{choices.size}", style: ui.theme().muted)
    }
  })

  if ui.has_changed("search", @typed) { @row = 0 }
  @row = ui.list(
    "choices",
    shown.size,
    @row,
    takes_focus: false,
    height: :at_most(max_rows),
    row => {
      draw_choice(choices[shown[row]], query, is_marked: row == @row)
    },
  )
}

// Wraps round at either end.
fn Menu.move_mark(edit self, step: Int, count: Size) {
  if count > 0 { @row = (@row + step).floor_mod(count) }
}

// The menu is erased when it ends, so this leaves the question and its answer on the screen.
fn finish(question: Str, answer: Str) {
  ui.print_runs([Run { text: "{question} ", style: Style { bold: true } }, Run { text: answer }])
  ui.quit()
}

// Underlines the letters that matched.
fn draw_choice(choice: Choice, query: fuzzy.Query, is_marked: Bool) {
  style = if is_marked { Style { color: :cyan } } else { Style {} }
  matched = query.match_offsets(choice.name)
  var runs = List<Run>(), offset = 0
  for letter in unicode.graphemes(choice.label) {
    is_match = matched.has(offset)
    runs.push(Run { text: letter, style: Style { ..style, bold: is_match, underline: is_match } })
    offset += letter.size
  }

  ui.row(() => {
    ui.label(if is_marked { ">" } else { "" }, style: style, width: :fixed(2))
    ui.styled_text(runs, width: :fill)
  })
}
