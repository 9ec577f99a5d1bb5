// What Tab offers for the word that's being typed.
import unicode
import extra/term_ui { Completions }
import ./command { Verb, bend_name }
import ./geometry { Side }
import ./session { Session }

// `before` is the text up to the cursor.
pub fn complete(session: Session, before: Str) -> Completions {
  line = before.split('\n').last() else ""
  (_, partial) = unicode.split_suffix_where(line, char => not char.is_space())
  earlier = line[..line.size - partial.size].words().list()

  prefix = unicode.name_key(partial)
  Completions {
    start: before.size - partial.size,
    candidates: next_words(session, earlier)
      .filter(word => unicode.name_key(word).starts_with(prefix)),
  }
}

fn next_words(session: Session, earlier: [Str]) -> List<Text> {
  first = earlier.first() else return Verb.all.map(verb => Text(verb.name))
  verb = Verb.from_name(first.lower_ascii()) else return []
  bends = session.setup.bends.map((number, _) => bend_name(number))

  match (verb, earlier.size) {
    (:punch, 1) => session.shop.punch_names()
    (:die, 1) => session.shop.die_names()
    (:flange | :change | :remove, 1) => bends
    (:order, _) => bends.filter(name => not earlier.any(word => word.equals_no_case_ascii(name)))
    (:bend | :flange, 3) | (:change, 4) => Side.all.map(side => Text(side.name))
    (:bend, 4..) => words_after_side(earlier[4..], bends)
    (:change, 5..) => words_after_side(
      earlier[5..],
      bends.filter(name => not name.equals_no_case_ascii(earlier[1])),
    )
    else => []
  }
}

// `typed` is what follows the side so far, and `starts` are the bends that `from` may name.
fn words_after_side(typed: [Str], starts: [Text]) -> List<Text> {
  match typed {
    [] => ["from", "lift"]
    [word] if word.equals_no_case_ascii("from") => starts
    [word, _] if word.equals_no_case_ascii("from") => ["lift"]
    else => []
  }
}
