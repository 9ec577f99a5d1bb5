// The lines that an operator can type.
import ./geometry { Bend, BendNumber, Flange, Side }
import ./units { Length, Offset, as_typed, spells_angle, spells_length }

const bend_form = "ANGLE MM outside|inside [from BEND] [lift MM]"

pub table Verb | arguments: Str           | purpose: Str {
  thickness    | "MM"                     | "set the sheet's thickness"
  punch        | "NAME"                   | "pick the punch"
  die          | "NAME"                   | "pick the die"
  bend         | bend_form                | "add a bend and its flange"
  flange       | "BEND MM outside|inside" | "change a bend's flange"
  change       | "BEND {bend_form}"       | "retype a whole bend"
  remove       | "BEND"                   | "remove a bend"
  order        | "BEND BEND ..."          | "put all the bends in a new order"
  show         | ""                       | "print the positions"
  tools        | ""                       | "list the shop's tools"
  new          | ""                       | "start another part"
  help         | ""                       | "print this list"
  quit         | ""                       | "leave"
}

pub fn Verb.usage(self) -> Text { "{@name} {@arguments}".trim() }

pub type Command =
  | thickness(Length)
  | punch(name: Text)
  | die(name: Text)
  | bend(Bend)
  | flange(BendNumber, Flange)
  | change(BendNumber, Bend)
  | remove(BendNumber)
  | order(List<BendNumber>)
  | show
  | tools
  | new
  | help
  | quit

// A line that can't be carried out, and why.
pub data Mistake { message: Text }

// Returns none for a blank line or a comment.
pub fn parse(line: Str) -> Command? {
  // A line is only ever taken for the command that it spells.
  claim if succeeds and result is some(typed) { spells(line.words().list(), typed) }

  // A line that spells a command is never rejected.
  claim every typed: Command {
    if spells(line.words().list(), typed) { succeeds }
  }

  // Only a blank line or a comment is passed over in silence.
  claim (succeeds and result is none) == (line.words().list().first()?.starts_with("#") else true)

  words = line.words().list()
  first = try words.first()
  if first.starts_with("#") { return none }

  verb = Verb.from_name(first.lower_ascii())
    else fail Mistake { message: "\"{first}\" isn't a command. Type help for the list" }
  parse_arguments(verb, words[1..]) catch units.BadNumber(bad) {
    fail Mistake { message: bad.message() }
  }
}

// The verb and each word after it are in their places, and no word is left over.
spec fn spells(words: [Str], typed: Command) -> Bool {
  first = words.first() else return false
  (verb, rest) = (Verb.from_name(first.lower_ascii()), words[1..])
  match typed {
    :thickness(length) => verb == :thickness and rest.size == 1 and spells_length(rest[0], length)
    :punch(name) => verb == :punch and rest.size == 1 and rest[0] == name
    :die(name) => verb == :die and rest.size == 1 and rest[0] == name
    :bend(bend) => verb == :bend and spells_bend(rest, bend)
    :flange(number, flange) => verb == :flange
      and rest.size == 3
      and spells_name(rest[0], number)
      and spells_flange(rest[1], rest[2], flange)
    :change(number, bend) => verb == :change
      and rest.size >= 1
      and spells_name(rest[0], number)
      and spells_bend(rest[1..], bend)
    :remove(number) => verb == :remove and rest.size == 1 and spells_name(rest[0], number)
    :order(order) => verb == :order
      and rest.size == order.size > 0
      and every step, number in order { spells_name(rest[step], number) }
    :show => verb == :show and rest.size == 0
    :tools => verb == :tools and rest.size == 0
    :new => verb == :new and rest.size == 0
    :help => verb == :help and rest.size == 0
    :quit => verb == :quit and rest.size == 0
  }
}

spec fn spells_bend(words: [Str], bend: Bend) -> Bool {
  words.size >= 3
    and spells_angle(words[0], bend.angle)
    and spells_flange(words[1], words[2], bend.flange)
    and match bend.from {
      some(start) => words.size >= 5
        and words[3].equals_no_case_ascii("from")
        and spells_name(words[4], start)
        and spells_lift(words[5..], bend.lift)
      none => spells_lift(words[3..], bend.lift)
    }
}

spec fn spells_lift(words: [Str], lift: Offset) -> Bool {
  (words.size == 0 and lift == 0)
    or (words.size == 2 and words[0].equals_no_case_ascii("lift") and spells_length(words[1], lift))
}

spec fn spells_flange(length: Str, side: Str, flange: Flange) -> Bool {
  spells_length(length, flange.length) and side.lower_ascii() == flange.side.name
}

pub spec fn spells_name(word: Str, number: BendNumber) -> Bool {
  word.upper_ascii().strip_prefix("B")?.parse_digits(10) is some(digits) and digits == Int(number)
}

fn parse_arguments(verb: Verb, words: [Str]) -> Command {
  match (verb, words) {
    (:thickness, [length]) => :thickness(units.parse_length("thickness", length))
    (:punch, [name]) => :punch(name)
    (:die, [name]) => :die(name)
    (:bend, _) => :bend(parse_bend(verb, words))
    (:flange, [name, length, side]) => :flange(parse_bend_name(name), parse_flange(length, side))
    (:change, [name, ..]) => :change(parse_bend_name(name), parse_bend(verb, words[1..]))
    (:remove, [name]) => :remove(parse_bend_name(name))
    (:order, [_, ..]) => :order(words.map(name => parse_bend_name(name)))
    (:show, []) => :show
    (:tools, []) => :tools
    (:new, []) => :new
    (:help, []) => :help
    (:quit, []) => :quit
    else => fail misuse(verb)
  }
}

fn misuse(verb: Verb) -> Mistake { Mistake { message: "expected {verb.usage()}" } }

fn parse_bend(verb: Verb, words: [Str]) -> Bend {
  [angle, length, side, ..] = words else fail misuse(verb)
  from: BendNumber? = match words[3..] {
    [word, name, ..] if word.equals_no_case_ascii("from") => parse_bend_name(name)
    else => none
  }

  rest = if from is none { words[3..] } else { words[5..] }
  lift: Offset = match rest {
    [] => 0
    [word, amount] if word.equals_no_case_ascii("lift") => units.parse_offset("lift", amount)
    else => fail misuse(verb)
  }

  Bend { angle: units.parse_angle(angle), flange: parse_flange(length, side), from, lift }
}

fn parse_flange(length: Str, side: Str) -> Flange {
  Flange {
    length: units.parse_length("flange", length),
    side: Side.from_name(side.lower_ascii())
      else fail Mistake { message: "a flange is outside or inside, not \"{side}\"" },
  }
}

// A bare number is rejected, since it could as well mean a step in the order as a bend.
fn parse_bend_name(word: Str) -> BendNumber {
  claim if succeeds { spells_name(word, result) }
  claim every number: BendNumber {
    if spells_name(word, number) { succeeds }
  }

  if word.upper_ascii().strip_prefix("B")?.parse_digits(10) is some(digits)
      and Int.of(digits) is some(number) {
    return BendNumber(number)
  }

  fail Mistake { message: "a bend has a name such as B1, not \"{word}\"" }
}

pub fn bend_name(number: BendNumber) -> Text { "B{Int(number)}" }

// The words that `bend` and `change` take for this bend.
pub fn bend_arguments(bend: Bend) -> Text {
  lift = if bend.lift == 0 { "" } else { " lift {as_typed(bend.lift)}" }
  "{as_typed(bend.angle)} {as_typed(bend.flange.length)} {side_words(bend)}{lift}"
}

// Such as `outside`, or `inside from B1`.
pub fn side_words(bend: Bend) -> Text {
  start = bend.from else return bend.flange.side.name
  "{bend.flange.side.name} from {bend_name(start)}"
}
