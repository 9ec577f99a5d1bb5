// Answers one typed line at a time. It uses no ports, so it's the same at a terminal and in a pipe.
import ./command { Command, Mistake, bend_name }
import ./geometry { Bend, BendNumber }
import ./reach { Obstacle, Plan, can_reach, is_first_reason }
import ./report
import ./setup {
  BadOrder, NoSuchBend, Setup, StartsAtItself, StillUsed, is_removed, is_replaced, names_each_once,
}
import ./shop { Shop }

// Why a part can't be made as it stands.
pub table Fault | words: Str {
  refused       | "refused"
  half_made     | "half made"
}

// The answer to a line. If the line is a `new`, `failed_part` is the fault of the part that it
// ended.
pub data Reply { text: Text, failed_part: Fault? = none }

pub type Session {
  pub readonly shop: Shop,
  pub readonly setup: Setup = Setup.new(),
  pub readonly has_quit: Bool = false,
}

pub fn Session.new(take shop: Shop) -> Session { Session { shop } }

// Every edit is answered with the whole setup, so the last positions on the screen are never out of
// date.
pub fn Session.answer(edit self, line: Str) -> Reply {
  // A line with a mistake in it changes nothing.
  claim if fails { identical(self, old self) }

  // No line changes the machine or its tools.
  claim identical(@shop, old @shop)

  // A command is carried out if it can be, and does nothing more.
  claim if command.parse(line) returns some(typed) {
    succeeds == is_possible(old self, typed) and (fails or is_outcome(old self, typed, self))
  }

  // Each command gets its own kind of answer, and nothing besides.
  claim if command.parse(line) returns some(typed) {
    if succeeds { is_answer(result, old self, typed, self) }
  }

  // Any other line is skipped, or else is a mistake.
  claim if command.parse(line) returns none {
    succeeds and result == Reply { text: "" } and identical(self, old self)
  }

  claim if succeeds { command.parse(line) succeeds }

  typed = command.parse(line) else return Reply { text: "" }
  @run(typed) catch NoSuchBend(missing) {
    fail Mistake { message: "there's no bend {bend_name(missing.number)}" }
  }
}

// Whether the tool or the bends that a command names are there, and no bend would be left starting
// at itself or at one that's gone.
spec fn is_possible(session: Session, typed: Command) -> Bool {
  match typed {
    :punch(name) => session.shop.punch(name) is not none
    :die(name) => session.shop.die(name) is not none
    :bend(bend) => setup.has_start(session.setup.bends, bend)
    :change(number, bend) => setup.can_change(session.setup.bends, number, bend)
    :flange(number, _) => session.setup.bends.has(number)
    :remove(number) => setup.can_remove(session.setup.bends, number)
    :order(order) => names_each_once(order, session.setup.bends)
    :thickness(_) | :show | :tools | :new | :help | :quit => true
  }
}

// What each command does to the setup, and what it leaves alone.
spec fn is_outcome(before: Session, typed: Command, after: Session) -> Bool {
  (was, now) = (before.setup, after.setup)
  keeps_tooling = now.thickness == was.thickness and now.punch == was.punch and now.die == was.die
  keeps_names = now.next_number == was.next_number
  keeps_bends = keeps_names and identical(now.bends, was.bends)

  after.has_quit == (before.has_quit or typed is :quit) and match typed {
    :thickness(thickness) =>
      keeps_bends and (now.thickness, now.punch, now.die) == (some(thickness), was.punch, was.die)
    :punch(name) => keeps_bends
      and (now.thickness, now.punch, now.die) == (was.thickness, before.shop.punch(name), was.die)
    :die(name) => keeps_bends
      and (now.thickness, now.punch, now.die) == (was.thickness, was.punch, before.shop.die(name))
    :bend(bend) => keeps_tooling
      and now.bends.values() == was.bends.values() + [bend]
      and now.bends.keys() == was.bends.keys() + [was.next_number]
      and now.next_number == was.next_number + 1
    :flange(number, flange) => keeps_tooling
      and keeps_names
      and was.bends.get(number) is some(bend)
      and is_replaced(was.bends, now.bends, number, Bend { ..bend, flange })
    :change(number, bend) =>
      keeps_tooling and keeps_names and is_replaced(was.bends, now.bends, number, bend)
    :remove(number) => keeps_tooling and keeps_names and is_removed(was.bends, now.bends, number)
    :order(order) =>
      keeps_tooling and keeps_names and now.bends == was.bends and now.bends.keys() == order
    :new => now == Setup.new()
    :show | :tools | :help | :quit => keeps_tooling and keeps_bends
  }
}

// A part that isn't sound is refused, or else it's half made.
spec fn is_fault_of(session: Session, fault: Fault?) -> Bool {
  (fault is none) == is_sound(session) and (fault is some(:refused)) == is_refused(session)
}

// The part is empty, or else it's finished and every bend can be reached.
pub spec fn is_sound(session: Session) -> Bool {
  has_all_or_nothing(session.setup) and not is_refused(session)
}

spec fn has_all_or_nothing(part: Setup) -> Bool {
  has_bend = part.bends.size > 0
  (part.thickness is not none) == has_bend
    and (part.punch is not none) == has_bend
    and (part.die is not none) == has_bend
}

spec fn is_refused(session: Session) -> Bool {
  tooling = session.setup.tooling() else return false
  bends = session.setup.bends
  not every number, _ in bends { can_reach(session.shop.gauge, tooling, bends, number) }
}

// Every edit, and `show`, is answered with the setup as it is afterward. No other answer depends on
// the setup, so none can have a position in it. Only `new` tells of a part that failed.
spec fn is_answer(reply: Reply, before: Session, typed: Command, after: Session) -> Bool {
  match typed {
    :tools => reply == Reply { text: report.tools(after.shop) }
    :help => reply == Reply { text: report.help() }
    :quit => reply == Reply { text: "" }
    :new => is_report(reply.text, after) and is_fault_of(before, reply.failed_part)
    else => is_report(reply.text, after) and reply.failed_part is none
  }
}

// If the shop's own gauge can reach every bend, the text gives their positions. If it can't, the
// text gives none, and names just the bends at fault, each with the right reason.
spec fn is_report(text: Str, session: Session) -> Bool {
  (gauge, bends) = (session.shop.gauge, session.setup.bends)
  tooling = session.setup.tooling() else return report.shows_incomplete(text, session.setup)
  if bends.is_empty() { return report.shows_incomplete(text, session.setup) }
  if every number, _ in bends { can_reach(gauge, tooling, bends, number) } {
    return report.shows_positions(text, gauge, tooling, bends)
  }

  any named: Map<BendNumber, Obstacle> {
    report.shows_refusal(text, gauge, tooling, bends, named)
      and (every number, reason in named { is_first_reason(gauge, tooling, bends, number, reason) })
      and every number, _ in bends {
        named.has(number) != can_reach(gauge, tooling, bends, number)
      }
  }
}

fn Session.run(edit self, typed: Command) -> Reply {
  claim succeeds == is_possible(old self, typed)
  claim if succeeds { is_outcome(old self, typed, self) } else { identical(self, old self) }
  claim if succeeds { is_answer(result, old self, typed, self) }

  match typed {
    :thickness(thickness) => @setup.thickness = thickness
    :punch(name) => @setup.punch = @shop.punch(name) else fail no_such_tool("punch", name)
    :die(name) => @setup.die = @shop.die(name) else fail no_such_tool("die", name)
    :bend(bend) => @setup.add(bend)
    :flange(number, flange) => @setup.set_flange(number, flange)
    :change(number, bend) => @setup.change(number, bend) catch StartsAtItself(_) {
      fail Mistake { message: "{bend_name(number)} can't start at itself" }
    }
    :remove(number) => @setup.remove(number) catch StillUsed(used) {
      fail still_used(number, used.by)
    }
    :order(order) => @setup.reorder(order) catch BadOrder(_) {
      fail Mistake { message: "an order has to name every bend once" }
    }
    :new => {
      failed_part = @fault()
      @setup = Setup.new()
      return Reply { text: @describe(), failed_part }
    }
    :show => {}
    :tools => return Reply { text: report.tools(@shop) }
    :help => return Reply { text: report.help() }
    :quit => {
      @has_quit = true
      return Reply { text: "" }
    }
  }

  Reply { text: @describe() }
}

fn no_such_tool(kind: Str, name: Str) -> Mistake {
  Mistake { message: "the shop has no {kind} named \"{name}\". Type tools for the list" }
}

fn still_used(number: BendNumber, users: [BendNumber]) -> Mistake {
  names = users.map(user => bend_name(user)).join(", ")
  verb = if users.size == 1 { "starts" } else { "start" }
  Mistake { message: "{bend_name(number)} can't be removed while {names} {verb} at it" }
}

// Returns none until the setup has its tooling and a bend.
fn Session.plan(self) -> Plan? {
  if @setup.bends.is_empty() { return none }
  reach.plan(@shop.gauge, try @setup.tooling(), @setup.bends)
}

// Returns the earliest bend that can't be reached, or none if the setup isn't refused.
pub fn Session.first_refused(self) -> BendNumber? {
  claim match (@setup.tooling(), result) {
    (none, _) => result is none
    (some(tooling), none) => every number, _ in @setup.bends {
      can_reach(@shop.gauge, tooling, @setup.bends, number)
    }
    (some(tooling), some(number)) => @setup.bends.position(number) is some(first)
      and not can_reach(@shop.gauge, tooling, @setup.bends, number)
      and every step in 0..first {
        can_reach(@shop.gauge, tooling, @setup.bends, @setup.bends.key_at(step))
      }
  }

  :refused(obstacles) = try @plan() else return none
  obstacles.key_at(0)
}

// Returns none if the part is empty, or has its positions.
pub fn Session.fault(self) -> Fault? {
  claim is_fault_of(self, result)

  if @setup.is_half_made() { return :half_made }
  if @first_refused() is none { none } else { :refused }
}

fn Session.describe(self) -> Text {
  claim is_report(result, self)

  (some(tooling), some(plan)) = (@setup.tooling(), @plan()) else return report.incomplete(@setup)
  match plan {
    :ready(positions) => report.ready(@shop.gauge, tooling, @setup.bends, positions)
    :refused(obstacles) => report.refused(@shop.gauge, tooling, @setup.bends, obstacles)
  }
}
