// Answers one typed line at a time. It uses no ports, so it's the same at a terminal and in a pipe.
import ./command { Command, Mistake, bend_name }
import ./reach { BendNumber, Plan, can_reach }
import ./report
import ./setup { BadOrder, NoSuchBend, Setup }
import ./shop { Shop }

pub type Session {
  pub readonly shop: Shop,
  pub readonly setup: Setup = Setup.new(),
  pub readonly has_quit: Bool = false,
}

pub fn Session.new(take shop: Shop) -> Session { Session { shop } }

// Returns the text to print. Every edit is answered with the whole setup, so the last positions on
// the screen are never out of date.
pub fn Session.answer(edit self, line: Str) -> Text {
  // A line with a mistake in it changes nothing.
  claim if fails { identical(self, old self) }

  typed = command.parse(line) else return ""
  @run(typed) catch NoSuchBend(missing) {
    fail Mistake { message: "there's no bend {bend_name(missing.number)}" }
  }
}

fn Session.run(edit self, typed: Command) -> Text {
  match typed {
    :thickness(thickness) => @setup.thickness = thickness
    :punch(name) => @setup.punch = @shop.punch(name) else fail no_such_tool("punch", name)
    :die(name) => @setup.die = @shop.die(name) else fail no_such_tool("die", name)
    :bend(bend) => @setup.add(bend)
    :flange(number, flange) => @setup.set_flange(number, flange)
    :change(number, bend) => @setup.change(number, bend)
    :remove(number) => @setup.remove(number)
    :order(order) => @setup.reorder(order) catch BadOrder(_) {
      fail Mistake { message: "an order has to name every bend once" }
    }
    :new => @setup = Setup.new()
    :show => {}
    :tools => return report.tools(@shop)
    :help => return report.help()
    :quit => {
      @has_quit = true
      return ""
    }
  }

  @describe()
}

fn no_such_tool(kind: Str, name: Str) -> Mistake {
  Mistake { message: "the shop has no {kind} named \"{name}\". Type tools for the list" }
}

// Returns none until the setup has its tooling and a bend.
fn Session.plan(self) -> Plan? {
  if @setup.bends.is_empty() { return none }
  reach.plan(@shop.gauge, try @setup.tooling(), @setup.bends)
}

// Returns the earliest bend that can't be reached, or none if the setup isn't refused.
pub fn Session.first_refused(self) -> BendNumber? {
  claim match (@setup.tooling(), result) {
    (none, _) => result is none
    (some(tooling), none) => every _, bend in @setup.bends { can_reach(@shop.gauge, tooling, bend) }
    (some(tooling), some(number)) => @setup.bends.position(number) is some(first)
      and not can_reach(@shop.gauge, tooling, @setup.bends[number])
      and every step in 0..first { can_reach(@shop.gauge, tooling, @setup.bends.value_at(step)) }
  }

  :refused(obstacles) = try @plan() else return none
  obstacles.key_at(0)
}

fn Session.describe(self) -> Text {
  (some(tooling), some(plan)) = (@setup.tooling(), @plan()) else return report.incomplete(@setup)
  match plan {
    :ready(positions) => report.ready(tooling, @setup.bends, positions)
    :refused(obstacles) => report.refused(@shop.gauge, tooling, @setup.bends, obstacles)
  }
}
