// Proofs of the rules that compare two calls, and so can't be a claim on either one. Nothing here
// ever runs, and nothing imports it. `is_report` in session.stet says that what's printed is the
// `setting` of each bend's `position`.
import ./command { spells_name }
import ./geometry { Bend, BendNumber, Flange, Side, Tooling, curve, gauge_x }
import ./reach { Position, position, setting }
import ./session { Reply, Session }
import ./shop { Gauge }
import ./units { Length }

// An outside and an inside dimension give the same X just when they match, and rounding never parts
// two that do.
pub proof fn sides_agree(
  gauge: Gauge,
  tooling: Tooling,
  bend: Bend,
  outside: Length,
  inside: Length,
) {
  claim if position(tooling, with_flange(bend, outside, :outside)) returns a {
    if position(tooling, with_flange(bend, inside, :inside)) returns b {
      is_match = dimensions_match(tooling, bend, outside, inside)
      (a.x == b.x) == is_match and if is_match { setting(gauge, a).x == setting(gauge, b).x }
    }
  }
}

spec fn with_flange(bend: Bend, length: Length, side: Side) -> Bend {
  Bend { ..bend, flange: Flange { length, side } }
}

// On a square or a sharp bend, matching dimensions differ by just the sheet's thickness. A web has
// such a bend at its start too.
spec fn dimensions_match(tooling: Tooling, bend: Bend, outside: Length, inside: Length) -> Bool {
  at_start = if bend.from is none { 0 } else { tooling.thickness }
  at_end = if bend.angle <= 90 {
    tooling.thickness
  } else {
    curve(tooling, bend.angle).inside_to_outside
  }

  outside - inside == at_start + at_end
}

// A flange that's drawn longer moves the finger back by just as much.
pub proof fn x_follows_the_flange(tooling: Tooling, bend: Bend, length: Length) {
  claim if gauge_x(tooling, bend) returns before {
    if gauge_x(tooling, with_flange(bend, length, bend.flange.side)) returns after {
      after - before == length - bend.flange.length
    }
  }
}

// Gauging from a standing flange adds the thickness to an inside dimension's X, and nothing to an
// outside one's.
pub proof fn x_of_a_web(tooling: Tooling, bend: Bend, start: BendNumber) {
  claim if gauge_x(tooling, Bend { ..bend, from: none }) returns from_edge {
    if gauge_x(tooling, Bend { ..bend, from: start }) returns from_bend {
      from_bend
        == if bend.flange.side is :inside { from_edge + tooling.thickness } else { from_edge }
    }
  }
}

// Whatever follows the word `flange` on a line, it moves no R, and no X but that of the bend that
// it names. A `proof fn` can't edit a session, so this is an ordinary function that's claimed to
// return true.
pub fn flange_line_moves_one_x(
  take session: Session,
  line: Str,
  watched: BendNumber,
) -> ProofOnly<Bool> {
  claim result

  [verb, name, ..] = line.words().list() else return proof_only(true)
  if verb.lower_ascii() != "flange" { return proof_only(true) }

  before = setting_of(session, watched) else return proof_only(true)
  spec was = session
  prove if command.parse(line) returns typed {
    typed is some(:flange(number, _)) and spells_name(name, number)
  }

  _ = session.answer(line) catch _ { Reply { text: "" } }
  prove session.setup.bends.get(watched) is some(now)
    and was.setup.bends.get(watched) is some(then)
    and now.angle == then.angle
    and now.from == then.from
    and now.lift == then.lift
    and (now == then or spells_name(name, watched))
  after = setting_of(session, watched) else return proof_only(false)
  proof_only(after.r == before.r and (after.x == before.x or spells_name(name, watched)))
}

fn setting_of(session: Session, number: BendNumber) -> Position? {
  exact = position(try session.setup.tooling(), try session.setup.bends.get(number))
  setting(session.shop.gauge, exact)
}
