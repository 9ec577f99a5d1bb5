// Decides whether the machine can reach a setup. Every position that's printed comes from `plan`.
import ./geometry { Bend, BendNumber, Tooling, curve, gauge_r, gauge_x, outer_radius, shortest_x }
import ./shop { Gauge }
import ./units { Millimetres, nearest_multiple }

// A part's bends, in the order that they're made.
pub type Bends = Map<BendNumber, Bend>

pub data Position { x: Millimetres, r: Millimetres }

pub type Obstacle =
  | start_not_made(start: BendNumber)
  | start_too_open(start: BendNumber)
  | sharper_than_punch
  | sharper_than_die
  | wider_than_die(width: Millimetres)
  | flange_too_short(x: Millimetres, shortest: Millimetres)
  | below_shoulder(r: Millimetres)
  | x_outside_travel(x: Millimetres)
  | r_outside_travel(r: Millimetres)
  | once_rounded(Obstacle)  // The exact position is clear, and the gauge's setting for it isn't.

pub type Plan = ready(Map<BendNumber, Position>) | refused(Map<BendNumber, Obstacle>)

// Where the finger would have to be, whether or not it can get there.
pub fn position(tooling: Tooling, bend: Bend) -> Position {
  // The other claims take their positions from here, so this ties them to the geometry's.
  claim result.x == gauge_x(tooling, bend) and result.r == gauge_r(tooling, bend)

  Position { x: gauge_x(tooling, bend), r: gauge_r(tooling, bend) }
}

// The nearest position that the gauge can be set to, whether or not it's within the travel.
pub fn setting(gauge: Gauge, exact: Position) -> Position {
  claim match gauge.resolution {
    some(step) => result.x == nearest_multiple(exact.x, step.x)
      and result.r == nearest_multiple(exact.r, step.r)
    none => result == exact
  }

  // Whatever the shop file says, rounding never moves X by more than half a millimetre.
  claim -0.5 <= result.x - exact.x <= 0.5

  step = gauge.resolution else return exact
  Position { x: nearest_multiple(exact.x, step.x), r: nearest_multiple(exact.r, step.r) }
}

// Returns why the finger would have no standing flange to touch, if the bend needs one.
fn start_obstacle(bends: Bends, number: BendNumber, bend: Bend) -> Obstacle? {
  start = try bend.from
  is_made = bends.position(start) is some(earlier)
    and bends.position(number) is some(step)
    and earlier < step
  if not is_made { return :start_not_made(start) }

  // On a more open bend, the corner that the drawing measures from is in thin air.
  if bends[start].angle > 90 { return :start_too_open(start) }
  none
}

// Returns the first reason why the bend can't be made at this position, if there is one. The tools'
// limits come before the gauge's.
fn obstacle(gauge: Gauge, tooling: Tooling, bend: Bend, at: Position) -> Obstacle? {
  if bend.angle < tooling.punch.angle { return :sharper_than_punch }
  if bend.angle < tooling.die.angle { return :sharper_than_die }

  shape = curve(tooling, bend.angle)
  if shape.width > tooling.die.opening { return :wider_than_die(shape.width) }

  shortest = shortest_x(tooling, bend, shape)
  if at.x < shortest { return :flange_too_short(at.x, shortest) }
  if at.r < tooling.die.height { return :below_shoulder(at.r) }

  if not gauge.x.has(at.x) { return :x_outside_travel(at.x) }
  if not gauge.r.has(at.r) { return :r_outside_travel(at.r) }
  none
}

// Rounding can take a position that's just inside a limit to the other side of it.
fn rounding_obstacle(gauge: Gauge, tooling: Tooling, bend: Bend, rounded: Position) -> Obstacle? {
  // Nothing was rounded, so this only saves trying the exact position a second time.
  if gauge.resolution is none { return none }
  :once_rounded(try obstacle(gauge, tooling, bend, rounded))
}

// The same rules for the claims, with nothing shared but the geometry.
pub spec fn can_reach(gauge: Gauge, tooling: Tooling, bends: Bends, number: BendNumber) -> Bool {
  bend = bends.get(number) else return false
  exact = position(tooling, bend)
  has_face_to_touch(bends, number, bend)
    and is_within_limits(gauge, tooling, bend, exact)
    and is_within_limits(gauge, tooling, bend, setting(gauge, exact))
}

spec fn is_within_limits(gauge: Gauge, tooling: Tooling, bend: Bend, at: Position) -> Bool {
  gauge.x.low <= at.x <= gauge.x.high
    and gauge.r.low <= at.r <= gauge.r.high
    and at.r >= tooling.die.height
    and bend.angle >= max(tooling.punch.angle, tooling.die.angle)
    and curve(tooling, bend.angle).width <= tooling.die.opening
    and is_long_enough(tooling, bend, at.x)
}

spec fn has_face_to_touch(bends: Bends, number: BendNumber, bend: Bend) -> Bool {
  start = bend.from else return true
  comes_before(bends, start, number) and bends[start].angle <= 90
}

spec fn comes_before(bends: Bends, first: BendNumber, second: BendNumber) -> Bool {
  bends.position(second) is some(step) and bends.keys()[..step].has(first)
}

// Whether this is the reason to give for the bend. It has to be true, with the right numbers in it,
// and no reason that NOTES.md puts ahead of it may be true as well.
pub spec fn is_first_reason(
  gauge: Gauge,
  tooling: Tooling,
  bends: Bends,
  number: BendNumber,
  reason: Obstacle,
) -> Bool {
  bend = bends.get(number) else return false
  exact = position(tooling, bend)
  match reason {
    :once_rounded(cause) => is_within_limits(gauge, tooling, bend, exact)
      and has_face_to_touch(bends, number, bend)
      and is_first_reason_at(setting(gauge, exact), gauge, tooling, bends, number, cause)
    else => is_first_reason_at(exact, gauge, tooling, bends, number, reason)
  }
}

spec fn is_first_reason_at(
  at: Position,
  gauge: Gauge,
  tooling: Tooling,
  bends: Bends,
  number: BendNumber,
  reason: Obstacle,
) -> Bool {
  bend = bends.get(number) else return false
  (shape, die) = (curve(tooling, bend.angle), tooling.die)
  has_face = has_face_to_touch(bends, number, bend)
  suits_punch = has_face and bend.angle >= tooling.punch.angle
  suits_both = suits_punch and bend.angle >= die.angle
  fits_die = suits_both and shape.width <= die.opening
  lies_on_die = fits_die and is_long_enough(tooling, bend, at.x)
  tools_allow = lies_on_die and at.r >= die.height
  x_in_travel = gauge.x.low <= at.x <= gauge.x.high

  match reason {
    :start_not_made(start) => bend.from == start and not comes_before(bends, start, number)
    :start_too_open(start) =>
      bend.from == start and comes_before(bends, start, number) and not has_face
    :sharper_than_punch => has_face and not suits_punch
    :sharper_than_die => suits_punch and not suits_both
    :wider_than_die(width) => suits_both and not fits_die and width == shape.width
    :flange_too_short(x, shortest) => fits_die
      and not lies_on_die
      and x == at.x
      and is_long_enough(tooling, bend, shortest)
      and not is_long_enough(tooling, bend, shortest - 0.001)
    :below_shoulder(r) => lies_on_die and not tools_allow and r == at.r
    :x_outside_travel(x) => tools_allow and not x_in_travel and x == at.x
    :r_outside_travel(r) =>
      tools_allow and x_in_travel and not (gauge.r.low <= r <= gauge.r.high) and r == at.r
    :once_rounded(_) => false
  }
}

// This is what `shortest_x` is checked against, so it mustn't call that.
spec fn is_long_enough(tooling: Tooling, bend: Bend, x: Millimetres) -> Bool {
  shape = curve(tooling, bend.angle)
  flat_length = if bend.from is none { x } else { x - outer_radius(tooling) }
  flat_length * 2 > tooling.die.opening and flat_length - shape.half_allowance >= shape.leg_in_die
}

pub fn plan(gauge: Gauge, tooling: Tooling, bends: Bends) -> Plan {
  // No position drives the gauge past its travel, or the finger into the die.
  claim if result is :ready(positions) {
    every _, at in positions {
      gauge.x.low <= at.x <= gauge.x.high
        and gauge.r.low <= at.r <= gauge.r.high
        and at.r >= tooling.die.height
    }
  }

  // Nobody is given a number that the gauge can't be set to.
  claim if result is :ready(positions) and gauge.resolution is some(step) {
    every _, at in positions {
      at.x.units % step.x.units == 0 and at.r.units % step.r.units == 0
    }
  }

  // Nobody is sent to gauge from a flange that they haven't bent yet.
  claim if result is :ready(_) {
    every step, bend in bends.values() {
      if bend.from is some(start) {
        any earlier in 0..step { bends.key_at(earlier) == start }
      }
    }
  }

  // Each bend has its own position, which no other bend has a say in.
  claim if result is :ready(positions) {
    every number, bend in bends {
      can_reach(gauge, tooling, bends, number)
        and positions.get(number) == setting(gauge, position(tooling, bend))
    }
  }

  // A refusal names at least one bend, and names just those that can't be reached.
  claim if result is :refused(obstacles) {
    not obstacles.is_empty()
      and (every number, _ in obstacles { bends.has(number) })
      and every number, _ in bends {
        obstacles.has(number) != can_reach(gauge, tooling, bends, number)
      }
  }

  // Each of those bends gets the right reason.
  claim if result is :refused(obstacles) {
    every number, reason in obstacles { is_first_reason(gauge, tooling, bends, number, reason) }
  }

  // The refusal starts with the one that would be made first.
  claim if result is :refused(obstacles) {
    bends.position(obstacles.key_at(0)) is some(first)
      and every step in 0..first { can_reach(gauge, tooling, bends, bends.key_at(step)) }
  }

  var positions = Map<BendNumber, Position>(), obstacles = Map<BendNumber, Obstacle>()
  for number, bend in bends {
    invariant every done, each_bend in bends {
      if _rest.has(done) {
        not obstacles.has(done)
      } else {
        obstacles.has(done) != can_reach(gauge, tooling, bends, done)
          and (obstacles.has(done)
            or positions.get(done) == setting(gauge, position(tooling, each_bend)))
      }
    }

    invariant obstacles.is_empty()
      or (bends.position(obstacles.key_at(0)) is some(first)
        and every step in 0..first { can_reach(gauge, tooling, bends, bends.key_at(step)) })

    exact = position(tooling, bend)
    rounded = setting(gauge, exact)
    first_reason = start_obstacle(bends, number, bend)
      else obstacle(gauge, tooling, bend, exact)
      else rounding_obstacle(gauge, tooling, bend, rounded)
    match first_reason {
      some(reason) => obstacles[number] = reason
      none => positions[number] = rounded
    }
  }

  if obstacles.is_empty() { :ready(positions) } else { :refused(obstacles) }
}
