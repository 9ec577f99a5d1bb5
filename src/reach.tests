import math { pi }
import ./samples { bend_of, sample_shop, sample_tooling, stepped_shop }
import ./shop { Die, Punch, Travel }
import ./units { Angle, Length }

fn numbered(bends: [Bend]) -> Bends {
  var part = Bends()
  for index, bend in bends { part[BendNumber(index + 1)] = bend }
  part
}

fn refusal(
  bend: Bend,
  tooling: Tooling = sample_tooling(),
  gauge: Gauge = sample_shop().gauge,
) -> Obstacle? {
  :refused(obstacles) = plan(gauge, tooling, numbered([bend])) else return none
  obstacles.get(BendNumber(1))
}

test "X may be at either end of the travel, and no further" {
  gauge = Gauge { ..sample_shop().gauge, x: Travel { low: 20, high: 600 } }
  expect refusal(bend_of(21.996), gauge: gauge) == :x_outside_travel(19.999)
  expect refusal(bend_of(21.997), gauge: gauge) is none
  expect refusal(bend_of(601.997), gauge: gauge) is none
  expect refusal(bend_of(601.998), gauge: gauge) == :x_outside_travel(600.001)
}

test "R may be level with the shoulder, and no lower" {
  expect refusal(bend_of(50, lift: -1)) is none
  expect refusal(bend_of(50, lift: -1.001)) == :below_shoulder(99.999)
}

test "R may be at either end of the travel, and no further" {
  gauge = Gauge { ..sample_shop().gauge, r: Travel { low: 110, high: 250 } }
  expect refusal(bend_of(50, lift: 8.999), gauge: gauge) == :r_outside_travel(109.999)
  expect refusal(bend_of(50, lift: each(9, 149)), gauge: gauge) is none
  expect refusal(bend_of(50, lift: 149.001), gauge: gauge) == :r_outside_travel(250.001)
}

test "a bend can be as sharp as both tools, and no sharper" {
  expect refusal(bend_of(50, angle: 88)) is none
  expect refusal(bend_of(50, angle: 87.99)) == :sharper_than_punch
  expect refusal(bend_of(50, angle: 45), sample_tooling(punch: "Acute30")) == :sharper_than_die
}

test "a flange has to lie across the die" {
  // A bend this open draws nothing in, so it's the flat sheet that sets the limit.
  expect refusal(bend_of(8.114, angle: 170)) == :flange_too_short(8, 8.001)
  expect refusal(bend_of(8.115, angle: 170)) is none

  // At 90 degrees, the limit is the opening over the square root of 2.
  expect refusal(bend_of(11.313)) == :flange_too_short(9.316, 9.317)
  expect refusal(bend_of(11.314)) is none
}

// Each of these reaches the shoulder while the sheet is flat, and is drawn in as it's bent. The
// faces meet 11.3 mm from the shoulder at 90 degrees, and 30.9 mm from it at 30.
test "a flange that would slip off the shoulder is refused" {
  acute = sample_tooling(punch: "Acute30", die: "V16-30")
  expect refusal(bend_of(10)) is some(:flange_too_short(_, _))
  expect refusal(bend_of(12, angle: 30), acute) is some(:flange_too_short(_, _))
}

test "a flange has to hold its half of a wide curve" {
  punch = Punch { name: "wide", angle: 88, radius: 26 }
  tooling = Tooling { ..sample_tooling(die: "V40"), punch }
  expect refusal(bend_of(27.999), tooling) == :flange_too_short(21.205, 21.49)
  expect refusal(bend_of(28.283), tooling) == :flange_too_short(21.489, 21.49)
  expect refusal(bend_of(28.284), tooling) is none
}

test "the half of the curve that a flange has to hold depends on the angle" {
  // An outside dimension can be too short for the curve, though X is past the die's shoulder.
  tooling = Tooling {
    thickness: 1,
    punch: Punch { name: "wide", angle: 30, radius: 7 },
    die: sample_tooling(die: "V16-30").die,
  }

  expect refusal(bend_of(7.999, angle: 30), tooling) == :flange_too_short(9.816, 10.87)
  expect refusal(bend_of(9.052, angle: 30), tooling) == :flange_too_short(10.869, 10.87)
  expect refusal(bend_of(9.053, angle: 30), tooling) is none
}

test "a curve may be as wide as the die, and no wider" {
  // At 120 degrees the curve is as wide as its outer radius, which is 2.56 mm plus the thickness.
  expect refusal(bend_of(50, angle: 120), sample_tooling(13.44)) is none
  expect refusal(bend_of(50, angle: 120), sample_tooling(13.441)) == :wider_than_die(16.001)
}

test "20 mm typed for 2.0 doesn't fit in the die" {
  expect refusal(bend_of(50), sample_tooling(20)) == :wider_than_die(31.905)
}

test "the tools' limits come before the gauge's" {
  // Each of these is outside the travel too, in X, in R or in both.
  expect refusal(bend_of(1)) == :flange_too_short(-0.997, 9.317)
  expect refusal(bend_of(9, lift: 200)) == :flange_too_short(7.003, 9.317)
  expect refusal(bend_of(each(50, 700), lift: -50)) == :below_shoulder(51)
  expect refusal(bend_of(700, lift: -2)) == :below_shoulder(99)

  far = bend_of(700, lift: 200)
  expect refusal(Bend { ..far, angle: 45 }) == :sharper_than_punch
  expect refusal(Bend { ..far, angle: 45 }, sample_tooling(punch: "Acute30")) == :sharper_than_die
  expect refusal(far, sample_tooling(20)) == :wider_than_die(31.905)
}

test "a refusal names each bend at fault, and no other" {
  bends = numbered([bend_of(700), bend_of(50), bend_of(50, lift: -5)])
  :refused(obstacles) =
    plan(sample_shop().gauge, sample_tooling(), bends) else panic("it's refused")
  expect obstacles.keys() == [BendNumber(1), BendNumber(3)]
}

// Returns each refused bend's number and reason.
fn refusals(bends: [Bend]) -> List<(Int, Obstacle)> {
  :refused(obstacles) = plan(sample_shop().gauge, sample_tooling(), numbered(bends)) else return []
  obstacles.map((number, reason) => (Int(number), reason))
}

test "a bend can start at a square or a sharp one, and at none that's more open" {
  web = bend_of(100, from: 1)
  expect refusals([bend_of(30, angle: each(88, 90)), web]) == []
  expect refusals([bend_of(30, angle: each(90.01, 179.99)), web]) == [(2, :start_too_open(1))]
}

test "a start that isn't made yet comes before one that's too open, and both before the rest" {
  (open, hopeless) = (bend_of(30, angle: 135), bend_of(1, angle: 45, lift: -50))
  expect refusals([Bend { ..hopeless, from: 2 }, open]) == [(1, :start_not_made(2))]
  expect refusals([open, Bend { ..hopeless, from: 1 }]) == [(2, :start_too_open(1))]
}

test "a bend isn't refused just because the one that it starts at is" {
  expect refusals([bend_of(30, angle: 45), bend_of(100, from: 1)]) == [(1, :sharper_than_punch)]
  expect refusals([bend_of(30, from: 2), bend_of(100, from: 1)]) == [(1, :start_not_made(2))]
}

test "an earlier bend's curve can't rest on the shoulder" {
  // The outer radius is 4.56 mm, and from an edge these two angles need 9.317 and 8.001 mm.
  lip = bend_of(30)
  expect refusals([lip, bend_of(15.873, from: 1)]) == [(2, :flange_too_short(13.876, 13.877))]
  expect refusals([lip, bend_of(15.874, from: 1)]) == []
  expect refusals([lip, bend_of(12.674, angle: 170, from: 1)])
    == [(2, :flange_too_short(12.56, 12.561))]
  expect refusals([lip, bend_of(12.675, angle: 170, from: 1)]) == []
}

test "against a standing flange too, R may be level with the shoulder, and no lower" {
  expect refusals([bend_of(30), bend_of(100, lift: -4.56, from: 1)]) == []
  expect refusals([bend_of(30), bend_of(100, lift: -4.561, from: 1)])
    == [(2, :below_shoulder(99.999))]
}

test "rounding may take X to either end of the travel, and no further" {
  gauge = Gauge { ..stepped_shop(0.1, 1).gauge, x: Travel { low: 20.01, high: 599.99 } }
  expect refusal(bend_of(22.046), gauge: gauge) == :once_rounded(:x_outside_travel(20))
  expect refusal(bend_of(each(22.047, 601.946)), gauge: gauge) is none
  expect refusal(bend_of(601.947), gauge: gauge) == :once_rounded(:x_outside_travel(600))

  on_steps = Gauge { ..gauge, x: Travel { low: 20, high: 600 } }
  expect refusal(bend_of(each(22.046, 601.947)), gauge: on_steps) is none
}

test "rounding may not take R out of the travel" {
  gauge = Gauge { ..stepped_shop(0.1, 1).gauge, r: Travel { low: 110.2, high: 249.8 } }
  expect refusal(bend_of(50, lift: 9.499), gauge: gauge) == :once_rounded(:r_outside_travel(110))
  expect refusal(bend_of(50, lift: each(9.5, 148.499)), gauge: gauge) is none
  expect refusal(bend_of(50, lift: 148.5), gauge: gauge) == :once_rounded(:r_outside_travel(250))
}

test "rounding may take R down to the shoulder, and no lower" {
  expect refusal(bend_of(50, lift: -0.9), gauge: stepped_shop(0.1, 0.5).gauge) is none

  gauge = stepped_shop(0.1, 0.3).gauge
  expect refusal(bend_of(50, lift: -0.95), gauge: gauge) is none
  expect refusal(bend_of(50, lift: -0.951), gauge: gauge) == :once_rounded(:below_shoulder(99.9))
}

test "rounding may not take a flange off the shoulder" {
  gauge = stepped_shop(0.1, 1).gauge
  expect refusal(bend_of(11.346), gauge: gauge) == :once_rounded(:flange_too_short(9.3, 9.317))
  expect refusal(bend_of(11.347), gauge: gauge) is none
  expect refusal(bend_of(11.496), gauge: stepped_shop(1, 1).gauge)
    == :once_rounded(:flange_too_short(9, 9.317))
}

test "a bend that's refused at its exact figures keeps that reason, however they round" {
  gauge = stepped_shop(0.5, 0.5).gauge
  expect refusal(bend_of(601.998), gauge: gauge) == :x_outside_travel(600.001)
  expect refusal(bend_of(50, lift: 149.001), gauge: gauge) == :r_outside_travel(250.001)
  expect refusal(bend_of(50, lift: -1.001), gauge: gauge) == :below_shoulder(99.999)
  expect refusal(bend_of(11.313), gauge: gauge) == :flange_too_short(9.316, 9.317)

  // Rounded, this one would be below the shoulder, which is an earlier reason.
  expect refusal(bend_of(700, lift: -1), gauge: stepped_shop(0.5, 0.3).gauge)
    == :x_outside_travel(698.003)
}

type PartSize = Length where it <= 200

// Draws the finished part in the die, and returns how far the tip of its outer face is from the
// centre line. It's negative if the flange ends inside the curve.
fn tip_from_centre(tooling: Tooling, angle: Angle, outside: Millimetres) -> F64 {
  outer = max(0.16 * F64(tooling.die.opening), F64(tooling.punch.radius)) + F64(tooling.thickness)
  half_angle = F64(angle) * pi / 360.0

  // Both of these run along the leg, from the corner where the outer faces would meet.
  to_curve = outer / half_angle.tan()
  to_tip = F64(outside) + if angle < 90 { to_curve - outer } else { 0.0 }
  if to_tip < to_curve { -1.0 } else { to_tip * half_angle.sin() }
}

test "a flange is long enough just when it rests on the shoulder, both flat and bent" (
  sizes: (PartSize, PartSize, PartSize),
  angle: Angle,
  outside: PartSize,
) {
  // The sheet and the punch are drawn smaller than the die, so that most bends fit in it.
  (thickness, radius, opening) = (sizes.0.div(8, :up), sizes.1.div(4, :up), sizes.2)
  tooling = Tooling {
    thickness,
    punch: Punch { name: "punch", angle, radius },
    die: Die { name: "die", angle, opening, height: 100 },
  }

  anywhere = Travel { low: -1000, high: 1000 }
  bend = bend_of(outside, angle)
  shoulder = F64(opening) / 2.0
  flat = F64(position(tooling, bend).x)

  // The flange may be 2 µm out either way, for the rounding of X and of its limit.
  match refusal(bend, tooling, Gauge { x: anywhere, r: anywhere }) {
    none => expect flat > shoulder and tip_from_centre(tooling, angle, outside + 0.002) >= shoulder
    some(:flange_too_short(_, _)) => {
      expect flat <= shoulder or tip_from_centre(tooling, angle, outside - 0.002) < shoulder
    }
    some(other) => expect other is :wider_than_die(_)
  }
}
