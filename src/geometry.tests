import math { pi }

fn tooling_for(thickness: Length, opening: Length = 16, radius: Length = 0.8) -> Tooling {
  Tooling {
    thickness,
    punch: Punch { name: "punch", angle: 30, radius },
    die: Die { name: "die", angle: 30, opening, height: 100 },
  }
}

fn outside(length: Length, angle: Angle = 90) -> Bend {
  Bend { angle, flange: Flange { length, side: :outside } }
}

fn inside(length: Length, angle: Angle = 90) -> Bend {
  Bend { angle, flange: Flange { length, side: :inside } }
}

fn web(bend: Bend) -> Bend { Bend { ..bend, from: 1 } }
fn lifted(lift: Offset) -> Bend { Bend { ..outside(50), lift } }

// The expected values come from the standard's formulas for the compensation value, by calculator.
test "2 mm in a 16 mm die" {
  tooling = tooling_for(2)
  expect gauge_x(tooling, outside(50)) == 48.003
  expect gauge_x(tooling, inside(48)) == 48.003
  expect gauge_x(tooling, outside(50, angle: 135)) == 49.393
  expect gauge_x(tooling, inside(49.172, angle: 135)) == 49.393
  expect gauge_x(tooling, outside(50, angle: 45)) == 49.285
  expect gauge_x(tooling, inside(48, angle: 45)) == 49.285
}

// A wide punch sets the radius, and past five thicknesses the middle of the sheet keeps its length.
expect gauge_x(tooling_for(1, opening: 40, radius: 10), outside(50)) == 47.247

// Returns inside to outside, half deduction, half allowance and width, in micrometres.
fn dimensions(thickness: Length, opening: Length, radius: Length, angle: Angle) -> [Int; 4] {
  shape = curve(tooling_for(thickness, opening, radius), angle)
  [
    shape.inside_to_outside.units,
    shape.half_deduction.units,
    shape.half_allowance.units,
    shape.width.units,
  ]
}

// These were worked out apart from the code, with the width by the law of cosines. At 90 degrees a
// sine would pass for a cosine, so most of them are at other angles.
test dimensions {
  2, 16, 0.8, 30    => [2000, 288, 4272, 8809]
  2, 16, 0.8, 60    => [2000, 1142, 3418, 7898]
  2, 16, 0.8, 89.99 => [2000, 1996, 2564, 6449]
  2, 16, 0.8, 90    => [2000, 1997, 2563, 6449]
  2, 16, 0.8, 90.01 => [2000, 1996, 2563, 6448]
  2, 16, 0.8, 120   => [1155, 924, 1709, 4560]
  2, 16, 0.8, 170   => [175, 114, 285, 795]
  8, 16, 0.8, 135   => [3314, 2736, 1638, 8082]
  1, 40, 10, 135    => [414, 433, 4123, 8419]
}

// Past 20 times the inside radius, the formula would put the layer outside the sheet. A bend this
// open still fits in the die.
test "in thick plate, the layer that keeps its length stops at the inner face" {
  expect dimensions(40, 16, 0.8, 170) == [3500, 3407, 316, 7419]
  expect dimensions(60, 16, 0.8, 170) == [5249, 5250, 223, 10_905]
}

expect gauge_r(tooling_for(2), lifted(0)) == 101
expect gauge_r(tooling_for(1.5), lifted(-0.25)) == 100.5
expect gauge_r(tooling_for(1.519), lifted(0)) == 100.76
expect gauge_r(tooling_for(0.001), lifted(0)) == 100.001

test "a 2 mm channel's web has the same X from either side" {
  expect gauge_x(tooling_for(2), web(each(outside(100), inside(96)))) == 98.003
}

expect gauge_r(tooling_for(2), web(lifted(0))) == 104.56
expect gauge_r(tooling_for(2), web(lifted(2.5))) == 107.06
expect gauge_r(tooling_for(1.5, radius: 3), web(lifted(0))) == 104.5

// These dies give inside radii of 2.56048 and 2.56064 mm.
expect outer_radius(tooling_for(2, opening: 16.003)) == 4.56
expect outer_radius(tooling_for(2, opening: 16.004)) == 4.561

type Thickness = Length where it <= 6
type Leg = Length where it <= 2000

// Draws one face of a bent part, and returns the x at which a drawing would end its dimension. The
// gauged leg runs along the x axis, and the curve is centred on (0, 0).
fn dimension_end(radius: F64, angle: Angle) -> F64 {
  turn = pi - F64(angle) * pi / 180.0
  (end_x, end_y) = (radius * turn.sin(), -radius * turn.cos())

  // Follow the other leg back to this one, unless the curve itself is the furthest point.
  corner_x = end_x - (end_y + radius) / turn.sin() * turn.cos()
  if angle < 90 { radius } else { corner_x }
}

fn measure_face(straight: F64, radius: F64, angle: Angle) -> Length {
  furthest = straight + dimension_end(radius, angle)
  Millimetres.from_float(furthest, :half_up) else panic("the part is a few metres")
}

test "either face of a drawn part gives its flat length" (
  thickness: Thickness,
  leg: Leg,
  angle: Angle,
) {
  tooling = tooling_for(thickness, opening: 50)
  (straight, radius, sheet) = (F64(leg), 8.0, F64(thickness))
  correction = min(0.65 + (radius / sheet).log10() / 2.0, 1.0)
  arc = pi * (180.0 - F64(angle)) / 180.0 * (radius + sheet / 2.0 * correction)
  flat = straight + arc / 2.0

  // Each rounding is half a micrometre at most: the drawing's, and then one or two of the code's.
  from_outside = gauge_x(tooling, outside(measure_face(straight, radius + sheet, angle), angle))
  from_inside = gauge_x(tooling, inside(measure_face(straight, radius, angle), angle))
  expect (F64(from_outside) - flat).abs() <= 0.001
  expect (F64(from_inside) - flat).abs() <= 0.0015
}

type StandingAngle = Angle where it <= 90

test "either face of a drawn web puts the finger against the earlier bend's outer face" (
  thickness: Thickness,
  leg: Leg,
  earlier: StandingAngle,
  angle: Angle,
) {
  tooling = tooling_for(thickness, opening: 50)
  (straight, inner, outer) = (F64(leg), 8.0, 8.0 + F64(thickness))
  to_finger = F64(curve(tooling, angle).half_allowance) + straight + dimension_end(outer, earlier)
  for (side, radius) in [(Side.outside, outer), (Side.inside, inner)] {
    length = measure_face(dimension_end(radius, earlier) + straight, radius, angle)
    x = gauge_x(tooling, web(Bend { angle, flange: Flange { length, side } }))

    // Up to four roundings: the drawing's, half the curve's length, and two of the code's.
    expect (F64(x) - to_finger).abs() <= 0.002
  }
}

type ToolSize = Length where it <= 200

test "a curve has the dimensions of its drawing, with any sheet and tools" (
  thickness: ToolSize,
  opening: ToolSize,
  punch_radius: ToolSize,
  angle: Angle,
) {
  sheet = F64(thickness)
  inner = max(F64(opening) * 16.0 / 100.0, F64(punch_radius))
  outer = inner + sheet
  turn = pi - F64(angle) * pi / 180.0

  // The layer that keeps its length lies between the inner face and the middle of the sheet.
  depth = sheet * (0.325 + (inner / sheet).log10() / 4.0)
  half_arc = (inner + max(0.0, min(depth, sheet / 2.0))) * turn / 2.0

  // The outer face's curve runs from (0, -outer) to this point.
  (end_x, end_y) = (outer * turn.sin(), -outer * turn.cos())
  chord = (end_x * end_x + (end_y + outer) * (end_y + outer)).sqrt()

  (outer_end, inner_end) = (dimension_end(outer, angle), dimension_end(inner, angle))
  shape = curve(tooling_for(thickness, opening, punch_radius), angle)
  expect is_nearest(shape.inside_to_outside, outer_end - inner_end)
  expect is_nearest(shape.half_deduction, outer_end - half_arc)
  expect is_nearest(shape.half_allowance, half_arc)
  expect is_nearest(shape.width, chord)
  expect is_nearest(outer_radius(tooling_for(thickness, opening, punch_radius)), outer)

  // Along the leg, from the corner where the outer faces would meet.
  half_angle = F64(angle) * pi / 360.0
  (to_shoulder, to_curve) = (F64(opening) / 2.0 / half_angle.sin(), outer / half_angle.tan())
  expect is_nearest(shape.leg_in_die, max(to_shoulder - to_curve, 0.0))
}

// Half a micrometre, and a nanometre for the floats' own error.
fn is_nearest(rounded: Millimetres, exact: F64) -> Bool { (F64(rounded) - exact).abs() <= 0.000501 }

test "the extremes of every input have an answer" {
  tooling = tooling_for(each(0.001, 1_000_000), each(0.001, 1_000_000), each(0.001, 1_000_000))
  angle: Angle = each(0.01, 90, 90.01, 179.99)
  expect gauge_x(tooling, inside(1_000_000, angle)) >= gauge_x(tooling, outside(1_000_000, angle))
  expect gauge_r(tooling, web(lifted(1_000_000))) > gauge_r(tooling, lifted(1_000_000))
}
