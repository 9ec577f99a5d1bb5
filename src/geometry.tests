import math { pi }

fn tooling_for(thickness: Length, opening: Length = 16, radius: Length = 0.8) -> Tooling {
  Tooling {
    thickness,
    punch: Punch { name: "punch", angle: 30, radius },
    die: Die { name: "die", angle: 30, opening, height: 100 },
  }
}

fn outside(length: Length) -> Flange { Flange { length, side: :outside } }
fn inside(length: Length) -> Flange { Flange { length, side: :inside } }

// The expected values come from the standard's formulas for the compensation value, by calculator.
test "2 mm in a 16 mm die" {
  tooling = tooling_for(2)
  expect gauge_x(tooling, 90, outside(50)) == 48.003
  expect gauge_x(tooling, 90, inside(48)) == 48.003
  expect gauge_x(tooling, 135, outside(50)) == 49.393
  expect gauge_x(tooling, 135, inside(49.172)) == 49.393
  expect gauge_x(tooling, 45, outside(50)) == 49.285
  expect gauge_x(tooling, 45, inside(48)) == 49.285
}

// A wide punch sets the radius, and past five thicknesses the middle of the sheet keeps its length.
expect gauge_x(tooling_for(1, opening: 40, radius: 10), 90, outside(50)) == 47.247

expect gauge_r(tooling_for(2), 0) == 101
expect gauge_r(tooling_for(1.5), -0.25) == 100.5
expect gauge_r(tooling_for(1.519), 0) == 100.76
expect gauge_r(tooling_for(0.001), 0) == 100.001

type Thickness = Length where it <= 6
type Leg = Length where it <= 2000

// Draws one face of a bent part, and measures it as a drawing would. The gauged leg runs along the
// x axis, and the curve is centred on (straight, 0).
fn measure_face(straight: F64, radius: F64, angle: Angle) -> Length {
  turn = pi - F64(angle) * pi / 180.0
  (end_x, end_y) = (straight + radius * turn.sin(), -radius * turn.cos())

  // Follow the other leg back to this one, unless the curve itself is the furthest point.
  corner_x = end_x - (end_y + radius) / turn.sin() * turn.cos()
  furthest = if angle < 90 { straight + radius } else { corner_x }
  Millimetres.from_float(furthest, :half_up) else panic("the part is a few metres")
}

test "either face of a drawn part gives its flat length" (
  thickness: Thickness,
  leg: Leg,
  angle: Angle,
) {
  tooling = tooling_for(thickness, opening: 50)
  (straight, radius, sheet) = (F64(leg), 8.0, F64(thickness))
  correction = min(0.65 + (radius / sheet).log10() / 2.0, 1.0)
  arc = pi * (180.0 - F64(angle)) / 180.0 * (radius + sheet / 2.0 * correction)
  flat = straight + arc / 2.0

  // Each rounding is half a micrometre at most: the drawing's, and then one or two of the code's.
  from_outside = gauge_x(tooling, angle, outside(measure_face(straight, radius + sheet, angle)))
  from_inside = gauge_x(tooling, angle, inside(measure_face(straight, radius, angle)))
  expect (F64(from_outside) - flat).abs() <= 0.001
  expect (F64(from_inside) - flat).abs() <= 0.0015
}

test "the extremes of every input have an answer" {
  tooling = tooling_for(each(0.001, 1_000_000), each(0.001, 1_000_000), each(0.001, 1_000_000))
  angle: Angle = each(0.01, 90, 90.01, 179.99)
  expect gauge_x(tooling, angle, inside(1_000_000)) >= gauge_x(tooling, angle, outside(1_000_000))
}
