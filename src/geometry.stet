// Where the finger has to be for one bend. This is air bending, by DIN 6935.
import ./shop { Die, Punch }
import ./units { Angle, Length, Millimetres, Offset }

// What all the bends of a part share.
pub data Tooling { thickness: Length, punch: Punch, die: Die }

// The face of the sheet that the drawing dimensions a flange from.
pub type Side = outside | inside

pub data Flange { length: Length, side: Side }

// A bend keeps its number wherever it's moved in the order.
pub type BendNumber = distinct Int

// The flange starts at the bend `from`, whose outer face stands against the finger, or else at the
// sheet's edge. `lift` raises the finger, or lowers it if it's negative.
pub data Bend { angle: Angle, flange: Flange, from: BendNumber? = none, lift: Offset = 0 }

// The dimensions of a bend's curve, each to the nearest micrometre.
pub data Curve {
  inside_to_outside: Millimetres,  // how much longer an outside dimension is than an inside one
  half_deduction: Millimetres,     // how much longer an outside dimension is than the flat flange
  half_allowance: Millimetres,     // the flat length that goes into one half of the curve
  width: Millimetres,              // across the outer face, from where the curve starts to its end
  leg_in_die: Millimetres,         // once it's bent, from the curve's end to the die's shoulder
}

type Share = Decimal(2)

// In air bending, the sheet takes this share of the die's opening as its inside radius.
const radius_per_opening: Share = 0.16

pub fn curve(tooling: Tooling, angle: Angle) -> Curve {
  thickness = F64(tooling.thickness)
  radius = max(F64(tooling.punch.radius), F64(radius_per_opening) * F64(tooling.die.opening))
  half_turn = (180.0 - F64(angle)).to_radians() / 2.0

  // How far a dimension runs past the start of the curve, for each unit of radius. It ends at the
  // corner where the faces would meet, or on a sharp bend at the tangent to the curve.
  is_sharp = angle <= 90
  setback = if is_sharp { 1.0 } else { half_turn.tan() }
  half_allowance = half_turn * (radius + k_factor(radius, thickness) * thickness)
  width = 2.0 * (radius + thickness) * half_turn.sin()

  // The room on each side of the curve, which the sloping leg has to cross. A curve that's as wide
  // as the die leaves none.
  beside_curve = max(F64(tooling.die.opening) - width, 0.0) / 2.0

  Curve {
    inside_to_outside: if is_sharp { tooling.thickness } else { rounded(thickness * setback) },
    half_deduction: rounded((radius + thickness) * setback - half_allowance),
    half_allowance: rounded(half_allowance),
    width: rounded(width),
    leg_in_die: rounded(beside_curve / (F64(angle).to_radians() / 2.0).sin()),
  }
}

// How deep in the sheet the layer that keeps its length lies, as a share of the thickness. The
// formula is held between the inner face and the middle of the sheet.
fn k_factor(radius: F64, thickness: F64) -> F64 {
  (0.65 + 0.5 * (radius / thickness).log10()).clamp(0.0, 1.0) / 2.0
}

fn rounded(millimetres: F64) -> Millimetres {
  Millimetres.from_float(millimetres, :half_up) else panic("every dimension is under 10,000 km")
}

// The inside radius, to the nearest micrometre, plus the thickness. It's the same at any angle.
pub fn outer_radius(tooling: Tooling) -> Millimetres {
  claim {
    inside = (result - tooling.thickness).units
    exact = max(100 * tooling.punch.radius.units, 16 * tooling.die.opening.units)
    -50 <= 100 * inside - exact <= 50
  }

  from_die =
    tooling.die.opening.mul(radius_per_opening, :half_up) else panic("it's less than the opening")
  max(tooling.punch.radius, from_die) + tooling.thickness
}

// X is the distance from the die's centre line to the finger. From an edge, that's the flange's
// flat length.
pub fn gauge_x(tooling: Tooling, bend: Bend) -> Millimetres {
  (flange, shape) = (bend.flange, curve(tooling, bend.angle))
  outside = match (flange.side, bend.from) {
    (:outside, _) => flange.length
    (:inside, none) => flange.length + shape.inside_to_outside

    // The dimension starts at the inner face, and the finger is against the outer one.
    (:inside, some(_)) => tooling.thickness + flange.length + shape.inside_to_outside
  }

  outside - shape.half_deduction
}

// The flange has to pass the die's rear shoulder, and still reach it once it's been drawn in. An
// earlier bend's curve can't rest there, so it doesn't count. `shape` is this bend's curve.
pub fn shortest_x(tooling: Tooling, bend: Bend, shape: Curve) -> Millimetres {
  past_shoulder = tooling.die.opening.div(2, :down) + 0.001
  from_edge = max(past_shoulder, shape.half_allowance + shape.leg_in_die)
  if bend.from is none { from_edge } else { from_edge + outer_radius(tooling) }
}

// R is the height above the table at which the finger touches the sheet. With no lift, that's the
// middle of the edge of a sheet that lies on the die, or where a standing flange's curve ends.
pub fn gauge_r(tooling: Tooling, bend: Bend) -> Millimetres {
  // If the middle falls between two micrometres, the finger takes the upper one.
  claim if bend.from is none {
    tooling.thickness <= (result - bend.lift - tooling.die.height) * 2 <= tooling.thickness + 0.001
  }

  claim if bend.from is not none {
    result == tooling.die.height + outer_radius(tooling) + bend.lift
  }

  // However thin the sheet is, only a negative lift can bring the finger down to the shoulder.
  claim if bend.lift >= 0 { result > tooling.die.height }

  above_die = match bend.from {
    none => tooling.thickness.div(2, :half_up)
    some(_) => outer_radius(tooling)
  }

  tooling.die.height + above_die + bend.lift
}
