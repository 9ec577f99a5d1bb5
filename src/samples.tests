// What the tests of several modules share.
import ./geometry { Bend, BendNumber, Flange, Tooling }
import ./shop { Resolution, Shop }
import ./units { Angle, Length, Offset, XStep }

pub const shop_file: [u8] = embed "../examples/shop.txt"

pub fn sample_shop() -> Shop {
  shop.parse(shop_file.utf8_lossy()) catch e { panic("the example is valid: {e.message}") }
}

// The example shop, with a gauge that's set in these steps.
pub fn stepped_shop(x: XStep, r: Length) -> Shop {
  var machine = sample_shop()
  machine.gauge.resolution = Resolution { x, r }
  machine
}

// With 2 mm of sheet, X at 90 degrees is the outside dimension less 1.997 mm, and R is 101 mm.
pub fn sample_tooling(thickness: Length = 2, punch: Str = "P88-R0.8", die: Str = "V16") -> Tooling {
  Tooling {
    thickness,
    punch: sample_shop().punch(punch) else panic("the example has that punch"),
    die: sample_shop().die(die) else panic("the example has that die"),
  }
}

pub fn bend_of(
  outside: Length,
  angle: Angle = 90,
  lift: Offset = 0,
  from: BendNumber? = none,
) -> Bend {
  Bend { angle, flange: Flange { length: outside, side: :outside }, from, lift }
}
