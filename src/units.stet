// Lengths and angles, which are exact, and how they're typed and shown.

// Three decimal places make one unit a micrometre.
pub type Millimetres = Decimal(3)
pub type Degrees = Decimal(2)

// A kilometre is far beyond any machine, and keeps every sum from overflowing.
pub type Length = Millimetres where 0 < it <= 1_000_000
pub type Offset = Millimetres where -1_000_000 <= it <= 1_000_000

// The gauge's resolution in X. A larger one is likely to have been meant in micrometres.
pub type XStep = Length where it <= 1

// The angle between two legs, where 180 would be flat.
pub type Angle = Degrees where 0 < it < 180

// A word that isn't the number it should be. `name` says what the number was for.
pub data BadNumber { name: Text, word: Text, expected: Text }

pub fn BadNumber.message(self) -> Text { "the {@name} must be {@expected}, not \"{@word}\"" }

pub fn parse_length(name: Str, word: Str) -> Length {
  claim if succeeds { spells_length(word, result) }

  parse_number(name, word, "0.001 to 1000000 mm", (number: Millimetres) => Length.of(number))
}

pub fn parse_offset(name: Str, word: Str) -> Offset {
  claim if succeeds { spells_length(word, result) }

  parse_number(name, word, "-1000000 to 1000000 mm", (number: Millimetres) => Offset.of(number))
}

pub fn parse_x_step(word: Str) -> XStep {
  claim if succeeds { spells_length(word, result) }

  parse_number("X resolution", word, "0.001 to 1 mm", (number: Millimetres) => XStep.of(number))
}

pub fn parse_angle(word: Str) -> Angle {
  claim if succeeds { spells_angle(word, result) }

  parse_number("angle", word, "0.01 to 179.99 degrees", (number: Degrees) => Angle.of(number))
}

// `in_range` returns none for a number that's out of range, and `range` puts that in words.
fn parse_number<D: Decimal, T: Owned>(
  name: Str,
  word: Str,
  range: Str,
  in_range: fn(D) -> T?,
) -> T {
  // `Decimal.read` alone would take an exponent, and so read the typo 4e2 as 400.
  is_plain = word.bytes.all(byte => byte.is_digit() or byte is '.' | '+' | '-')
  if is_plain and D.read(word) is some(number) and in_range(number) is some(value) { return value }
  fail BadNumber { name, word, expected: "{range}, with up to {D.places} decimals" }
}

pub spec fn spells_length(word: Str, length: Millimetres) -> Bool {
  is_plain_number(word) and Millimetres.read(word) == length
}

pub spec fn spells_angle(word: Str, angle: Degrees) -> Bool {
  is_plain_number(word) and Degrees.read(word) == angle
}

// Only digits, a point and a sign, as on a drawing. `Decimal.read` says where each may stand.
spec fn is_plain_number(word: Str) -> Bool {
  every byte in word.bytes { byte is '0'..='9' | '.' | '+' | '-' }
}

// Multiples count from 0, and a length that's halfway between two goes up.
pub fn nearest_multiple(length: Millimetres, step: Length) -> Millimetres {
  claim result.units % step.units == 0
  claim -step < (result - length) * 2 <= step

  below = length - Millimetres.units(length.units.floor_mod(step.units))
  if (length - below) * 2 < step { below } else { below + step }
}

// Shows a number as it would be typed: 1.5, and not 1.500.
pub fn as_typed<D: Decimal>(number: D) -> Text { number.text().without_trailing_zeros() }

pub fn micrometres(length: Millimetres) -> Int { length.units }
