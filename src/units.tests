expect micrometres(parse_length("flange", "25.4")) == 25_400
expect parse_length("flange", "0.001") == 0.001
expect parse_offset("lift", "-0.5") == -0.5
expect parse_angle("179.99") == 179.99
expect as_typed(parse_length("flange", "100.000")) == "100"

test "a length is never rounded or guessed at" {
  word = each("", "0", "-1", "1,5", "2mm", "nan", "1.0004", "1000000.001", "99999999999999999999")
  expect parse_length("flange", word) fails BadNumber { .. }
}

test "a comma is neither a decimal point nor a separator" {
  expect parse_length("flange", "1,500") fails BadNumber { .. }
}

test "other spellings of an exact number are that number" {
  expect parse_length("flange", each("+25.4", "025.4", "25.40000")) == 25.4
}

test "an exponent makes a bad number, even if it's exact" {
  expect parse_length("flange", each("2.54e1", "2.54001e1", "254E-1", "25.4e0")) fails BadNumber {
    ..,
  }
}

// The thousandths that a word spells, if it's digits with at most one point, after at most one
// sign.
fn thousandths(word: Str) -> Int? {
  unsigned = word.strip_prefix("+") else word.strip_prefix("-") else word
  (whole, after_point) = unsigned.cut('.')
  digits = whole + (after_point else "")
  if digits.is_empty() or not digits.bytes.all(byte => byte.is_digit()) { return none }

  scaled = (try digits.to_int()) * 1000
  divisor = 10.pow(digits.size - whole.size)
  if scaled % divisor != 0 { return none }
  if word.starts_with("-") { -scaled / divisor } else { scaled / divisor }
}

test "a short word is a number just when it's digits, with perhaps a point and a sign" {
  marks = ["", "0", "4", ".", "+", "-", "e", "E", "_"]
  start = "{each(marks)}{each(marks)}"
  for third in marks {
    for fourth in marks {
      for fifth in marks {
        word = "{start}{third}{fourth}{fifth}"
        number = thousandths(word)
        offset = some(parse_offset("lift", word).units) catch _ { none }
        length = some(parse_length("flange", word).units) catch _ { none }
        angle = some(parse_angle(word).units * 10) catch _ { none }
        expect (word, offset) == (word, number)
        expect length == if number is some(1..) { number } else { none }
        expect angle
          == if number is some(n) and 0 < n < 180_000 and n % 10 == 0 { number } else { none }
      }
    }
  }
}

test "an angle is between folded and flat" {
  expect parse_angle(each("0", "180", "-90", "90.001", "right")) fails BadNumber { .. }
}

test "what's shown can be typed back" (length: Length, offset: Offset, angle: Angle) {
  expect parse_length("flange", as_typed(length)) == length
  expect parse_offset("lift", as_typed(offset)) == offset
  expect parse_angle(as_typed(angle)) == angle
}

test "a length goes to the nearest multiple, and up from halfway" {
  expect nearest_multiple(each(47.95, 48, 48.049), 0.1) == 48
  expect nearest_multiple(48.05, 0.1) == 48.1
  expect nearest_multiple(each(-0.05, 0.049), 0.1) == 0
  expect nearest_multiple(-0.051, 0.1) == -0.1

  // An odd step has no halfway.
  expect nearest_multiple(48.012, 0.025) == 48
  expect nearest_multiple(48.013, 0.025) == 48.025
  expect nearest_multiple(48.013, 0.001) == 48.013
}
