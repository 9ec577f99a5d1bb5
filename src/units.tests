expect micrometres(parse_length("flange", "25.4")) == 25_400
expect parse_length("flange", "0.001") == 0.001
expect parse_offset("lift", "-0.5") == -0.5
expect parse_angle("179.99") == 179.99
expect as_typed(parse_length("flange", "100.000")) == "100"

test "a length is never rounded or guessed at" {
  word = each("", "0", "-1", "1,5", "2mm", "nan", "1.0004", "1000000.001", "99999999999999999999")
  expect parse_length("flange", word) fails BadNumber { .. }
}

test "a comma is neither a decimal point nor a separator" {
  expect parse_length("flange", "1,500") fails BadNumber { .. }
}

test "other spellings of an exact number are that number" {
  expect parse_length("flange", each("+25.4", "025.4", "25.40000", "2.54e1")) == 25.4
  expect parse_length("flange", "2.54001e1") fails BadNumber { .. }
}

test "an angle is between folded and flat" {
  expect parse_angle(each("0", "180", "-90", "90.001", "right")) fails BadNumber { .. }
}

test "what's shown can be typed back" (length: Length, offset: Offset, angle: Angle) {
  expect parse_length("flange", as_typed(length)) == length
  expect parse_offset("lift", as_typed(offset)) == offset
  expect parse_angle(as_typed(angle)) == angle
}
