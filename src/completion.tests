import ./samples { sample_shop }

fn offered(before: Str) -> Text {
  var session = Session.new(sample_shop())
  for _ in 0..3 { _ = session.answer("bend 90 50 outside") }
  complete(session, before).candidates.join(" ")
}

expect offered("t") == "thickness tools"
expect offered("punch p88") == "P88-R0.8 P88-R3"
expect offered("DIE ") == "V8 V16 V16-30 V40"
expect offered("die V16 ") == ""
expect offered("thickness 2\npunch g") == "Gooseneck"
expect offered("flange ") == "B1 B2 B3"
expect offered("order b2 ") == "B1 B3"
expect offered("bend 90 50 ") == "outside inside"
expect offered("change B1 90 50 i") == "inside"
expect offered("bend 90 50 inside ") == "from lift"
expect offered("bend 90 50 inside l") == "lift"
expect offered("bend 90 50 inside from ") == "B1 B2 B3"
expect offered("bend 90 50 inside from B1 ") == "lift"

expect offered("bend 90 50 inside {each("lift", "lift 2", "from B1 lift", "from B1 lift 2")} ")
  == ""

expect offered("change B2 90 50 inside f") == "from"
expect offered("change b2 90 50 inside FROM b") == "B1 B3"
expect offered("change B2 90 50 inside from B1 ") == "lift"
expect offered("flange B2 50 inside ") == ""

test "only the last word is replaced" (before: Text) {
  start = complete(Session.new(sample_shop()), before).start
  expect not before[start..].has(' ')
  expect complete(Session.new(sample_shop()), "{before} V").start == before.size + 1
}
