fn shown(names: [Str], typed: Str) -> List<Text> {
  choices = names.map(name => Choice { name, label: name })
  narrow(choices, typed).map(index => choices[index].name)
}

expect shown(["V80", "v8", "V16"], "") == ["V80", "v8", "V16"]
expect shown(["V80", "v8", "V16"], " V8 ") == ["v8", "V80"]

test "a whole name comes first, though the search ignores accents" {
  expect shown(["E1", "É1"], "é1") == ["É1", "E1"]
  expect shown(["É1", "E1"], "e1") == ["E1", "É1"]
}

test "part of a name is found in any case" {
  expect shown(["V8", "Straße"], each("straß", "STRAß", "STRASS")) == ["Straße"]
}

test "the initials of a name's words rank it first, in any case" {
  expect shown(["Gun", "GooseNeck"], each("gn", "GN")) == ["GooseNeck", "Gun"]
}
