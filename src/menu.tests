fn shown(names: [Str], typed: Str) -> List<Text> {
  choices = names.map(name => Choice { name, label: name })
  narrow(choices, typed).indexes.map(index => choices[index].name)
}

expect shown(["V80", "v8", "V16"], "") == ["V80", "v8", "V16"]
expect shown(["V80", "v8", "V16"], " V8 ") == ["v8", "V80"]

test "an accent counts, whether it's one character or two" {
  expect shown(["E1", "É1"], each("é1", "e\u{301}1")) == ["É1"]
  expect shown(["É1", "E\u{301}12", "E1"], "e1") == ["E1"]
}

test "part of a name is found in any case" {
  expect shown(["V8", "Straße"], each("straß", "STRAß", "STRASS")) == ["Straße"]
}

test "the start of one of a name's words ranks it first, in any case" {
  expect shown(["Zone", "GooseNeck"], each("ne", "NE")) == ["GooseNeck", "Zone"]
}

expect shown(["Gun", "GooseNeck"], each("gn", "GN", "goose neck")) == []

// Every word of one letter up to `longest`. Lists of the same size give their words in one order.
fn words_of(letters: [Str], longest: Size) -> List<Text> {
  if longest == 0 { return [] }
  endings = [Text("")] + words_of(letters, longest - 1)
  letters.flat_map(letter => endings.map(ending => "{letter}{ending}"))
}

test "a menu lists just the names that hold what's typed, in either case" {
  (small, capital) = (["v", "e", "é", "8", "-"], ["V", "E", "É", "8", "-"])
  plain_names = words_of(small, 4)
  names = words_of(each(small, capital), 4)
  choices = names.map(name => Choice { name, label: "{name}: v8 é-e" })
  plain_words = words_of(small, 3)
  padding = each("", " ")
  for index, typed in words_of(each(small, capital), 3) {
    holding = List
      .filled_by(names.size, at => Size(at))
      .filter(at => plain_names[at].contains(plain_words[index]))
    expect narrow(choices, "{padding}{typed}{padding}").indexes.sorted() == holding
  }
}
