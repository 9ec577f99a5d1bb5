import ./samples { sample_shop, stepped_shop }

fn session_after(lines: [Str], take machine: Shop = sample_shop()) -> Session {
  var session = Session.new(machine)
  for line in ["thickness 2", "punch P88-R0.8", "die V16"] { _ = session.answer(line) }
  for line in lines { _ = session.answer(line) }
  session
}

fn last_line(lines: [Str]) -> Text {
  session_after(lines).describe().lines().last() else panic("a setup is always described")
}

test "the console says what it still needs, in any order" {
  var session = Session.new(sample_shop())
  expect session.answer("show").text == "Still needed: thickness, punch, die, bend.\n"
  expect session.answer("die v16").text == "Still needed: thickness, punch, bend.\n"
  expect session.answer("bend 90 50 outside").text == """
    step  bend  angle  flange (mm)  side     lift (mm)
       1  B1       90           50  outside          0
    Still needed: thickness, punch.

    """
}

test "each bend gets its X and R in micrometres" {
  var session = session_after(["bend 90 50 outside", "bend 90 48 inside"])
  expect session.answer("bend 135 50 outside lift 2.5").text == """
    2 mm sheet, punch P88-R0.8, die V16
    step  bend  angle  flange (mm)  side     lift (mm)  X (µm)  R (µm)
       1  B1       90           50  outside          0   48003  101000
       2  B2       90           48  inside           0   48003  101000
       3  B3      135           50  outside        2.5   49393  103500

    """
}

test "change replaces the whole bend, and no other" {
  var session = session_after(["bend 90 20 outside lift 3", "bend 90 30 outside lift 1"])
  expect session.answer("change B1 135 49.172 inside").text == """
    2 mm sheet, punch P88-R0.8, die V16
    step  bend  angle  flange (mm)  side     lift (mm)  X (µm)  R (µm)
       1  B1      135       49.172  inside           0   49393  101000
       2  B2       90           30  outside          1   28003  102000

    """
}

test "a refused setup has no positions until every bend is mended" {
  var session = session_after(["bend 90 700 outside", "bend 90 50 outside"])
  expect session.answer("bend 90 50 outside lift -3").text == """
    2 mm sheet, punch P88-R0.8, die V16
    step  bend  angle  flange (mm)  side     lift (mm)
       1  B1       90          700  outside          0
       2  B2       90           50  outside          0
       3  B3       90           50  outside         -3
    Refused: B1 needs X 698003 µm, outside the travel of 5000 to 600000 µm.
    Refused: B3 needs R 98000 µm, below the die's shoulder at 100000 µm.

    """
  expect not session.answer("flange B1 70 outside").text.contains("X (µm)")
  expect session.answer("remove B3").text.contains("68003")
}

test "each of the other refusals gives its reason" {
  expect last_line(["bend 90 30 outside", "bend 90 100 outside from B1", "order B2 B1"])
    == "Refused: B2 starts at B1, which isn't made yet."
  expect last_line(["bend 135 30 outside", "bend 90 100 outside from B1"])
    == "Refused: B2 starts at B1, which is more open than 90 degrees."
  expect last_line(["bend 45 50 outside"]) == "Refused: B1 is sharper than the punch's 88 degrees."
  expect last_line(["bend 85 50 outside", "punch Acute30"])
    == "Refused: B1 is sharper than the die's 88 degrees."
  expect last_line(["bend 90 50 outside", "thickness 20"])
    == "Refused: B1 curves across 31905 µm, more than the die's opening of 16000 µm."
  expect last_line(["bend 90 9 outside"])
    == "Refused: B1 has too short a flange: X is 7003 µm, and these tools need 9317 µm."
  expect last_line(["bend 90 50 outside lift 200"])
    == "Refused: B1 needs R 301000 µm, outside the travel of 60000 to 250000 µm."
}

test "with a resolution, X and R are rounded, and what was typed isn't" {
  var session =
    session_after(["bend 90 50.004 outside", "bend 90 48.004 inside"], stepped_shop(0.01, 0.5))
  expect session.answer("bend 135 50 outside lift 2.3").text == """
    2 mm sheet, punch P88-R0.8, die V16
    step  bend  angle  flange (mm)  side     lift (mm)  X (µm)  R (µm)
       1  B1       90       50.004  outside          0   48010  101000
       2  B2       90       48.004  inside           0   48010  101000
       3  B3      135           50  outside        2.3   49390  103500

    """
}

test "a bend that only its rounding takes past a limit is refused, and the refusal says so" {
  var session = session_after(["bend 90 50 outside"], stepped_shop(0.01, 0.3))
  expect session.answer("bend 90 50 outside lift -1").text == """
    2 mm sheet, punch P88-R0.8, die V16
    step  bend  angle  flange (mm)  side     lift (mm)
       1  B1       90           50  outside          0
       2  B2       90           50  outside         -1
    Refused: B2 needs R 99900 µm, below the die's shoulder at 100000 µm, once it's rounded.

    """
  expect session.first_refused() == BendNumber(2)
}

test "an unknown tool or bend is a mistake" {
  var session = session_after([])
  expect session.answer("die P88-R3") fails Mistake {
    message: `the shop has no die named "P88-R3". Type tools for the list`,
  }

  expect session.answer("punch V16") fails Mistake {
    message: `the shop has no punch named "V16". Type tools for the list`,
  }

  expect session.answer("remove B1") fails Mistake { message: "there's no bend B1" }
}

test "a bend can't start at itself, or at one that isn't there" {
  (line, message) = each(
    ("bend 90 100 outside from B3", "there's no bend B3"),
    ("bend 90 100 outside from B2", "there's no bend B2"),
    ("change B1 90 30 outside from B2", "there's no bend B2"),
    ("change B2 90 30 outside from B2", "there's no bend B2"),
    ("change B1 90 30 outside from B1", "B1 can't start at itself"),
  )
  lines: [Str] = ["bend 90 30 outside", "bend 90 30 outside", "remove B2"]
  var session = session_after(lines)
  expect session.answer(line) fails Mistake { message }
  expect session == session_after(lines)
}

test "flange keeps a bend's from, and change drops it" {
  web: [Str] = ["bend 90 30 outside", "bend 90 100 outside from B1 lift 1"]
  var session = session_after(web)
  expect session.answer("flange B2 96 inside").text
    .ends_with(" inside from B1          1   98003  105560\n")
  expect session.answer("change B2 90 96 inside").text
    .ends_with(" inside           0   96003  101000\n")
}

test "a bend can't be removed while others start at it, and each of them is named" {
  var session = session_after([
    "bend 90 30 outside",
    "bend 90 40 outside from B1",
    "bend 90 50 outside from B2",
    "bend 90 60 outside from B1",
  ])
  expect session.answer("remove B1") fails Mistake {
    message: "B1 can't be removed while B2, B4 start at it",
  }

  expect session.answer("remove B2") fails Mistake {
    message: "B2 can't be removed while B3 starts at it",
  }

  for line in ["remove B4", "change B2 90 40 outside", "remove B1"] { _ = session.answer(line) }
  expect session.setup.bends.keys() == [BendNumber(2), BendNumber(3)]
}

test "a table shows from while the setup is unfinished" {
  var session = Session.new(sample_shop())
  _ = session.answer("bend 90 30 outside")
  expect session.answer("bend 90 96 inside from B1").text == """
    step  bend  angle  flange (mm)  side            lift (mm)
       1  B1       90           30  outside                 0
       2  B2       90           96  inside from B1          0
    Still needed: thickness, punch, die.

    """
}

test "a new part starts from nothing" {
  expect session_after(["bend 90 50 outside", "new"]) == Session.new(sample_shop())
}

test "new tells what was wrong with the part that it ends, and only once" {
  (line, fault) = each(
    ("bend 90 50 outside", none),
    ("bend 90 700 outside", some(Fault.refused)),
    ("show", some(Fault.half_made)),
  )
  var session = session_after([])
  expect session.answer(line).failed_part is none
  expect session.answer("new").failed_part == fault
  expect session.answer("new").failed_part is none
}

test "tools ends with one more line if the shop has a resolution" {
  var plain = Session.new(sample_shop()), stepped = Session.new(stepped_shop(0.01, 0.5))
  expect stepped.answer("tools").text
    == plain.answer("tools").text + "Its resolution is 10 µm in X, and 500 µm in R.\n"
}

test "help lists every command, and fits in 80 columns" {
  var session = session_after([])
  help = session.answer("help").text
  expect command.Verb.all.all(verb => help.contains(verb.usage()))
  expect help.contains("With from B1")
  expect help.lines().all(line => line.size <= 80)
}

test "a bend takes its name and its position with it to a new step" {
  var session = session_after(["bend 90 20 outside", "bend 90 30 outside lift 1", "order B2 B1"])
  expect session.answer("flange B1 25 outside").text == """
    2 mm sheet, punch P88-R0.8, die V16
    step  bend  angle  flange (mm)  side     lift (mm)  X (µm)  R (µm)
       1  B2       90           30  outside          1   28003  102000
       2  B1       90           25  outside          0   23003  101000

    """
  expect session.answer("order B1") fails Mistake {
    message: "an order has to name every bend once",
  }
}
