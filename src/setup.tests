import ./samples { bend_of, sample_shop, sample_tooling }

fn three_bends() -> Setup {
  tooling = sample_tooling()
  var setup = Setup { thickness: tooling.thickness, punch: tooling.punch, die: tooling.die }
  for bend in [bend_of(20), bend_of(30, lift: 5), bend_of(40)] { setup.add(bend) }
  setup
}

fn Setup.numbers(self) -> List<Int> { @bends.map((number, _) => Int(number)) }

test "the tooling needs all three of its parts" {
  expect three_bends().tooling() == sample_tooling()
  expect Setup { ..three_bends(), thickness: none }.tooling() is none
  expect Setup { ..three_bends(), punch: none }.tooling() is none
  expect Setup { ..three_bends(), die: none }.tooling() is none
}

test "a removed bend's number isn't used again, and the rest keep their order" {
  var setup = three_bends()
  setup.remove(1)
  expect setup.numbers() == [2, 3]
  setup.remove(3)
  setup.add(bend_of(50))
  expect setup.numbers() == [2, 4]
}

test "a changed bend keeps its number and its place" {
  var setup = three_bends()
  setup.change(2, bend_of(35, angle: 120))
  expect setup.numbers() == [1, 2, 3]
  expect setup.bends.values() == [bend_of(20), bend_of(35, angle: 120), bend_of(40)]
}

test "a new flange moves its own X" {
  var setup = three_bends()
  setup.set_flange(2, Flange { length: 60, side: :inside })
  :ready(positions) =
    reach.plan(sample_shop().gauge, sample_tooling(), setup.bends) else panic("it's in reach")
  expect positions[BendNumber(2)] == reach.Position { x: 60.003, r: 106 }
}

test "a bend that isn't there can't be edited" {
  var setup = three_bends()
  expect setup.change(4, bend_of(50)) fails NoSuchBend { number: 4 }
  expect setup.set_flange(4, bend_of(50).flange) fails NoSuchBend { number: 4 }
  expect setup.remove(4) fails NoSuchBend { number: 4 }
  expect setup == three_bends()
}

test "an order is accepted just when it has every bend once" {
  order: List<Int> = [each(1..=3), each(1..=3), each(1..=3)]
  numbers = order.map(number => BendNumber(number))
  var setup = three_bends()
  if order.sorted() == [1, 2, 3] {
    setup.reorder(numbers)
    expect setup.numbers() == order
  } else {
    expect setup.reorder(numbers) fails BadOrder {}
    expect setup.numbers() == [1, 2, 3]
  }
}

test "an order can't drop or invent a bend" {
  var setup = three_bends()
  expect setup.reorder([2, 1]) fails BadOrder {}
  expect setup.reorder([1, 2, 3, 1]) fails BadOrder {}
  expect setup.reorder([1, 2, 3, 4]) fails NoSuchBend { number: 4 }
}
