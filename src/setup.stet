// What the operator has typed for one part. It's kept even while it can't be reached, so that it
// can be mended one line at a time.
import ./geometry { Bend, BendNumber, Flange, Tooling }
import ./reach { Bends }
import ./shop { Die, Punch }
import ./units { Length }

pub type Setup {
  pub thickness: Length? = none,
  pub punch: Punch? = none,
  pub die: Die? = none,
  pub readonly bends: Bends = Bends(),
  pub readonly next_number: BendNumber = 1,
}
  // A number is never given out twice, so a new bend can't replace an old one.
  claim every number, _ in @bends { number < @next_number }

  // No bend is left starting at itself, or at one that isn't there.
  claim every number, bend in @bends { has_start(@bends, bend) and bend.from != number }

pub data NoSuchBend { number: BendNumber }

pub data StartsAtItself {}

// A bend can't be removed while these start at it.
pub data StillUsed { by: List<BendNumber> }

// An order that leaves out a bend, or has one twice.
pub data BadOrder {}

pub fn Setup.new() -> Setup { Setup {} }

// Returns none until the thickness, the punch and the die have all been given.
pub fn Setup.tooling(self) -> Tooling? {
  claim match result {
    some(all) => @thickness == all.thickness and @punch == all.punch and @die == all.die
    none => @thickness is none or @punch is none or @die is none
  }

  Tooling { thickness: try @thickness, punch: try @punch, die: try @die }
}

// Whether it holds a thickness, a tool or a bend, but is still missing something.
pub fn Setup.is_half_made(self) -> Bool {
  parts = [@thickness is not none, @punch is not none, @die is not none, not @bends.is_empty()]
  parts.has(true) and parts.has(false)
}

// `==` alone would miss a new order, since Maps are equal whatever their order.
pub fn Setup.is_same_as(self, other: Setup) -> Bool {
  self == other and @bends.keys() == other.bends.keys()
}

pub fn Setup.add(edit self, bend: Bend) {
  claim succeeds == has_start(old @bends, bend)
  claim if succeeds {
    @bends.values() == (old @bends).values() + [bend]
      and @bends.keys() == (old @bends).keys() + [old @next_number]
      and @next_number == old @next_number + 1
  }

  claim if fails { identical(self, old self) }

  @check_start(bend)
  @bends[@next_number] = bend
  @next_number += 1
}

pub fn Setup.change(edit self, number: BendNumber, bend: Bend) {
  claim succeeds == can_change(old @bends, number, bend)
  claim if succeeds { is_replaced(old @bends, @bends, number, bend) }
  claim if fails { identical(self, old self) }

  if not @bends.has(number) { fail NoSuchBend { number } }
  if bend.from == number { fail StartsAtItself {} }
  @check_start(bend)
  @bends[number] = bend
}

fn Setup.check_start(self, bend: Bend) {
  if bend.from is some(start) and not @bends.has(start) { fail NoSuchBend { number: start } }
}

pub fn Setup.set_flange(edit self, number: BendNumber, flange: Flange) {
  claim succeeds == (old @bends).has(number)
  claim if succeeds {
    is_replaced(old @bends, @bends, number, Bend { ..(old @bends)[number], flange })
  }

  claim if fails { identical(self, old self) }

  edit stored = @bends.get(number) else fail NoSuchBend { number }
  stored.flange = flange
}

pub fn Setup.remove(edit self, number: BendNumber) {
  claim succeeds == can_remove(old @bends, number)
  claim if succeeds { is_removed(old @bends, @bends, number) }
  claim if fails { identical(self, old self) }

  if not @bends.has(number) { fail NoSuchBend { number } }
  users = @starting_at(number)
  if not users.is_empty() { fail StillUsed { by: users } }
  @bends.retain((other, _) => other != number)
}

fn Setup.starting_at(self, start: BendNumber) -> List<BendNumber> {
  @bends.filter_map((number, bend) => if bend.from == start { number } else { none })
}

pub fn Setup.reorder(edit self, order: [BendNumber]) {
  claim succeeds == names_each_once(order, old @bends)

  // Maps are equal whatever their order, so this says that no bend is lost, added or altered.
  claim @bends == old @bends
  claim if succeeds { @bends.keys() == order }
  claim if fails { identical(self, old self) }

  var reordered = Bends()
  for number in order {
    bend = @bends.get(number) else fail NoSuchBend { number }
    if reordered.has(number) { fail BadOrder {} }
    reordered[number] = bend
  }

  if not @bends.all((number, _) => reordered.has(number)) { fail BadOrder {} }
  @bends = reordered
}

// The bend starts at the sheet's edge, or at one of these.
pub spec fn has_start(bends: Bends, bend: Bend) -> Bool {
  start = bend.from else return true
  bends.has(start)
}

pub spec fn can_change(bends: Bends, number: BendNumber, bend: Bend) -> Bool {
  bends.has(number) and has_start(bends, bend) and bend.from != number
}

pub spec fn can_remove(bends: Bends, number: BendNumber) -> Bool {
  bends.has(number) and every _, bend in bends { bend.from != number }
}

// The bend has this number and keeps its step, and all the others are as they were.
pub spec fn is_replaced(before: Bends, after: Bends, number: BendNumber, bend: Bend) -> Bool {
  after.keys() == before.keys()
    and after.get(number) == bend
    and every other, kept in before { other == number or after.get(other) == kept }
}

// The bend is gone, and all the others are as they were, in the same order.
pub spec fn is_removed(before: Bends, after: Bends, number: BendNumber) -> Bool {
  after.keys() == before.keys().filter(other => other != number)
    and every other, kept in before { other == number or after.get(other) == kept }
}

pub spec fn names_each_once(order: [BendNumber], bends: Bends) -> Bool {
  (every number in order { bends.has(number) })
    and (every number, _ in bends { order.has(number) })
    and every step, number in order { not order[..step].has(number) }
}
