# Backgauge Setup Console

This is a console for the operator of a press brake. You type the sheet's thickness, the tools and
each bend as the drawing gives it, in millimetres and degrees. It prints the backgauge's position X
and the finger's height R for each bend, in micrometres, or it refuses the setup and names the bends
that can't be reached.

X is measured from the die's centre line, and R from the table. The bend model is DIN 6935 air
bending, which hasn't been tried on a real machine: read its rules in [NOTES.md](NOTES.md), and
make a test bend first.

**An accepted setup isn't necessarily a safe one. Tonnage and collisions aren't checked.** The
console doesn't know what load the press or the tools can bear, or whether the part will hit the
punch, the die or the machine. It accepts 60 mm plate in a 16 mm die at 170 degrees.

## Running it

Build the console with `stet build`. Then paste this into a shell, in the project's folder:

```sh
tmp/main examples/shop.txt <<END | tail -n 5
thickness 2
punch P88-R0.8
die V16
bend 90 50 outside
bend 90 48 inside
bend 135 50 outside lift 2.5
order B3 B1 B2
END
```

Each line is answered with the whole setup, so `tail` keeps just the last answer:

```
2 mm sheet, punch P88-R0.8, die V16
step  bend  angle  flange (mm)  side     lift (mm)  X (µm)  R (µm)
   1  B3      135           50  outside        2.5   49393  103500
   2  B1       90           50  outside          0   48003  101000
   3  B2       90           48  inside           0   48003  101000
```

To type the lines yourself, run `tmp/main examples/shop.txt`. That file lists the gauge's travel and
the shop's punches and dies. Its numbers are made up, so copy
[examples/shop.txt](examples/shop.txt) and put in your own.

After `flange B1 700 outside`, no positions are printed until that bend is mended:

    Refused: B1 needs X 698003 µm, outside the travel of 5000 to 600000 µm.

The angle is the one between the legs. A flange runs from the sheet's edge to the bend, unless it
has a `from`. A lift moves the finger up or down from the middle of that edge. `help` lists all the
commands.

At a terminal, Tab completes names, `punch`, `die` or `order` alone opens a menu, and a refused bend
is offered for editing. Typing in a menu lists just the names that hold what you typed.

A job that's piped in stops at its first mistake. It can have several parts, with `new` between
them. A part that's refused or half made doesn't stop the rest, and standard error says where `new`
ended it:

    line 5: the part that ends here is refused

The exit code is 1 if the last setup was refused, or if piped input had a mistake or ended any part
refused or half made. It's 2 if the shop file, the input or the output can't be used.

## The gauge's resolution

If your gauge is set in steps, say so in one line, anywhere in the shop file:

    resolution x 0.01 r 0.5

Both numbers are needed, and each is a length above 0, in millimetres. X's can be at most 1 mm. The
table then gives each X and R to the nearest multiple of its resolution, still in micrometres, so B3
above shows X 49390. Multiples count from 0, a figure that's exactly halfway goes up, and R is
rounded once, after the lift is added. What you typed is shown as you typed it, and `tools` ends
with the resolution.

A bend that's refused without the line is refused in the same words, with its exact figures. A bend
is also refused if rounding would take it outside the travel, below the die's shoulder, or to an X
that's too short for the tools. With `r 0.3`, `bend 90 50 outside lift -1` has an exact R of 100000,
and gets:

    Refused: B4 needs R 99900 µm, below the die's shoulder at 100000 µm, once it's rounded.

## Channels and trays

A channel's second bend is gauged with the finger against the flange that's already standing. Say so
with `from`. With the same sheet and tools, in a new part:

    bend 90 30 outside
    bend 90 96 inside from B1

That gives:

    2 mm sheet, punch P88-R0.8, die V16
    step  bend  angle  flange (mm)  side            lift (mm)  X (µm)  R (µm)
       1  B1       90           30  outside                 0   28003  101000
       2  B2       90           96  inside from B1          0   98003  104560

`inside` runs from inner face to inner face, and `outside` from outer face to outer face, so
`100 outside from B1` has the same X. R puts the finger where B1's curve ends, and a lift moves it
from there. B2 is refused if B1 comes later in the order or is more open than 90 degrees, and B1
can't be removed while B2 starts at it.

**The console takes the sheet between the two bends to be flat, and the earlier flange to point
up.** It can't tell if there's another bend between them, or if the part has been turned over.

**X is right only while the finger touches the standing flange's outermost point.** Any lift may be
used with `from`, since the console doesn't know the finger's shape. A negative lift can put the
finger on the earlier bend's curve, and a positive one can miss that point if the bend is sharper
than 90 degrees.

## Other limits

- **A lift or rounding can put R above the sheet, or on an earlier bend's curve,** with no warning.
  With `r 1`, a 0.5 mm sheet on a die 100.3 mm high gets R 101000, and its top is at 100800.
- **The console can't tell if another bend lies between the edge and this one.** It gives X as if
  the sheet lay flat all the way to the edge.
- **The shortest flange has no margin.** One that's accepted may only just reach the die's shoulder.
- **`change` drops a `from` that isn't retyped,** and the bend is then gauged from the edge.
  `flange` keeps it.
- **A paste that the terminal doesn't mark goes on past a mistake,** and can lose lines at the offer
  to edit. Pipe a job in if you need it to stop.

## What's proved

These rules hold for every line and every setup, as long as the program doesn't stop with a panic.
They rest on the first three jobs under "What's only tested". Rules 1 to 4 are the ones that
[SPEC.md](SPEC.md) asks for.

1. **An outside dimension and the inside one that matches it give the same X,** rounded or not. Up
   to 90 degrees, they match if they differ by the thickness, or by twice that with `from`.
2. **No X or R in a table is outside the travel, and no R is below the die's shoulder,** rounded or
   not.
3. **If a bend can't be reached, there are no positions, and the refusal names just the bends at
   fault.** Each gets the first reason that applies in [NOTES.md](NOTES.md#the-order-of-reasons). A
   finished setup that can be reached gets a row for each bend, with its own X and R.
4. **A `flange` line changes no other bend's X,** and no R.
5. Before rounding, a longer flange adds just that much to X, and `from` adds the thickness to an
   inside dimension's X. R is as [the bend model](NOTES.md#the-bend-model) gives it.
6. With a resolution, each X and R in a table is the multiple that's nearest to the exact figure,
   and X never moves by more than half a millimetre.
7. A command is read just as it's typed, and an edit leaves the rest of what you typed alone. An
   `order` never loses, repeats or alters a bend, and a line with a mistake in it changes nothing.
8. A menu lists and picks only names that hold what's typed, and ranks a whole name first.
9. Piped input stops at its first mistake. It never exits with 0 after one, or if any part in it
   ends refused or half made.

`stet prove --list-claims` lists every claim, with the smaller ones that this list leaves out.

## What's only tested

- **Reading the shop file** is tested on written, generated and damaged files.
- **Working out a bend's curve** uses floating point. The curve decides how much a bend takes off X,
  whether it fits the die, and how much matching dimensions differ above 90 degrees. It's compared
  with worked examples and generated drawings to the nearest micrometre, and X to within 1.5 µm, or
  2 µm with `from`. Drawings with no `from` also show that an accepted flange stays on the die's
  shoulder. They all share the bend model, so they can't show that it suits your machine. That the
  results are in range is checked on every call, and the program stops if one isn't.
- **Getting each line to the setup, and each answer to the screen,** is tested on a simulated
  machine, with LF, CR LF and a lone CR. The words of whole answers are compared with a plain
  model's, on generated edits and on every combination of a few sheets, tools and bends.
- Tab, pasting, the offer to edit and turning a menu's pick into a line are tested on a simulated
  terminal. That a menu lists every name that matches is only tested too.
- The `tools` and `help` lists, the error messages and the message at `new` are only tested. So is
  the exit code, apart from rule 9.

`stet prove --thorough` checks the proofs, and `stet test --thorough --scripts` runs the tests.
