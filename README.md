# Backgauge Setup Console

A console for setting up a press brake. Type the sheet's thickness, the tools and each bend as the
drawing gives it, in millimetres and degrees. It prints the backgauge's X and R for each bend, in
micrometres, or refuses the setup and names the bends that can't be reached.

X is measured from the die's centre line, and R from the table. The bend model is DIN 6935 air
bending, which hasn't been tried on a real machine: read its rules in [NOTES.md](NOTES.md), and
make a test bend first.

**An accepted setup isn't necessarily a safe one. Tonnage and collisions aren't checked.** The
console doesn't know what load the press or the tools can bear, or whether the part will hit the
punch, the die or the machine. It accepts 60 mm plate in a 16 mm die at 170 degrees.

## Running it

    stet build
    tmp/main examples/shop.txt

The file lists the gauge's travel and the shop's punches and dies. Copy
[examples/shop.txt](examples/shop.txt), whose numbers are made up, and put in your own. Then type:

    thickness 2
    punch P88-R0.8
    die V16
    bend 90 50 outside
    bend 90 48 inside
    bend 135 50 outside lift 2.5
    order B3 B1 B2

Each line is answered with the whole setup, and the last with:

    2 mm sheet, punch P88-R0.8, die V16
    step  bend  angle  flange (mm)  side     lift (mm)  X (µm)  R (µm)
       1  B3      135           50  outside        2.5   49393  103500
       2  B1       90           50  outside          0   48003  101000
       3  B2       90           48  inside           0   48003  101000

After `flange B1 700 outside`, no positions are printed until that bend is mended:

    Refused: B1 needs X 698003 µm, outside the travel of 5000 to 600000 µm.

The angle is the one between the legs. A flange runs from the sheet's edge to the bend, unless it
has a `from`. A lift moves the finger up or down from the middle of that edge. `help` lists all the
commands.

At a terminal, Tab completes names, `punch`, `die` or `order` alone opens a menu, and a refused bend
is offered for editing. Typing in a menu lists just the names that hold what you typed. Lines can
also be piped in, and then they stop at the first mistake. The exit code is 1 if the last setup was
refused, or if piped input had a mistake or ended any part refused or half made. It's 2 if the shop
file, the input or the output can't be used.

A piped job can have several parts, with `new` between them. One that fails doesn't stop the rest,
and standard error says where it ends:

    line 5: the part that ends here is refused

## The gauge's resolution

If your gauge is set in steps, say so in one line, anywhere in the shop file:

    resolution x 0.01 r 0.5

Both numbers are needed, and each is a length above 0, in millimetres. X's can be at most 1 mm. The
table then gives each X and R to the nearest multiple of its resolution, still in micrometres, so B3
above shows X 49390. Multiples count from 0, a figure that's exactly halfway goes up, and R is
rounded once, after the lift is added. What you typed is shown as you typed it, and `tools` ends
with the resolution.

A bend that's refused without the line is refused in the same words, with its exact figures. A bend
is also refused if rounding would take it outside the travel, below the die's shoulder, or to an X
that's too short for the tools. With `r 0.3`, `bend 90 50 outside lift -1` has an exact R of 100000,
and gets:

    Refused: B4 needs R 99900 µm, below the die's shoulder at 100000 µm, once it's rounded.

## Channels and trays

A channel's second bend is gauged with the finger against the flange that's already standing. Say so
with `from`. With the same sheet and tools, in a new part:

    bend 90 30 outside
    bend 90 96 inside from B1

That gives:

    2 mm sheet, punch P88-R0.8, die V16
    step  bend  angle  flange (mm)  side            lift (mm)  X (µm)  R (µm)
       1  B1       90           30  outside                 0   28003  101000
       2  B2       90           96  inside from B1          0   98003  104560

`inside` runs from inner face to inner face, and `outside` from outer face to outer face, so
`100 outside from B1` has the same X. R puts the finger where B1's curve ends, and a lift moves it
from there. B2 is refused if B1 comes later in the order or is more open than 90 degrees, and B1
can't be removed while B2 starts at it.

**The console takes the sheet between the two bends to be flat, and the earlier flange to point
up.** It can't tell if there's another bend between them, or if the part has been turned over.

**X is right only while the finger touches the standing flange's outermost point.** Any lift may be
used with `from`, since the console doesn't know the finger's shape. A negative lift can put the
finger on the earlier bend's curve, and a positive one can miss that point if the bend is sharper
than 90 degrees.

## Other limits

- **A lift or rounding can put R above the sheet, or on an earlier bend's curve,** with no warning.
  With `r 1`, a 0.5 mm sheet on a die 100.3 mm high gets R 101000, and its top is at 100800.
- **The console can't tell if another bend lies between the edge and this one.** It gives X as if
  the sheet lay flat all the way to the edge.
- **The shortest flange has no margin.** One that's accepted may only just reach the die's shoulder.
- **`change` drops a `from` that isn't retyped,** and the bend is then gauged from the edge.
  `flange` keeps it.
- **A paste that the terminal doesn't mark goes on past a mistake,** and can lose lines at the offer
  to edit. Pipe a job in if you need it to stop.

## What's proved

These hold for every line and every setup, as long as the program doesn't stop with a panic. They
rest on three jobs that are only tested:
- Reading the travel, the tools and the resolution from the shop file.
- Working out a bend's curve. That decides how much the bend takes off X, and whether it fits the
  die.
- Getting each line to the setup as it was typed, and each answer to the screen as a table or in
  words. That includes where a line ends, and turning a menu's pick into a line.

**X and R, before they're rounded to a resolution**
- An outside and an inside dimension give the same X just when they match. Up to 90 degrees, that
  means that they differ by the thickness, or by twice that with `from`. How much they differ on a
  more open bend is only tested.
- `from` adds the thickness to an inside dimension's X, and nothing to an outside one's.
- Making a flange longer adds just that much to X.
- R is the die's height, plus half the thickness rounded up to a micrometre, plus the lift. With
  `from`, it's the die's height, plus the inside radius to the nearest micrometre, plus the
  thickness, plus the lift.

**With a resolution**
- Every X and R in a table is a multiple of its resolution. It's the one nearest to the exact
  figure, or the upper one from halfway. With no resolution, it's the exact figure.
- Rounding never moves X by more than half a millimetre.
- An outside and an inside dimension that match still give the same X.
- A bend is refused if either its exact or its rounded position is past a limit. If the exact one
  is, the reason has the exact figures.

**Answers**
- If the setup is finished and every bend can be reached, an edit or `show` is answered with a row
  for each bend, in order. The row has that bend's name, and its own X and R in micrometres.
- No X or R in a table is outside the travel, and no R is below the die's shoulder, rounded or not.
- If a bend can't be reached, there are no positions at all. Each bend at fault gets a line that
  names it, and no other bend does. An unfinished setup gets no positions either.
- There are no positions if a bend starts at one that isn't made yet, or at one that's more open
  than 90 degrees. With `from`, the shortest X is longer by just the outer radius.
- The reason on a refused bend's line is true, and is the first that applies in NOTES.md's list.
- `help`, `tools`, `quit` and a blank line never print positions.
- The bend that's picked for the offer to edit is the refused one that would be made first. Making
  the offer is only tested.
- Apart from prompts, menus and the usage, nothing goes to standard output but the answer to the
  latest line.

**Commands**
- A command is read just as it's typed. No word is ignored, and no number is rounded.
- A command that's well formed is carried out, unless it names a tool or a bend that isn't there,
  starts a bend at itself, removes one that another starts at, or is an order that doesn't name
  every bend once.
- No bend is ever left starting at itself, or at one that isn't there.
- A length or an angle in a command can only have digits, a point and a sign in it.
- A `punch` or `die` line picks a tool by its whole name, in either case.
- A menu lists, and Enter picks, only a choice whose name holds what's typed, unbroken, in either
  case. That it lists every such choice is only tested.
- When a whole name is typed in a menu, in either case, the choice with that name is ranked first.
- A `flange` line changes no other bend's X, and no R, and keeps the bend's `from`.
- `change` replaces the whole bend in its place. `change`, `bend` and `remove` leave the other
  bends, their order, the thickness and the tools alone.
- A new thickness or tool keeps what you typed for each bend, and X and R are worked out again.
- An `order` line gives just the order that it names. It never loses, repeats or alters a bend.
- A line with a mistake in it changes nothing.
- Piped input stops at its first mistake: no later line is carried out or answered.
- Piped input never exits with 0 after a mistake, or if any part in it ends refused or half made,
  with some of its thickness, punch, die and bends but not all. That such a job exits with 1, and a
  good one with 0, is only tested, and so is the message at `new`.

## What's only tested

- The dimensions of a bend's curve, which use floating point. They're compared with worked examples,
  and with generated drawings at any angle, to the nearest micrometre. X is compared with generated
  parts to within 1.5 µm, and with generated webs to within 2 µm. All of those share the bend model,
  so they can't show that it suits your machine.
- That an accepted flange stays on the die's shoulder, against generated drawings of the bent part.
  Those have no `from`.
- Whole answers, word for word, against a plain model. That covers generated edits, and every
  combination of a few sheets, tools, angles, flanges, lifts and resolutions, with and without
  `from`.
- Reading the shop file, the `tools` and `help` lists, the error messages and the other exit codes.
- That LF, CR LF and a lone CR give the same answers, on generated jobs and shop files.
- Completion, the rest of the menus, pasting and the offer to edit, on a simulated terminal.

That the floating-point results are in range is checked on every call, and the program stops if one
isn't.
