# Backgauge Setup Console

A console for setting up a press brake. Type the sheet's thickness, the tools and each bend as the
drawing gives it, in millimetres and degrees. It prints the backgauge's X and R for each bend, in
micrometres, or refuses the setup and names the bends that can't be reached.

X is measured from the die's centre line, and R from the table. The bend model is DIN 6935 air
bending, which hasn't been tried on a real machine: read the questions in [NOTES.md](NOTES.md), and
make a test bend first.

## Running it

    stet build
    tmp/main examples/shop.txt

The file lists the gauge's travel and the shop's punches and dies. Copy
[examples/shop.txt](examples/shop.txt), whose numbers are made up, and put in your own. Then type:

    thickness 2
    punch P88-R0.8
    die V16
    bend 90 50 outside
    bend 90 48 inside
    bend 135 50 outside lift 2.5
    order B3 B1 B2

Each line is answered with the whole setup, and the last with:

    2 mm sheet, punch P88-R0.8, die V16
    step  bend  angle  flange (mm)  side     lift (mm)  X (µm)  R (µm)
       1  B3      135           50  outside        2.5   49393  103500
       2  B1       90           50  outside          0   48003  101000
       3  B2       90           48  inside           0   48003  101000

After `flange B1 700 outside`, no positions are printed until that bend is mended:

    Refused: B1 needs X 698003 µm, outside the travel of 5000 to 600000 µm.

The angle is the one between the legs. A flange runs from the edge or face that touches the finger
to the bend. A lift moves the finger up or down from the middle of the sheet's edge. `help` lists
all the commands.

At a terminal, Tab completes names, `punch`, `die` or `order` alone opens a menu, and a refused bend
is offered for editing. Lines can also be piped in. The exit code is 1 if the last setup was refused
or a piped line had a mistake, and 2 if the shop file, the input or the output can't be used.

## What's proved

- An outside and an inside dimension give the same X just when they match. Up to 90 degrees, that
  means that they differ by the thickness. How much they differ on a more open bend is only tested.
- The positions worked out for an accepted setup are all within the gauge's X and R travel, and no R
  is below the die's shoulder.
- A setup is refused just when one of its bends can't be reached, and the refusal holds exactly
  those bends.
- Changing one bend's flange changes no other bend's X, and no R.
- Reordering loses, repeats and alters no bend, and an accepted order is the one that was asked for.
- A line with a mistake in it changes nothing.

## What's only tested

- The X and R formulas. X is compared with worked examples and with generated parts drawn from their
  geometry, to within 1.5 µm. That the floating-point results are in range is checked on every call.
- Reading the shop file and the commands, accepting every valid order, and printing the positions and
  refusals. Generated edits are compared with a plain model.
- Completion, menus and the offer to edit, on a simulated terminal.
