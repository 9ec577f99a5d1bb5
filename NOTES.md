# Notes

## Open questions about the spec
SPEC.md gives no formulas and no machine. These are the answers in use, and someone who runs the
brake should confirm them, with a test bend, before the numbers are trusted.

- **Which bend model?** Air bending, by DIN 6935. The inside radius is 16% of the die's opening, or
  the punch's radius if that's larger. Material and springback aren't asked for. The deduction
  is taken at every angle, so at 170 degrees, 2 mm of sheet in a 16 mm die loses 114 µm. Tables that
  take none above 165 degrees will differ by that much.
- **Is the angle the one between the legs, or the one bent through?** The one between the legs, so
  180 would be flat.
- **Where does a dimension end on a sharp bend?** From 90 degrees up, where the legs' faces would
  meet. Below 90, at the tangent to the bend's curve, as in DIN 6935.
- **Where does a flange start?** At whatever touches the finger. That's what lets one flange change
  only one X, and it means that the order of the bends changes no X or R. An inside dimension is
  corrected for its own bend only, so one that starts at an earlier bend has to be typed from that
  bend's outer face.
- **Will anyone type a channel's width from the inside?** In 2 mm sheet, a web that's 100 outside is
  96 inside, but only 98 gives the same X. Typing 96 gives an X that's 2 mm short, with no warning.
  The alternative is a way to say that a flange starts at another bend, since the console can't
  tell.
- **What is R measured from, and what could put it below the shoulder?** R is the height above the
  table of the point where the finger touches the sheet: the die's height plus half the thickness.
  The operator may add a lift to a bend, up or down, for an edge that an earlier bend has moved.
- **What else "can't be reached"?** An R outside the gauge's travel, an angle sharper than the punch
  or the die, a bend wider than the die's opening, and a flange too short to rest on the die's
  shoulder, either flat or at its finished angle. In a 16 mm die, that's an outside flange under
  11.314 mm at 90 degrees. The shoulder is taken as sharp, with no margin, so a tool maker's chart
  may ask for more. Tonnage, and collisions with the formed part, aren't checked. So 60 mm plate in
  a 16 mm die is accepted at 170 degrees.

## Rules that must always hold
1. An outside dimension and the inside dimension that matches it give the same X.
2. I'm never given an X or an R outside the gauge's travel.
3. I'm never given an R that sets the finger below the die's shoulder.
4. If a bend can't be reached, I get no positions at all, and the refusal names that bend. A setup
   that can be reached is never refused.
5. Changing one bend's flange changes only that bend's X.
6. Reordering never loses, repeats or alters a bend.
7. Adding, changing or removing a bend leaves the others alone.
8. A whole name picks the same tool in a menu as on a line.
9. Piped input never gives me positions after a mistake, and never exits with 0 on a half-made
   setup.

## Other rules
- A refused edit is kept, so that a setup can be mended over several lines. A line with a mistake in
  it, such as an unknown tool, is reported on standard error and dropped.
- Input that isn't from a terminal stops at its first mistake, with exit code 1. A refused setup
  isn't a mistake. Someone at a terminal carries on after one, even if it can't be drawn on.
- When such input ends, or reaches `quit`, a setup is half made if it holds a thickness, a tool or a
  bend, but is still missing something. One that holds none of those exits with 0, and so does a
  half-made one at a terminal.
- A paste at a terminal stops at a mistake, or at a menu that's left with no choice. If the terminal
  doesn't mark pastes, its lines count as typed one by one.
- Each refused bend gets one reason, and the tools' limits come before the gauge's. It's the first
  of these that applies: sharper than the punch, sharper than the die, wider than the die, too short
  a flange, R below the shoulder, X outside the travel, and R outside the travel.
- At a terminal, a line that changes the setup and leaves it refused is followed by an offer to edit
  the refused bend that would be made first.
- A bend keeps its name when it's moved, and a removed bend's name isn't used again until `new`.
- `new` forgets the thickness and the tools as well as the bends. Nothing is saved between runs.
- `change` replaces the whole bend, so a lift that isn't retyped goes back to 0.
- Commands and names can be typed in either case, on a line or in a menu. A tool's name is one word.
- Typing in a menu narrows it, and Enter picks the marked line. A whole name marks that tool or
  bend, whatever else is listed.
- A line that starts with # is skipped, in the shop file and at the console.
- A number, on a line or in the shop file, is digits with at most one point, and perhaps a sign in
  front. One with an exponent, such as 4e2, is a bad number.
- Lengths have up to 3 decimals and go up to a kilometre, and angles have up to 2. More decimals are
  rejected, and never rounded. Zeros at the end don't count.
- The ends of the travel can be reached, and R may be level with the shoulder.
