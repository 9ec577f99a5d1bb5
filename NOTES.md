# Notes

## Open questions about the spec
- **Should a menu pick a tool from part of its name?** It marks the best match, and Enter picks
  that. So in a shop with V80 and no V8, typing V8 and Enter gives V80, where the line `die V8` is a
  mistake. Likewise B1 marks B10 once B1 has its step. The alternative is to mark nothing until a
  whole name is typed or an arrow is pressed.

## Rules that must always hold
1. An outside dimension and the inside dimension that matches it give the same X.
2. I'm never given an X or an R outside the gauge's travel.
3. I'm never given an R that sets the finger below the die's shoulder.
4. If a bend can't be reached, I get no positions at all, and the refusal names that bend. A setup
   that can be reached is never refused.
5. Changing one bend's flange changes only that bend's X.
6. Reordering never loses, repeats or alters a bend.
7. Adding, changing or removing a bend leaves the others alone.
8. A whole name picks the same tool in a menu as on a line.
9. Piped input never gives me positions after a mistake, and never exits with 0 on a half-made
   setup.

## Other rules
- Bends are air bends, by DIN 6935, with the deduction taken at every angle. The inside radius is
  16% of the die's opening, or the punch's radius if that's larger. Material and springback aren't
  asked for.
- The angle is the one between the legs, so 180 would be flat.
- From 90 degrees up, a dimension ends where the legs' faces would meet. Below 90, it ends at the
  tangent to the bend's curve.
- A flange starts at whatever touches the finger, so the order of the bends changes no X or R. An
  inside dimension is corrected for its own bend only, so one that starts at an earlier bend has to
  be typed from that bend's outer face.
- R is the height above the table of the point where the finger touches the sheet: the die's height,
  plus half the thickness, plus any lift.
- Besides rules 2 and 3, a bend can't be reached if it's sharper than the punch or the die, if it's
  wider than the die's opening, or if its flange is too short to rest on the die's shoulder, either
  flat or at its finished angle. The shoulder is taken as sharp, with no margin. In a 16 mm die, the
  shortest outside flange at 90 degrees is 11.314 mm.
- Tonnage and collisions aren't checked.
- A refused edit is kept, so that a setup can be mended over several lines. A line with a mistake in
  it, such as an unknown tool, is reported on standard error and dropped.
- Input that isn't from a terminal stops at its first mistake, with exit code 1. A refused setup
  isn't a mistake. Someone at a terminal carries on after one, even if it can't be drawn on.
- When such input ends, or reaches `quit`, a setup is half made if it holds a thickness, a tool or a
  bend, but is still missing something. One that holds none of those exits with 0, and so does a
  half-made one at a terminal.
- A paste at a terminal stops at a mistake, or at a menu that's left with no choice. If the terminal
  doesn't mark pastes, its lines count as typed one by one.
- Each refused bend gets one reason, and the tools' limits come before the gauge's. It's the first
  of these that applies: sharper than the punch, sharper than the die, wider than the die, too short
  a flange, R below the shoulder, X outside the travel, and R outside the travel.
- At a terminal, a line that changes the setup and leaves it refused is followed by an offer to edit
  the refused bend that would be made first.
- A bend keeps its name when it's moved, and a removed bend's name isn't used again until `new`.
- `new` forgets the thickness and the tools as well as the bends. Nothing is saved between runs.
- `change` replaces the whole bend, so a lift that isn't retyped goes back to 0.
- Commands and names can be typed in either case, on a line or in a menu. A tool's name is one word.
- Typing in a menu narrows it, and Enter picks the marked line. A whole name marks that tool or
  bend, whatever else is listed.
- A line that starts with # is skipped, in the shop file and at the console.
- A number, on a line or in the shop file, is digits with at most one point, and perhaps a sign in
  front. One with an exponent, such as 4e2, is a bad number.
- Lengths have up to 3 decimals and go up to a kilometre, and angles have up to 2. More decimals are
  rejected, and never rounded. Zeros at the end don't count.
- The ends of the travel can be reached, and R may be level with the shoulder.
