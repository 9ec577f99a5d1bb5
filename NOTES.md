# Notes

## Open questions about the spec
None.

## Rules that must always hold
1. An outside dimension and the inside dimension that matches it give the same X, on a web too.
2. I'm never given an X or an R outside the gauge's travel.
3. I'm never given an R that sets the finger below the die's shoulder.
4. If a bend can't be reached, I get no positions at all, and the refusal names that bend. A setup
   that can be reached is never refused.
5. Changing one bend's flange changes only that bend's X.
6. Reordering never loses, repeats or alters a bend.
7. Adding, changing or removing a bend leaves the others alone.
8. A whole name picks the same tool in a menu as on a line.
9. Piped input never gives me positions after a mistake, and exits with 0 only if no part in it
   ended refused or half made.
10. I never get positions for an order in which a bend is gauged from one that isn't made yet.
11. If the shop has a resolution, every X and R in a table is a multiple of it. Rules 1 to 5 hold of
    those figures.
12. A menu never picks a tool or a bend whose name doesn't hold what I typed.
13. The kind of line ending changes no answer.

## Other rules
- Bends are air bends, by DIN 6935, with the deduction taken at every angle. The inside radius is
  16% of the die's opening, or the punch's radius if that's larger. Material and springback aren't
  asked for.
- The angle is the one between the legs, so 180 would be flat.
- From 90 degrees up, a dimension ends where the legs' faces would meet. Below 90, it ends at the
  tangent to the bend's curve.
- A flange starts at the sheet's edge, or with `from B1` at B1, whose outer face stands against the
  finger. Then `outside` runs between the outer faces, and has the X that it would have without
  `from`. `inside` runs between the inner faces, and has that X plus the thickness. The order of the
  bends changes no X or R.
- R is the height above the table of the point where the finger touches the sheet: the die's height,
  plus half the thickness, plus any lift. With `from`, the outer radius takes the place of half the
  thickness. That's the inside radius, to the nearest micrometre, plus the thickness.
- Any lift may be used with `from`, since the console doesn't know the finger's shape.
- With a resolution, a table gives each X and R to the nearest multiple, counted from 0, and halfway
  goes up. What's rounded is the exact figure: the whole micrometres, lift included, that a shop
  with no resolution is given. What was typed is never rounded.
- `from` comes before `lift`. It's a mistake if it names a bend that isn't there, or the one that's
  being changed. `flange` takes no `from`, and keeps the one that the bend has.
- Removing a bend that others start at is a mistake, whose message names each of them. Several bends
  may start at the same one, and a bend that starts at one may have another start at it.
- A bend is refused if the one that it starts at comes later in the order, or is more open than 90
  degrees. It isn't refused just because that one is. Two bends that start at each other are kept,
  like any refused edit.
- Besides rules 2 and 3, a bend can't be reached if it's sharper than the punch or the die, if it's
  wider than the die's opening, or if its flange is too short to rest on the die's shoulder, either
  flat or at its finished angle. The shoulder is taken as sharp, with no margin. In a 16 mm die, the
  shortest outside flange at 90 degrees is 11.314 mm. With `from`, the shortest X is longer by the
  outer radius, so that the earlier bend's curve doesn't rest on the shoulder.
- With a resolution, a bend has to be within every limit both at its exact figures and at its
  rounded ones. So rounding never lets in a bend that would be refused without it, and a bend that
  rounds past a limit is refused, and not moved to the next multiple inside it.
- Tonnage and collisions aren't checked.
- A refused edit is kept, so that a setup can be mended over several lines. A line with a mistake in
  it, such as an unknown tool, is reported on standard error and dropped.
- Input that isn't from a terminal stops at its first mistake, with exit code 1. A refused setup
  isn't a mistake. Someone at a terminal carries on after one, even if it can't be drawn on.
- A part ends at `new`, at `quit` or with the input. It's half made if it holds a thickness, a tool
  or a bend, but is still missing something. One that holds none of those isn't a failure, and nor
  is one that was mended before it ended.
- In piped input, a `new` that ends a refused or a half-made part is reported on standard error,
  with its line number. That isn't a mistake, so later lines are carried out. At a terminal, `new`
  reports nothing, and the exit code is 1 only if the last part is refused.
- A paste at a terminal stops at a mistake, or at a menu that's left with no choice. If the terminal
  doesn't mark pastes, its lines count as typed one by one.
- Each refused bend gets one reason, and the tools' limits come before the gauge's. It's the first
  of these that applies: starts at a bend that isn't made yet, starts at one that's too open,
  sharper than the punch, sharper than the die, wider than the die, too short a flange, R below the
  shoulder, X outside the travel, and R outside the travel. It has the exact figures. Only if none
  applies are the last four tried on the rounded figures, and then the refusal gives those, and ends
  with "once it's rounded".
- At a terminal, a line that changes the setup and leaves it refused is followed by an offer to edit
  the refused bend that would be made first. The line that's offered keeps its `from` and its lift.
- A bend keeps its name when it's moved, and a removed bend's name isn't used again until `new`.
- `new` forgets the thickness and the tools as well as the bends. Nothing is saved between runs.
- `change` replaces the whole bend, so a lift that isn't retyped goes back to 0, and without `from`
  it's gauged from the edge again.
- Commands and names can be typed in either case, on a line or in a menu. A tool's name is one word.
- A menu lists just the choices whose name holds what's typed, unbroken. Spaces at either end don't
  count, and accents do. A bend's angle, flange, side, `from` and lift are shown but never searched.
- Enter picks a menu's marked line. With nothing listed, it picks nothing and the menu stays open. A
  whole name marks that tool or bend, whatever else is listed. Part of a name marks the best match,
  so in a shop with V80 and no V8, typing V8 and Enter gives V80.
- Tables and the order's menu show `from B1` after the side. Tab completes `from`, then the name of
  any bend but the one that's being changed, and then `lift`.
- The shop file may have one `resolution x MM r MM` line, anywhere in it, with two lengths above 0.
  X's is at most 1 mm, and R's has no limit of its own. A bad or a second line is an error that
  gives its line number. `tools` ends with the resolution, if there is one.
- In piped input and in the shop file, LF, CR LF and a lone CR each end one line, and count as one
  in line numbers.
- A line that starts with # is skipped, in the shop file and at the console.
- A number, on a line or in the shop file, is digits with at most one point, and perhaps a sign in
  front. One with an exponent, such as 4e2, is a bad number.
- Lengths have up to 3 decimals and go up to a kilometre, and angles have up to 2. More decimals are
  rejected, and never rounded. Zeros at the end don't count.
- The ends of the travel can be reached, and R may be level with the shoulder.
