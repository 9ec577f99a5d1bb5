# Notes

## Open questions about the spec
None.

## Rules that must always hold
1. An outside dimension and the inside dimension that matches it give the same X, on a web too.
2. I'm never given an X or an R outside the gauge's travel.
3. I'm never given an R that sets the finger below the die's shoulder.
4. If a bend can't be reached, I get no positions at all, and the refusal names that bend. A setup
   that can be reached is never refused.
5. Changing one bend's flange changes only that bend's X.
6. If the shop has a resolution, every X and R in a table is a multiple of it. Rules 1 to 5 hold of
   those figures.
7. Reordering never loses, repeats or alters a bend, and changes no X or R.
8. Adding, changing or removing a bend leaves the others alone.
9. I never get positions for an order in which a bend is gauged from one that isn't made yet.
10. A menu never picks a tool or a bend whose name doesn't hold what I typed, and a whole name picks
    the same one as it does on a line.
11. Piped input never gives me positions after a mistake, and exits with 0 only if no part in it
    ended refused or half made.
12. The kind of line ending changes no answer. In piped input and in the shop file, LF, CR LF and a
    lone CR each end one line, and count as one in line numbers.

## Other rules

### The bend model
- Bends are air bends, by DIN 6935, with the deduction taken at every angle. Material and springback
  aren't asked for.
- The inside radius is 16% of the die's opening, or the punch's radius if that's larger. The outer
  radius is that, to the nearest micrometre, plus the thickness.
- From 90 degrees up, a dimension ends where the legs' faces would meet. Below 90, it ends at the
  tangent to the bend's curve.
- From the sheet's edge, X is the flange's flat length. R is the die's height, plus half the
  thickness rounded up to a micrometre, plus any lift.
- From another bend, an `outside` dimension has the X that it would have from the edge, and an
  `inside` one has the X that it would have from the edge plus the thickness. R is the die's height,
  plus the outer radius, plus any lift.

### The order of reasons
Each refused bend gets one reason, which is the first of these that applies at its exact figures.
1. It starts at a bend that isn't made yet.
2. It starts at a bend that's more open than 90 degrees.
3. It's sharper than the punch.
4. It's sharper than the die.
5. Its curve is wider than the die's opening.
6. Its flange is too short to rest on the die's shoulder, either flat or at its finished angle. The
   shoulder is taken as sharp, so in a 16 mm die, the shortest outside flange at 90 degrees is
   11.314 mm. From another bend, the shortest X is longer by the outer radius, so that the earlier
   curve doesn't rest on the shoulder.
7. R is below the shoulder. It may be level with it.
8. X is outside the travel, whose ends can be reached.
9. R is outside the travel.

### Everything else
- **The resolution.** What's rounded is the exact figure, which is the whole micrometres that a shop
  with no resolution is given. Only if no reason applies to that are reasons 6 to 9 tried on the
  rounded figures. So rounding never lets a bend in, and one that rounds past a limit is refused,
  and not moved to the next multiple inside it. R's resolution has no limit of its own. A bad or a
  second `resolution` line is an error that gives its line number.
- **`from`.** It comes before `lift`, and `flange` doesn't take it. It's a mistake if it names a
  bend that isn't there, or the one that's being changed. Several bends may start at the same one,
  and the mistake of removing that one names each of them. Bends may form a chain, and one isn't
  refused just because its start is. Two that start at each other are kept, like any refused edit.
  The order's menu shows `from B1` after the side, as a table does. Tab completes `from`, then the
  name of any bend but the one that's being changed, and then `lift`.
- **Menus.** What's typed has to be in the name unbroken. Spaces at either end don't count, and
  accents do. A bend's angle, flange, side, `from` and lift are shown but never searched. Enter
  picks the marked line, and with nothing listed, the menu stays open. A whole name marks that tool
  or bend, and part of a name marks the best match, so in a shop with V80 and no V8, typing V8 and
  Enter gives V80.
- **How a part ends.** A part ends at `new`, at `quit` or with the input. It's half made if it holds
  a thickness, a tool or a bend, but is still missing something. One that holds none of those hasn't
  failed, and nor has one that was mended before it ended. At a terminal, `new` reports nothing.
  `new` forgets the thickness and the tools as well as the bends, and nothing is saved between runs.
- **Mistakes.** A line with a mistake in it, such as an unknown tool or an order that doesn't name
  every bend once, is reported on standard error and dropped. Someone at a terminal carries on after
  one, even if the terminal can't be drawn on. A paste that the terminal marks stops at a mistake,
  or at a menu that's left with no choice. The lines of any other paste count as typed one by one.
- **Refused edits.** A refused edit isn't a mistake. It's kept, so that a setup can be mended over
  several lines. At a terminal, a line that changes the setup and leaves it refused is followed by
  an offer to edit the refused bend that would be made first, with its `from` and its lift.
- **`change`.** It replaces the whole bend, so a lift that isn't retyped goes back to 0.
- **Names.** Commands and names can be typed in either case, on a line or in a menu. A tool's name
  is one word, and a line needs all of it. A bend keeps its name when it's moved, and a removed
  bend's name isn't used again until `new`.
- **Numbers.** On a line or in the shop file, a number is digits with at most one point, and perhaps
  a sign in front, so 4e2 is a bad number. Lengths have up to 3 decimals and go up to a kilometre,
  and angles have up to 2. More decimals are rejected, and never rounded. Zeros at the end don't
  count.
- **Comments.** A line that starts with # is skipped, in the shop file and at the console.
