# Reviews

The owner has settled every question below. NOTES.md has the rules as they are now, and README.md
has the limits.

## 2027-01-07, at 246f105: no bug found

What I tried, on the built program:
- 3,000 random shops and jobs against a model that I wrote from NOTES.md, with and without `from`
  and a resolution, and with lengths and angles at their limits. Every X, R, reason for a refusal
  and exit code agreed. That doesn't show that the bend model suits a real machine.
- Odd numbers and bend names, CR LF, a byte order mark, stray bytes, and the output piped back in.
- A shop file that's doubled, cut short, linked, emptied while in use, or has a bad resolution.
- A real terminal: Tab, menus, odd tool names, marked and unmarked pastes, the offer to edit, a
  narrow window and `TERM=dumb`.
- A chain of 1,000 bends (0.6 s), and a shop with 40,000 tools (under 0.1 s).

### For the owner to decide

None of these breaks a written rule, but each could spoil a part or a tool. The worst is first.
Unless it says otherwise, each has the example shop, a 2 mm sheet, P88-R0.8 and V16.

1. **Tonnage and collisions aren't checked,** as README.md warns. `thickness 8` and
   `bend 90 100 outside` are accepted in the 16 mm die. So is a channel 16 mm wide with a 100 mm
   flange standing beside the punch. Should the shop file give a thickest sheet for each die?
2. **R can put the finger where there's no sheet, with no warning.**
   - Rounding alone can do it, and README.md doesn't say so. With `resolution x 0.01 r 1`, a die
     100.3 mm high and a 0.5 mm sheet, R is 101000, and the sheet's top is at 100800.
   - So can a lift. `bend 90 50 outside lift 25` gives an R that's 24 mm above the sheet's top.
     Lifts with `from` are settled, and README.md gives their limit.
3. **Rounding alone can refuse an ordinary bend.** With that resolution and sheet on a die 100.2 mm
   high, `bend 90 50 outside` is refused until it's given a lift. It's the open question in NOTES.md.
4. **A menu picks a near match for a name that isn't there.** `die V6` is a mistake on a line, but
   V6 and Enter in the menu picks V16. In the order's menus, B1 typed a second time picks
   `B2: 90 96 inside from B1`, and 2 picks `B3: 90 20 outside` ahead of B2. The pick is shown.
   Should Enter need a whole name, the start of one or an arrow key?
5. **A paste that the terminal doesn't mark can give positions for the wrong sheet.**
   - It carries on after a mistake. `thicknes 3` and `bend 90 50 outside` give an error, and then
     positions for the old 2 mm sheet.
   - It can lose lines with no message. Paste `bend 90 700 outside`, a blank line,
     `flange B1 60 outside` and `thickness 3`. The last two vanish at the offer to edit. Without the
     blank line, they pile up as the offer's answer, and aren't carried out either.
6. **A bend between two others isn't noticed,** as README.md warns. After B1,
   `bend 90 60 outside from B1` and `bend 90 120 outside from B1` both get positions, though the
   sheet between B1 and B3 may have B2 in it.
7. **`change` forgets a `from` that isn't retyped.** After `bend 90 96 inside from B1`,
   `change B2 90 97 inside` moves X from 98003 to 97003, where a web 1 mm longer needs 99003.
8. **A last line that's cut short is used if it still makes sense.** `bend 90 96 inside from B1`,
   cut before `from`, gives an X that's 2 mm short, and exit code 0. In the shop file, `r 0.25` cut
   to `r 0.2` is used too.
9. **`new` hides an earlier part from the exit code.** A piped job with a refused or a half-made
   part exits with 0 if `new` follows it, and the last part is good or empty.

One blemish: at a terminal, with the output piped through `tee`, a table's rows are sometimes drawn
as a staircase. The figures and the saved file are right.

## 2027-01-07, at 56a1a1b: no bug found

I looked where the review above didn't. What I tried, on the built program:
- 1,348 random webs with `from`, each drawn as a part that's bent at the printed X, and then
  measured. Every dimension and R was right to 1 µm. The shortest web that's allowed reached the
  die's shoulder, flat and finished, also to 1 µm. The drawings share the radius and DIN 6935's
  factor with the program.
- 400 terminal sessions of 300 random keys each, with odd tool names, and windows resized down to
  no rows at all. None panicked, hung or ended early.
- History and its search, typing ahead through menus, marked pastes into a menu or the offer to
  edit, Ctrl-Z and `fg`, a terminal that hangs up, and each output redirected at a terminal.
- Jobs joined end to end, lone CRs, closed input and output, and a shop file in Latin-1, in UTF-16
  or from a pipe.
- A number of 10 million digits, a marked paste of 1,500 lines, a menu of 5,000 dies, and 200,000
  parts in one job (1.4 s).

### For the owner to decide

These are besides the nine above, and none breaks a written rule. The worst is first. Unless it says
otherwise, each has the example shop, a 2 mm sheet, P88-R0.8 and V16.

1. **Rounding can move X by any amount, with no warning.** `tools` gives the resolution in
   micrometres, but the file takes millimetres. With `resolution x 10 r 0.5`, meant as 10 µm,
   `bend 90 56 outside` gets X 50000 where the exact figure is 54003. Should a step that coarse be
   an error?
2. **A bend between the edge and another isn't noticed.** For a lipped flange, `bend 90 20 outside`
   and `bend 90 50 outside` from the same edge give B2 an X of 48003, as if that edge still lay
   flat. The console can't tell which edge is meant, and README.md warns of this only for `from`.
3. **Jobs that are joined with no `new` become one part.** If the second job has
   `bend 90 40 outside` and `flange B1 45 outside`, it's the first job's bend that changes. If the
   first ends with `quit`, the second is never read, and the exit code is still 0.
4. **At a terminal, `2>log` hides mistakes.** The prompts stay on the screen, so all looks well.
   `thickness 3,0` shows nothing, and the next bend gets positions for the old 2 mm sheet.
5. **A comment runs on past a lone CR.** In a pipe, `# thicker`, CR, `thickness 3` leaves the sheet
   at 2 mm, and exits with 0. So does a job that's joined to one whose last comment has no line
   ending: its first line is lost.
6. **The shortest flange can leave the shoulder partway through the stroke,** since it's only
   checked flat and finished. It takes a punch that's wide for its die. With a 10 mm sheet, a punch
   of radius 45 and an 80 mm die, `bend 90 56.6 outside` is accepted. In my drawing, its edge is
   0.09 mm short of the shoulder at 100 degrees. Should there be a margin?
7. **With `from`, rounding alone can put the finger on the earlier bend's curve.** README.md says
   that only of a lift. With `resolution x 0.01 r 1`, a 1.2 mm sheet and V8, R is 82000, and the
   curve ends at 82480. A pointed finger would be 47 µm out in X, and a flat one not at all.

One blemish: a terminal that isn't set to UTF-8 has its other characters dropped as they're typed,
so `thickness 1½` in Latin-1 is shown and taken as `thickness 1`. In a marked paste it's a mistake.
