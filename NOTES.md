# Notes

## Open questions
None.

## Rules that must always hold
1. A room's row is the fewest permitted doors from the start. A room with no way to it has no row,
   and is named as out of reach.
2. The residents' panel never uses a staff door, for a row, a line, a loop, a shade or a flag.
3. A private room is flagged as a passage only when removing it cuts off a shared room.
4. No shared room that can only be reached through private space goes unflagged, and nor does a
   common room that's too deep. The start and the start's home don't count as private space.
5. Every loop is a walk that one can really take, and every door that's drawn and is on a circular
   walk is on a loop.
6. No room in the picture hides another, and no door's line runs through a room that it doesn't join.
7. A plan with a mistake is refused, with the line that has it. Nothing is guessed or left out.
8. A ring is green exactly when residents can get to it from the start, can walk around it, and enter
   no private room on the way around.
9. If residents can get to a circular walk with no staff door and no private room, each of its doors
   shows green in both panels.
10. Both panels have the same green and gray loops, even if a staff door crosses one.
11. A home that can only be reached through someone else's private room is always flagged, and no
    room of the start's home ever is.
12. Folding hides nothing. Every room in reach is counted in exactly one box, which has the row, shade
    and flags that the room has without `--fold`.
13. A plan with no homes gets the same picture and words with `--fold` as without, and they make no
    mention of homes.
14. `--out` never replaces a file that reads as a plan.
15. No ring's band is dimmed by the tint inside any ring.
16. The same rooms, listed in the same order, with the same doors, title and options, always give the
    same picture and words.

## Other rules
- Public and common rooms are shared, so cutting off either makes a passage. Only a common room can be
  buried. Too deep is more than 4 doors from the start, unless the user gives another limit.
- With two private ways to a shared room, neither is a passage, and the shared room is flagged.
- The start is never a passage, and nor is a room of its home. Any other private room can be. One that
  only leads to private rooms isn't, even if it puts a home behind private space.
- Residents must be able to walk between all of a home's rooms without leaving it, so a staff door
  doesn't join them. Otherwise the mistake is on the home's line. Mistakes in doors are told first.
- A home in reach is behind private space if every way to any of its rooms enters a private room
  outside it, other than the start and the start's home. One finding names them all, in the plan's
  order, just before any `Buried`.
- Two homes are alike if neither has the start, each has at least one door to a room outside it, and
  their rooms, paired in the order listed, have the same doors of the same kinds. Each door to the
  outside must lead to the very same room, so two homes with a door between them aren't alike. Staff
  doors count, so both panels fold the same homes.
- `--fold` shows each set of alike homes as the one that's listed first, and leaves out the others'
  rooms, doors and loops. All else is worked out from the whole plan. Counts are only in the boxes and
  the rows, and findings other than loops name every room that they would without it.
- With `--fold`, each loop whose rooms are all shown stays as it is, and none is added.
  A loop through a home that's left out
  only stays if it has a drawn door that would otherwise be on no loop, or for a gray one, on none that
  residents can take. Its finding names the real rooms, and its ring goes through the boxes that count them.
- So a loop that needs two alike homes, such as `Hall - Apt 1 - Garden - Apt 2 - Hall`, stays with `--fold`,
  and its ring runs out and back along the shown home's doors. The owner has settled that.
- After its loops, a panel has an `Alike` finding for each set in its reach. The homes are in the plan's
  order, and the sets in the order of their first homes.
- The key explains the count, and the bar on a home, only if one of the panels has them.
- Well connected means few doors, on average, to the panel's other rooms. It isn't the number of doors
  that the room itself has.
- A name can't have a comma, a dash between spaces, or a control character. A `#` only begins a comment
  at the start of a line.
- A character that can't be seen, such as a zero-width space or a soft hyphen, makes no difference to
  how a plan is read. But a mark that changes the text's direction counts as a control character.
- A line ends with LF or CR LF. Any other line break in the middle of one, such as a bare carriage
  return or U+2028, is a mistake, even in a comment, since editors disagree on whether it ends the line.
- Doors open both ways, and a door from a room to itself is a mistake.
- Two doors between the same two rooms count as one, and don't make a loop. If one is a staff door
  and the other isn't, the plan is refused, since the second line may have been meant to close the
  first to residents. If there really are two, list the one that residents use.
- Only doors keep residents out of a service room. They can walk through one that has ordinary doors,
  and that isn't flagged.
- The staff's panel has the same flags, worked out with all the doors.
- A panel has one loop for each door beyond those needed to join its rooms, besides any that stay through
  a home that's left out. Longer walks that are made of those loops aren't drawn separately. As many as
  possible are green, and then as many as possible of the rest are gray. Beyond that, short loops are
  preferred, though they may not be the shortest.
- Only another ring's band, a door's line, a room, a badge or the dotted line may cover a ring's band.
  Where tints overlap, only one shows, in the same order as the bands: green, then gray, then amber.
- Each panel's five shades span its own worst and best rooms, so they can't be compared between
  panels. If all rooms are equally well connected, none is shaded.
- `--out` replaces its file whole or not at all. A file that's there but can't be read might be a plan,
  so it's left alone, and the exit code is 3.
- A plan with no title is called "Residence".
