# Notes

## Open questions
None.

## Rules that must always hold
1. A room's row is the fewest permitted doors from the start. A room with no way to it has no row,
   and is named as out of reach.
2. The residents' panel never uses a staff door, for a row, a line, a loop, a shade or a flag.
3. A private room is flagged as a passage only when removing it cuts off a shared room.
4. A shared room or a home that can only be reached through someone else's private space is always
   flagged, and so is a common room that's too deep. The start and the start's home are one's own, and
   no room of that home is ever flagged.
5. Every loop is a walk that one can really take, and every drawn door that's on a circular walk is on a
   loop. A ring is green exactly when residents can get to it and walk around it without entering a
   private room on the way around, and each door of such a walk shows green. Both panels have the same
   green and gray loops, even if a staff door crosses one.
6. No room in the picture hides another, no door's line runs through a room that it doesn't join, and
   no ring's band is dimmed by the tint inside any ring.
7. A plan with a mistake is refused, with the line that has it. Nothing is guessed or left out.
8. Folding hides nothing. Every room in reach is counted in exactly one box, which has the row, shade
   and flags that the room has without `--fold`.
9. `--out` never replaces a file that reads as a plan.
10. The same rooms, listed in the same order, with the same doors, title and options, always give the
    same picture and words.

## Other rules
- A plan with no title is called "Residence".
- A name can't have a comma, a dash between spaces, or a control character.
- A character that can't be seen, such as a zero-width space or a soft hyphen, makes no difference to
  how a plan is read. But a mark that changes the text's direction counts as a control character.
- A line ends with LF or CR LF. Any other line break in the middle of one, such as a bare carriage
  return or U+2028, is a mistake, even in a comment, since editors disagree on whether it ends the line.
- Doors open both ways, and a door from a room to itself is a mistake.
- Two doors between the same two rooms count as one, and don't make a loop. If one is a staff door
  and the other isn't, the plan is refused, since the second line may have been meant to close the
  first to residents. If there really are two, list the one that residents use.
- If a home's rooms aren't joined, the mistake is on the home's line. Mistakes in doors are told first.
- A home isn't behind private space if there's a clear way to any one of its rooms. One finding names
  all the homes that are, in the plan's order, just before any `Buried`.
- A panel has one loop for each door beyond those needed to join its boxes, besides any that stay through
  a home that's left out. Longer walks that are made of those loops aren't drawn separately. Once as many
  as possible are green, and then gray, short loops are preferred, though they may not be the shortest.
- With `--fold`, counts are only in the boxes and the rows, and not in the findings. After its loops, a
  panel has an `Alike` finding for each set in its reach. The homes are in the plan's order, and the sets
  in the order of their first homes.
- The key explains the count, and the bar on a home, only if one of the panels has them.
- Only another ring's band, a door's line, a room, a badge or the dotted line may cover a ring's band.
  Where tints overlap, only one shows, in the same order as the bands.
- Each panel's five shades span its own worst and best rooms, so they can't be compared between
  panels. If all rooms are equally well connected, none is shaded.
- If the `--out` file is there but can't be read, it might be a plan. So it's left alone, and the exit
  code is 3.
