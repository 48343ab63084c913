# Rooms by Depth

Rooms by Depth is a command for architects who are reviewing an assisted living residence, and want to
know how it feels to move through. You list the rooms, how private each is, and the doors between them.
The command ranks every room by the fewest doors from the entrance, or from any room that you choose.
It draws one SVG with a panel for residents and a panel for staff. Each shows the circular walks, the
private rooms that people must pass through, and the common rooms that are buried too deep.

## An example
This plan is in examples/elm-house.txt:

    title: Elm House
    public: Porch, Hall
    common: Lounge, Sunroom
    private: Apt 1, Apt 2
    service: Kitchen
    door: Hall - Porch, Lounge, Apt 1, Apt 2
    door: Apt 2 - Sunroom
    staff door: Kitchen - Porch, Sunroom

From the project's top, build the command, and ask it for the plan's rows and findings in words:

    stet build
    tmp/main examples/elm-house.txt --text

It prints this:

    Elm House

    Residents, from Porch
       3  Sunroom
       2  Lounge, Apt 1, Apt 2
       1  Hall
       0  Porch
      Passage: Apt 2 is the only way to Sunroom
      Behind private space: Sunroom
      No way in (service): Kitchen
      Best connected: Hall (1.2 doors from the rest, on average)

    Staff, from Porch
       2  Lounge, Sunroom, Apt 1, Apt 2
       1  Hall, Kitchen
       0  Porch
      Best connected: Hall (1.3 doors from the rest, on average)
      Staff loop: Porch - Hall - Apt 2 - Sunroom - Kitchen - Porch

The number on each row counts the doors from the porch. Residents can only get to the sunroom through
Apt 2, while staff can go around by the kitchen. To get the picture, leave out `--text`:

    tmp/main examples/elm-house.txt -o elm-house.svg

There's a larger plan to try in examples/maple-court.txt.

## Running it
The command takes the plan's file, or `-` for standard input, and these options:

| Option | What it does |
|-|-|
| `--from ROOM` | It starts from this room, which goes at the bottom, in place of the entrance. |
| `--buried-after N` | It calls a common room buried if it's more than N doors from the start. N is 4 otherwise. |
| `--fold` | It shows each set of alike homes once, with a count. |
| `--text` | It gives the rows and findings in words, in place of the SVG. |
| `-o FILE`, `--out FILE` | It saves to this file, in place of printing. |

The exit code is 1 for a mistake in the plan, 2 for a bad option or a plan that can't be opened, and 3
if the output can't be written. Findings don't change it.

`--out` won't replace a file that reads as a plan, whichever plan it is. It leaves the file untouched,
and exits with 2. Any other file is replaced, so **a plan with a mistake in it isn't protected**.

## The plan
A plan is a text file. Each line is a heading, a colon and names. `title` names the residence, and
these are the other headings:

| Heading | Lists |
|-|-|
| `public` | shared rooms that people pass through: entrances, corridors, stairs |
| `common` or `shared` | shared rooms where residents spend time: lounges, dining rooms, gardens |
| `private` | apartments, bedrooms and their bathrooms |
| `home` | the private rooms of one home, in place of `private` |
| `service` | kitchens, stores and offices |
| `door` | a door from the room before the dash to each room after it |
| `staff door` | the same, for doors that residents may not use |

The first room listed is the entrance. Headings can repeat, in any order. A line that begins with `#`
is a comment. Neither the order of the doors nor which of a door's rooms is written first changes the
picture or the words. The order of the rooms does.

Names match whatever their case, in the plan and in `--from`, and several spaces count as one. A plan
doesn't give its language, so `I`, `İ`, `ı` and `i` are one letter, and `GİRİŞ` is `Giriş`. Other accents
matter, so `ΕΙΣΟΔΟΣ` isn't `Είσοδος`. So does a space that's left out: `Apt1` isn't `Apt 1`.

Each `home` line is another home, which is called by its first room, as in `home: Apt 1, Bed 1, Bath 1`.
Residents must be able to walk between all of its rooms without leaving it. A room is listed only once,
so a bathroom that two homes share goes under `private`.

Only doors keep residents out of a service room. If residents mustn't cross a kitchen, give it staff
doors, or it will count toward their rows and may be on a green ring.

## The picture
- **Rows** count the fewest doors from the start. Staff doors are dashed, and only staff use them.
- **Shade** is darker where a room is fewer doors, on average, from the others in its panel.
- **Rings** are circular walks. Each is a band along its doors, with a tint inside that stays pale however
  many overlap. Where bands share a door or cross, green shows over gray, and gray over amber.
  - Green, a `Loop`: residents can get to it and walk around it, and none of its rooms is private.
    It may have service rooms, and may lie behind private space, which has its own flag.
  - Gray, a `Private loop`: residents can take it, but it has a private room, even if that's the start.
  - Amber, a `Staff loop`: it has a staff door, or residents can't get to it from the start.
- **A red !** is a passage: a private room that's the only way to a public or common room.
- **An orange bar** is a public or common room that can only be reached through private space. On a
  home's first room, it's a home that can only be reached through someone else's private room.
- **A violet arrow** is a buried common room. It's above the dotted line, which marks the limit that
  `--buried-after` sets.

The start and the start's home are one's own, so they're never passages, and put nothing behind
private space. A loop through them is still gray.

Below each panel are its findings, with the rooms that can't be reached at all. The staff's panel has
the same kinds of flags as the residents', worked out with all the doors.

Loops are written one way, so that two versions of a plan are easy to compare. Each begins at its room
that's fewest doors from the start in that panel, or on a tie the one that the plan lists first. It goes
on toward whichever of that room's two neighbors the plan lists first. The kinds are listed in the order
above, and each kind is sorted by its loops' rooms, first room first, in the plan's order.

## Folding alike homes
With `--fold`, each set of alike homes is shown once, as the one that the plan lists first. Each of its
rooms has the set's count after its name, as in `Bath 1 ×12`, and an `Alike` finding names the homes.
The others' rooms, doors and loops are left out, but rows, shades, averages and the other findings are
still those of the whole plan. Both panels fold the same homes.

Two homes are alike if:
- They have as many rooms, with the same doors of the same kinds. Rooms are paired in the order listed,
  so **list each home's rooms in the same order**.
- That includes each door to the outside, of which they have one or more, counting staff doors. It leads
  from the paired room to the very same room of the plan. So homes with a patio door from the bedroom
  onto the garden fold together, and apart from those with no such door, or with one onto the terrace.
  Two homes with a door between them aren't alike.
- Neither has the start.

`--fold` keeps each loop whose rooms are all shown, and never adds one. A loop through a home that's
left out stays only if one of its drawn doors would otherwise be on no loop, or for a gray one, on none
that residents can take. That happens where the only walk goes out through one home and back through its
like, as in `Hall - Apt 1 - Garden - Apt 2 - Hall`. The finding names the real rooms, and the ring runs
out and back along the shown home's doors.

## Limits
- An apartment behind another is only flagged if it's listed as a `home`, and not under `private`.
- A `#` later in a line is part of a name, and doesn't begin a comment.
- A curly apostrophe doesn't match a straight one, so `Nurse’s office` isn't `Nurse's office`.
- Right-to-left names can jumble the picture's findings.
- Without `--fold`, homes with patio doors may stand out of the plan's order, and differently in each
  panel. A row's order is the best that a short search finds, so doors may also cross where they needn't.
- Time grows with the rooms times the doors. By hand, 200 rooms took 0.3 s, and a tangle of 10,000
  took 14 s.

## What's proved and what's tested
These things are proved for every plan once it has been read, if the run finishes:
- **Rows.** A room's depth is the fewest permitted doors from the start. Just the rooms in reach that
  aren't folded away get boxes, each in its depth's row.
- **Panels.** The first is for residents and the second for staff, from the same start. Each door that's
  drawn is a real one, and for residents never a staff door. No two boxes overlap, and no door's line
  runs through a box.
- **Flags.** The passages, the rooms and homes behind private space, the buried rooms and those out of
  reach are found exactly. A badge only goes on a room that has its fault.
- **Loops.** Each is a walk that the panel's residents or staff can get to and take, and is of the right
  one of the three kinds. `--fold` picks from the same loops by the rule above, and takes no drawn door
  off its best kind of loop. Working out which of a loop's rooms and doors are drawn is only tested.
- **Shades.** A better connected room is never lighter. The worst is the lightest, and the best is the
  darkest unless all are equal.
- **Homes.** Residents can walk between each home's rooms without leaving it. Folding counts each room
  under exactly one shown room, with the same depth, flags and average. It only folds homes that have
  the same doors, none between them, and not the start.
- **Doors** are handed on in one order, however they were written.
- **No plan is saved over.** `--out` only replaces a file that it has read and refused as a plan. That
  doesn't cover a plan that another program saves there between the reading and the saving.

The proofs stop at what's handed to the code that writes the SVG's elements, and for loops at the list
of them. They don't show that every mark is drawn, or that a box has the right name and count.

It's checked on every run that each door joins two different rooms of the plan, that each home's rooms
are private and listed together, and that each loop has at least three rooms.

The rest is only tested:
- **The finished picture and words** are read back and compared with a slow model, on generated plans
  of 8 rooms and up to five homes, and on plans written by hand. That includes what's painted over what.
  Shuffling the doors changes neither. A script runs plans of up to 3,000 rooms.
- **Which loops are found.** Every door on a circular walk is on one, and none repeats a room or is made
  of others. As many as possible are green, and then gray, and both panels have the same ones. They're
  written and sorted as described. That they're short is tried on a few plans.
- **Which homes are folded.** All the alike ones are, into the first, and none with no way out. The rest
  take up no space, and no finding changes but loops and `Alike`. A plan with no homes is unchanged.
- **Reading the plan.** Generated plans read back whole, and a mistake is refused with its line, with or
  without invisible characters. Matching names is tried on a few Latin and Greek letters.
- **Saving.** `--out` replaces its file whole or not at all, through simulated crashes and disk failures,
  and beside a second run. It exits with 2 for a plan, and replaces any other file.
- **That text fits.** Its estimated width is checked against a real font for common Latin, Greek and
  Cyrillic letters, and is a guess for other scripts.
