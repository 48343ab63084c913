# Rooms by Depth

Redraws a residence as rooms ranked by the doorways between them and a chosen spot. It draws
one SVG with two panels, for residents and for staff, which shows the private rooms that are used as
passages and the common rooms that are buried too deep.

    stet build
    tmp/main examples/maple-court.txt -o maple-court.svg
    tmp/main examples/maple-court.txt --from "Apt 4" --buried-after 3 > from-apt-4.svg
    tmp/main examples/maple-court.txt --text

`--from` chooses the room at the bottom, and `--text` gives the rows and findings in words. `--fold`
shows alike homes once. The exit code is 1 for a mistake in the plan, 2 for a bad option or a plan that
can't be opened, and 3 if the output can't be written. Findings don't change it.

`--out` won't replace a file that reads as a plan, whichever plan it is. It leaves the file untouched,
and exits with 2. Any other file is replaced, so **a plan with a mistake in it isn't protected**.

## The plan
A plan is a text file. Each line is a heading, a colon and names:

    title: Elm House
    public: Porch, Hall
    common: Lounge, Sunroom
    private: Apt 1, Apt 2
    service: Kitchen
    door: Hall - Porch, Lounge, Apt 1, Apt 2
    door: Apt 2 - Sunroom
    staff door: Kitchen - Porch, Sunroom

| Heading | Lists |
|-|-|
| `public` | shared rooms that people pass through: entrances, corridors, stairs |
| `common` or `shared` | shared rooms where residents spend time: lounges, dining rooms, gardens |
| `private` | apartments, bedrooms and their bathrooms |
| `home` | the private rooms of one home, in place of `private` |
| `service` | kitchens, stores and offices |
| `door` | a door from the room before the dash to each room after it |
| `staff door` | the same, for doors that residents may not use |

The first room listed is the entrance. Headings can repeat, in any order. A line that begins with `#`
is a comment. Neither the order of the doors nor which of a door's rooms is written first changes the
picture or the words. The order of the rooms does.

Names match whatever their case, in the plan and in `--from`, and several spaces count as one. A plan
doesn't give its language, so `I`, `İ`, `ı` and `i` are one letter, and `GİRİŞ` is `Giriş`. Other accents
matter, so `ΕΙΣΟΔΟΣ` isn't `Είσοδος`. So does a space that's left out: `Apt1` isn't `Apt 1`.

Each `home` line is another home, which is called by its first room, as in `home: Apt 1, Bed 1, Bath 1`.
Residents must be able to walk between all of its rooms without leaving it. A room is listed only once,
so a bathroom that two homes share goes under `private`.

Only doors keep residents out of a service room. If residents mustn't cross a kitchen, give it staff
doors, or it will count toward their rows and may be on a green ring.

## The picture
- **Rows** count the fewest doors from the start. Staff doors are dashed, and only staff use them.
- **Shade** is darker where a room is fewer doors, on average, from the others in its panel.
- **Rings** are circular walks. Each is a band along its doors, with a tint inside that stays pale however
  many overlap. Where bands share a door or cross, green shows over gray, and gray over amber.
  - Green, a `Loop`: residents can get to it and walk around it, and none of its rooms is private.
    It may have service rooms, and may lie behind private space, which has its own flag.
  - Gray, a `Private loop`: residents can take it, but it has a private room, even if that's the start.
  - Amber, a `Staff loop`: it has a staff door, or residents can't get to it from the start.
- **A red !** is a passage: a private room that's the only way to a public or common room.
- **An orange bar** is a public or common room that can only be reached through private space. On a
  home's first room, it's a home that can only be reached through someone else's private room.
- **A violet arrow** is a common room above the dotted line, which is 4 doors deep unless
  `--buried-after` moves it.

The start and the start's home are one's own, so they're never passages, and put nothing behind
private space. A loop through them is still gray.

Below each panel are its findings, with the rooms that can't be reached at all.

Loops are written one way, so that two versions of a plan are easy to compare. Each begins at its room
that's fewest doors from the start in that panel, or on a tie the one that the plan lists first. It goes
on toward whichever of that room's two neighbors the plan lists first. The kinds are listed in the order
above, and each kind is sorted by its loops' rooms, first room first, in the plan's order.

## Folding alike homes
With `--fold`, each set of alike homes is shown once, as the one that the plan lists first. Each of its
rooms has the set's count after its name, as in `Bath 1 ×12`, and an `Alike` finding names the homes.
The others' rooms, doors and loops are left out, but rows, shades, averages and the other findings are
still those of the whole plan.

Two homes are alike if:
- They have as many rooms, with the same doors of the same kinds. Rooms are paired in the order listed,
  so **list each home's rooms in the same order**.
- That includes each door to the outside, of which they have one or more, counting staff doors. It leads
  from the paired room to the very same room of the plan. So homes with a patio door from the bedroom
  onto the garden fold together, and apart from those with no such door, or with one onto the terrace.
  Two homes with a door between them aren't alike.
- Neither has the start.

`--fold` never adds a loop, and a door that's drawn and is on a circular walk is still on one. So if the
only walk, or the only one for residents, goes out through one home and back through its like, that loop stays, as in
`Hall - Apt 1 - Garden - Apt 2 - Hall`. Its ring runs out and back along the shown home's doors.

## What's proved and what's tested
Proved, for every plan once it has been read, if the run finishes:
- **Rows.** A room's depth is the fewest doors from the start, counting no staff door for residents.
  Just the rooms in reach that aren't folded away are given boxes, each as many rows above the start
  as it's doors deep.
- **Flags.** A room is found to be a passage exactly when it's private, isn't the start or in its home,
  and removing it cuts off a shared room. The shared rooms and the homes behind private space, the
  buried common rooms and the rooms out of reach are found exactly too. A badge is only put on a room
  that has its fault.
- **Homes.** A plan is only accepted if residents can walk between each home's rooms without leaving
  it. A home that can only be reached through someone else's private room is always found to be behind
  private space. The start and its home count as one's own, and the start's home is never flagged.
- **Folding hides no room.** Each room is counted under exactly one room that's shown, and the two
  have the same depth, the same flags, and the same average that the shade comes from. A room is only
  counted under another if their homes have the same doors and none between them, and neither has the
  start.
- **Panels.** The first is drawn for residents and the second for staff, from the same start. Each
  door that's drawn joins the rooms of a real one, and for residents it's never a staff door.
- **Loops.** Each is a walk that the panel's residents or staff can get to and take. It's amber exactly
  when residents can't, and green exactly when they can and it has no private room.
- **Shades.** A room with fewer doors to the others never gets a lighter shade. The worst connected
  room gets the lightest, and the best the darkest unless all are equal.
- **Room to see.** No two boxes overlap, and no door's line runs through a box.
- **The order of the doors.** However they're written, a plan's doors are handed on in one order: each
  from its earlier room, and sorted by that room and then the other. That the picture and the words
  then come out the same is only tested, by shuffling them.
- **No plan is saved over.** Before `--out` replaces a file, it has read that file and refused it as a
  plan. That doesn't cover a plan that another program saves there between the reading and the saving.

The proofs stop at what's handed to src/shapes.stet, which writes the SVG's elements. They show that
the doors, boxes and badges that are drawn are right, and not that every one is drawn or that a box
has the right name and count in it. For loops they stop a step sooner, at the list that's found, so
turning each into a ring is only tested.

Only tested:
- **The finished SVG and `--text`.** The tests run the command on generated plans of 8 rooms, on such
  plans with up to five homes added, folded and not, on the sample and on a few odd plans. They read
  the SVG back, by where each mark lands and how its style sheet paints it, and compare it with a slow
  model (src/inspection.tests). That covers the names, the row numbers, the dotted line, the colors,
  the findings, the key, the options, and that nothing is missing. It also covers what's painted over
  what: no tint dims a ring's band, the tints stay pale, and the dotted line is over the rings.
- **That text fits.** Its width is estimated. The estimates are checked against a real font for
  common Latin, Greek and Cyrillic letters, and are a guess for other scripts.
- **Which loops are found.** Every door on a circular walk is on one, and none repeats a room or is
  made of other loops. As many as possible are green, and then gray, and both panels have the same
  ones. Each door of a walk for all shows green. That loops are short is tested on a few plans.
- **Which homes are folded:** that all the alike ones are, into the first, and none with no way out.
  The rest take up no space. Apart from loops and `Alike`, no finding changes. `--fold` makes no
  difference to a plan with no homes.
- **Which loops `--fold` keeps.** A loop whose rooms are all shown stays. A drawn door that's on a loop
  without `--fold` is on one with it, and shows the same color. A loop through a home that's left out only
  stays if one of its drawn doors is on no other loop, or for a gray one, on no other green or gray one.
  The step that picks from the loops is proved to do all that, but not that it's given the same ones as
  without `--fold`, or reads their doors rightly. No loop is added, and those among the shown rooms are enough for them.
- **How loops are written:** where each begins, which way it goes, and their order.
- **Reading the plan.** Generated plans read back whole, and a mistake is refused with its line.
  Invisible characters change neither. Which names match is tried on a few Latin and Greek letters.
- **Saving.** `--out` replaces its file whole or not at all, through simulated crashes and disk
  failures, and beside a second run. It exits with 2 for a plan, and replaces any other file.
- **Size,** up to 3,000 rooms. Time grows with the rooms times the doors: by hand, 200 rooms took
  0.3 s, and a tangle of 10,000 took 14 s.

Checked on every run: each door joins two different rooms of the plan, each home's rooms are private
and listed together, and each loop has at least three rooms.

The order within a row is the best that a short search finds, so doors may cross where they needn't.
