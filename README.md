# Rooms by Depth

Redraws a residence as rooms ranked by the doorways between them and a chosen spot. It draws
one SVG with two panels, for residents and for staff, which shows the private rooms that are used as
passages and the common rooms that are buried too deep.

    stet build
    tmp/main examples/maple-court.txt -o maple-court.svg
    tmp/main examples/maple-court.txt --from "Apt 4" --buried-after 3 > from-apt-4.svg
    tmp/main examples/maple-court.txt --text

`--from` chooses the room at the bottom, and `--text` gives the rows and findings in words. The exit
code is 1 for a mistake in the plan, 2 for a bad option or a plan that can't be opened, and 3 if the
output can't be written. Findings don't change it.

## The plan
A plan is a text file. Each line is a heading, a colon and names:

    title: Elm House
    public: Porch, Hall
    common: Lounge, Sunroom
    private: Apt 1, Apt 2
    service: Kitchen
    door: Hall - Porch, Lounge, Apt 1, Apt 2
    door: Apt 2 - Sunroom
    staff door: Kitchen - Porch, Sunroom

| Heading | Lists |
|-|-|
| `public` | shared rooms that people pass through: entrances, corridors, stairs |
| `common` or `shared` | shared rooms where residents spend time: lounges, dining rooms, gardens |
| `private` | apartments, bedrooms and their bathrooms |
| `service` | kitchens, stores and offices |
| `door` | a door from the room before the dash to each room after it |
| `staff door` | the same, for doors that residents may not use |

The first room listed is the entrance. Headings can repeat, in any order. A line that begins with `#`
is a comment.

## The picture
- **Rows** count the fewest doors from the start. Staff doors are dashed, and only staff use them.
- **Shade** is darker where a room is fewer doors, on average, from the others in its panel.
- **Rings** are circular walks: green if residents can take them, and amber if only staff can,
  because the walk has a staff door or residents can't get to it from the start.
- **A red !** is a passage: a private room that's the only way to a public or common room.
- **An orange bar** is a public or common room that can only be reached through private space.
- **A violet arrow** is a common room above the dotted line, which is 4 doors deep unless
  `--buried-after` moves it.

Below each panel are its findings, with the rooms that can't be reached at all.

## What's proved and what's tested
Proved, for every plan once it has been read:
- A room's depth is the fewest doors from the start, counting no staff door for residents. It has no
  depth only if there's no way to it.
- The residents' list of doors to draw has no staff door.
- A room is found to be a passage exactly when it's private, isn't the start, and removing it cuts
  off a shared room.
- The shared rooms behind private space, the buried common rooms and the rooms out of reach are found
  exactly, with none missed and none extra.

Only tested:
- Reading the plan, and turning those results into the SVG and the words. On generated plans, each
  room's box is in its row, no box or line covers another box, and the residents' panel is the same,
  byte for byte, when the staff doors are deleted.
- Loops and shades, against a slow model on generated plans.
- Size, up to 3,000 rooms. Time grows with the rooms times the doors: by hand, 200 rooms took 0.3 s,
  and a tangle of 10,000 took 14 s.

The order within a row is the best that a short search finds, so doors may cross where they needn't.
