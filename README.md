# Rooms by Depth

Redraws a residence as rooms ranked by the doorways between them and a chosen spot.

## The plan
A plan is a text file. Each line is a heading, a colon and names:

    title: Elm House
    public: Porch, Hall
    common: Lounge, Sunroom
    private: Apt 1, Apt 2
    service: Kitchen
    door: Hall - Porch, Lounge, Apt 1, Apt 2
    door: Apt 2 - Sunroom
    staff door: Kitchen - Porch, Sunroom

| Heading | Lists |
|-|-|
| `public` | shared rooms that people pass through: entrances, corridors, stairs |
| `common` or `shared` | shared rooms where residents spend time: lounges, dining rooms, gardens |
| `private` | apartments, bedrooms and their bathrooms |
| `service` | kitchens, stores and offices |
| `door` | a door from the room before the dash to each room after it |
| `staff door` | the same, for doors that residents may not use |

The first room listed is the entrance. Headings can repeat, in any order. A line that begins with `#`
is a comment.
