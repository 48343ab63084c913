# Reviews

## 2027-01-09, at f0c5a97
One small bug. No wrong row, flag or shade was found, and no panic.

### What was tried
- 10,000 random plans, most with `--fold`, from varied starts. Their homes had up to four doors to the
  outside, some for staff and some into other homes. The words and the SVG were compared with a model
  written for this review. 13 plans showed the bug below, and nothing else differed.
- Names with markup, `#`, `:`, `×2`, accents, emoji, invisible characters and other scripts. Plans that
  are empty, cut short or list a room twice, the ends of `--buried-after`, and the output piped back in.
- `--out` onto the plan by links and by a pipe, and onto a folder. Printing to a full disk.
- 3,000 homes with patio doors, 3,000 in a ring, and 200 rooms with a door between every pair, folded
  and not. The slowest took 5 s.
- Four pictures in Chromium. There were no fonts to check that Japanese or Indian scripts fit.

### Bug: `--fold` keeps a loop through a home that's left out, though no drawn door needs it
Run this plan with `--fold --text`:

    public: Hall
    common: Garden
    private: Bath
    home: Apt 1, Bed 1
    home: Apt 2, Bed 2
    door: Apt 1 - Hall, Bed 1, Garden, Bath
    door: Apt 2 - Hall, Bed 2, Garden, Bath
    door: Garden - Bed 1, Bed 2

Each panel lists three loops, and has three rings in the SVG:

    Private loop: Hall - Apt 1 - Garden - Apt 2 - Hall
    Private loop: Hall - Apt 1 - Bath - Apt 2 - Hall
    Private loop: Apt 1 - Garden - Bed 1 - Apt 1

The right answer is the last two. The ticket leaves out the other homes' loops, and NOTES.md lets one
stay only "if it has a drawn door that would otherwise be on no loop", or on none for residents. The
first loop's drawn doors are `Hall - Apt 1`, which is on the second, and `Apt 1 - Garden`, which is on
the third. The harm is slight, since the extra loop is a real walk.

### For the owner to decide
The program does each of these, and README.md or NOTES.md allows it.
1. **`--out` can destroy the plan.** `sed s/Lounge/Parlor/ plan.txt | tmp/main - -o plan.txt` replaces
   the plan with the SVG and exits with 0, since it was edited on the way. Should `--out` refuse any
   file that reads as a plan?
2. **A kitchen can hide a passage.** Give a garden two ways in, through an apartment and through a
   `service` kitchen with ordinary doors. The residents' panel flags nothing, since it sends them
   through the kitchen. Should that get a finding?
3. **An apartment behind another is only flagged if it's a `home`.** With `private: Apt 1, Apt 2`, as
   README.md's sample lists them, and `door: Apt 1 - Hall, Apt 2`, nothing is flagged.
4. **A folded loop can look like a dead end.** This is NOTES.md's open question. The loop
   `Hall - Apt 1 - Garden - Apt 2 - Hall` is drawn as a straight gray band, which the key doesn't
   explain. It also happens with no patio doors, for two alike bedrooms that share a bathroom.
5. **Listing the same doors in another order can change the loops.** Join Hall to North, Middle and
   South. `door: Garden - North, Middle, South` gives `Hall - North - Garden - Middle - Hall`, and with
   that list reversed, `Hall - Middle - Garden - South - Hall` takes its place. Both are right, but
   someone who compares two versions of a plan sees a change that isn't in the building.
6. **Right-to-left names jumble the findings.** In Chromium, a Hebrew name swaps places with the number
   after it in `Best connected`, and the bracket turns round. The boxes read well.

## 2027-01-09, second review, at 7a7c8be
Two bugs: one in how the picture looks once it's painted, and a small one in matching names. No wrong
row, flag or shade was found, and no panic.

### What was tried
- 604 pictures, measured in Chromium. No text left its box or its card or ran into other text, and no
  badge covered another. Several plans with many rings were looked at, and some had their pixels read.
- 8,000 random plans of up to 35 rooms and 24 homes, with sets of homes that open into other sets, from
  any start, folded and not. `--text` was compared with a new model, and the loops were checked against
  rules 5 and 8 to 10. The only fault was the first review's extra loop, which is still there, on 206.
- Towers of 900 homes, a ladder of 3,000 private rooms, tangles of 12,000 doors, and 1,500 passages in a
  line. The slowest took 5 s, and the largest 136 MB.
- Capitals in Turkish, Greek and German, a word processor's dashes and quotes, UTF-16, U+FFFF, and two
  files joined with their byte order marks.
- `--out` onto a hard link, a dangling link, a circle of links, `/dev/stdout` and odd file names, and
  past a limit on file size. Closed standard input and output.

### Bug 1: a staff loop's amber ring can't be seen among many gray ones
This plan has 24 homes with patio doors, as in the ticket, and a kitchen:

    { printf '%s\n' 'public: Lobby, Hall' 'common: Lounge, Garden' 'service: Kitchen' \
        'door: Lobby - Hall, Lounge' 'door: Lounge - Garden' 'staff door: Kitchen - Hall, Garden'
      for i in $(seq 24); do
        printf '%s\n' "home: Apt $i, Bed $i" "door: Apt $i - Hall, Bed $i" "door: Bed $i - Garden"
      done
    } | tmp/main - > patios.svg

The staff's panel lists `Staff loop: Lobby - Hall - Kitchen - Garden - Lounge - Lobby`. Its two doors
`Hall - Kitchen` and `Kitchen - Garden` should show amber. README.md only puts gray over amber where
rings share a door, and these two are on no other ring.

In Chromium, the drawing has no amber at all. The ring is in the SVG, but both doors lie on a solid
gray patch, so the panel seems to have no staff loop. With 12 homes there's a faint tint, and with one
home, or with `--fold`, the amber shows. The findings are right.

Other marks fade in the same way. Add `--buried-after 1`, and the dotted line vanishes where it crosses
the patch. And if eight common rooms and a private one, listed in their middle, each join a hall to a
garden, the private room's gray ring comes out gray-green.

### Bug 2: a Turkish name doesn't match its own capitals

    public: Giriş
    common: Salon
    door: GİRİŞ - SALON

This should be accepted, since NOTES.md says that names match whatever their case, and `GİRİŞ` is
`Giriş` in capitals. The program exits with 1 and `line 3: no room is called 'GİRİŞ'`, and `--from GİRİŞ`
fails too. Likewise a plan that lists both `Çatı` and `ÇATI` gets two rooms, and isn't refused for listing
one twice. Greek `ΕΙΣΟΔΟΣ` doesn't match `Είσοδος` either, though Greek capitals drop the accent. The
harm is slight, since the message names the word.

### For the owner to decide
The program does each of these, and README.md or NOTES.md allows it.
1. **The two panels can put the same homes in very different orders.** In bug 1's picture, the
   residents' row runs from Apt 1 to Apt 24, and the staff's runs 23, 17, 8, 18, 3, 19 and so on, though
   the homes are all alike. That makes the panels hard to compare. Should such homes keep the plan's order?
2. **A comment at the end of a line becomes rooms.** `common: Lounge # sunny, faces south` lists two
   rooms, `Lounge # sunny` and `faces south`. A door to `Lounge` is then refused with "no room is called
   'Lounge'", on the door's line. Should a `#` between spaces be refused where it's written?
3. **Names that look the same can differ.** `Nurse’s office` doesn't match `Nurse's office`, and nor does
   `Apt1` match `Apt 1`, though NOTES.md says "whatever their case and spacing". Such a door is refused.
