# Reviews

## 2027-01-09, at f0c5a97
One small bug. No wrong row, flag or shade was found, and no panic.

### What was tried
- 10,000 random plans, most with `--fold`, from varied starts. Their homes had up to four doors to the
  outside, some for staff and some into other homes. The words and the SVG were compared with a model
  written for this review. 13 plans showed the bug below, and nothing else differed.
- Names with markup, `#`, `:`, `×2`, accents, emoji, invisible characters and other scripts. Plans that
  are empty, cut short or list a room twice, the ends of `--buried-after`, and the output piped back in.
- `--out` onto the plan by links and by a pipe, and onto a folder. Printing to a full disk.
- 3,000 homes with patio doors, 3,000 in a ring, and 200 rooms with a door between every pair, folded
  and not. The slowest took 5 s.
- Four pictures in Chromium. There were no fonts to check that Japanese or Indian scripts fit.

### Bug: `--fold` keeps a loop through a home that's left out, though no drawn door needs it
Run this plan with `--fold --text`:

    public: Hall
    common: Garden
    private: Bath
    home: Apt 1, Bed 1
    home: Apt 2, Bed 2
    door: Apt 1 - Hall, Bed 1, Garden, Bath
    door: Apt 2 - Hall, Bed 2, Garden, Bath
    door: Garden - Bed 1, Bed 2

Each panel lists three loops, and has three rings in the SVG:

    Private loop: Hall - Apt 1 - Garden - Apt 2 - Hall
    Private loop: Hall - Apt 1 - Bath - Apt 2 - Hall
    Private loop: Apt 1 - Garden - Bed 1 - Apt 1

The right answer is the last two. The ticket leaves out the other homes' loops, and NOTES.md lets one
stay only "if it has a drawn door that would otherwise be on no loop", or on none for residents. The
first loop's drawn doors are `Hall - Apt 1`, which is on the second, and `Apt 1 - Garden`, which is on
the third. The harm is slight, since the extra loop is a real walk.

### For the owner to decide
The program does each of these, and README.md or NOTES.md allows it.
1. **`--out` can destroy the plan.** `sed s/Lounge/Parlor/ plan.txt | tmp/main - -o plan.txt` replaces
   the plan with the SVG and exits with 0, since it was edited on the way. Should `--out` refuse any
   file that reads as a plan?
2. **A kitchen can hide a passage.** Give a garden two ways in, through an apartment and through a
   `service` kitchen with ordinary doors. The residents' panel flags nothing, since it sends them
   through the kitchen. Should that get a finding?
3. **An apartment behind another is only flagged if it's a `home`.** With `private: Apt 1, Apt 2`, as
   README.md's sample lists them, and `door: Apt 1 - Hall, Apt 2`, nothing is flagged.
4. **A folded loop can look like a dead end.** This is NOTES.md's open question. The loop
   `Hall - Apt 1 - Garden - Apt 2 - Hall` is drawn as a straight gray band, which the key doesn't
   explain. It also happens with no patio doors, for two alike bedrooms that share a bathroom.
5. **Listing the same doors in another order can change the loops.** Join Hall to North, Middle and
   South. `door: Garden - North, Middle, South` gives `Hall - North - Garden - Middle - Hall`, and with
   that list reversed, `Hall - Middle - Garden - South - Hall` takes its place. Both are right, but
   someone who compares two versions of a plan sees a change that isn't in the building.
6. **Right-to-left names jumble the findings.** In Chromium, a Hebrew name swaps places with the number
   after it in `Best connected`, and the bracket turns round. The boxes read well.
