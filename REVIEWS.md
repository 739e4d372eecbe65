# Reviews

## 2027-01-09, of 5b2a0d5

Two bugs were found. Both were seen in the built page, in Chromium.

### Bugs

**1. A printout can say "The plan holds" beside a water level that floods the town.**

- *Input.* Open Saltby Harbor, click Keep my lines, and Accept. Replace the Water level with
  `2.40 m`, and go straight to Print with the mouse, without pressing Enter or Tab.
- *Right answer.* Either the level is taken, and the paper says "3 of 4 key buildings flooded" and
  9,727 bags, as it does for `2.40`. Or it's refused with a notice, and the field goes back to 1.90,
  as it does after Tab. SPEC.md lets no building be called protected below a water level that
  reaches it, and a crew has only the paper to go by.
- *What it did.* There was no notice. The screen and the PDF both have "Water level 2.40 m" beside a
  green "The plan holds", 3,496 bags, and every key building protected. Those are the answers for
  1.90 m, and only the small print ("stacked to 2.10 m", "Dry up to") gives that away. The field also
  keeps `2,40` and `2.405` in silence, as the Safety margin does `50 cm`. Download does the same as
  Print.

**2. Adding the bags that "The pile is N short" asks for can leave the building out still.**

- *Input.* In Saltby Harbor, set the water level to 1.95 m and the crew to 100 people. Mark the Fish
  market as a key building, and then the Boatyard. Start afresh says of the Fish market "The pile is
  6,482 short." Add just those, so that the pile is 11,482, and Start afresh again.
- *Right answer.* The Fish market is protected, with 11,482 bags. A suggestion needn't be the best
  possible, but this is the plan that the page has just priced. It fits, and the page suggests it
  if the pile is 11,500.
- *What it did.* It protected the Boatyard, which is lower on the list. It left out the Fish market,
  and now said "The pile is 7,609 short." That's more than before the bags were fetched. Something
  like it happened in 7 of 1,500 generated towns.

### For the owner to decide

- **A doubt that's just above the water level gets no caution,** even within the safety margin.
  README.md names this gap. Take a town at 1 m inside a 3 m rim, with water at 1.90 m and a margin
  of 0.20 m. Lower one edge square to 1.91 m, or draw an open drain from a grate at 1.91 m to the
  top of the quay. Either way it's the plain "The plan holds", and "Dry up to a sea of 3.00 m",
  though a sea of 1.92 m that came that way would flood it. Should these two cautions be tried at the
  top of the margin?
- **"The pile is N short" counts the bags for less important buildings too,** as the ticket asks. In
  one town the first building on the list was "8,524 short", though its own line took only 1,150
  more than the pile. A planner may give up on a building that was within reach.
- **A table with commas both as decimal marks and between cells is misread in silence.** The row
  `3,0, 3,5` becomes the four heights 3, 0, 3 and 5, and so the 0 on the edge becomes sea.
- **A zoomed map is printed zoomed.** The paper lists stretches that its map doesn't show, and may
  have no scale bar.

### What else was tried, with nothing wrong

- The page against a model of my own, on 120 towns with joined drains, walls, spares and four widths
  of square. The bags, crew hours, depths, "Dry up to", verdict and whether there's a caution all
  agreed. The walls and lines there ran along rows and columns.
- Start afresh on those 1,500 towns, with the rules built as a command. None panicked or added a
  needless stretch or plug. In the page, 100 key buildings and 100 drains took 23 s, and a search
  after canceling that one was as quick as ever.
- Odd entries under "What you have". An entry left unfinished before Accept, Undo, Print, a
  suggestion or a press on the map. Undo and Delete while a building is being moved up the list.
- Replacing a plan and getting it back after a reload, a file cut short, the same file name twice,
  a change from a second tab, and tables with a BOM, CRLF, semicolons or cells that aren't numbers.
- PDFs of Saltby, of dark mode, and of 40 stretches with 25 key buildings.

## 2027-01-09, a second look, of 97e3c3c

One new bug was found, in the built page, in Chromium. The code hasn't changed since the review
above, so its two bugs still stand.

### Bugs

**1. A wall's height can be thrown away in silence, which leaves "The plan holds" for a town that
floods.**

- *Input.* Open Saltby Harbor, click Keep my lines, and Accept. Click the wall between lines A and
  B. Replace "Top of this wall" with `1.50 m` or `1,5`. Without pressing Enter or Tab, click the
  Sandbags tool, or Clinic under "Key buildings".
- *Right answer.* Either the height is taken, and the verdict is "3 of 4 key buildings flooded", as
  it is for `1.5`. Or it's refused with a notice, as it is after Enter, Tab or a click on the map.
  The planner has entered a wall that's 0.40 m under water, and has to be told if that wasn't taken.
- *What it did.* The field went away with no notice, and the wall stayed at 2.40 m. The verdict was
  a green "The plan holds", with no caution. A wall that had just been drawn stayed at 2.50 m in the
  same way. This is like the first bug above, but here nothing is left to see: this wall's height is
  only shown while it's selected, and isn't on the printout.

**The first bug above also happens with a valid level.** In the same accepted plan, type `2.40` as
the Water level, stay in the field, and print from the browser, not by the page's button. The PDF has
"Water level 2.40 m" beside "The plan holds" and 3,496 bags, which are the answers for 1.90 m. I
printed through Chromium's DevTools, and couldn't try Ctrl+P in a real window.

### For the owner to decide

- **A table that isn't the map's shape gets the wrong lengths, and so the wrong bags.** README.md
  says that it's stretched, but nothing warns that no "Width of a square" can then be right. Take a
  survey of 25 by 25 heights, 4 m apart, with a channel five entries wide at 1 m between banks at
  3 m. A width of 1.35 m is right from west to east. Closing the channel takes 3,699 bags if it runs
  north, but only 2,385 if the same town is turned so that it runs west. Should the dialog ask for
  the table's spacing, or warn of this?
- **"If the forecast changes" leaves out the crew's time, and only README.md says so.** In the
  accepted Saltby plan with 20,000 bags, it says "The pile builds these lines for a forecast of up
  to 2.90 m". The crew is already too slow at 2.25 m.
- **A suggested stretch can end inside a building.** In TICKET.md's valley town, with only the
  Clinic marked, put a 2.50 m wall from (9,38) to (14,38), and a house from (16,36) to (19,39). Start
  afresh lays (15,38) to (16,38), and once that's accepted the page warns "Runs through House". The
  verdict is still right. It happened in 47 of the 5,987 towns below.

### What else was tried, with nothing wrong

- The page against a model of my own, on 150 towns with slanted walls, bent lines and rough ground.
  Ten had the highest forecast, the widest squares and ground at -100 m. Statuses and "Dry up to"
  agreed exactly, each stretch's bags to within 1% and 3 bags, and each total was the sum of its rows.
- Keep my lines and Start afresh on 5,987 such towns, with the rules built as a command. None
  panicked, was slow, added a needless stretch or plug, or priced a plan that fitted and then left
  it out. Every town with a flooded key building had a way in listed.
- About 2,000 random edits by mouse and keys, with Undo, Redo, Delete and Escape in the middle of
  drags. After each, the figures on the screen were those of the saved plan.
- Drawing on a zoomed map and off its edge, drawing and pinching by touch on a phone's screen, keys
  pressed while a dialog is open, a German browser, and a drag with 100 open drains (0.2 s a move).
- Going Back to a page whose plan another tab had changed, and full storage, which gets a notice.
- PDFs of up to 300 stretches, which list them all.
