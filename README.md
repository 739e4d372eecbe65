# Sandbag Line Planner

A storm surge is a day away. Draw sandbag lines across a harbor town, watch where the sea gets round
them, and see whether the pile and the crew are enough. This is an aid to planning, and doesn't
replace an engineer.

It's a web page with no server, written in Stet. Stet's pages are experimental, and this one has
only been tried in Chromium. To start it, you need Stet and Node 22.15 or later. Run this command,
and open http://127.0.0.1:8080.

    stet run --watch

## Making a plan

The page opens on Saltby Harbor, whose plan is half done. To get back to it, click **New** and then
**The sample town**.

1. Read the verdict, at the top right. It says "3 of 4 key buildings flooded", where a *key
   building* is one that must stay dry. The lines so far take 3,024 of the pile's 5,000 bags, and
   254.0 crew hours.
2. Follow the red trails on the map. **How the water gets in** names them "Up through Market drain"
   and "Round the end of line B".
3. Click **Plug it** beside the drain. That way in goes, and the crew hours rise to 256.0.
4. Click **Keep my lines**, under **Suggest lines**. The page offers to "Lay 1 stretch", which it
   draws in violet, for 3,496 bags in all and 295.4 crew hours.
5. Click **Accept**. The verdict turns green, and says "The plan holds", with 1,504 bags left over.
6. Click **Print**. The paper has the verdict, the map and the stretches to build: A1 with 1,120
   bags, B1 with 960, B2 with 944 and C1 with 472.

To draw lines yourself, drag across the map with the **Sandbags** tool, for example from the loose
end of line B up onto the knoll. **Adjust** moves corners, adds bends and pans a zoomed map. Then
raise the **Water level**, and see where the sea comes in next. The stretches, a side view of a
line, and the bags at other forecasts are under the map.

To plan for your own town, click **New** and then **An empty shore**, and use the **Ground**,
**Wall**, **Drain** and **Building** tools. Heights can be painted, or typed, pasted or loaded as a
table. Click a building to mark it as one that must stay dry, and fill in **What you have**. If a
yellow diamond appears, it's a *caution*: something that the map can't settle, which you should go
and check. **Help** lists the keys.

## The rules that always hold

**Every sentence of these rules is proved for all plans, unless it says otherwise.** *Checked on
every call* means that the page tests its own answer, and won't give one that fails. *Only tested*
means tried on examples.

1. **A building is called protected only when no route below the water level joins it to the sea,**
   over the plan's ground or through its open drains, counting those that join underground. It's
   called flooded only if there is one. (protection.stet)

   The squares of a stretch or a wall join side to side, and are the same whichever way it's drawn.
   They include each square that the straight line between its ends passes through, and none that it
   doesn't touch. Over the ground, water can't cross that line without standing on one. That the map
   draws this same line is only tested. (grid.stet)
2. **Raising the forecast never lowers the bags for the same line,** or for any stretch of it. "If
   the forecast changes" gives the highest forecast on its chart for which the pile has the bags,
   and leaves out the crew's time. (estimate.stet)
3. **The total is exactly the sum of each stretch's whole bags.** Each stretch is counted once, and
   has these figures (estimate.stet, sandbags.stet):
   - Its length is the distance between its ends, rounded down to a centimeter, and one square more.
   - It's cut into a piece for each column that it runs along, or for each row if it's steep. Each
     is as long as the drawn line is there, to a centimeter, and the outer two run on half a square.
   - Each piece has just enough courses to reach the water level and its margin, in a full pyramid,
     from the lowest of the stretch's squares in that column or row.
   - Apart from its spares, its bags are the fewest that build those pyramids. However it slants,
     they can close the whole width of any square that it's on. That they build the drawn line on
     the ground under each point of it is only tested, to within 2%.
   - "Tallest" is the tallest of those stacks. Unless the stretch is marked as too tall, it stops
     the forecast on all its squares, apart from any in a building or at an open drain.
4. **A plan never has fewer spare bags than the share that was asked for.** Each stretch gets that
   share on top, rounded up to a whole bag, so a share of 0 adds none. For the same lines and plugs,
   the share changes no length, tallest stack, status, "Dry up to" or caution. That the cautions
   mark the very same places is only tested. (estimate.stet, review.stet)
5. **The crew hours and the time cover all the bags, spares and plugs,** and are rounded up to a
   tenth of an hour. (estimate.stet)
6. **The verdict names the first thing that's wrong:** there's no sea, no building is marked, a key
   building floods, the pile is too small, or the crew is too slow. Otherwise the plan holds. So
   "the lines would hold" is only said if no key building can be reached, and the count of those
   that flood is right. (review.stet)
7. **The plain "The plan holds" is shown only when no key building has a caution.** Whatever the
   verdict, each protected key building gets just the cautions that are true of it, with true marks
   and a true "Dry up to". That a thin margin has a place to mark is checked on every call. Which of
   several true places is marked, and so which buildings share it, is only tested. (cautions.stet,
   review.stet)
8. **A protected building's "Dry up to" is exact, and so is a flooded one's "Floods above".** No sea
   up to that level has a route to it, and every higher one does, with the bags stacked as now
   planned. Changing the forecast to any level up to "Dry up to" leaves it protected. A flooded one
   also gets "Water up to", the greatest depth on any of its squares that the sea reaches.
   (exposure.stet)
9. **A suggestion always fits,** which means that the pile covers its bags and the crew finishes in
   time. That's checked on every call. Its figures, verdict, cautions and protected buildings are
   those of its own plan, which only adds lines and plugs to what's kept. "No sea", "no key
   building" and "already don't fit" are said only when they're true. That it shows that plan's
   stretches and plugs, and that Accept gives just that plan, is only tested. (advice.stet)
10. **A suggestion is better than a present plan that fits.** That's checked on every call, and the
    check is proved to follow the four steps under "Suggested lines". So a building that such a plan
    protects is given up only for one that's higher on the list. (advice.stet, merit.stet)
11. **"No line can protect it" is said only when no lines and plugs could.** That's exactly when it
    would flood with every drain plugged and bags on every square that can take them. (advice.stet,
    additions.stet)
12. **Given the time, fetching the bags that are short, or more, protects that building or a higher
    one that was left out. This is only tested,** and "Suggested lines" gives its two limits. What's
    proved is that "The pile is 680 short" is the plan's bags, plus that building's extra ones, less
    the pile, and that the search prices no building above a plan that it quotes for another and has
    down as protecting both. That it has the right buildings down, and that the page shows its
    prices, is only tested. (advice.stet, pricing.stet)
13. **With nothing built, the sea reaches a table's entry on the map exactly when it does in the
    table of heights.** There the sea is each outermost entry at or below 0 m, and it spreads
    between entries that are below the water level and touch at a side or a corner. Each entry is
    the height at its place on the map, and the table's spacing is given to the nearest centimeter.
    (relief.stet)

The proofs are about calls that return, and don't show that nothing panics. They stop at the figures
that the page is given. These are only tested:

- All that the page draws and prints, such as by how many bags or hours a plan falls short, what a
  thin margin has to spare, and the depth under the cursor.
- Each leak's cause, what's said of the water in each drain, and the warnings of a loose end or a
  building in the way.
- That the search finds anything, that each stretch and plug is needed, the prices, and when
  starting afresh is offered.
- Reading a table's text, the even spacing of its places, the slopes and the flood between them, and
  the warning of an uneven spacing.
- The editing tools, the order of the key buildings, undo and saving.
- The fields' limits, when an entry is taken or refused, and that on paper the fields show what the
  answers were worked out for.

## The finer rules and limits

The brief leaves these open. Where there was a doubt, the water wins.

### The map and the water

- The map is 72 by 48 squares, each 0.5 to 20 m wide, and a square has one height.
- The sea comes from each edge square at or below 0 m. With no sea, nothing is called protected.
- Water passes between squares that touch only at a corner. Nothing can be built on the outermost
  squares, so it also goes round a line that ends at a low edge.
- Ground or a wall that's exactly at the water level holds. The safety margin only raises the bags.
- Buildings aren't watertight. A wall or a line is open where it's drawn through a building, or over
  either end of an open drain.
- Open drains that have an end on the same square are joined, however high the ground is there.
  Drains that merely cross aren't, and a plugged one carries nothing. A drain's ends are at ground
  level, so water only goes in or out at one that's below the water level, which an outfall that's
  drawn on a high quay isn't.
- The trails are the shortest ways to each key building, with and without the drains that they use.
  Of a run of joined drains, the one that the water comes up through is named. A longer way round
  shows once the shorter one is closed. A wall that has the everyday sea on both sides is taken for
  a breakwater. It stops water like any other, but is never named as the cause.
- The water is still: there are no waves, rain, seepage or walls that give way.

### Bags and the crew

- Bags are 10 cm high, cover 30 cm of line, and are stacked in a pyramid, which gives the usual 600,
  2,100, 4,500 and 7,800 bags for 30 m at 30, 60, 90 and 120 cm. A stretch runs through both of its
  end squares, so stretches lap at a corner.
- A stack is trusted up to 1.5 m. A taller one is counted in full, but deeper water goes over it.
  Nor is it trusted above the forecast and its margin, though its last course may stand higher.
- A plug takes two crew hours and no bags, whatever the share of spares. A crew hour is an hour of
  one person's work, and the crew is taken to work without a break.
- A building's status supposes that the lines get built. The verdict says whether they can be.
- **Spare bags** is a whole percentage from 0 to 50, for bags that burst or go astray. It's part of
  the plan, and is 0 in Saltby, in a new plan and in one that was saved without it. Spares come from
  the pile and take as long as any other bag, so every count of bags or hours allows for them, even
  "left over". They make no stack taller or wider, and may exceed the share by under a bag for each
  stretch. Unless the share is 0, the summary and the stretches say so, as in "Includes 10% spare".

### Cautions

A real town could flood where the map doesn't. So a protected key building gets a caution for each
of these that's true:

- **An open drain** would flood it if the sea were inside, and so inside those that join it. The
  caution names the drain, and offers to plug it.
- **A low edge** is joined to it by a route below the water level, so the sea might come from beyond
  the map. The lowest such outermost square is marked.
- **A thin margin** leaves its "Dry up to" below the water level plus the safety margin. The caution
  says how much it has to spare, and marks a place where a sea 1 cm above its "Dry up to" gets over
  on the way to it. Other places may be just as low.

Buildings that have the same drain or the same mark share an entry. A plan that holds and has any
reads "The plan holds, with cautions", and isn't green. They change no status, bag count, crew hours
or other verdict. Each doubt is tried alone, and only on what's drawn. So there's no caution for a
drain or an edge that only a sea above the water level could use, or for a drain that was left off
the map.

### Suggested lines

The key buildings are listed in order of priority. Drag one by its handle to move it, or press Space
on the handle and use the arrow keys. A newly marked one goes last. The order is part of the plan,
and matters only to suggestions.

**Keep my lines** adds stretches and plugs to what's drawn, and **Start afresh** replaces the lines.
Both keep the walls and the plugs. Of two plans that fit, the first of these that differs says which
is better:

1. Going down the list, it protects the first building that only one of them protects.
2. Going down the list again, it's the first to give a building its *full margin*, which is a "Dry
   up to" of at least the water level plus the safety margin.
3. It takes fewer bags.
4. It takes fewer plugs.

**A suggestion is the best plan that the search found, and may not be the best possible.** It
prefers a few straight stretches to many little ones that would save a few bags. Dropping any
stretch or plug that it adds would cost some key building its protection or its full margin. It
doesn't try to avoid the other cautions. The same plan always gets the same suggestion.

- A suggested stretch may end inside a building. Once it's accepted, it gets the same "Runs through"
  warning as one of your own, and the verdict allows for the line being open there.
- A key building that's left out, and could be protected, gets a *price*. That's the extra bags and
  crew hours of the cheapest plan found that protects it as well as those that are protected. That
  plan needn't keep their full margins. If the pile can't cover all of it, the page also says by how
  many bags the pile is short.
- To keep rule 12, a price can be a little over what its plan takes, and fewer bags might do. The
  rule has two limits. The crew mustn't run out of time, and since the next suggestion may take
  other bags and plugs, the quoted hours may not be quite enough. And you have to ask again by the
  same button, with nothing changed but the pile and the time. Accepting the suggestion first
  changes the plan, since its plugs are then kept, and maybe its lines.
- If the present plan fits and nothing better is found, the page says so, and still gives the reason
  for each building that's left out.
- After **Keep my lines**, the page offers to start afresh if that would fit where the kept lines
  don't, or would give a better plan.
- Nothing changes until **Accept**, which is one step to undo. A suggestion isn't saved or printed.
  **Dismiss** drops it, and so does any change to the plan, which also ends a search. During a drag
  it's only hidden, since the drag may be canceled.
- On a desktop, Saltby takes half a second or less. A town of 100 key buildings and 100 drains, with
  too small a pile, can take a minute or so. The page can be used meanwhile, and the search
  canceled.

### Tables of heights

**A table can't use commas both as decimal marks and between heights.** The row `3,0, 3,5` is read,
with no warning, as the four heights 3, 0, 3 and 5. With decimal commas, part the heights by tabs or
semicolons. Between rows of heights, a row of nothing but commas, or tabs, or tabs and spaces, is
refused by its number. Other blank lines are skipped, and don't count as rows.

Heights are rounded down to a centimeter, so a bank of 1.896 m lets in a sea of 1.90 m. One that's
just above 0 m becomes 0.01 m, so that it stays land. A table of 72 by 48 is taken as it is, and a
larger one is refused, since shrinking it could close a channel. A smaller one is stretched to fill
the map:

- The entries are spaced evenly from edge to edge, and each goes to the nearest square, with a tie
  going east or south. That square is the entry's *place*.
- Between four entries the ground slopes, as a mix of their heights.
- Where two entries that touch at a corner are both lower than the other two, a creek joins them.
  Its bed is no higher than the higher of its ends, and its banks slope up to the other two.

The page can't know how far apart a survey's heights were taken. So once a table can be read, and
before it's applied, the dialog says how far apart its entries will be each way. That's 71 squares
over the gaps between its columns, and 47 over the gaps between its rows. If one is more than 5%
over the other before rounding, it warns that lengths and bags will be wrong for a survey that's
spaced equally both ways. The table can still be applied.

Escape puts a table aside until the page is reloaded, and Cancel drops it. The width of a square is
only taken at Apply, and one that's refused stays in the dialog to be mended. A plan keeps the map
and not the table, so opening a saved plan never changes its ground.

### Editing, printing and saving

- Where things share a square, a click selects the kind that the tool makes.
- When you leave a field, its number is taken. One that can't be read or is outside the field's
  limits is refused, with a notice that gives them, and the field is put back. Meters have at most
  two decimals and no unit, and the entries under **What you have** are whole numbers.
- Whether you print by the page's button or the browser's, an entry that's still in its field is
  first taken or refused. A refusal's notice then stays until it's dismissed, since the print dialog
  may hide it. If a script such as a bookmarklet starts the printing, the page can't redraw first,
  so that paper can show a half-typed entry beside the old answers.
- A printout has the whole map, however the screen is zoomed. It leaves off the "Plug it" buttons,
  and the hints on what to drag or click.
- The plan is kept in the browser. One that's killed can lose its last minute of saves, so download
  a plan that matters. **New** lists the last ten plans that New or Open replaced, with the latest
  first.

## A guide to the code

    stet test       # runs the tests, which need Chromium
    stet prove      # proves the claims
    stet release    # writes the site to site/dist

Everything is in site/src.

- **The rules** are plain functions, in the files that are named above and those that they import.
  plan.stet has what's saved, with the limits of its numbers, and proofs/ has the longer proofs.
- **A suggestion** is worked out in a worker. search.stet chooses which buildings to try for, and
  pricing.stet prices those that it leaves out. Both get their plans from layouts.stet, for which
  cuts.stet finds the cheapest squares and drains, and tidying.stet straightens those into
  stretches. advice.stet judges what they propose.
- **The page's state and actions** are in editor.stet, results.stet, surge.stet, suggesting.stet,
  files.stet and commands.stet.
- **The views** are app.stet and views/. Read views/settling.stet before you change when a field's
  entry is taken, or how the page is printed.
- **The tests** of a rule are beside its file, and relief_model.tests compares tables of heights
  with a slow model. page_tests/ has a file for each subject on the page, and app.tests follows the
  example above. testing/ has what they share: small towns, drawn towns, a model of the water, and
  the steps and readings of a page test.

Of Stet's parts it uses the look, data_table, sortable, zoomable, undo, uploads, icons, dialog,
menus, toasts, tooltips and shortcuts. It leaves data_table's grid, since heights are pasted whole
or painted, and not edited 3,456 cells at a time. It leaves panes and tabs, since the map's shape
sets the layout and everything has to show at once.
