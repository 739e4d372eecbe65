# Sandbag Line Planner

A storm surge is a day away. Draw sandbag lines across a harbor town, watch where the sea gets round
them, and see whether the pile and the crew are enough. It's a web page with no server, written in
Stet. Stet's pages are experimental, and this one has only been tried in Chromium.

    stet run --watch    # serves it at http://127.0.0.1:8080
    stet test           # needs Node 22.15 or later, and Chromium
    stet prove
    stet release        # writes the site to site/dist

## What the map can't settle

A drain's ends are at ground level, so one whose outfall is drawn on a high quay carries nothing. The
sea only starts at an edge that's at or below 0 m. A wall or a bank that's exactly at the water level
holds, since the safety margin only raises the bags. A real town could flood in any of these ways, so
a protected key building gets a *caution* for each of these that's true:

- **An open drain.** The building would flood if the sea were inside that drain, and so inside those
  that join it. The caution names the drain, and offers to plug it.
- **A low edge.** A route below the water level joins the building to an outermost square, so the sea
  might come from beyond the map. The lowest such square is marked.
- **A thin margin.** Its "Dry up to" is below the water level plus the safety margin. The caution
  says how much it has to spare, and marks a place where a sea 1 cm above its "Dry up to" gets over
  on the way to it. Other places may be just as low.

Cautions are listed whatever the verdict is, and buildings that have the same drain or the same mark
share an entry. A plan that holds and has any reads "The plan holds, with cautions", and isn't green.
They change no status, bag count, crew hours or other verdict.

Each doubt is tried alone, and only on what's drawn. So there's no caution for a drain or an edge
that only a sea above the water level could use, or for a drain that was left off the map.

## Using it

It opens on Saltby Harbor, whose plan is half done. Plug the market drain, and drag from the loose
end of line B up onto the knoll, or have the page suggest lines. Then raise the water level, and see
where it comes in next.

- **Sandbags** lays a stretch, and **Adjust** moves corners, adds bends and pans a zoomed map.
- **Building**, **Drain**, **Wall** and **Ground** enter a town of your own. Heights can be painted,
  or typed, pasted or loaded as a table. Escape puts a table aside until the page is reloaded, and
  Cancel drops it. Click a building to mark it as one that must stay dry.
- Where things share a square, a click selects the kind that the tool makes.
- Red trails show how the water gets in, and yellow diamonds mark the cautions. The stretches, a side
  view of a line, and the bags at other forecasts are under the map.
- When you leave a field, its number is taken. One that can't be read or is outside the field's
  limits is refused, with a notice that gives them, and the field is put back. Meters have at most
  two decimals and no unit, and the entries under **What you have** are whole numbers. The width of
  a square is only taken at Apply, and one that's refused stays in its dialog to be mended.
- The plan is kept in the browser, and can be downloaded and printed. A printout has the whole
  map, however the screen is zoomed. It leaves off the "Plug it" buttons, and the hints on what to
  drag or click. Help lists the keys.
- Whether you print by the page's button or the browser's, an entry that's still in its field is
  first taken or refused. A refusal's notice then stays until it's dismissed, since the print dialog
  may hide it. If a script such as a bookmarklet starts the printing, the page can't redraw first,
  so that paper can show a half-typed entry beside the old answers.
- **New** also lists the last ten plans that New or Open replaced, with the latest first.

## Spare bags

**Spare bags** is a whole percentage from 0 to 50, for bags that burst or go astray. It's part of the
plan, and is 0 in Saltby, in a new plan and in one that was saved without it.

- Each stretch gets that share on top of the whole bags that build it, rounded up to a whole bag.
  So the total is still the sum of the stretches. It's never less than that share on top of the
  whole plan, and may be more by under a bag for each stretch.
- Every count of the bags needed includes the spares. They come from the pile, and take the crew as
  long as any other bag, so the crew hours, the verdict, "If the forecast changes" and the
  suggestions all allow for them. The bags that the verdict has "left over" are those that
  remain after that.
- Unless the share is 0, the totals in the summary and over the stretches give it, as in "Includes
  10% spare".
- Spares make no stack taller or wider, and a plug takes no longer. For the same lines and plugs,
  they change no building's status, "Dry up to" or caution.

## Suggested lines

The key buildings are listed in order of priority. Drag one by its handle to move it, or press Space
on the handle and use the arrow keys. A newly marked one goes last. The order is part of the plan,
and matters only to suggestions.

**Keep my lines** adds stretches and plugs to what's drawn, and **Start afresh** replaces the lines.
Both keep the walls and the plugs. A plan *fits* if the pile covers its bags and the crew finishes
in time, and only one that fits is suggested. Of two that fit, the first of these that differs says
which is better:

1. Going down the list, it protects the first building that only one of them protects.
2. Going down the list again, it's the first to give a building its *full margin*, which is a "Dry
   up to" of at least the water level plus the safety margin.
3. It takes fewer bags.
4. It takes fewer plugs.

**A suggestion is the best plan that the search found, and may not be the best possible.** It
prefers a few straight stretches to many little ones that would save a few bags. Dropping any
stretch or plug that it adds would cost some key building its protection or its full margin. It
doesn't try to avoid the other cautions. The same plan always gets the same suggestion.

**A suggested stretch may end inside a building.** Once it's accepted, it gets the same "Runs
through" warning as one of your own. The verdict allows for the line being open there.

- Each key building that's left out gets a reason. "No line can protect it" means that it would
  flood even with every drain plugged and bags on every square that can take them.
- Any other gets the extra bags and crew hours of the cheapest way found to protect it as well as
  those that are protected. That way needn't keep their full margins, since protection comes first.
  If the pile can't cover the whole plan that way, it also says by how many bags the pile is short.
- No building is priced above a way that's quoted for another and protects it too.
- **Given the time, fetching what's short protects that building, or a higher one that was left
  out.** So does fetching more. To make sure of that, a price can be a little over what its way
  takes, and fewer bags might do. The promise has two limits:
  - The crew mustn't run out of time. The next suggestion may take other bags and plugs than the way
    that was quoted, so the quoted crew hours may not be quite enough.
  - Ask again by the same button, with nothing changed but the pile and the time. Accepting the
    suggestion first changes the plan, since its plugs are then kept, and maybe its lines.
- If the present plan fits and nothing better is found, the page says so, and gives the same
  reasons.
- After **Keep my lines**, the page offers to start afresh if that would fit where the kept lines
  don't, or would give a better plan.
- Nothing changes until **Accept**, which is one step to undo. A suggestion isn't saved or printed.
  **Dismiss** drops it, and so does any change to the plan, which also ends a search. During a drag
  it's only hidden, since the drag may be canceled.

On a desktop, Saltby takes half a second or less. A town of 100 key buildings and 100 drains, with
too small a pile, can take a minute or so. The page can be used meanwhile, and the search canceled.

## The rules, and what's proved

*Proved* means true of every plan. *Checked on every call* means that the page tests its own answer,
and won't give one that fails. *Only tested* means tried on examples.

1. **A building is called protected only when no route below the water level joins it to the sea.**
   It's proved that no route is missed, over the ground or through open drains, counting those that
   join underground, and that a building is called flooded only if there is one. The proof runs from
   the plan's own ground, walls, lines and drains. (protection.stet)

   It's also proved that the squares of a stretch or a wall join side to side from one end to the
   other, and are the same whichever way it's drawn. They include each square that the straight line
   between its ends passes through, and none that it doesn't touch. Over the ground, water can't
   cross that line without standing on one of them. That the map draws this same line is only
   tested. (grid.stet)
2. **Raising the forecast never lowers the bags for the same line.** That's proved for each stretch
   and for the total, with their spares. It's also proved that "If the forecast changes" gives the
   highest forecast on its chart for which the pile has the bags. That leaves out the crew's time.
   (estimate.stet)
3. **The total is exactly the sum of each stretch's whole bags.** That's proved, and so is that each
   stretch is counted once, and has the right figures (estimate.stet, sandbags.stet):
   - Its length is the distance between its ends, rounded down to a centimeter, and one square more.
   - It's cut into a piece for each column that it runs along, or for each row if it's steep. Each
     is as long as the drawn line is there, to a centimeter, and the outer two run on half a square.
   - Each piece has just enough courses to reach the water level and its margin, in a full pyramid,
     from the lowest of the stretch's squares in that column or row.
   - Apart from its spares, its bags are the fewest that build those pyramids. However it slants,
     they're enough to close the whole width of any square that it's on. That they build the drawn
     line on the ground that's under each point of it is only tested, to within 2%.
   - Its spares are the fewest whole bags that come to the share of those.
   - "Tallest" is the tallest of those stacks. Unless the stretch is marked as too tall, it stops
     the forecast on all its squares, apart from any in a building or at an open drain.
4. **The plain "The plan holds" is shown only when no key building has any of the three cautions,
   and no caution is given without its reason.** Both are proved. It's also proved that, whatever the
   verdict, each protected key building gets just the cautions that are true of it, and that their
   marks and figures for "Dry up to" are true. That a thin margin has a place to mark is checked on
   every call. Which of several true places is marked, and so which buildings share it, is only
   tested. (cautions.stet, review.stet)
5. **A suggestion always fits, and accepting it gives just what it showed.** That it fits is checked
   on every call. It's proved that its figures, verdict, cautions and protected buildings are those
   of its own plan, by the rules above, and that its plan only adds lines and plugs to what's kept.
   It's only tested that the stretches and plugs it shows are the ones in that plan, and that Accept
   puts that plan in place. (advice.stet)
6. **A suggestion is never worse than a present plan that fits.** That it's better is checked on
   every call, and the check is proved to follow the four steps of "Suggested lines". So if your plan
   fits, a building that it protects is given up only for one that's higher on the list. That moving
   or marking a building puts it in the right place is only tested. (advice.stet, merit.stet)
7. **"No line can protect it" is said only when no lines and plugs could.** It's proved that this is
   said exactly when the building would flood with every drain plugged and bags everywhere, and that
   nothing else could then save it. (advice.stet, additions.stet)
8. **A plan never has fewer spare bags than the share that was asked for.** That's proved for each
   stretch and for the total. It's also proved that the share changes no stretch's length or tallest
   stack, and that a share of 0 adds no bags. (estimate.stet)
9. **For the same lines and plugs, the share changes no building's status, "Dry up to" or caution.**
   That's proved, except that it's only tested that the cautions mark the very same places.
   (review.stet)

When you ask for a suggestion, it's proved that "no sea", "no key building" and "already don't fit"
are said only when they're true. The search itself is only tested: that it finds anything, that each
stretch and plug is needed, the extra bags and hours for a building that's left out, and when
starting afresh is offered.

It's proved that "The pile is 680 short" is the plan's bags, plus that building's extra ones, less
the pile. **That fetching them protects it, or a higher building, is only tested.** It's proved that
the search prices no building above a way that it quotes for another and has down as protecting
both. That it has the right buildings down for each way, and that the page shows its prices, is only
tested. (advice.stet, search.stet)

These are proved too, from the plan with its lines, walls and drains in place:

- **"Dry up to a sea of"** is exact. No sea up to that level has a route to the building, and every
  higher one does, with the bags stacked for the present forecast and margin. If the forecast is
  changed to any level up to that one, the sea still has no route. (exposure.stet)
- **"Water up to"** is the greatest depth on any of the building's squares that the sea reaches.
  **"Floods above a sea of"** is exact, by the same rule as "Dry up to". A flooded building always
  gets these two figures, and a protected one the other. (exposure.stet)
- **The verdict** is the first of these that's true: there's no sea, no building is marked, a key
  building floods, the pile is too small, or the crew is too slow. Otherwise the plan holds, with or
  without cautions. So "the lines would hold" is only said if no key building can be reached. The
  number of key buildings that flood is proved as well. (review.stet)
- **The crew hours and the time that they take** are those of all the bags, spares and plugs,
  rounded up to a tenth of an hour. (estimate.stet)

For a table of heights of any size that's accepted, it's proved that each entry is the height at its
place on the map. With nothing built, it's proved that the sea floods the place of each entry that it
reaches in the table, and has no route to the place of any other. The two figures for its spacing
are proved to be rounded to the nearest centimeter. Reading the table's text, the even spacing of
the places, the slopes and the flood between them, and the warning of an uneven spacing are only
tested. (relief.stet)

The proofs are about calls that return, and don't show that nothing panics. They stop at the figures
that the page is given. These are only tested:

- All that the page draws and prints. That includes by how many bags or hours a plan falls short,
  what a thin margin has to spare, and the depth under the cursor.
- The cause that's given for each leak, what's said of the water in each drain, and the warnings of
  a loose end or a building in the way.
- The editing tools, undo and saving.
- The fields: their limits, that an entry is taken or refused when its field is left, and that on
  paper they show what the answers were worked out for.

A browser that's killed can lose its last minute of saves, so download a plan that matters.

## How a table becomes the map

Between rows of heights, a row of nothing but tabs is refused by its number, as one of commas is.
So is one of tabs and spaces. Other blank lines are skipped, and don't count as rows.

Heights are rounded down to a centimeter, so a bank of 1.896 m lets in a sea of 1.90 m. One that's
just above 0 m becomes 0.01 m, so that it stays land. A table of 72 by 48 is taken as it is. A
smaller one is stretched to fill the map:

- The entries are spaced evenly from edge to edge, and each goes to the nearest square, with a tie
  going east or south. That square is the entry's *place*, and has exactly its height.
- Between four entries the ground slopes, as a mix of their heights.
- Where two entries that touch at a corner are both lower than the other two, a creek joins them.
  Its bed is no higher than the higher of its ends, and its banks slope up to the other two.

So with nothing built, the sea reaches an entry's place exactly when it reaches that entry in the
table. There the sea is each outermost entry at or below 0 m, and it spreads between entries that
are below the water level and touch at a side or a corner. A plan keeps the map and not the table,
so opening a saved plan never changes its ground.

The page can't know how far apart a survey's heights were taken. So once a table can be read, and
before it's applied, the dialog says how far apart its entries will be each way, to the nearest
centimeter. That's 71 squares over the gaps between its columns, and 47 over the gaps between its
rows. If one is more than 5% over the other before rounding, it warns that lengths and bags will be
wrong for a survey that's spaced equally both ways. The table can still be applied.

**A table can't use commas both as decimal marks and between heights.** The row `3,0, 3,5` is read,
with no warning, as the four heights 3, 0, 3 and 5. With decimal commas, part the heights by tabs or
semicolons.

## What was decided

The brief leaves these open. Where there was a doubt, the water wins.

- The map is 72 by 48 squares, each 0.5 to 20 m wide, and a square has one height. A larger table of
  heights is refused, since shrinking it could close a channel.
- The sea comes from each edge square at or below 0 m. With no sea, nothing is called protected.
- Open drains that have an end on the same square are joined, however high the ground is there.
  Drains that merely cross aren't, and a plugged one carries nothing. A drain's ends are at ground
  level, so water only goes in or out at one that's below the water level.
- Water passes between squares that touch only at a corner. Nothing can be built on the outermost
  squares, so it also goes round a line that ends at a low edge.
- Buildings aren't watertight. A wall or a line is open where it's drawn through a building, or over
  either end of an open drain. Ground or a wall that's exactly at the water level holds.
- Bags are 10 cm high, cover 30 cm of line, and are stacked in a pyramid, which gives the usual 600,
  2,100, 4,500 and 7,800 bags for 30 m at 30, 60, 90 and 120 cm. A stretch runs through both of its
  end squares, so stretches lap at a corner.
- A stack is trusted up to 1.5 m. A taller one is counted in full, but deeper water goes over it.
  Nor is it trusted above the forecast and its margin, though its last course may stand higher.
- A plug takes two crew hours and no bags. A crew hour is an hour of one person's work, and the crew
  is taken to work without a break.
- A building's status supposes that the lines get built. The verdict says whether they can be.
- The trails are the shortest ways to each key building, with and without the drains that they use.
  Of a run of joined drains, the one that the water comes up through is named. A longer way round
  shows once the shorter one is closed. A wall that has the everyday sea on both sides is taken for
  a breakwater. It stops water like any other, but is never named as the cause.
- The water is still: there are no waves, rain, seepage or walls that give way. This is an aid to
  planning, and doesn't replace an engineer.

## The code

In site/src, editor.stet, results.stet, surge.stet, suggesting.stet, files.stet, printing.stet,
commands.stet and presses.stet hold the page's state and actions. app.stet and views/ draw it. The
other files are plain functions, and proofs/ has the longer proofs about them.

For a suggestion, search.stet chooses which buildings to try for, cuts.stet finds the cheapest
squares and drains that would do, and tidying.stet straightens those into stretches. advice.stet
judges what they propose. All of that runs in a worker.

Of Stet's parts it uses the look, data_table, sortable, zoomable, undo, uploads, icons, dialog,
menus, toasts, tooltips and shortcuts. It leaves data_table's grid, since heights are pasted whole
or painted, and not edited 3,456 cells at a time. It leaves panes and tabs, since the map's shape
sets the layout and everything has to show at once.
