# Listening Gate Planner

Lay out fourteen acoustic receivers on a chart of an invented estuary, and see the route that a
tagged sturgeon could still take to sea without being heard. It's a web page with no server, written
in Stet. Stet's pages are experimental, and this one has been tried only in Chromium.

    stet run --watch    # serves the page, and prints its address
    stet prove          # proves the claims
    stet test           # runs the tests, some of them in Chromium
    stet release        # writes the site to site/dist

## Using it

- **Drag** a receiver from the boat onto the water, or click it and then click the chart. It glows
  with the water that it hears, and any unheard route is a bright thread. With the keyboard, Tab to
  a receiver, move it with the arrows, and moor it with Enter. It goes back if the focus leaves it
  first.
- **Tap** a buoy to select it. A finger begins a drag only once it has been 10 px from where it
  landed, and a mouse or a pen at 4 px. A drag can then end as near its start as you like.
- **A finger means the buoy that shows under it,** for a tap or a drag, at any zoom, and so does a
  mouse or a pen. On a phone a buoy also reaches 6 px beyond its edge. A press that's on none, but
  in reach of several, means the nearest, or the lowest-numbered in a tie.
- **A tap just beside a buoy selects it,** even while a receiver on the boat is selected. Zoom in to
  moor closer.
- **A finger on an empty place in the rack never moves a mooring.** A swipe from there scrolls the
  page, and a tap selects that mooring. A mouse, a pen or the keys can move it from there.
- **Zoom and pan** with the buttons, a drag or a pinch. A zoomed chart follows the keys. Two fingers
  on the chart are a pinch wherever they land, unless the first has begun to drag a mooring. Then
  the second does nothing until that's put down. On a phone the chart's names are larger, and the
  minor ones show only once it's zoomed in.
- **A double click or tap that closes a dialog does nothing to the page behind,** and a selected
  receiver stays selected. The second is any press within half a second and 10 px of the first, or
  40 px for a finger or a pen. If a mouse is set to allow longer, its second click may select the
  buoy under it, but does no more.
- **Change the weather and the tide.** A grid of tiles grades the plan in all 27 combinations.
- **Press Ranges** to plan with the ranges that you measured (below).
- **Look for amber buoys.** Losing any one of those would open the gate. Choose one under "If one
  receiver is lost" to see the gap.
- **Press Positions** to copy out the latitudes and longitudes, or to download them as GPX.
- **Press Read positions** to enter where the moorings really went, or to reopen a plan (below).

The plan is saved in the browser, where it outlasts a crash, and each change can be undone. The
weather, the tide and the undo history start afresh at a reload. With the usual ranges, fourteen
receivers are enough to close the gate in all 27 conditions with any one of them lost.

If a change to the plan can't be saved, as when the browser's storage is full, a notice above the
chart says so until one can be. These always hold:

- A mooring moves only when you mean to move that one, and never because you scrolled or closed a
  dialog.
- After any change, the plan that's shown is the one that a reload brings back, unless the page says
  that it couldn't be saved.

A first visit begins with four example moorings. If the save is damaged, a notice above the chart
says so until the next change replaces it:

- An entry is left out if it has no such receiver, or its place would be refused. The rest are kept.
  Of two that are too close, the first is kept, and of two places for one receiver, the last.
- If the save can't be read at all, as when it's cut short or a field is missing, the chart opens
  empty, and a tab that's already open keeps its plan. At the next change the old text is kept in
  the browser's storage, as "moorings.unread".

An earlier version may have saved a mooring that's now too shallow. The plan opens with that
receiver on the boat, and the same notice names it, without calling the save damaged. Opening it
writes nothing. A second entry for one receiver is still damage, even if it's in the shallows.

The save is in Stet's `:unsent` area. Until there's one, the page reads any plan that an earlier
version left in `:local`, which it never changes. Clearing the site's data brings back the example,
even in a tab that's open.

## Ranges

The usual ranges are 500 m in calm weather, 400 m in choppy and 300 m in rough. "Ranges" opens a box
for each. "Usual ranges" only fills the boxes, and nothing changes until "Use these ranges".

- A range is a whole number of meters from 50 to 800, written in figures with no unit or decimals.
- **Worse weather can't have a longer range,** though it can have the same one. Otherwise it could
  close an open gate, which the page promises that it never does.
- Figures that can't be used are refused with the first reason, and all three ranges stay.
- The ranges are saved apart from the plan, in `:unsent` too, and another tab follows them. Boxes
  that are open there keep what's in them.
- If the saved ranges can't be read, or would be refused, the usual ones apply, even in a tab that's
  open. A notice says so until some are used.
- Changing them isn't a move. It leaves the weather, the tide and the undo history alone, and no
  change to the plan touches them.

These always hold:

- Every verdict on the page is for the ranges that it shows.
- Changing the ranges never moves a mooring, or loses a saved plan.
- With the usual ranges, every answer is what it was before they could be changed.

## Reading positions

Read positions opens empty each time. Type or paste into the box, or open a file, whose text fills
it. Over 1 MB (1,000,000 bytes) is refused, and so is a file that isn't UTF-8. A refused file leaves
the box as it was. A position goes to the square that holds it, and **the verdict is for that
square's middle, up to 18 m away.**

**A list** has a name, a latitude and a longitude on each line, separated by tabs, spaces or a comma.
Blank lines and Copy's heading are skipped, and any other line can't be read.

    R01 48°01.431' N 012°15.629' W
    r5, 48.01140, -12.25851, new battery
    13 47 59.795 N 12 15.549 W

- An angle is whole degrees and decimal minutes (under 60) with its hemisphere, or else decimal
  degrees with a hemisphere or a minus. The marks ° and ' or ’ are optional, and so are capitals.
- Nothing is guessed. So it can't read seconds, a minus with a hemisphere, minutes without one, a
  longitude that comes first, an empty column between two commas, or an angle that has a comma or a
  tab in it.
- **A line can't have two positions.** If its further columns give a latitude and then a longitude
  that can be read and are on the chart, with or without a name, its row says so. It isn't split.
- **Other further columns are ignored.** That includes a second position that's off the chart or in
  a form that can't be read, as with seconds, or with a bracket or a full stop against it.

**GPX** is text that begins with `<`. Each waypoint named like `R07` or `r7` is an entry, and the
others are skipped and counted. Tracks, routes and extensions are ignored, and a waypoint inside a
track or an extension is ignored too, and isn't counted. It's refused whole if it's cut short or
malformed, which includes a waypoint that's otherwise out of place or has two names, text between
the waypoints, and a DOCTYPE with declarations of its own.

**The preview** follows the text and the current plan, and has a row for each entry. That says how
far the receiver would move, or that it comes from the boat, or else gives the first of these: it
can't be read, its line has more than one position, there's no such receiver, an earlier entry gave
that receiver, or a drop there would be refused. Spacing is judged only when no entry has one of
those problems, and on the plan as it would end up. An entry that's too close names the
lowest-numbered mooring that it would foul.

Receivers that aren't listed stay, unless "Bring the others aboard" is ticked. With at least one
entry and no problem, the preview grades the plan that would result, and it can be used. That's one
change, which is saved and undone like a move, or no change if it's the plan that's already shown,
even over a damaged save. These always hold:

- Whatever Copy or Download GPX writes reads back as exactly that plan, over any other, with the
  others brought aboard.
- Reading does just what the preview showed, or nothing. It never uses half a list, or leaves a
  mooring where a drop would be refused.
- No line that might be a position is passed over in silence.
- A line that gives two readable positions on the chart is never used as one.

## The model

The chart is 8 km by 5.5 km, in squares of 25 m. The river is its west edge and the sea its east.

- A receiver hears for the chosen weather's range. It hears a square if all of that is in range, and
  the line to its middle touches no square that's dry at this tide.
- The tide runs from 0 to 4 m in steps of half a meter, and stands still while a fish swims. So a
  fish that waits for the tide partway isn't considered, and nor is a tide between two steps.
- A fish needs half a meter of water. It can pass through a gap of one square, but not between two
  squares that meet at a corner.
- A mooring is refused on land, on ground that dries at the lowest tide (even while that's covered),
  in the shipping lane, and off the chart. Anywhere else, it's refused as too shallow in less than
  0.5 m at the lowest tide, whatever tide is chosen, or else if it's less than 100 m from another.

## Known limits

- A tile's tooltip can be out of date while the mouse rests on it.
- In high contrast, an open tile looks like the safest one, and weak links aren't amber.
- Decimal commas, "W." and "West" can get "That's off the chart."
- The lasting notice of a failed save is for the plan alone. Ranges that can't be saved get only a
  passing message.

## What's proved

These hold in that model for any chart, plan, ranges, weather and tide. **The proofs cover the rules,
and stop short of the browser.** It's only tested which receiver and place a click or a finger means,
that the browser keeps a save and gives it back, and that the page draws and words each answer
rightly. The claims in planner.stet also rest on Stet's experimental model of a page.

The verdict:

- **The gate is closed exactly when no unheard route exists,** with all the receivers or with one
  lost (gate.stet, route.stet).
- **An open gate has a thread, and a closed one has none.** It runs from river to sea, all in deep
  enough water that no working receiver hears (thread.stet).
- **A closed gate's weak links are exactly the receivers whose loss alone would open it.** It's
  graded "closed with any one lost" exactly when it has none (gate.stet, outlook.stet). Counting the
  27 grades for the sentence under the tiles is only tested.
- **A square is heard exactly when all of it is in range, and the line to its middle touches no dry
  square** (sound.stet).
- **Shrinking the range never improves coverage.** A shorter range hears no square that a longer one
  doesn't. Neither a shorter range nor worse weather ever closes an open gate (sound.stet,
  gate.stet).

The ranges:

- **Ranges are accepted exactly when all three are whole numbers from 50 to 800, and none is longer
  in worse weather.** Each weather then has the figure that was given for it, and a refusal's reason
  is true. The usual ranges are 500, 400 and 300 m (ranges.stet).
- **Changing the ranges leaves the plan, the weather and the tide alone.** This is proved only in
  part: it never calls the function that saves the plan, or the one that chooses the conditions
  (planner.stet). The rest is only tested, and so is that her ranges are then put to use.
- **The text that ranges are saved as reads back as the same ranges** (planner.stet).

The moorings:

- **Moorings are always at least 100 m apart, out of the lane, and in at least 0.5 m at every tide,**
  whether they got there by a move, an undo or a save (plan.stet, chart.stet, saving.stet).
- **A refused move changes nothing, and its reason is true.** A move is refused only for the reasons
  in "The model". Mooring a receiver or bringing it aboard changes no other (plan.stet,
  planner.stet).
- **A saved plan that's still allowed comes back whole.** From a save with bad entries, no mooring
  is made up. Each entry that's deep enough and out of the lane comes back, unless another is less
  than 100 m from it or gives its receiver another place (saving.stet).
- **A receiver is listed as too shallow exactly when it was saved in the shallows and is left on the
  boat** (saving.stet).
- **The boat's list has each mooring once, in order,** with its depth at low water, and a latitude
  and a longitude that are each within a meter of it on a flat chart (positions.stet). Writing those
  numbers out, for the table, Copy and GPX, is only tested.

Reading positions. An *entry* is the receiver and the square that a line or a waypoint was read as.
**Turning text into entries is only tested,** so a misread position would get past all of these:

- **Each row of the preview is true of its entry.** It gives the first problem, or the
  lowest-numbered mooring that it would foul, or else the move to the nearest meter. The entries can
  be used exactly when there's at least one and none has a problem (preview.stet).
- **Reading uses all the entries, or does nothing.** Each ends up in its square, the other receivers
  stay or come aboard as the preview names them, and no mooring is left where a drop would be
  refused. It's one change at most (preview.stet, planner.stet). That the result is the plan that
  the preview showed is only tested.
- **A plan's own entries give exactly that plan,** over any other, with the others brought aboard
  (preview.stet). That Copy and Download GPX write text that gives those entries is only tested.
- **No line of a list is skipped,** unless it's blank or is taken for the heading (list.stet). Finding
  the lines and the heading is only tested, and so are finding a second position on a line, and that
  no waypoint in GPX is missed.

Rebuilding a saved plan, previewing entries, working out what's heard, and finding a gate's grade and
weak links always finish without crashing. For the rest, that's only tested. This includes reading
text, and plotting and smoothing the fish's course, which the verdict for an open gate waits for.

## What's checked as the page runs

The natural-looking course that the fish takes comes from a search that isn't proved (course.stet).
It's checked on every call, and the proved search's route is used if it isn't an unheard one. Each
step of the smoothing is checked too, and is skipped if it would leave unheard water.

## What's only tested

- That the page passes the right plan, ranges and conditions to those rules, and shows their answers.
  Tests read back the buoys, the verdict, all 27 tiles and the thread, which is also read during a
  drag and with a receiver lost.
- That every verdict is for the ranges that are shown: the gate, its weak links, the tiles, and the
  sentences in Positions and Read positions. The tiles are also read when the ranges change partway
  through a grading or a move.
- That the ranges outlast a reload and reach another tab, that unusable ones give way to the usual
  ones with a notice, and that they and the undo history leave each other alone.
- That keys in the ranges' boxes leave the chart alone, and that the boxes fit a phone.
- The words that the claims share with the code: how deep a square is, the half meter that a fish
  needs, which squares are neighbors, and which edges are river and sea.
- The coast and the glows. They're smoothed from squares, so at a sharp corner an outline can be off
  by about one.
- That the shipping lane in the rules is the one that's drawn, and which passage the verdict names.
- Dragging, touch, the keys, interrupted moves, clearing the chart, undo and a second tab.
- Which buoy a press means, at each zoom, and that a swipe from an empty place in the rack scrolls.
  A pen on a touch screen has been tried only by hand, and emulated.
- That the second of a double click or tap on any dialog changes nothing behind it. A mouse that
  allows over half a second has been tried only by hand.
- That the chart fills its frame and follows the keys, and that no pan, pinch or tap on a buoy
  changes the plan.
- The browser's storage, a save that can't be read, the notices about damage, and that each change is
  saved or said not to be. No test kills the browser, which has been tried only by hand.
- The text of the positions: the table, the copy and the GPX file. A whole file is compared line by
  line, and the printed positions are within 2 m in every row and column. No chart plotter has been
  tried.
- Reading names, angles and GPX, counting the waypoints that are skipped, and finding the square that
  holds a position. No file from a real plotter has been tried.
- That the preview and its sentence follow the text and another tab, that keys in the box leave the
  chart alone, and that using it is one step to undo.
- The preview and the chart's names on a phone, which is Chromium's emulated one.
- The estuary itself: that a fish can't leave by the top or bottom edge, that the tide opens the
  Wade, and that fourteen receivers are enough.

## The code

In site/src, rules/ has the model and its proofs, estuary/ invents the chart, drawing/ turns squares
into SVG paths, reading/ turns a list or GPX into entries, and views/ has the markup. The page's
state is in planner.stet (the plan and the ranges), hand.stet (a receiver being moved), fish.stet,
losses.stet and outlook.stet. aim.stet says which buoy a press means. reading/xml.stet is there
because this copy of Stet has no XML library.

The page uses Stet's look, icons, zoomable, data_table, undo, dialog, toasts, tooltips, shortcuts
and the file button from uploads, whose queue it doesn't need, as nothing is sent. It leaves out
tabs, since the verdict, the tiles and the weak links are read together.
extra/gestures tells a click on the chart from a pan. It's made to move a whole picture, so buoys are
dragged by plain pointer handlers. Zoomable would take over a finger that's dragging one, so it
doesn't hear a pinch that begins on a buoy, and views/board.stet applies that to its zoom. Its `Taps`
isn't used for a double click on a dialog, since that knows of the second only once it's lifted.
