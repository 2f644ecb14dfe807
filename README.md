# Listening Gate Planner

This page helps a marine biologist place fourteen acoustic receivers across an estuary, so that no
tagged sturgeon can leave without being heard. The receivers make a *gate*. After every move, the
page tries to sneak a fish from the river to the sea, and draws any unheard route as a bright
thread. When there's no such route, the gate is closed. The estuary is invented.

## Running it

The page is written in Stet, and has no server. Run this in the project's folder, and open the
address that it prints:

    stet run --watch

`stet release` writes a site that you can host to site/dist. Stet's pages are experimental, and this
one has been tried only in Chromium.

## Closing your first gate

1. A first visit begins with four example moorings, and each glows with the water that it hears.
   The page says "Gate open", because a fish can still slip through North Gut.
2. Press **Read positions**, and enter this line. Its row says "Comes from the boat."

       R05 48°01.440' N 012°15.632' W

3. Press **Use these positions**. Receiver 5 is moored in the gap, and the page says "Gate closed".
4. Buoys 1, 2, 3 and 5 turn amber. They are the *weak links*, since losing any one would open the
   gate. Choose one under "If one receiver is lost" to see the gap that it leaves.
5. The tiles grade the plan in all 27 combinations of weather and tide. The sentence under them
   becomes "Closed in 10 of 27 conditions, but in each a single lost receiver could open it."

Now choose rougher weather or a higher tide, and drag more receivers from the boat into the gaps.
With the usual ranges, fourteen are enough to close the gate in all 27 conditions with any one of
them lost. Press **Ranges** to plan with the ranges that you measured. When you're done, press
**Positions** to copy out the latitudes and longitudes, or to download them as GPX.

## What's proved and what's only tested

The rules are proved for any chart, plan, ranges, weather and tide, in [the model](#the-model)
below. The proofs stop short of the browser, so all that you see and do there is only tested.

### Proved

- **The gate is closed exactly when no unheard route exists,** with all the receivers or with one
  lost. Its weak links are exactly those whose loss alone would open it, and it's graded "closed
  with any one lost" exactly when it's closed and has none (gate.stet, route.stet, outlook.stet).
- **An open gate has a thread, and a closed one has none.** It runs from river to sea, in deep
  enough water that no working receiver hears (thread.stet). Its natural-looking course and its
  smoothing are checked on every call. A course that fails gives way to the proved search's route,
  and a step of smoothing that fails is skipped.
- **A square is heard exactly when the model says so, and shrinking the range never improves
  coverage.** Neither a shorter range nor worse weather closes an open gate (sound.stet, gate.stet).
- **Moorings are always at least 100 m apart, out of the lane, and in at least 0.5 m of water,**
  however they got there. A move is refused only for a true reason from the model, and then changes
  nothing. Mooring a receiver or bringing it aboard changes no other (plan.stet, planner.stet).
- **A saved plan that's still allowed is rebuilt whole.** From a damaged one, no mooring is made up,
  and each that's on good ground comes back unless another is too close or gives its receiver
  another place. A receiver is listed as too shallow exactly when it was saved in the shallows and
  is left on the boat (saving.stet).
- **Ranges are accepted exactly when they meet the limits under [Ranges](#ranges).** Each weather
  gets its own figure, a refusal's reason is true, and the usual ranges are 500, 400 and 300 m
  (ranges.stet). Their saved text reads back the same (ranges_save.stet). Using them calls neither
  the function that saves the plan nor the one that chooses the conditions (planner.stet).
- **The boat's list has each mooring once, in order,** with its depth at low water, and a latitude
  and a longitude that are each within a meter of it on a flat chart (positions.stet).
- **The preview is true of each *entry*,** which is the receiver and the square that a line or a
  waypoint was read as. Entries can be used exactly when there's at least one and none has a
  problem. They're all used in one change, or none is, and the other receivers stay or come aboard
  as the preview says. A plan's own entries give exactly that plan, over any other, with the others
  brought aboard (preview.stet, planner.stet).
- **No line of a list is skipped,** unless it's blank or is taken for the heading (list.stet).

Rebuilding a saved plan, previewing entries, working out what's heard and finding the weak links are
proved to finish without crashing. The other proofs hold for calls that finish. Those in
planner.stet also rest on Stet's experimental model of a page.

### Only tested

- **Reading text is only tested,** so a misread position would get past every proof. That covers
  finding the lines, the heading, a second position, the waypoints and the square that holds a
  position. So is writing positions for the table, Copy and GPX, and that they read back.
- **So is what the page shows:** that it gives the rules the right plan, ranges and conditions, and
  draws and words their answers rightly. That covers the sentence under the tiles, the passage that
  the verdict names, the drawn lane, the preview being the plan that's then used, and the fit on a
  phone. The coast and the glows are smoothed, and can be about a square out at a sharp corner.
- **So is everything that you do:** which buoy and place a press means, dragging, touch, zooming,
  the keys, double clicks, interrupted moves, clearing the chart and undo.
- **So is the browser's storage:** reloads, a second tab, damaged saves, the notices, and that the
  ranges and the plan leave each other alone.
- **So are the estuary and the terms that the claims share with the code:** how deep a square is,
  the half meter that a fish needs, which squares are neighbors, and which edges are river and sea.
  Tests also show that no fish leaves by the top or bottom edge, that the tide opens the Wade, and
  that fourteen receivers are enough.
- **So is that the rest of the code finishes,** including the plotting of the fish's course, which
  the verdict for an open gate waits for.

Touch and phones are emulated. A killed browser, a slow double click and an emulated pen have been
tried only by hand. No real chart plotter, or file from one, has been tried.

## Known limits

- A tile's tooltip can be out of date while the mouse rests on it.
- In high contrast, an open tile looks like the safest one, and weak links aren't amber.
- Decimal commas, "W." and "West" can get "That's off the chart."
- The lasting notice of a failed save is for the plan alone. Ranges that can't be saved get only a
  passing message.

## The rules

### What always holds

- The gate is reported closed exactly when no unheard route exists. Neither a shorter range nor
  worse weather ever closes an open one.
- Every verdict on the page is for the ranges that it shows, apart from the tooltip above.
- A mooring moves only when you mean to move that one, and never because you scrolled, closed a
  dialog or changed the ranges. None is ever left where a drop would be refused.
- After any change, the plan that's shown is the one that a reload brings back, unless the page says
  that it couldn't be saved. Changing the ranges never loses a saved plan.
- Whatever Copy or Download GPX writes reads back as exactly that plan, over any other, with the
  others brought aboard.
- Reading does just what the preview showed, or nothing. It never uses half a list.
- No line that might be a position is passed over in silence, and one that gives two readable
  positions on the chart is never used as one.

### The model

The chart is 8 km by 5.5 km, in squares of 25 m. The river is its west edge and the sea its east.

- A receiver hears for the chosen weather's range. It hears a square if all of that is in range, and
  the line to its middle touches no square that's dry at this tide.
- The tide runs from 0 to 4 m in steps of half a meter, and stands still while a fish swims. So a
  fish that waits for the tide partway isn't considered, and nor is a tide between two steps.
- A fish needs half a meter of water. It can pass through a gap of one square, but not between two
  squares that meet at a corner.
- A mooring is refused on land, on ground that dries at the lowest tide (even while that's covered),
  in the shipping lane, and off the chart. Anywhere else, it's refused as too shallow in less than
  0.5 m at the lowest tide, whatever tide is chosen, or else if it's less than 100 m from another.
  It then goes back where it was, and the page gives the reason.

### Ranges

The usual ranges are 500 m in calm weather, 400 m in choppy and 300 m in rough. "Ranges" opens a box
for each. "Usual ranges" only fills the boxes, and nothing changes until "Use these ranges".

- A range is a whole number of meters from 50 to 800, written in figures with no unit or decimals.
  Worse weather can't have a longer range, though it can have the same one.
- Figures that can't be used are refused with the first reason, and all three ranges stay.
- Changing the ranges isn't a move. It leaves the weather, the tide and the undo history alone, and
  no change to the plan touches them.

### Reading positions

Use Read positions to enter where the moorings really went, or to reopen a plan. It opens empty each
time. Type or paste into the box, or open a file, whose text fills it. Over 1 MB (1,000,000 bytes)
is refused, and so is a file that isn't UTF-8. A refused file leaves the box as it was. A position
goes to the square that holds it, and **the verdict is for that square's middle, up to 18 m away.**

**A list** has a name, a latitude and a longitude on each line, separated by tabs, spaces or a comma.
Blank lines and Copy's heading are skipped, and any other line can't be read.

    R01 48°01.431' N 012°15.629' W
    r5, 48.01140, -12.25851, new battery
    13 47 59.795 N 12 15.549 W

An angle has one of three forms. The marks ° and ' or ’ are optional, and so are capitals.

| Form | Example |
|-|-|
| Whole degrees and decimal minutes (under 60), with a hemisphere | `48°01.440' N` |
| Decimal degrees with a hemisphere | `48.02400 N` |
| Decimal degrees alone, with a minus for south or west | `-12.26053` |

- Nothing is guessed. So it can't read seconds, a minus with a hemisphere, minutes without one, a
  longitude that comes first, an empty column between two commas, or an angle that has a comma or a
  tab in it.
- Further columns are ignored, unless they give a latitude and then a longitude that can be read and
  are on the chart, with or without a name. Then the line's row says so, and it isn't split. A
  second position is ignored if it's off the chart or can't be read, as with seconds, or with a
  bracket or a full stop against it.

**GPX** is text that begins with `<`. Each waypoint named like `R07` or `r7` is an entry, and the
others are skipped and counted. Tracks, routes and extensions are ignored, and a waypoint inside one
isn't counted. GPX is refused whole if it's cut short or malformed, which includes a waypoint that's
otherwise out of place or has two names, text between the waypoints, and a DOCTYPE with declarations
of its own.

**The preview** follows the text and the current plan, and has a row for each entry. That says how
far the receiver would move, or that it comes from the boat, or else gives the first of these: it
can't be read, its line has more than one position, there's no such receiver, an earlier entry gave
that receiver, or a drop there would be refused. Spacing is judged only when no entry has one of
those problems, and on the plan as it would end up. An entry that's too close names the
lowest-numbered mooring that it would foul.

Receivers that aren't listed stay, unless "Bring the others aboard" is ticked. With at least one
entry and no problem, the preview grades the plan that would result, and it can be used. That's one
change, which is saved and undone like a move. Reading in the plan that's already shown is no
change, even over a damaged save.

### Saving

The plan and the ranges are saved separately in the browser, where they outlast a crash, and another
tab follows them. Range boxes that are open there keep what's in them. Each change to the plan can
be undone, until another tab changes it. The weather, the tide, the selection, a supposed loss and
the undo history start afresh at a reload. Clearing the site's data brings back the example, even in
a tab that's open.

Each of these troubles has a notice above the chart, in this order. It stays until the plan is next
saved, or for the last, until some ranges are used.

- **The save can't be read,** as when it's cut short or a field is missing. The chart opens empty,
  and a tab that's already open keeps its plan. At the next change the old text is kept in the
  browser's storage, as "moorings.unread".
- **Some saved moorings are left out,** because there's no such receiver or the place would be
  refused. The rest are kept. Of two that are too close, the first is kept, and of two places for
  one receiver, the last. An earlier version may have saved a mooring that's now too shallow. That
  receiver is on the boat, and the notice names it without calling the save damaged. Opening the
  plan writes nothing. A second place for one receiver is still damage, even in the shallows.
- **A change to the plan can't be saved,** as when the browser's storage is full.
- **The saved ranges can't be read, or would be refused.** The usual ones apply, even in a tab
  that's open.

Both saves are in Stet's `:unsent` area. Until a plan is there, the page reads any that an earlier
version left in `:local`, which it never changes.

### The mouse, fingers and keys

- **Drag a receiver onto the water to moor it,** or click it and then click the chart. Drag it back
  to the boat to bring it aboard. A finger begins a drag only once it has been 10 px from where it
  landed, and a mouse or a pen at 4 px. A drag can then end as near its start as you like.
- **With the keyboard,** Tab to a receiver, move it with the arrows, and moor it with Enter or
  Space. It stops at the chart's edge, and goes back if you press Escape or the focus leaves it
  first. Delete or Backspace brings it aboard.
- **A tap selects a buoy.** Any press means the buoy that shows under it, at any zoom. On a phone a
  buoy also reaches 6 px beyond its edge. A press that's on none, but in reach of several, means the
  nearest, or the lowest-numbered in a tie. So a tap just beside a buoy selects it, even while a
  receiver on the boat is selected. Zoom in to moor closer.
- **A finger on an empty place in the rack never moves a mooring.** A swipe from there scrolls the
  page, and a tap selects that mooring. A mouse, a pen or the keys can move it from there.
- **Zoom and pan** with the buttons, a drag or a pinch. A zoomed chart follows the keys. Two fingers
  on the chart are a pinch wherever they land, unless the first has begun to drag a mooring. Then
  the second does nothing until that's put down. On a phone the chart's names are larger, and the
  minor ones show only once it's zoomed in.
- **Keys in a dialog's boxes leave the chart alone.**
- **A double click or tap that closes a dialog does nothing to the page behind,** and a selected
  receiver stays selected. The second is any press within half a second and 10 px of the first, or
  40 px for a finger or a pen. If a mouse is set to allow longer, its second click may select the
  buoy under it, but does no more.

## For the next programmer

    stet prove    # proves the claims
    stet test     # runs the tests, some of them in Chromium, in several minutes

| In site/src | What it has |
|-|-|
| rules/ | The model and its proofs |
| estuary/, drawing/ | The invented chart, and the SVG paths that draw squares |
| planner.stet | Every change to the plan, the ranges and the conditions |
| saves/ | The browser's storage, the undo history, and the troubles that get a notice |
| hand.stet | The receiver that's selected, and the one that's being carried |
| input/ | Drags, gestures on the chart and the keys, with input.stet to decide between them |
| fish.stet, losses.stet, outlook.stet | The thread, the weak links and the tiles' grades |
| positions.stet, reading/ | Positions as text, and a list or GPX as entries |
| views/, words.stet | The markup, and how it puts things |
| page_helpers.tests | What the page tests share, and why so many set a time limit |

The page uses Stet's look, icons, zoomable, gestures, data_table, undo, dialog, toasts, tooltips,
shortcuts and the file button from uploads, whose queue it doesn't need, as nothing is sent. It
leaves out tabs, since the verdict, the tiles and the weak links are read together. extra/gestures
is made to move a whole picture, so buoys are dragged by plain pointer handlers. Its `Taps` isn't
used for a double click on a dialog, since that knows of the second only once it's lifted. Zoomable
would take over a finger that's dragging a buoy, so it doesn't hear a pinch that begins on one, and
views/board.stet applies that to its zoom. reading/xml.stet is there because this copy of Stet has
no XML library.
