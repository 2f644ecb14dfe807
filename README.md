# Listening Gate Planner

Lay out fourteen acoustic receivers on a chart of an invented estuary, and see the route that a
tagged sturgeon could still take to sea without being heard. It's a web page with no server, written
in Stet. Stet's pages are experimental, and this one has been tried only in Chromium.

    stet run --watch    # serves the page, and prints its address
    stet prove          # proves the claims
    stet test           # runs the tests, some of them in Chromium
    stet release        # writes the site to site/dist

## Using it

- **Drag** a receiver from the boat onto the water, or click it and then click the chart. It glows
  with the water that it hears, and any unheard route is a bright thread. With the keyboard, Tab to
  a receiver, move it with the arrows, and moor it with Enter.
- **Change the weather and the tide.** A grid of tiles grades the plan in all 27 combinations.
- **Look for amber buoys.** Losing any one of those would open the gate. Choose one under "If one
  receiver is lost" to see the gap.
- **Press Positions** to copy out the latitudes and longitudes, or to download them as GPX.

The plan is saved in the browser, and each change can be undone. The weather, the tide and the undo
history start afresh at a reload. Fourteen receivers are enough to close the gate in all 27
conditions with any one of them lost.

A first visit begins with four example moorings. If the save is damaged, a notice above the chart
says so until the next change replaces it:

- An entry is left out if it has no such receiver, or its place would be refused. The rest are kept.
  Of two that are too close, the first is kept, and of two places for one receiver, the last.
- If the save can't be read at all, as when it's cut short or a field is missing, the chart opens
  empty, and a tab that's already open keeps its plan. At the next change the old text is kept in
  the browser's storage, as "moorings.unread".

## The model

The chart is 8 km by 5.5 km, in squares of 25 m. The river is its west edge and the sea its east.

- A receiver hears for 500 m in calm weather, 400 m in choppy and 300 m in rough. It hears a square
  if all of that is in range, and the line to its middle touches no square that's dry at this tide.
- The tide runs from 0 to 4 m in steps of half a meter, and stands still while a fish swims. So a
  fish that waits for the tide partway isn't considered, and nor is a tide between two steps.
- A fish needs half a meter of water. It can pass through a gap of one square, but not between two
  squares that meet at a corner.
- A mooring is refused on land, on ground that dries at the lowest tide (even while that's covered),
  in the shipping lane, and off the chart. It's also refused less than 100 m from another, which the
  brief doesn't ask for. That keeps one buoy from being stacked on another.

## What's proved

These hold in that model for any chart, plan, weather and tide. They're claims about the answers
that the functions in site/src/rules give. That those always finish is only tested.

- **The gate is closed exactly when no unheard route exists,** with all the receivers or with one
  lost. The route that's given for an open gate is an unheard one (gate.stet, route.stet).
- **A closed gate's weak links are exactly the receivers whose loss alone would open it**
  (gate.stet).
- **Shrinking the range never improves coverage.** A shorter range hears no square that a longer one
  doesn't, and worse weather never closes an open gate (sound.stet, gate.stet).
- **No fish is counted as heard from out of range,** or past a dry square on the line to it
  (sound.stet). The formula for which squares a line touches is tested against a plainer one.
- **A refused move changes nothing, and its reason is true.** A move is refused only for the reasons
  above, and one that's allowed moves just that receiver. No move, and no list of saved positions,
  can put a mooring on drying ground or in the lane (plan.stet, chart.stet).

## What's only tested

- That the page passes the right plan and conditions to those rules, and shows their answers.
- The drawings. The coast, the glows and the thread are smoothed from squares, so at a sharp corner
  an outline can be off by about one. The thread stays within unheard squares.
- Dragging, touch, the keys, interrupted moves, undo, saving and a second tab.
- The latitudes and longitudes, the copied text and the GPX file.
- The estuary itself: that a fish can't leave by the top or bottom edge, that the tide opens the
  Wade, and that fourteen receivers are enough.

## The code

In site/src, rules/ has the model and its proofs, estuary/ invents the chart, drawing/ turns squares
into SVG paths, and views/ has the markup. The page's state is in planner.stet (the plan),
hand.stet (a receiver being moved), fish.stet, losses.stet and outlook.stet.

The page uses Stet's look, icons, zoomable, data_table, undo, dialog, toasts, tooltips and
shortcuts. It leaves out tabs, since the verdict, the tiles and the weak links are read together.
Buoys are dragged by plain pointer handlers, since extra/gestures moves a whole picture.
