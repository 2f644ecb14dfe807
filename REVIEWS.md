# Reviews

## 2027-01-08, of 38f60df

### What was tried

The built page was driven in Chromium by mouse, keys and emulated touch. No real phone was used.

- 40 random plans with random ranges from 50 to 800 m, against a separately written model. All 1,080
  tiles agreed, and so did the verdict, weak links and thread in four conditions of each plan.
- Ranges at their limits, equal, out of order and oddly written.
- A second tab, a frozen one, Back, a killed browser, full storage, cleared site data, an earlier
  version's save, and saves that were cut short before and while the page was open.
- Copy and Download GPX read back, odd lists and GPX, byte order marks, and eight files of about
  1 MB. Each took under 3 s, apart from 500,000 one-character lines, which took 21 s.
- Double clicks, Ctrl+Z in each dialog, and keys, the wheel and a right click during a drag.

No verdict was wrong. There are four bugs, worst first. Squares are (east, south).

### Bugs

**1. On a phone, a finger on one buoy selects and drags another.** At 390 by 800 px, unzoomed, read
these with the others brought aboard. The buoys are 300 m apart, and both numbers show in full.

    R01 48°01.440' N 012°15.632' W
    R02 48°01.278' N 012°15.632' W

Put a finger on the very middle of buoy 1, drag it 30 px west, and lift it.

- Right: mooring 1 goes to (190, 41) and 2 stays, as happens when they're 325 m apart. README.md
  has a drag or a tap act on the buoy that it's on.
- Seen: mooring 1 stays, and **mooring 2** goes from (216, 53) to (190, 53). A tap there selects
  mooring 2. On the ticket's double gate, every visible part of buoys 1, 2, 5, 6, 7, 11 and 12
  belongs to another buoy.

**2. A double click on a dialog's button can moor a receiver, with no word.** On a first visit at
1920 by 1080 px, drop receiver 5 on Heron Island, so that it goes back on the boat. (Just clicking it
in the rack also does.) Press Ranges, enter 250 for rough, and double-click "Use these ranges".

- Right: the ranges change, and the plan doesn't. "Changing the ranges never moves a mooring."
- Seen: receiver 5 is moored at (233, 137), under where the button was, and is still there after a
  reload. Undo does take it back.
- At 1400 by 900, with 5 selected on the boat, a double click on "Use these positions" for
  `R07 48°01.440' N 012°15.632' W` also moors 5, at (282, 113). The preview didn't show that, and one
  Undo leaves 7 in the water. Close does it too, as with a double tap in Read positions on a phone.

**3. Over an unreadable save, the example's plan is shown but not saved.** The last session noticed
this, and it's still so. Save any plan, cut the stored text short, and reload. Read positions for
just 1 at (214, 59), 2 at (222, 102), 3 at (206, 125) and 4 at (260, 61), and use them.

- Right: they're saved and the notice goes, since it says "Your next change will replace it". That's
  what happens with only the first three.
- Seen: the four are drawn, the notice stays, and after a reload the chart is empty.

**4. Decimal commas get a false reason.** Enter `R07 48,02400 -12,26053` in Read positions.

- Right: "This can't be read." README.md says so of an angle that has a comma or a tab in it.
- Seen: "That's off the chart", though with points it's (216, 41), in North Gut. The same comes of
  `R07 48.02400 -12,26053`, and of `R07,48,01.440,N,12,15.632,W` with commas or with tabs. Nothing is
  moored, but she's told that the position is wrong, when it's only how it's written.

### For the owner to decide

- **Should a second position on a line be pointed out?** In
  `R07 48.024 -12.26053 R08 48.0114 -12.25851`, R08 is ignored as further columns, with no word. So
  if a message loses a line break, that receiver keeps its old place, and the verdict is for that.
- **Should a waypoint inside a track or an extension be counted as skipped?** A `<wpt>` named R07
  that's been pasted inside `<trk>` gets no row and isn't counted, and the rest of the file is used.
- **May worse weather have a longer range?** This is still open in README.md. She can't enter a calm
  range of 250 m without lowering the other two, nor figures such as 500, 400 and 401.

A tide between two steps is a gap that the owner has already accepted. It was tried on 97 plans, each
at the shortest range that closes it at all nine steps, and none opened at any 5 cm in between.
