# Reviews

Bugs 4 to 7 are open. The owner has settled the reviews' questions, and README.md has the rules.

## 2027-01-08, of 38f60df

### What was tried

The built page was driven in Chromium by mouse, keys and emulated touch. No real phone was used.

- 40 random plans with random ranges from 50 to 800 m, against a separately written model. All 1,080
  tiles agreed, and so did the verdict, weak links and thread in four conditions of each plan.
- Ranges at their limits, equal, out of order and oddly written.
- A second tab, a frozen one, Back, a killed browser, full storage, cleared site data, an earlier
  version's save, and saves that were cut short before and while the page was open.
- Copy and Download GPX read back, odd lists and GPX, byte order marks, and eight files of about
  1 MB. Each took under 3 s, apart from 500,000 one-character lines, which took 21 s.
- Double clicks, Ctrl+Z in each dialog, and keys, the wheel and a right click during a drag.

No verdict was wrong. Of four bugs, the first three have since been fixed. Squares are (east, south).

### Bugs

**4. Decimal commas get a false reason.** Enter `R07 48,02400 -12,26053` in Read positions.

- Right: "This can't be read." README.md says so of an angle that has a comma or a tab in it.
- Seen: "That's off the chart", though with points it's (216, 41), in North Gut. The same comes of
  `R07 48.02400 -12,26053`, and of `R07,48,01.440,N,12,15.632,W` with commas or with tabs. Nothing is
  moored, but she's told that the position is wrong, when it's only how it's written.

A tide between two steps is a gap that the owner has already accepted. It was tried on 97 plans, each
at the shortest range that closes it at all nine steps, and none opened at any 5 cm in between.

## 2027-01-08, a second look, of 2778154

The code was the same as in the review above, whose bugs weren't tried again.

### What was tried

The built page was driven in Chromium. Touch, the pen and high contrast were emulated.

- 12 runs of 100 random drags, clicks, keys, second fingers and interruptions, half of them by touch.
  At every tenth, the buoys matched the save, the chosen tile matched the verdict, and no move was
  left hanging. Nothing panicked.
- A pen, held keys, Ctrl+Z with Caps Lock or a Russian keyboard, a resize during a drag, a drop
  outside the window, and Tab across a zoomed chart.
- Five windows from 320 by 568 to 1366 by 650 px, scrolling by finger, tooltips and high contrast.
- Storage that's blocked, a clock that's set back, a tab closed just after a move, and a clipboard
  that refuses. Of two moves in two tabs at the very same instant, one was lost, but only a script
  could time that.
- Notes after a position, other ways of writing one, a file that's changed and opened again, a link,
  an empty file, and scrolling a preview of 600 rows.

No bug was found that loses a plan or gets the main verdict wrong. There are three small ones, worst
first.

### Bugs

**5. A tile's tooltip can say that an open gate is closed.** Open the double gate in two windows. In
the second, press Ranges and type 250 for rough. Rest the mouse on the first window's tile for rough
weather at 0.5 m until its tooltip shows, and then press Enter in the second.

- Right: the tooltip goes, or says "Rough, 0.5 m: Open". "Every verdict on the page is for the ranges
  that it shows."
- Seen: the button says "hears 250 m" and the tile is open, but ten seconds later the tooltip still
  says "Rough, 0.5 m: Closed with any one lost". It's right once the mouse leaves and comes back.
- It also outlasts a change of plan in the other window. With just one window, point at the last tile
  straight after using new ranges, and it goes on saying "Not tried yet" once the tile is graded.

**6. In high contrast, an open tile looks the same as the safest one.** Turn on forced colors, as a
Windows contrast theme does, and use 450, 350 and 250 on the double gate.

- Right: the nine rough tiles, which are open, differ from the 18 that are closed with any one lost.
  The grid is there to show in which conditions the gate fails.
- Seen: all but the chosen tile are the same empty box, in a light theme and a dark one. The key has
  no mark for "Open" or for "Closed with any one lost". The sentence under it is right.
- With 500, 400 and 270 in rough weather, the weak links 6 and 10 aren't amber, and have the same
  colors as the other buoys. They're still listed under "If one receiver is lost".

**7. A full stop after the W gets a false reason.** Enter `R07 48.024 N 12.26053 W.` in Read
positions, with the full stop, as at the end of a message.

- Right: it's read as (216, 41), or else "This can't be read." It plainly says west, and README.md
  says that nothing is guessed.
- Seen: "That's off the chart". The same comes of `R07 48.024 12.26053 West`. As in bug 4, nothing is
  moored, but these have no comma or tab in them.
