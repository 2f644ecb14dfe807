// Explains the model, so that nobody trusts a verdict further than it goes.
import widgets/dialog
import widgets/shortcuts
import ../commands
import ../planner
import ../rules/chart { mooring_depth, swimming_depth }
import ../rules/grid { square_meters }
import ../rules/plan { least_spacing }
import ../words

pub view Help(on.close) {
  live ranges = planner.ranges_in_use

  <dialog.Dialog aria-label="How it works" style.width="38rem" on.close={on.close()}>
    <h2>"How it works"</h2>
    <p>
      "Close the gate. Then keep it closed in every weather and tide, and then with any one "
      "receiver lost. With the usual ranges, fourteen are enough."
    </p>
    <p>
      <strong>"The sound. "</strong>
      "A receiver hears for {@ranges.calm} m in calm weather, {@ranges.choppy} m in choppy and "
      "{@ranges.rough} m in rough. Land blocks the sound, and so does a flat until the tide covers "
      "it. The chart is worked in {square_meters} m squares, and one is heard only if all of it is "
      "in range. Press Ranges to plan with the figures that you measured."
    </p>
    <p>
      <strong>"The fish. "</strong>
      "It enters anywhere on the west edge and makes for the east edge. It needs "
      "{words.meters(swimming_depth)} of water, and can slip through a gap of one square. The tide "
      "stands still while it swims, at one of the slider's steps. So a gate that's closed at every "
      "step can still have a gap between two, or let out a fish that waits for the tide."
    </p>
    <p>
      <strong>"The moorings. "</strong>
      "They need at least {words.meters(mooring_depth)} of water at the lowest tide, whatever tide "
      "is chosen. They have to be outside the shipping lane, and {least_spacing} m apart. "
      "Drag them, or Tab to one and use the arrow keys, with Shift for long steps. Enter moors it, "
      "and Delete brings it aboard. A tap only selects one, and two fingers zoom the chart, even "
      "if they land on buoys."
    </p>
    <p>
      <strong>"Reading positions. "</strong>
      "Give a name, a latitude and a longitude on each line, as in R07 48°01.440' N 012°15.632' W "
      "or 7, 48.02400, -12.26053. Or give GPX, with waypoints named like R07. A position goes to "
      "the square that holds it, and the verdict is for that square's middle, up to 18 m away."
    </p>
    <shortcuts.Sheet commands={commands.all}/>
    <footer><button class="primary" on.click={on.close()}>"Close"</button></footer>
  </dialog.Dialog>
}
