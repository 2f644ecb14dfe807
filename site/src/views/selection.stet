// Beside the rack: what to do next, or what can be done with the selected receiver.
import ../hand
import ../input/input
import ../losses
import ../planner
import ../rules/grid { Square }
import ../rules/plan { Receiver }
import ../words

pub view Selection() {
  <div class="selection">
    if input.is_carrying_by_keys {
      <p>"The arrow keys move it, faster with Shift. Enter moors it, and Escape puts it back."</p>
    } else if hand.selected is some(receiver) {
      if planner.layout.mooring(receiver) is some(square) {
        <Moored receiver={receiver} square={square}/>
      } else {
        <p>"Drag receiver {receiver} onto the water, or click where it should go."</p>
      }
    } else {
      <p>
        "Drag a receiver onto the water to cut the fish's thread. Drag it back here to bring it aboard."
      </p>
    }
  </div>
}

view Moored(receiver: Receiver, square: Square) {
  <p>
    <strong>"Mooring {receiver}"</strong>
    " {words.meters(planner.chart.depth(square, 0))} deep"
  </p>
  <button class="small" aria-pressed={losses.lost == receiver} on.click={losses.toggle(receiver)}>
    "Suppose lost"
  </button>
  <button class="small" on.click={input.bring_aboard(receiver)}>"Bring aboard"</button>
}
