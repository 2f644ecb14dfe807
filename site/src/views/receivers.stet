// The receivers, as numbered buoys on the chart and on the boat's deck.
import ../hand
import ../input/drag
import ../input/input
import ../losses
import ../planner
import ../point { middle_of }
import ../rules/grid { Square, columns, rows }
import ../rules/plan { Receiver, receiver_count }
import ../words

view Buoy(receiver: Receiver, ...button) {
  <button
    class="plain buoy"
    class.selected={hand.selected == receiver}
    class.weak={losses.is_weak_link(receiver)}
    class.lost={losses.lost == receiver}
    on.pointermove={drag.follow(event)}
    on.pointercancel={input.let_go()}
    on.click={if event.click_count == 0 { input.toggle(receiver) }}
    on.keydown={input.press_key(receiver, event)}
    on.blur={input.lose_focus()}
    ...
  >
    "{receiver}"
  </button>
}

// `zoom` is how far the chart is enlarged, which the buoys undo to keep their size.
pub view Moorings(zoom: F64) {
  for receiver in 1..=receiver_count {
    carried_to = hand.carried_to(receiver)
    shown_at = hand.shown_at(receiver)

    // A gripped buoy is what hears the pointer, so it stays, unseen, even if it has no place.
    if (shown_at else drag.gripped_at(receiver)) is some(square) {
      <div
        class="mooring"
        class.carried={carried_to is not none}
        class.unseen={shown_at is none}
        style.left="{middle_of(square).x * 100.0 / F64(columns)}%"
        style.top="{middle_of(square).y * 100.0 / F64(rows)}%"
        style.scale="{1.0 / zoom}"
      >
        <Buoy
          receiver={receiver}
          id="mooring-{receiver}"
          aria-label="Mooring {receiver}"
          on.pointerdown={input.press_buoy(receiver, event)}
          on.keyup={input.release_key(receiver, event)}
        />
        if carried_to is not none { <Sounder receiver={receiver} square={square}/> }
      </div>
    }
  }
}

// Says what's under a receiver that's being carried.
view Sounder(receiver: Receiver, square: Square) {
  live refusal = planner.layout.refusal(planner.chart, receiver, square)

  <span
    class="sounder"
    class.refused={@refusal is not none}
    class.leftward={square.x > columns * 2 / 3}
    role="status"
  >
    if @refusal is some(refusal) {
      {words.obstacle(refusal)}
    } else {
      "{words.meters(planner.chart.depth(square, 0))} deep"
    }
  </span>
}

pub view Deck(children: view()) {
  <section id="deck" aria-label="The boat">
    <div>
      <h2>"On the boat: {receiver_count - planner.layout.moored().size} of {receiver_count}"</h2>
      <div class="rack">
        for receiver in 1..=receiver_count {
          <Buoy
            receiver={receiver}
            id="receiver-{receiver}"
            class.away={planner.layout.mooring(receiver) is not none}
            aria-label="Receiver {receiver}"
            on.pointerdown={input.press_rack(receiver, event)}
            on.touchmove={if drag.may_be_dragging { event.prevent_default() }}
          />
        }
      </div>
    </div>
    children()
  </section>
  if hand.load is some(load) and load.place is none {
    <span class="buoy in-air" style.left="{drag.dragged_to.x}px" style.top="{drag.dragged_to.y}px">
      "{load.receiver}"
    </span>
  }
}
