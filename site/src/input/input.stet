// Decides what each press or key is for: a drag, a gesture on the chart, or carrying by the keys.
// Those three keep their own state and know nothing of each other, so every rule about which one
// gives way is here.
import browser
import extra/gestures
import ../hand { Load }
import ../planner
import ../rules/plan { Receiver }
import ./aim
import ./chart_gesture
import ./drag
import ./keys
import ./pixel { Pixel }

pub live is_carrying_by_keys = hand.load is not none and not drag.is_gripping

// Interrupts a move, and any click or pinch too.
pub fn let_go() {
  drag.cancel()
  chart_gesture.cancel()
  hand.put_back()
}

// A pointer that's lifted over another window may never be reported.
task let_go_on_leaving {
  loop {
    await Window.wait_for(["blur"])
    let_go()
  }
}

// The button for this can be pressed during a drag, by a key or another finger.
pub fn bring_aboard(receiver: Receiver) {
  drag.cancel()
  hand.bring_aboard(receiver)
}

pub fn press_rack(receiver: Receiver, event: PointerEvent) {
  if not may_grip(event) { return }
  keys.stop_following()
  drag.press_rack(receiver, event)
}

pub fn press_buoy(pressed: Receiver, event: PointerEvent) {
  if not may_grip(event) { return }
  keys.stop_following()
  drag.press_buoy(pressed, event)
}

fn may_grip(event: PointerEvent) -> Bool {
  // A pinch's second finger is left to the chart. A mouse or a pen is kept from panning it.
  if event.touch and chart_gesture.pointer_count > 0 { return false }
  if not event.touch { event.stop_propagation() }

  event.button == 0 and not drag.has_other_pointer(event)
}

pub fn press_chart(event: PointerEvent) {
  if event.button != 0 { return }
  if chart_gesture.pointer_count == 0 { chart_gesture.begin(on_bare_chart: not drag.is_gripping) }
  if chart_gesture.began_on_bare_chart { return }

  // Any other press skips Zoomable on its way up to the board.
  event.stop_propagation()
  press_board(event)
}

// The board is the chart and the buttons that lie over it, where a pinch's finger may also land.
pub fn press_board(event: PointerEvent) {
  if not event.touch and not chart_gesture.began_on_bare_chart { return }
  chart_gesture.press(event)
  if chart_gesture.pointer_count > 1 { drag.yield_to_pinch() }
}

// Returns a pan or a pinch for the board to apply. The chart stays still under a gripped mooring.
pub fn move_over_chart(event: PointerEvent) -> gestures.Motion? {
  motion = chart_gesture.follow(event)
  if drag.grips_a_mooring { none } else { motion }
}

pub fn release(event: PointerEvent) {
  is_click = chart_gesture.release(event)
  if drag.is_gripping { drag.release(event) } else if is_click { click_chart(pixel.under(event)) }
}

// A click on the chart moors the selected receiver, if that's still aboard.
fn click_chart(spot: Pixel) {
  if hand.selected is some(receiver) and planner.layout.mooring(receiver) is none {
    hand.put_down(Load { receiver, place: aim.square_under(spot) })
  } else {
    hand.deselect()
  }
}

// The keys do nothing while a pointer grips a receiver.
pub fn toggle(receiver: Receiver) {
  if not drag.is_gripping { keys.toggle(receiver) }
}

pub fn press_key(receiver: Receiver, event: KeyEvent) {
  if not drag.is_gripping { keys.press(receiver, event) }
}

pub fn release_key(receiver: Receiver, event: KeyEvent) {
  if not drag.is_gripping { keys.release(receiver, event) }
}

// The keys can't reach a receiver that has lost the focus, so it goes back.
pub fn lose_focus() {
  keys.stop_following()
  if not drag.is_gripping { hand.put_back() }
}
