// Carrying a receiver with the keys.
import ../hand
import ../rules/grid { columns, rows, square_at }
import ../rules/plan { Receiver }
import ./aim

// An arrow key moves a receiver by one square, or by this many with Shift.
const long_step = 10

// The receiver that the keys are on, which a zoomed chart keeps in view.
var followed: Receiver? = none
pub live followed_square = if @followed is some(receiver) { hand.shown_at(receiver) } else { none }

pub fn stop_following() { @followed = none }

// Enter or Space picks a receiver up, and then puts it down.
pub fn toggle(receiver: Receiver) {
  if hand.load is some(carried) and carried.receiver == receiver {
    hand.put_down(carried)
  } else {
    nudge(receiver, 0, 0)
  }
}

pub fn press(receiver: Receiver, event: KeyEvent) {
  if event.ctrl or event.meta or event.alt { return }
  step = if event.shift { long_step } else { 1 }
  match event.key {
    "ArrowLeft" => nudge(receiver, -step, 0)
    "ArrowRight" => nudge(receiver, step, 0)
    "ArrowUp" => nudge(receiver, 0, -step)
    "ArrowDown" => nudge(receiver, 0, step)
    "Delete" | "Backspace" => hand.bring_aboard(receiver)
    else => return
  }

  event.prevent_default()
  event.stop_propagation()
}

// A press gives a buoy the focus too, but the chart mustn't move under the pointer. So this waits
// for the Tab key to come up.
pub fn release(receiver: Receiver, event: KeyEvent) {
  if event.key == "Tab" { @followed = receiver }
}

fn nudge(receiver: Receiver, dx: Int, dy: Int) {
  from = hand.shown_at(receiver) else aim.middle_of_frame()
  place = square_at((from.x + dx).clamp(0, columns - 1), (from.y + dy).clamp(0, rows - 1))
  hand.select(receiver)
  hand.carry(receiver, place)
  @followed = receiver
}
