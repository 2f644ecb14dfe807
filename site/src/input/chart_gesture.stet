// Tells a click on the chart from a pan or a pinch.
import extra/gestures

// The pointers that are down on the chart. A finger on a buoy counts, as it may begin a pinch.
var pointers = gestures.Pointers.new()

// Whether the first of those came down on the bare chart, with no receiver gripped. Only then can
// they be a click, and only then does Zoomable hear them land, since it would take over a drag.
pub var began_on_bare_chart = false

pub live pointer_count = @pointers.count()

pub fn begin(on_bare_chart: Bool) { @began_on_bare_chart = on_bare_chart }

pub fn press(event: PointerEvent) { @pointers.press(from_window(event)) }

// Returns a pan or a pinch that Zoomable doesn't know of, in the window's pixels.
pub fn follow(event: PointerEvent) -> gestures.Motion? {
  motion = @pointers.move(from_window(event))
  if @began_on_bare_chart { none } else { motion }
}

// Returns whether that was a click on the bare chart. A press that pans or pinches it isn't one.
pub fn release(event: PointerEvent) -> Bool {
  is_click = @pointers.lift(from_window(event)) and @began_on_bare_chart
  if @pointers.count() == 0 { @began_on_bare_chart = false }
  is_click
}

pub fn cancel() {
  (@pointers, @began_on_bare_chart) = (gestures.Pointers.new(), false)
}

// Different elements hear a press, a move and a lift, so they're measured from a common corner.
fn from_window(event: PointerEvent) -> PointerEvent {
  PointerEvent { ..event, x: event.client_x, y: event.client_y }
}
