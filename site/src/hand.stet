// Picking a receiver up, carrying it by pointer or by keys, and putting it down. The plan doesn't
// change until it's put down, so a move that's interrupted leaves nothing behind.
import page
import widgets/toasts
import ./planner
import ./point { Point, middle_of }
import ./rules/grid { Square, columns, rows, square_at }
import ./rules/plan { Plan, Receiver }
import ./words

// A press that moves fewer pixels than this is a click.
const drag_threshold = 4.0

// `place` is none while it's off the chart.
pub data Load { receiver: Receiver, place: Square? }

// A pointer that's down on a receiver. `start` is in the window's pixels, and `offset` is from the
// pointer to the receiver's middle, which keeps it from jumping when it's taken by its edge.
data Grip { receiver: Receiver, pointer: Int, start: Point, offset: Point }

pub var selected: Receiver? = none
pub var load: Load? = none
var grip: Grip? = none

// Where in the window a dragged receiver is.
pub var dragged_to = Point { x: 0, y: 0 }

// The plan as it would be if the load were put down now.
pub live previewed = with_load(planner.layout, @load)

fn with_load(take layout: Plan, carried: Load?) -> Plan {
  if carried is some(Load { receiver, place }) { _ = layout.moor(planner.chart, receiver, place) }
  layout
}

pub fn select(receiver: Receiver?) { @selected = receiver }

pub fn let_go() { (@load, @grip) = (none, none) }

// A pointer that's lifted over another window may never be reported.
task let_go_on_leaving {
  loop {
    await Window.wait_for(["blur"])
    let_go()
  }
}

fn put_down(carried: Load) {
  Load { receiver, place } = carried
  let_go()
  refusal = planner.moor(receiver, place) else return
  toasts.show(
    words.refusal(receiver, refusal, planner.layout.mooring(receiver) is none),
    kind: :warning,
  )
}

pub fn bring_aboard(receiver: Receiver) {
  let_go()
  planner.bring_aboard(receiver)
  @selected = none
}

fn in_window(event: PointerEvent) -> Point { Point { x: event.client_x, y: event.client_y } }

fn is_over(selector: Str, point: Point) -> Bool {
  box = page.rect(selector) else return false
  box.x <= point.x < box.x + box.width and box.y <= point.y < box.y + box.height
}

// When the chart is zoomed in, it runs on unseen beyond its frame. That part doesn't count.
fn square_under(point: Point) -> Square? {
  if not is_over("#frame", point) { return none }
  box = try page.rect("#chart")
  Point {
    x: (point.x - box.x) / box.width * F64(columns),
    y: (point.y - box.y) / box.height * F64(rows),
  }.square()
}

pub fn grab(receiver: Receiver, event: PointerEvent) {
  if event.button != 0 or (@grip is some(grip) and grip.pointer != event.id) { return }
  offset = Point { x: event.width / 2.0 - event.x, y: event.height / 2.0 - event.y }
  @grip = Grip { receiver, pointer: event.id, start: in_window(event), offset }
  (@selected, @load) = (receiver, none)
}

pub fn drag(event: PointerEvent) {
  Grip { receiver, pointer, start, offset } = @grip else return
  if pointer != event.id
      or (@load is none and start.distance_to(in_window(event)) < drag_threshold) {
    return
  }

  @dragged_to = Point { x: event.client_x + offset.x, y: event.client_y + offset.y }
  @load = Load { receiver, place: square_under(@dragged_to) }
}

pub fn release(event: PointerEvent) {
  if @grip?.pointer != event.id { return }
  carried = @load else return let_go()
  if is_over("#deck", @dragged_to) { bring_aboard(carried.receiver) } else { put_down(carried) }
}
