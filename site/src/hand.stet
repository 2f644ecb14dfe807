// Picking a receiver up, carrying it by pointer or by keys, and putting it down. The plan doesn't
// change until it's put down, so a move that's interrupted leaves nothing behind.
import browser
import extra/gestures
import widgets/toasts
import ./aim { Drawn }
import ./pixel { Pixel }
import ./planner
import ./rules/grid { Square, columns, rows, square_at }
import ./rules/plan { Plan, Receiver }
import ./words

// A press is a click or a tap until it has been this many pixels from where it began.
const mouse_drag_threshold = 4.0
const finger_drag_threshold = 10.0

// An arrow key moves a receiver by one square, or by this many with Shift.
const long_step = 10

// `place` is none while it's off the chart.
pub data Load { receiver: Receiver, place: Square? }

// A pointer that's down on a receiver.
data Grip { receiver: Receiver, pointer: Int, stage: Stage }

type Stage =
  // A finger on an empty place in the rack may tap or scroll the page, but never drags.
  | on_empty_place
  // It hasn't yet gone far from `start`, so it may be a click, a drag or a pinch.
  | pressing(handle: Handle, start: Pixel)
  | dragging(handle: Handle)

// Where a receiver was taken hold of. `offset` is from the pointer to its middle, which keeps it
// from jumping when it's taken by its edge.
data Handle { origin: Origin, offset: Pixel }

// `heard_by` is the buoy that gets the pointer's events, which may be a neighbor (aim.stet).
type Origin = rack | chart(square: Square, heard_by: Receiver)

fn Stage.origin(self) -> Origin {
  match self {
    :on_empty_place => :rack
    :pressing(handle, _) | :dragging(handle) => handle.origin
  }
}

pub var selected: Receiver? = none
pub var load: Load? = none
var grip: Grip? = none

// The pointers that are down on the chart. A finger on a buoy counts, as it may begin a pinch.
var on_chart = gestures.Pointers.new()

// Whether the first of those came down on the bare chart, with no receiver gripped. Only then can
// they be a click, and only then does Zoomable hear them land, since it would take over a drag.
var began_on_bare_chart = false

// Where in the window a dragged receiver is.
pub var dragged_to = Pixel { x: 0, y: 0 }

pub live is_carrying_by_keys = @load is not none and @grip is none
pub live may_be_dragging = @grip is some(grip) and grip.stage is not :on_empty_place
live grips_a_mooring = @grip is some(grip) and grip.stage.origin() is :chart(_, _)

// The receiver that the keys are on, which a zoomed chart keeps in view.
var followed: Receiver? = none
pub live followed_square = if @followed is some(receiver) { shown_at(receiver) } else { none }

// The plan as it would be if the load were put down now.
pub live previewed = with_load(planner.layout, @load)

fn with_load(take layout: Plan, carried: Load?) -> Plan {
  if carried is some(Load { receiver, place }) { _ = layout.moor(planner.chart, receiver, place) }
  layout
}

pub fn deselect() { @selected = none }

fn end_move() { (@load, @grip) = (none, none) }

// Interrupts a move, and any click or pinch too.
pub fn let_go() {
  end_move()
  (@on_chart, @began_on_bare_chart) = (gestures.Pointers.new(), false)
}

// A pointer that's lifted over another window may never be reported.
task let_go_on_leaving {
  loop {
    await Window.wait_for(["blur"])
    let_go()
  }
}

fn put_down(carried: Load) {
  Load { receiver, place } = carried
  end_move()
  refusal = planner.moor(receiver, place) else return
  toasts.show(
    words.refusal(receiver, refusal, planner.layout.mooring(receiver) is none),
    kind: :warning,
  )
}

pub fn bring_aboard(receiver: Receiver) {
  end_move()
  planner.bring_aboard(receiver)
  @selected = none
  Window.focus("receiver-{receiver}")
}

pub fn press_rack(receiver: Receiver, event: PointerEvent) {
  if not may_grab(event) { return }
  if event.touch and planner.layout.mooring(receiver) is not none {
    return grab(receiver, event, :on_empty_place)
  }

  offset = Pixel { x: event.width / 2.0 - event.x, y: event.height / 2.0 - event.y }
  take_hold(receiver, event, Handle { origin: :rack, offset })
}

pub fn press_buoy(pressed: Receiver, event: PointerEvent) {
  if not may_grab(event) { return }
  Drawn { receiver, middle, .. } = aim.buoy_meant(pixel.under(event), @load?.receiver)
  offset = Pixel { x: middle.x - event.client_x, y: middle.y - event.client_y }
  origin: Origin = if shown_at(receiver) is some(square) { :chart(square, pressed) } else { :rack }
  take_hold(receiver, event, Handle { origin, offset })
  if receiver == pressed { return }

  // The keys act on the buoy that has the focus, and the chart mustn't move under the pointer.
  event.prevent_default()
  buoy = document.get_element_by_id("mooring-{receiver}") else panic("it was just measured")
  buoy.focus(focus_visible: false, prevent_scroll: true)
}

fn may_grab(event: PointerEvent) -> Bool {
  // A pinch's second finger is left to the chart. A mouse or a pen is kept from panning it.
  if event.touch and @on_chart.count() > 0 { return false }
  if not event.touch { event.stop_propagation() }

  event.button == 0 and not (@grip is some(grip) and grip.pointer != event.id)
}

fn take_hold(receiver: Receiver, event: PointerEvent, handle: Handle) {
  @selected = receiver

  // A mouse takes over from the keys at once, but a finger may only be tapping.
  takes_over = @load?.receiver == receiver and not event.touch
  grab(
    receiver,
    event,
    if takes_over { :dragging(handle) } else { :pressing(handle, pixel.under(event)) },
  )
}

fn grab(receiver: Receiver, event: PointerEvent, stage: Stage) {
  @followed = none
  if @load?.receiver != receiver { @load = none }
  @grip = Grip { receiver, pointer: event.id, stage }
}

pub fn drag(event: PointerEvent) {
  held = @grip else return
  if held.pointer != event.id { return }
  spot = pixel.under(event)
  threshold = if event.touch { finger_drag_threshold } else { mouse_drag_threshold }
  handle = match held.stage {
    :on_empty_place => return
    :pressing(_, start) if start.distance_to(spot) < threshold => return
    :pressing(it, _) | :dragging(it) => it
  }

  @dragged_to = Pixel { x: spot.x + handle.offset.x, y: spot.y + handle.offset.y }
  @load = Load { receiver: held.receiver, place: aim.square_under(@dragged_to) }
  @grip = Grip { ..held, stage: :dragging(handle) }
}

pub fn release(event: PointerEvent) {
  release_chart(event)
  Grip { receiver, pointer, stage } = @grip else return
  if pointer != event.id { return }

  // Until now, a finger on an empty place could have been scrolling.
  if stage is not :dragging(_) {
    @selected = receiver
    return end_move()
  }

  carried = @load else panic("a drag has a load")
  if carried.place is not none or not aim.is_over_deck(@dragged_to) { return put_down(carried) }

  // A drag that begins and ends on the deck is a change of mind, or a click that slipped.
  if stage.origin() is :rack { end_move() } else { bring_aboard(receiver) }
}

// Different elements hear a press, a move and a lift, so they're measured from a common corner.
fn from_window(event: PointerEvent) -> PointerEvent {
  PointerEvent { ..event, x: event.client_x, y: event.client_y }
}

pub fn press_chart(event: PointerEvent) {
  if event.button != 0 { return }
  if @on_chart.count() == 0 { @began_on_bare_chart = @grip is none }
  if @began_on_bare_chart { return }

  // Any other press skips Zoomable on its way up to the board.
  event.stop_propagation()
  press_board(event)
}

// The board is the chart and the buttons that lie over it, where a pinch's finger may also land.
pub fn press_board(event: PointerEvent) {
  if not event.touch and not @began_on_bare_chart { return }
  @on_chart.press(from_window(event))

  // A finger that hasn't begun to drag its mooring was the start of a pinch.
  if @on_chart.count() > 1 and @grips_a_mooring and @grip?.stage is some(:pressing(_, _)) {
    @grip = none
  }
}

// Returns a pan or a pinch that Zoomable doesn't know of, in the window's pixels.
pub fn move_over_chart(event: PointerEvent) -> gestures.Motion? {
  motion = @on_chart.move(from_window(event))
  if @began_on_bare_chart or @grips_a_mooring { none } else { motion }
}

// A click on the chart moors the selected receiver, if that's still aboard. A press that pans or
// pinches the chart isn't a click.
fn release_chart(event: PointerEvent) {
  is_click = @on_chart.lift(from_window(event)) and @began_on_bare_chart
  if @on_chart.count() == 0 { @began_on_bare_chart = false }
  if not is_click or @grip is not none { return }
  if @selected is some(receiver) and planner.layout.mooring(receiver) is none {
    put_down(Load { receiver, place: aim.square_under(pixel.under(event)) })
  } else {
    @selected = none
  }
}

// Enter picks a receiver up, and then puts it down.
pub fn toggle(receiver: Receiver) {
  if @grip is not none { return }
  if @load is some(carried) and carried.receiver == receiver {
    put_down(carried)
  } else {
    nudge(receiver, 0, 0)
  }
}

pub fn press_key(receiver: Receiver, event: KeyEvent) {
  if @grip is not none or event.ctrl or event.meta or event.alt { return }
  step = if event.shift { long_step } else { 1 }
  match event.key {
    "ArrowLeft" => nudge(receiver, -step, 0)
    "ArrowRight" => nudge(receiver, step, 0)
    "ArrowUp" => nudge(receiver, 0, -step)
    "ArrowDown" => nudge(receiver, 0, step)
    "Delete" | "Backspace" => bring_aboard(receiver)
    else => return
  }

  event.prevent_default()
  event.stop_propagation()
}

// A press gives a buoy the focus too, but the chart mustn't move under the pointer. So this waits
// for the Tab key to come up.
pub fn release_key(receiver: Receiver, event: KeyEvent) {
  if event.key == "Tab" and @grip is none { @followed = receiver }
}

// The keys can't reach a receiver that has lost the focus, so it goes back.
pub fn lose_focus() {
  @followed = none
  if @grip is none { @load = none }
}

fn nudge(receiver: Receiver, dx: Int, dy: Int) {
  from = shown_at(receiver) else aim.middle_of_frame()
  (@selected, @followed) = (receiver, receiver)
  @load = Load {
    receiver,
    place: square_at((from.x + dx).clamp(0, columns - 1), (from.y + dy).clamp(0, rows - 1)),
  }
}

// This is none unless the receiver is being carried over the chart.
pub fn carried_to(receiver: Receiver) -> Square? {
  if @load is some(carried) and carried.receiver == receiver { carried.place } else { none }
}

// Where a receiver's buoy is on the chart, if it's there at all.
pub fn shown_at(receiver: Receiver) -> Square? {
  carried_to(receiver) else planner.layout.mooring(receiver)
}

// This is none unless the receiver's buoy on the chart is hearing a pointer that's down.
pub fn gripped_at(receiver: Receiver) -> Square? {
  :chart(square, heard_by) = (try @grip).stage.origin() else return none
  if heard_by == receiver { square } else { none }
}
