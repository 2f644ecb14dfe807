// Dragging a receiver with a mouse, a pen or a finger.
import browser
import ../hand
import ../planner
import ../rules/grid { Square }
import ../rules/plan { Receiver }
import ./aim { Drawn }
import ./pixel { Pixel }

// A press is a click or a tap until it has been this many pixels from where it began.
const mouse_drag_threshold = 4.0
const finger_drag_threshold = 10.0

// A pointer that's down on a receiver.
data Grip { receiver: Receiver, pointer: Int, stage: Stage }

type Stage =
  // A finger on an empty place in the rack may tap or scroll the page, but never drags.
  | on_empty_place
  // It hasn't yet gone far from `start`, so it may be a click, a drag or a pinch.
  | pressing(handle: Handle, start: Pixel)
  | dragging(handle: Handle)

// Where a receiver was taken hold of. `offset` is from the pointer to its middle, which keeps it
// from jumping when it's taken by its edge.
data Handle { origin: Origin, offset: Pixel }

// `heard_by` is the buoy that gets the pointer's events, which may be a neighbor (aim.stet).
type Origin = rack | chart(square: Square, heard_by: Receiver)

fn Stage.origin(self) -> Origin {
  match self {
    :on_empty_place => :rack
    :pressing(handle, _) | :dragging(handle) => handle.origin
  }
}

var grip: Grip? = none

// Where in the window a dragged receiver is.
pub var dragged_to = Pixel { x: 0, y: 0 }

pub live is_gripping = @grip is not none
pub live may_be_dragging = @grip is some(grip) and grip.stage is not :on_empty_place
pub live grips_a_mooring = @grip is some(grip) and grip.stage.origin() is :chart(_, _)

pub fn has_other_pointer(event: PointerEvent) -> Bool {
  @grip is some(grip) and grip.pointer != event.id
}

// This is none unless the receiver's buoy on the chart is hearing a pointer that's down.
pub fn gripped_at(receiver: Receiver) -> Square? {
  :chart(square, heard_by) = (try @grip).stage.origin() else return none
  if heard_by == receiver { square } else { none }
}

pub fn press_rack(receiver: Receiver, event: PointerEvent) {
  if event.touch and planner.layout.mooring(receiver) is not none {
    return begin(receiver, event, :on_empty_place)
  }

  offset = Pixel { x: event.width / 2.0 - event.x, y: event.height / 2.0 - event.y }
  take_hold(receiver, event, Handle { origin: :rack, offset })
}

pub fn press_buoy(pressed: Receiver, event: PointerEvent) {
  spot = pixel.under(event)
  Drawn { receiver, middle, .. } = aim.buoy_meant(spot, hand.load?.receiver)
  origin = hand.shown_at(receiver).map(square => Origin.chart(square, pressed)) else :rack
  offset = Pixel { x: middle.x - spot.x, y: middle.y - spot.y }
  take_hold(receiver, event, Handle { origin, offset })
  if receiver == pressed { return }

  // The keys act on the buoy that has the focus, and the chart mustn't move under the pointer.
  event.prevent_default()
  buoy = document.get_element_by_id("mooring-{receiver}") else panic("it was just measured")
  buoy.focus(focus_visible: false, prevent_scroll: true)
}

fn take_hold(receiver: Receiver, event: PointerEvent, handle: Handle) {
  hand.select(receiver)

  // A mouse takes over from the keys at once, but a finger may only be tapping.
  if hand.is_carrying(receiver) and not event.touch {
    begin(receiver, event, :dragging(handle))
  } else {
    begin(receiver, event, :pressing(handle, pixel.under(event)))
  }
}

fn begin(receiver: Receiver, event: PointerEvent, stage: Stage) {
  if not hand.is_carrying(receiver) { hand.put_back() }
  @grip = Grip { receiver, pointer: event.id, stage }
}

pub fn follow(event: PointerEvent) {
  held = @grip else return
  if held.pointer != event.id { return }
  spot = pixel.under(event)
  threshold = if event.touch { finger_drag_threshold } else { mouse_drag_threshold }
  handle = match held.stage {
    :on_empty_place => return
    :pressing(_, start) if start.distance_to(spot) < threshold => return
    :pressing(it, _) | :dragging(it) => it
  }

  @dragged_to = Pixel { x: spot.x + handle.offset.x, y: spot.y + handle.offset.y }
  hand.carry(held.receiver, aim.square_under(@dragged_to))
  @grip = Grip { ..held, stage: :dragging(handle) }
}

pub fn release(event: PointerEvent) {
  Grip { receiver, pointer, stage } = @grip else return
  if pointer != event.id { return }
  @grip = none

  // Until now, a finger on an empty place could have been scrolling.
  if stage is not :dragging(_) {
    hand.select(receiver)
    return hand.put_back()
  }

  carried = hand.load else panic("a drag has a load")
  if carried.place is not none or not aim.is_over_deck(@dragged_to) {
    return hand.put_down(carried)
  }

  // A drag that begins and ends on the deck is a change of mind, or a click that slipped.
  if stage.origin() is :rack { hand.put_back() } else { hand.bring_aboard(receiver) }
}

// A finger that hasn't begun to drag its mooring was the start of a pinch.
pub fn yield_to_pinch() {
  if @grips_a_mooring and @grip?.stage is some(:pressing(_, _)) { @grip = none }
}

pub fn cancel() { @grip = none }
