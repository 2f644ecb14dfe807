// The receiver that's selected, and the one that's being carried, whether by a pointer or by the
// keys (input/). The plan doesn't change until it's put down, so a move that's interrupted leaves
// nothing behind.
import browser
import widgets/toasts
import ./planner
import ./rules/grid { Square }
import ./rules/plan { Plan, Receiver }
import ./words

// `place` is none while it's off the chart.
pub data Load { receiver: Receiver, place: Square? }

pub var selected: Receiver? = none
pub var load: Load? = none

// The plan as it would be if the load were put down now.
pub live previewed = with_load(planner.layout, @load)

fn with_load(take layout: Plan, carried: Load?) -> Plan {
  if carried is some(Load { receiver, place }) { _ = layout.moor(planner.chart, receiver, place) }
  layout
}

pub fn select(receiver: Receiver) { @selected = receiver }
pub fn deselect() { @selected = none }

pub fn is_carrying(receiver: Receiver) -> Bool { @load?.receiver == receiver }

pub fn carry(receiver: Receiver, place: Square?) { @load = Load { receiver, place } }
pub fn put_back() { @load = none }

pub fn put_down(carried: Load) {
  Load { receiver, place } = carried
  put_back()
  refusal = planner.moor(receiver, place) else return
  toasts.show(
    words.refusal(receiver, refusal, planner.layout.mooring(receiver) is none),
    kind: :warning,
  )
}

pub fn bring_aboard(receiver: Receiver) {
  put_back()
  planner.bring_aboard(receiver)
  @selected = none
  Window.focus("receiver-{receiver}")
}

// This is none unless the receiver is being carried over the chart.
pub fn carried_to(receiver: Receiver) -> Square? {
  if @load is some(carried) and carried.receiver == receiver { carried.place } else { none }
}

// Where a receiver's buoy is on the chart, if it's there at all.
pub fn shown_at(receiver: Receiver) -> Square? {
  carried_to(receiver) else planner.layout.mooring(receiver)
}
