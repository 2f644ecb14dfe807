// The chart, the chosen conditions, and the plan, which is saved in the browser.
import json { Json }
import storage
import extra/undo
import ./estuary/estuary
import ./rules/conditions { Conditions, Tide, Weather }
import ./rules/grid { Column, Row, Square }
import ./rules/plan { Mooring, Plan, Receiver, Refusal }

data SavedMooring { receiver: Receiver, x: Column, y: Row }
SavedMooring is Json

// A first visit begins with a gate that's nearly closed, so that there's something to mend.
const example: List<SavedMooring> = [
  SavedMooring { receiver: 1, x: 214, y: 59 },
  SavedMooring { receiver: 2, x: 222, y: 102 },
  SavedMooring { receiver: 3, x: 206, y: 125 },
  SavedMooring { receiver: 4, x: 271, y: 61 },
]

pub live chart = estuary.sturry()
pub var chosen = Conditions { weather: :calm, tide: 50 }
var history = undo.History<Plan>.new()

// Undo would erase what another tab has done, so its changes end this tab's history.
live saved = storage.slot("moorings", example, on.outside_change: @history.clear())

pub live layout = Plan.of(@chart, @saved.value.map(it => Mooring {
  receiver: it.receiver,
  square: Square { x: it.x, y: it.y },
}))

pub live can_undo = @history.can_undo()
pub live can_redo = @history.can_redo()

pub fn choose(weather: Weather, tide: Tide) { @chosen = Conditions { weather, tide } }

// Returns the reason if the move is refused.
pub fn moor(receiver: Receiver, place: Square?) -> Refusal? {
  var next = copy @layout
  refusal = next.moor(@chart, receiver, place)
  change_to(next)
  refusal
}

pub fn bring_aboard(receiver: Receiver) {
  var next = copy @layout
  next.bring_aboard(receiver)
  change_to(next)
}

pub fn clear() { change_to(Plan()) }

pub fn step_back() {
  var next = copy @layout
  if @history.undo(edit next) { save(next) }
}

pub fn step_forward() {
  var next = copy @layout
  if @history.redo(edit next) { save(next) }
}

fn change_to(next: Plan) {
  if next == @layout { return }
  @history.record(@layout)
  save(next)
}

fn save(next: Plan) {
  @saved.set(next.moored()
    .map(it => SavedMooring { receiver: it.receiver, x: it.square.x, y: it.square.y }))
}
