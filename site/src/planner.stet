// The chart and the chosen conditions, and the plan and the ranges, which are saved in the browser.
import json
import storage
import extra/undo
import ./estuary/estuary
import ./rules/conditions { Conditions, Tide, Weather }
import ./rules/entry { Entry }
import ./rules/grid { Square }
import ./rules/plan { Plan, Receiver, Refusal }
import ./rules/preview { Others, Preview }
import ./rules/ranges { Ranges, usual_ranges }
import ./rules/saving { SavedMooring }

// A first visit begins with a gate that's nearly closed, so that there's something to mend.
const example: List<SavedMooring> = [
  SavedMooring { receiver: 1, x: 214, y: 59 },
  SavedMooring { receiver: 2, x: 222, y: 102 },
  SavedMooring { receiver: 3, x: 206, y: 125 },
  SavedMooring { receiver: 4, x: 260, y: 61 },
]

pub live chart = estuary.sturry()
pub var chosen = Conditions { weather: :calm, tide: 50 }
var history = undo.History<Plan>.new()

// Only :unsent outlasts a browser that's killed. Undo would erase what another tab has done, so its
// changes end this tab's history. A slot doesn't write a value that it thinks it has, so its
// default is none, which no plan is.
live saved = storage.slot(
  "moorings",
  none,
  from_text: moorings_in,
  area: :unsent,
  on.outside_change: @history.clear(),
)

// The text "null" is a save that can't be read, and isn't the lack of one.
fn moorings_in(text: Str) -> List<SavedMooring>?? {
  some(some(try json.try_decode<List<SavedMooring>>(text)))
}

// Earlier versions saved the plan here. It's never written, and is read until there's a newer save.
live older = storage.slot("moorings", example)
live is_unreadable = @saved.is_unreadable or (@saved.value is none and @older.is_unreadable)

// No other plan stands in for a save that can't be read, since it could be taken for that one.
var opened_unreadable = @is_unreadable
live stand_in: List<SavedMooring> = if @opened_unreadable { [] } else { @older.found else example }
live saved_moorings = @saved.value else @stand_in

// The plan that's shown is rebuilt from what's saved, so the claims below are about that.
pub live layout = saving.restore(@chart, @saved_moorings)

// `damaged` counts the saved moorings that were left out, apart from one for each receiver in
// `too_shallow`.
pub type Damage = unreadable | partial(too_shallow: List<Receiver>, damaged: Int)

// What's wrong with the save, if anything. The next change replaces it.
pub live damage: Damage? = {
  left_out = @saved_moorings.size - @layout.moored().size
  too_shallow = saving.too_shallow(@chart, @saved_moorings, @layout)
  if @is_unreadable {
    :unreadable
  } else if left_out > 0 {
    :partial(too_shallow, left_out - too_shallow.size)
  } else {
    none
  }
}

// Stet's own notice of this comes only once, however many more changes fail.
pub live is_unsaved = @saved.has_failed

// The ranges have a slot of their own, so that neither a change to them nor damage can reach the
// plan or its history.
live saved_ranges = storage.slot("ranges", some(usual_ranges), from_text: ranges_in, area: :unsent)
pub live are_ranges_unusable = @saved_ranges.value is none
pub live ranges_in_use = @saved_ranges.value else usual_ranges

// Text that can't be used is read as the value none. If the slot took it for unreadable, it would
// keep its last ranges, and wouldn't save those same ones over the damage.
fn ranges_in(saved: Str) -> Ranges?? {
  claim result is not none
  claim every it: Ranges {
    if saved == json.encode(some(it)) { result == some(some(it)) }
  }

  some(json.try_decode<Ranges>(saved))
}

pub live can_undo = @history.can_undo()
pub live can_redo = @history.can_redo()

pub fn choose(weather: Weather, tide: Tide) { @chosen = Conditions { weather, tide } }

pub fn use_ranges(next: Ranges) {
  claim save never called and choose never called

  @saved_ranges.set(next)
}

// Returns the reason if the move is refused.
pub fn moor(receiver: Receiver, place: Square?) -> Refusal? {
  claim result == (old @layout).refusal(old @chart, receiver, place)
  claim (save called) == (result is none and (old @layout).mooring(receiver) != place)
  claim before save(written) {
    moves_only(receiver, place, old @layout, saving.restore(old @chart, written))
  }

  var next = copy @layout
  refusal = next.moor(@chart, receiver, place)
  change_to(next)
  refusal
}

pub fn bring_aboard(receiver: Receiver) {
  claim (save called) == ((old @layout).mooring(receiver) is not none)
  claim before save(written) {
    moves_only(receiver, none, old @layout, saving.restore(old @chart, written))
  }

  var next = copy @layout
  next.bring_aboard(receiver)
  change_to(next)
}

spec fn moves_only(receiver: Receiver, place: Square?, earlier: Plan, later: Plan) -> Bool {
  every it: Receiver {
    later.mooring(it) == if it == receiver { place } else { earlier.mooring(it) }
  }
}

// `shown` is the plan that the preview drew. If another tab has changed things since, this does
// nothing, and returns false.
pub fn use_positions(entries: [Entry], others: Others, shown: Plan) -> Bool {
  claim result == (Preview.of(old @chart, old @layout, entries, others).outcome == shown)
  claim (save called) == (result and shown != old @layout)
  claim save.calls.size <= 1
  claim before save(written) { saving.restore(old @chart, written) == shown }

  next = Preview.of(@chart, @layout, entries, others).outcome else return false
  if next != shown { return false }
  change_to(next)
  true
}

pub fn clear() { change_to(Plan()) }

pub fn step_back() {
  var next = copy @layout
  if @history.undo(edit next) { save(saving.saved_form(next)) }
}

pub fn step_forward() {
  var next = copy @layout
  if @history.redo(edit next) { save(saving.saved_form(next)) }
}

fn change_to(next: Plan) {
  proved require next.is_safe(@chart)

  if next == @layout { return }
  proof saving.a_saved_plan_comes_back_whole(@chart, next)
  @history.record(@layout)
  save(saving.saved_form(next))
}

fn save(take moorings: List<SavedMooring>) { @saved.set(moorings) }
