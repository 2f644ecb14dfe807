// Keeps the plan in the browser, with this tab's undo history, and says what stands in for the plan
// when there's no save to read.
import json
import storage
import extra/undo
import ../rules/chart { Chart }
import ../rules/plan { Plan }
import ../rules/saving { SavedMooring }
import ./trouble { Trouble, left_out_of }

// A first visit begins with a gate that's nearly closed, so that there's something to mend.
const example: List<SavedMooring> = [
  SavedMooring { receiver: 1, x: 214, y: 59 },
  SavedMooring { receiver: 2, x: 222, y: 102 },
  SavedMooring { receiver: 3, x: 206, y: 125 },
  SavedMooring { receiver: 4, x: 260, y: 61 },
]

// This is none until a plan has been saved. A slot doesn't write a value that it thinks it has, so
// its default mustn't be any plan.
type Stored = List<SavedMooring>?

// Text that can't be read gives none, so that the slot keeps its last plan and sets the text aside.
// That includes "null", which isn't the lack of a save.
fn stored_in(text: Str) -> Stored? {
  moorings: Stored = try json.try_decode<List<SavedMooring>>(text)
  some(moorings)
}

pub helper plan_save() {
  // The plans that this tab has replaced. Undo would erase what another tab has done, so that tab's
  // changes end this history.
  var history = undo.History<Plan>.new()

  // Only :unsent outlasts a browser that's killed.
  live current = storage.slot(
    "moorings",
    none,
    from_text: stored_in,
    area: :unsent,
    on.outside_change: @history.clear(),
  )

  // Earlier versions saved the plan here. It's never written, and is read until there's a newer
  // save.
  live older = storage.slot("moorings", example)

  live is_unreadable = @current.is_unreadable or (@current.value is none and @older.is_unreadable)

  // No other plan stands in for a save that can't be read, since it could be taken for that one.
  var opened_unreadable = @is_unreadable

  live stand_in: List<SavedMooring> = if @opened_unreadable {
    []
  } else {
    @older.found else example
  }

  pub live moorings = @current.value else @stand_in

  // `restored` is the plan that `moorings` gives on this chart.
  pub fn troubles(chart: Chart, restored: Plan) -> List<Trouble> {
    var found = List<Trouble>()
    if @is_unreadable {
      found.push(:plan_unreadable)
    } else if left_out_of(restored, chart, @moorings) is some(left_out) {
      found.push(left_out)
    }

    // Stet's own notice of this comes only once, however many more changes fail.
    if @current.has_failed { found.push(:plan_unsaved) }
    found
  }

  pub fn set(take next: List<SavedMooring>) { @current.set(next) }

  pub live can_undo = @history.can_undo()
  pub live can_redo = @history.can_redo()

  pub fn remember(layout: Plan) { @history.record(layout) }

  // These two swap a plan for the one before or after it, if there is one. They don't save it.
  pub fn step_back(edit layout: Plan) -> Bool { @history.undo(edit layout) }
  pub fn step_forward(edit layout: Plan) -> Bool { @history.redo(edit layout) }
}
