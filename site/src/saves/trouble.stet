// What can be wrong with a save. Each lasts until a change replaces that save.
import ../rules/chart { Chart }
import ../rules/plan { Plan, Receiver }
import ../rules/saving { SavedMooring }

pub type Trouble =
  | plan_unreadable
  // `damaged` counts the saved moorings that were left out, apart from one for each receiver in
  // `too_shallow`.
  | left_out(too_shallow: List<Receiver>, damaged: Int)
  | plan_unsaved
  | ranges_unusable

// Says which saved moorings aren't in the plan that was restored from them, if any.
pub fn left_out_of(restored: Plan, chart: Chart, saved: [SavedMooring]) -> Trouble? {
  missing = saved.size - restored.moored().size
  if missing <= 0 { return none }
  too_shallow = saving.too_shallow(chart, saved, restored)
  :left_out(too_shallow, missing - too_shallow.size)
}
