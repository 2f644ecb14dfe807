// The chart and the chosen conditions, and the plan and the ranges, which are saved in the browser.
import ./estuary/estuary
import ./rules/conditions { Conditions, Tide, Weather }
import ./rules/entry { Entry }
import ./rules/grid { Square }
import ./rules/plan { Plan, Receiver, Refusal }
import ./rules/preview { Others, Preview }
import ./rules/ranges { Ranges }
import ./rules/saving { SavedMooring }
import ./saves/plan_save { plan_save }
import ./saves/ranges_save { ranges_save }

pub live chart = estuary.sturry()
pub var chosen = Conditions { weather: :calm, tide: 50 }

live saved_plan = plan_save()
live saved_ranges = ranges_save()

// The plan that's shown is rebuilt from what's saved, so the claims below are about that.
pub live layout = saving.restore(@chart, @saved_plan.moorings)

pub live troubles = @saved_plan.troubles(@chart, @layout) + @saved_ranges.troubles
pub live ranges_in_use = @saved_ranges.in_use

pub live can_undo = @saved_plan.can_undo
pub live can_redo = @saved_plan.can_redo

pub fn choose(weather: Weather, tide: Tide) { @chosen = Conditions { weather, tide } }

pub fn use_ranges(next: Ranges) {
  claim save never called and choose never called

  @saved_ranges.set(next)
}

// Returns the reason if the move is refused.
pub fn moor(receiver: Receiver, place: Square?) -> Refusal? {
  claim result == (old @layout).refusal(old @chart, receiver, place)
  claim (save called) == (result is none and (old @layout).mooring(receiver) != place)
  claim before save(written) {
    moves_only(receiver, place, old @layout, saving.restore(old @chart, written))
  }

  var next = copy @layout
  refusal = next.moor(@chart, receiver, place)
  change_to(next)
  refusal
}

pub fn bring_aboard(receiver: Receiver) {
  claim (save called) == ((old @layout).mooring(receiver) is not none)
  claim before save(written) {
    moves_only(receiver, none, old @layout, saving.restore(old @chart, written))
  }

  var next = copy @layout
  next.bring_aboard(receiver)
  change_to(next)
}

spec fn moves_only(receiver: Receiver, place: Square?, earlier: Plan, later: Plan) -> Bool {
  every it: Receiver {
    later.mooring(it) == if it == receiver { place } else { earlier.mooring(it) }
  }
}

// `shown` is the plan that the preview drew. If another tab has changed things since, this does
// nothing, and returns false.
pub fn use_positions(entries: [Entry], others: Others, shown: Plan) -> Bool {
  claim result == (Preview.of(old @chart, old @layout, entries, others).outcome == shown)
  claim (save called) == (result and shown != old @layout)
  claim save.calls.size <= 1
  claim before save(written) { saving.restore(old @chart, written) == shown }

  next = Preview.of(@chart, @layout, entries, others).outcome else return false
  if next != shown { return false }
  change_to(next)
  true
}

pub fn clear() { change_to(Plan()) }

pub fn step_back() {
  var next = copy @layout
  if @saved_plan.step_back(edit next) { save(saving.saved_form(next)) }
}

pub fn step_forward() {
  var next = copy @layout
  if @saved_plan.step_forward(edit next) { save(saving.saved_form(next)) }
}

fn change_to(next: Plan) {
  proved require next.is_safe(@chart)

  if next == @layout { return }
  proof saving.a_saved_plan_comes_back_whole(@chart, next)
  @saved_plan.remember(@layout)
  save(saving.saved_form(next))
}

fn save(take moorings: List<SavedMooring>) { @saved_plan.set(moorings) }
