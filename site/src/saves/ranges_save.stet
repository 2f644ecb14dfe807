// Keeps the ranges in the browser. They have a slot of their own, so that neither a change to them
// nor damage can reach the plan or its history.
import json
import storage
import ../rules/ranges { Ranges, usual_ranges }
import ./trouble { Trouble }

// This is none if what's saved can't be used.
type Stored = Ranges?

// Every text reads as something. If the slot took one for unreadable, it would keep its last
// ranges, and wouldn't save those same ones over the damage.
fn ranges_in(saved: Str) -> Stored? {
  claim result is not none
  claim every it: Ranges {
    if saved == json.encode(some(it)) { result == some(some(it)) }
  }

  some(json.try_decode<Ranges>(saved))
}

pub helper ranges_save() {
  live slot = storage.slot("ranges", some(usual_ranges), from_text: ranges_in, area: :unsent)

  pub live in_use = @slot.value else usual_ranges
  pub live troubles: List<Trouble> = if @slot.value is none { [:ranges_unusable] } else { [] }

  pub fn set(next: Ranges) { @slot.set(next) }
}
