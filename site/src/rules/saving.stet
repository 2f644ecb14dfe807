// The form in which a plan is saved. The page shows what it has saved, so every move passes through
// here.
import json { Json }
import ./chart { Chart }
import ./grid { Column, Row, Square }
import ./plan { Mooring, Plan, Receiver }

pub data SavedMooring { receiver: Receiver, x: Column, y: Row }
pub SavedMooring is Json

pub fn entries_of(layout: Plan) -> List<SavedMooring> {
  layout.moored().map(it => SavedMooring { receiver: it.receiver, x: it.square.x, y: it.square.y })
}

pub fn restore(chart: Chart, entries: [SavedMooring]) -> Plan {
  claim result.is_safe(chart)

  Plan.of(chart, entries.map(mooring_in))
}

fn mooring_in(entry: SavedMooring) -> Mooring {
  Mooring { receiver: entry.receiver, square: Square { x: entry.x, y: entry.y } }
}

pub proof fn a_saved_plan_comes_back_whole(chart: Chart, layout: Plan) {
  require layout.is_safe(chart)
  claim restore(chart, entries_of(layout)) == layout
  claim json.try_decode<List<SavedMooring>>(json.encode(entries_of(layout))) == entries_of(layout)

  prove entries_of(layout).map(mooring_in) == layout.moored()

  plan.a_plan_is_rebuilt_from_its_moorings(chart, layout)
}
