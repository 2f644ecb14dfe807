// The form in which a plan is saved. The page shows what it has saved, so every move passes through
// here.
import json { Json }
import ./chart { Chart }
import ./grid { Square, square_at }
import ./plan { Mooring, Plan, Receiver, fits, receiver_count }

// These have no ranges, since one number that's out of range would make the whole save unreadable.
pub data SavedMooring { receiver: Int, x: Int, y: Int }
pub SavedMooring is Json

pub fn saved_form(layout: Plan) -> List<SavedMooring> { layout.moored().map(as_saved) }

// A saved mooring that's out of range or refused is left out, and the rest are kept.
pub fn restore(chart: Chart, saved: [SavedMooring]) -> Plan {
  claim never panics
  claim terminates
  claim result.is_safe(chart)
  claim every receiver: Receiver {
    if result.mooring(receiver) is some(at) {
      saved.has(SavedMooring { receiver, x: at.x, y: at.y })
    }
  }

  claim every it: Mooring {
    if saved.has(as_saved(it)) and fits(chart, saved.filter_map(mooring_in), it) {
      result.mooring(it.receiver) == it.square
    }
  }

  Plan.of(chart, saved.filter_map(mooring_in))
}

// The receivers, in order, that are aboard in a restored plan though they were saved in the
// shallows. Earlier versions allowed that.
pub fn too_shallow(chart: Chart, saved: [SavedMooring], layout: Plan) -> List<Receiver> {
  claim every receiver: Receiver {
    result.has(receiver)
      == (layout.mooring(receiver) is none and any square: Square {
        saved.has(as_saved(Mooring { receiver, square })) and chart.obstacle(square) == :shallows
      })
  }

  claim every i in 1..result.size { result[i - 1] < result[i] }

  wanted = saved.filter_map(mooring_in)
  var found = List<Receiver>()
  for receiver in 1..receiver_count + 1 {
    if layout.mooring(receiver) is none
        and wanted.any(it => it.receiver == receiver and chart.obstacle(it.square) == :shallows) {
      found.push(receiver)
    }
  }

  found
}

fn as_saved(mooring: Mooring) -> SavedMooring {
  SavedMooring { receiver: mooring.receiver, x: mooring.square.x, y: mooring.square.y }
}

// Returns none if there's no such receiver, or the place is off the chart.
fn mooring_in(saved: SavedMooring) -> Mooring? {
  claim every it: Mooring { (result == it) == (saved == as_saved(it)) }

  Mooring { receiver: try Receiver.of(saved.receiver), square: try square_at(saved.x, saved.y) }
}

pub proof fn a_saved_plan_comes_back_whole(chart: Chart, layout: Plan) {
  require layout.is_safe(chart)
  claim restore(chart, saved_form(layout)) == layout
  claim json.try_decode<List<SavedMooring>>(json.encode(saved_form(layout))) == saved_form(layout)

  prove saved_form(layout).filter_map(mooring_in) == layout.moored()

  plan.a_plan_is_rebuilt_from_its_moorings(chart, layout)
}
