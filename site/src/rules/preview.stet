// What a list of entries would do to a plan, worked out before anything changes.
import ./chart { Chart }
import ./entry { Entry }
import ./grid { Square, square_meters }
import ./plan { Mooring, Plan, Receiver, Refusal, are_too_close, receiver_count, would_foul }

pub type Problem = unreadable | no_such_receiver | repeated(Receiver) | refused(Refusal)
pub type Row = moves(meters: Int) | from_boat | problem(Problem)

// What becomes of the receivers that aren't listed.
pub type Others = stay | come_aboard

// There's a row for each entry. `outcome` is the plan that would result, if they can be used.
pub data Preview { rows: List<Row>, coming_aboard: List<Receiver>, outcome: Plan? }

pub fn Preview.of(chart: Chart, layout: Plan, entries: [Entry], others: Others) -> Preview {
  proved require layout.is_safe(chart)

  claim result.rows.size == entries.size
  claim (result.outcome is not none)
    == (entries.size > 0 and every row in result.rows { row is not :problem(_) })

  // All of the list is used, no mooring is left on bad ground, and nothing else moves.
  claim if result.outcome is some(next) {
    next.is_safe(chart) and every entry in entries {
      entry is :position(some(receiver), some(square)) and next.mooring(receiver) == square
    }
  }

  claim if result.outcome is some(next) {
    every receiver: Receiver {
      if not is_listed(entries, receiver) {
        next.mooring(receiver) == if others == :stay { layout.mooring(receiver) } else { none }
      }
    }
  }

  claim every receiver: Receiver {
    result.coming_aboard.has(receiver)
      == (others == :come_aboard
        and layout.mooring(receiver) is not none
        and not is_listed(entries, receiver))
  }

  var rows = rows_before_spacing(chart, layout, entries)
  unlisted = layout.moored().filter(it => not is_listed(entries, it.receiver))
  coming_aboard = if others == :come_aboard { unlisted.map(it => it.receiver) } else { [] }
  if entries.is_empty() or rows.any(is_problem) {
    return Preview { rows, coming_aboard, outcome: none }
  }

  listed = entries.map(it => it.mooring() else panic("an entry with no problem is a mooring"))
  wanted = listed + unlisted.filter(_ => others == :stay)
  for i, mooring in listed {
    if lowest_fouled(wanted, mooring) is some(other) {
      rows[i] = :problem(:refused(:too_close_to(other)))
    }
  }

  Preview {
    rows,
    coming_aboard,
    outcome: if rows.any(is_problem) { none } else { Plan.of(chart, wanted) },
  }
}

pub fn is_problem(row: Row) -> Bool { row is :problem(_) }

fn is_listed(entries: [Entry], receiver: Receiver) -> Bool { entries.any(it => it.gives(receiver)) }

fn rows_before_spacing(chart: Chart, layout: Plan, entries: [Entry]) -> List<Row> {
  // Looking back from each entry would take too long in a megabyte of them.
  firsts = List.filled_by(receiver_count, i => entries.find_where(it => it.gives(i + 1)))
  List.filled_by(entries.size, i => match entries[i] {
    :unreadable => :problem(:unreadable)
    :position(none, _) => :problem(:no_such_receiver)
    :position(some(receiver), _) if firsts[receiver - 1] != i => :problem(:repeated(receiver))
    :position(some(receiver), place) => row_for(chart, layout.mooring(receiver), place)
  })
}

fn row_for(chart: Chart, from: Square?, place: Square?) -> Row {
  square = place else return :problem(:refused(:off_chart))
  if chart.obstacle(square) is some(obstacle) { return :problem(:refused(:on(obstacle))) }
  :moves(meters_between(from else return :from_boat, square))
}

fn meters_between(a: Square, b: Square) -> Int {
  (across, down) = ((a.x - b.x) * square_meters, (a.y - b.y) * square_meters)
  ((4 * (across * across + down * down)).isqrt() + 1) / 2
}

fn lowest_fouled(wanted: [Mooring], mooring: Mooring) -> Receiver? {
  wanted
    .filter(it => it.receiver != mooring.receiver and are_too_close(it.square, mooring.square))
    .map(it => it.receiver)
    .min()
}
