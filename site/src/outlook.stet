// Tries a plan in every weather at every tide. That takes a moment, so it's done a piece at a
// time, in between the person's moves.
import ./hand
import ./planner
import ./rules/conditions { Conditions, Weather, tides }
import ./rules/gate { Gate }
import ./rules/plan { Plan, Receiver }
import ./rules/ranges { usual_ranges }

const all_conditions =
  Weather.all.flat_map(weather => tides.map(tide => Conditions { weather, tide }))

pub table Grade | label: Str {
  open          | "Open"
  fragile       | "Closed"
  sturdy        | "Closed with any one lost"
}

live current = grading(planner.layout, is_paused: hand.load is not none)
pub live grades = @current.grades
pub live summary = @current.summary

pub helper grading(layout: Plan, is_paused: Bool = false) {
  live wanted = (layout, planner.ranges_in_use)

  // The grades are kept with the plan and the ranges that they're for, so that older ones are never
  // shown.
  var tried_for = (Plan(), usual_ranges)
  var tried = Map<Conditions, Grade>()

  pub live grades = if @tried_for == @wanted { @tried } else { Map<Conditions, Grade>() }

  pub live summary = {
    total = all_conditions.size
    closed = @grades.count((_, grade) => grade != :open)
    sturdy = @grades.count((_, grade) => grade == :sturdy)
    if @grades.size < total {
      "Trying all {total} conditions…"
    } else if sturdy == total {
      "Closed in all {total} conditions, even with any one receiver lost. Load the boat!"
    } else if closed == 0 {
      "Open in all {total} conditions."
    } else if sturdy == 0 {
      "Closed in {closed} of {total} conditions, but in each a single lost receiver could open it."
    } else {
      "Closed in {closed} of {total} conditions. In {sturdy} of those, it holds with any one receiver lost."
    }
  }

  task try_each {
    run while not is_paused
    restart on @wanted

    if @tried_for != @wanted { (@tried_for, @tried) = (@wanted, Map()) }
    (tried_plan, tried_ranges) = @tried_for
    for trial in all_conditions {
      if @tried.has(trial) { continue }
      await sleep(10ms)
      @tried[trial] = grade_of(Gate(planner.chart, tried_plan, tried_ranges, trial))
    }
  }
}

fn grade_of(trial: Gate) -> Grade {
  claim (result == :open) == trial.has_unheard_route(none)
  claim if result == :sturdy {
    every lost: Receiver { not trial.has_unheard_route(lost) }
  }

  claim if result == :fragile {
    any lost: Receiver { trial.has_unheard_route(lost) }
  }

  match trial.strength() {
    :open => :open
    :closed([]) => :sturdy
    :closed(_) => :fragile
  }
}
