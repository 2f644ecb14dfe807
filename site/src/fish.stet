// After every change, this tries to sneak a fish past the gate that's on the chart.
import ./drawing/thread { thread_along }
import ./hand
import ./losses
import ./planner
import ./rules/gate { Gate }

pub live shown_gate = Gate(planner.chart, hand.previewed, planner.chosen)

// The fish's way out, or none if the gate is closed.
pub live escape = @shown_gate.escape(lost: losses.lost)
  .map(route => thread_along(route, @shown_gate.unheard_water(losses.lost)))
