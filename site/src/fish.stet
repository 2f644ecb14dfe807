// After every change, this tries to sneak a fish past the gate that's on the chart.
import ./drawing/thread { thread_past }
import ./hand
import ./losses
import ./planner
import ./rules/gate { Gate }

pub live shown_gate = Gate(planner.chart, hand.previewed, planner.ranges_in_use, planner.chosen)

// The fish's way out, or none if the gate is closed.
pub live escape = thread_past(@shown_gate, losses.lost)
