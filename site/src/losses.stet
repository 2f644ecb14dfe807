// What would happen if one receiver were lost.
import ./planner
import ./rules/gate { Gate }
import ./rules/plan { Receiver }

// This takes a search for each receiver, so it follows the plan and not each step of a drag.
pub live strength =
  Gate(planner.chart, planner.layout, planner.ranges_in_use, planner.chosen).strength()

// The receiver that the chart and the verdict are doing without.
pub var lost: Receiver? = none

pub fn is_weak_link(receiver: Receiver) -> Bool {
  @strength is :closed(weak_links) and weak_links.has(receiver)
}

pub fn toggle(receiver: Receiver) {
  @lost = if @lost == receiver { none } else { receiver }
}

task find_when_aboard {
  run while @lost is some(receiver) and planner.layout.mooring(receiver) is none

  @lost = none
}
