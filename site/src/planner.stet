// What the page knows: the chart, the plan and the chosen conditions.
import ./estuary/estuary
import ./rules/conditions { Tide }

pub live chart = estuary.sturry()
pub var tide: Tide = 50
