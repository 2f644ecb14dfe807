import test_tabs
import ./estuary/estuary { sturry }
import ./page_helpers { drawn_thread, open_with, set_weather }
import ./rules/conditions { Weather }
import ./rules/grid { Square }
import ./rules/sound { earshot }

with test_tabs

// The main channel is shut and North Gut nearly so, with more receivers to dodge on the way.
const slalom: List<(Int, Int)> = [
  (216, 56), (222, 97), (214, 108), (205, 128), (150, 52), (60, 122), (214, 163), (262, 36),
]

test "the drawn thread keeps to deep enough water that no receiver hears" {
  set_time_limit(120s)
  (weather, tide) = each((Weather.calm, 150), (Weather.choppy, 400), (Weather.rough, 0))
  tab = open_with(slalom)
  set_weather(tab, weather.label)
  tab.type("Tide", "{tide}")

  chart = sturry()
  heard = Set.of(slalom.flat_map(((x, y)) => earshot(chart, tide, weather.range, Square { x, y })))
  for point in drawn_thread(tab) {
    square = point.square() else panic("the thread is off the chart")
    expect chart.depth(square, tide) >= 50 and not heard.has(square)
  }
}
