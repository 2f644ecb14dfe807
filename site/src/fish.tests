import test_tabs { BrowserTab, css }
import ./drawing/paths { covers }
import ./estuary/estuary { sturry }
import ./page_helpers {
  carry, drawn_thread, glows_at, open_planner, open_with, path_of, point_at_square, set_weather,
  store_ranges, verdict,
}
import ./point { middle_of }
import ./rules/conditions { Range, Tide, Weather }
import ./rules/grid { Square, squares_around }
import ./rules/sound { earshot }

with test_tabs

// Reads the thread back, along each stretch as well as at its points, and checks it against
// receivers at these places.
fn expect_unheard(tab: BrowserTab, places: [(Int, Int)], range: Range = 500, tide: Tide = 50) {
  chart = sturry()
  heard = Set.of(places.flat_map(((x, y)) => earshot(chart, tide, range, Square { x, y })))
  thread = drawn_thread(tab)
  expect thread[0].x == 0.5 and thread[thread.size - 1].x == 319.5
  for i in 1..thread.size {
    expect thread[i - 1].distance_to(thread[i]) < 3.0
    for share in [0.0, 0.23, 0.49, 0.77, 1.0] {
      square = thread[i - 1].toward(thread[i], share).square() else panic("it's off the chart")
      expect chart.depth(square, tide) >= 50 and not heard.has(square)
    }
  }
}

// Whether the thread comes within 450 m of a square, where a receiver would hear it in a calm.
fn passes_near(tab: BrowserTab, x: Int, y: Int) -> Bool {
  drawn_thread(tab).any(it => it.distance_to(middle_of(Square { x, y })) < 18.0)
}

// The main channel is shut and North Gut nearly so, with more receivers to dodge on the way.
const slalom: List<(Int, Int)> = [
  (216, 56), (222, 97), (214, 108), (205, 128), (150, 52), (60, 122), (214, 163), (262, 36),
]

test "the drawn thread keeps to deep enough water that no receiver hears" {
  set_time_limit(120s)
  (weather, range, tide) =
    each((Weather.calm, 500, 150), (Weather.choppy, 400, 400), (Weather.rough, 300, 0))
  tab = open_with(slalom)
  set_weather(tab, weather.label)
  tab.type("Tide", "{tide}")
  expect_unheard(tab, slalom, range: range, tide: tide)
}

test "the thread and the glows are for her ranges, at the shortest and the longest" {
  set_time_limit(120s)
  (range, last_heard) = each((50, 1), (800, 31))
  tab = open_with([(222, 102)])
  store_ranges(tab, range, range, range)
  expect glows_at(tab, 1, 222 + last_heard, 102) and not glows_at(tab, 1, 223 + last_heard, 102)
  expect_unheard(tab, [(222, 102)], range: range)
}

test "the thread goes through a lost receiver's water, and keeps out of the others'" {
  set_time_limit(120s)
  places = [(216, 49), (222, 102), (206, 125)]
  tab = open_with(places)
  for i, (x, y) in places {
    tab.click("Lose receiver {i + 1}")
    expect verdict(tab) == "Gate open without {i + 1}" and passes_near(tab, x, y)
    expect_unheard(tab, places.filter(it => it != (x, y)))
  }

  tab.click("Put it back")
  expect tab.count(css(".thread")) == 0
}

test "the thread dodges a receiver that's being carried while another is lost" {
  set_time_limit(120s)
  tab = open_with([(216, 49), (222, 102), (206, 125), (140, 50)])
  tab.click("Lose receiver 1")
  expect passes_near(tab, 140, 70)
  for _ in 0..2 { tab.press_in("Mooring 4", "shift+down") }
  expect verdict(tab) == "Gate open without 1" and tab.is_disabled("Undo")
  expect_unheard(tab, [(222, 102), (206, 125), (140, 70)])
}

test "during a drag, the thread is for the plan that letting go would leave" {
  set_time_limit(120s)
  tab = open_planner()
  others: List<(Int, Int)> = [(214, 59), (206, 125), (260, 61)]
  at_rest = drawn_thread(tab)

  // Taking 2 away opens the main channel, and it's then held in the fish's way.
  carry(tab, "Mooring 2", 140, 60)
  expect passes_near(tab, 222, 102) and passes_near(tab, 280, 125)
  expect_unheard(tab, others + [(140, 60)])
  point_at_square(tab, 280, 125)
  expect_unheard(tab, others + [(280, 125)])

  // Over land it would go back where it was.
  point_at_square(tab, 220, 75)
  expect drawn_thread(tab) == at_rest
  expect_unheard(tab, others + [(222, 102)])
}

test "a glow covers what its receiver hears, to within a square of the edge" {
  set_time_limit(120s)
  tab = open_with([(266, 61)])
  set_weather(tab, "Choppy")
  (glow, mooring) = (path_of(tab, ".glow"), Square { x: 266, y: 61 })
  heard = Set.of(earshot(sturry(), 50, 400, mooring))
  for square in squares_around(mooring, 19) {
    is_lit = covers(glow, square.x, square.y)
    expect squares_around(square, 1).any(it => heard.has(it) == is_lit)
  }
}

test "a fish that doubles back behind Long Holm isn't said to have crossed the Wade" {
  tab = open_with([
    (213, 170), (232, 166), (243, 148), (243, 130), (243, 110), (240, 96), (216, 41), (216, 59),
  ])
  set_weather(tab, "Rough")
  tab.type("Tide", "150")

  // The Wade is too shallow at this tide, and the thread doesn't go near its crest.
  expect not drawn_thread(tab).any(it => it.x < 195.0 and it.y > 150.0)
  expect tab.texts(css(".verdict strong")) == ["down the main channel"]
}
