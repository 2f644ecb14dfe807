// What the page tests share: ways to work the page, and to read back what it shows.
//
// Many page tests begin with `set_time_limit(120s)`, and a few with more. Each load of the page
// invents the whole chart, and each grading searches it in 27 conditions, which takes seconds in a
// test's unoptimized build. So a busy machine can take a test past Stet's usual 30 s. No helper can
// set the limit, since Stet takes it only as a literal in the test's own block.
import test_tabs { BrowserTab, TabStorageArea, css, open_blank_tab, open_tab, wait }
import ./drawing/paths { covers, points_of }
import ./input/pixel { Pixel }
import ./point { Point }

// What a first visit begins with, in the form that `shown_plan` gives.
pub const example_plan: List<(Int, Int, Int)> = [
  (1, 214, 59), (2, 222, 102), (3, 206, 125), (4, 260, 61),
]

// Two rows of receivers across each of the three passages.
pub const double_gate: List<(Int, Int)> = [
  (216, 41), (216, 59), (221, 41), (221, 59),
  (222, 97), (214, 108), (205, 128), (227, 98), (219, 108), (210, 128),
  (214, 163), (218, 178), (219, 162), (223, 178),
]

pub fn verdict(tab: BrowserTab) -> Text { tab.texts(css(".verdict h2")).join("") }

pub fn set_weather(tab: BrowserTab, label: Str) { tab.click(css(".weathers span", text: label)) }

// By the page's clock, this is ample for a plan to be graded in all 27 conditions, 10 ms apart.
pub const grading_time = 1s

pub fn wait_for_grades() { wait(grading_time) }

pub fn weak_links(tab: BrowserTab) -> List<Text> { tab.texts(css(".weak-links button")) }

pub fn shown_summary(tab: BrowserTab) -> Text { tab.texts(css(".outlook p")).join("") }

pub fn notices(tab: BrowserTab) -> List<Text> { tab.texts(css(".notice")) }

// Whether the weather buttons state these ranges.
pub fn shows_ranges(tab: BrowserTab, calm: Int, choppy: Int, rough: Int) -> Bool {
  tab.texts(css(".weathers button"))
    == ["Calm hears {calm} m", "Choppy hears {choppy} m", "Rough hears {rough} m"]
}

// Saves ranges as another tab would.
pub fn store_ranges(tab: BrowserTab, calm: Int, choppy: Int, rough: Int) {
  tab.store(:unsent, "ranges", "\{\"calm\":{calm},\"choppy\":{choppy},\"rough\":{rough}}")
}

pub fn path_of(tab: BrowserTab, selector: Str) -> Text {
  tab.attribute(css(selector), "d") else panic("there's no such path")
}

pub fn glows_at(tab: BrowserTab, receiver: Int, x: Int, y: Int) -> Bool {
  covers(path_of(tab, "#glow-{receiver} .glow"), x, y)
}

pub fn drawn_thread(tab: BrowserTab) -> List<Point> { points_of(path_of(tab, ".thread")) }

// Opens the page in Chromium, with no animations, for a test that points at things or measures
// them. The usual size has room for all of it. Other tests are quicker with `open_tab`.
pub fn open_planner(width: Int = 1400, height: Int = 900) -> BrowserTab {
  show_page(open_blank_tab(), width, height)
}

// The page's own styles go by its width alone, and fingers work in any window. A touch screen is
// for a test of whether a dialog's controls fit, since Stet's look may size those for a finger.
pub fn open_on_phone(
  width: Int = 390,
  height: Int = 800,
  has_touch_screen: Bool = false,
) -> BrowserTab {
  tab = open_blank_tab()
  if has_touch_screen { tab.add_touch_screen() }
  show_page(tab, width, height)
}

fn show_page(tab: BrowserTab, width: Int, height: Int) -> BrowserTab {
  tab.resize(width, height)
  tab.set_reduced_motion(true)
  tab.visit("/")
  tab
}

// Replaces the plan, as another tab would, with receivers 1, 2 and so on at these squares.
pub fn store_plan(tab: BrowserTab, places: [(Int, Int)]) {
  tab.store(:unsent, "moorings", save_of(numbered(places)))
}

pub fn shown_as_selected(tab: BrowserTab) -> List<Text> { tab.texts(css(".rack .selected")) }

// Where the middle of something is, in pixels from the page's corner. Fingers are placed by these,
// since the chart and its buoys can move under them.
pub fn spot_of(tab: BrowserTab, target: Str) -> Pixel {
  (whole, box) = (tab.bounding_box(css("main")), tab.bounding_box(target))
  Pixel { x: box.x + box.width / 2.0 - whole.x, y: box.y + box.height / 2.0 - whole.y }
}

pub fn spot_of_square(tab: BrowserTab, x: Int, y: Int) -> Pixel {
  (whole, chart) = (tab.bounding_box(css("main")), tab.bounding_box(css("#chart")))
  (left, top) = pixels_to(tab, x, y)
  Pixel { x: chart.x + left - whole.x, y: chart.y + top - whole.y }
}

// The spot that's a share of the way from one to another, where 1 is all the way.
pub fn partway(from: Pixel, to: Pixel, share: F64) -> Pixel {
  Pixel { x: from.x + (to.x - from.x) * share, y: from.y + (to.y - from.y) * share }
}

pub fn land(tab: BrowserTab, finger: Int, spot: Pixel) {
  tab.finger_down(css("main"), spot.x, spot.y, finger: finger)
}

// Slides a finger until it's this many pixels from a spot.
pub fn slide(tab: BrowserTab, finger: Int, spot: Pixel, east: F64 = 0.0, north: F64 = 0.0) {
  tab.finger_move(css("main"), spot.x + east, spot.y - north, finger: finger)
}

pub fn swipe(tab: BrowserTab, from: Pixel, east: F64 = 0.0, north: F64 = 0.0) {
  land(tab, 1, from)
  slide(tab, 1, from, east: east, north: north)
  tab.finger_up()
}

pub type Pointer = mouse | finger

// Clicks or taps whatever is at a spot, whether or not a dialog is open.
pub fn press_at(tab: BrowserTab, pointer: Pointer, spot: Pixel) {
  front = css(if tab.count(css("dialog")) > 0 { "dialog" } else { "main" })
  (whole, box) = (tab.bounding_box(css("main")), tab.bounding_box(front))
  (x, y) = (spot.x + whole.x - box.x, spot.y + whole.y - box.y)
  if pointer == :finger {
    tab.finger_down(front, x, y)
    tab.finger_up()
  } else {
    tab.point_at(front, x, y)
    tab.pointer_down()
    tab.pointer_up()
  }
}

// Where the middle of a square is, in pixels from the chart's corner.
pub fn pixels_to(tab: BrowserTab, x: Int, y: Int) -> (F64, F64) {
  scale = tab.bounding_box(css("#chart")).width / 320.0
  ((F64(x) + 0.5) * scale, (F64(y) + 0.5) * scale)
}

pub fn point_at_square(tab: BrowserTab, x: Int, y: Int) {
  (left, top) = pixels_to(tab, x, y)
  tab.point_at(css("#chart"), left, top)
}

pub fn click_square(tab: BrowserTab, x: Int, y: Int) {
  point_at_square(tab, x, y)
  tab.pointer_down()
  tab.pointer_up()
}

pub fn carry(tab: BrowserTab, buoy: Str, x: Int, y: Int) {
  tab.hover(buoy)
  tab.pointer_down()
  point_at_square(tab, x, y)
}

pub fn drop_at(tab: BrowserTab, buoy: Str, x: Int, y: Int) {
  carry(tab, buoy, x, y)
  tab.pointer_up()
}

// The square that a mooring's buoy is drawn in.
pub fn drawn_at(tab: BrowserTab, receiver: Int) -> (Int, Int) {
  (chart, buoy) = (tab.bounding_box(css("#chart")), tab.bounding_box("Mooring {receiver}"))
  scale = chart.width / 320.0
  (
    ((buoy.x + buoy.width / 2.0 - chart.x) / scale).to_int_clamped(),
    ((buoy.y + buoy.height / 2.0 - chart.y) / scale).to_int_clamped(),
  )
}

// Opens the page with receivers 1, 2 and so on already moored at these squares.
pub fn open_with(places: [(Int, Int)]) -> BrowserTab { open_on(save_of(numbered(places))) }

// The text of a save, from each mooring's receiver and square.
pub fn save_of(places: [(Int, Int, Int)]) -> Text {
  saved = places.map(((receiver, x, y)) => "\{\"receiver\":{receiver},\"x\":{x},\"y\":{y}}")
  "[{saved.join(",")}]"
}

// Opens the page with this text as its saved plan.
pub fn open_on(saved: Str, area: TabStorageArea = :unsent) -> BrowserTab {
  tab = open_tab("/")
  tab.store(area, "moorings", saved)
  tab.reload()
  tab
}

pub fn moorings(tab: BrowserTab) -> List<Text> { tab.texts(css(".mooring")) }

// Each buoy on the chart, as its number and its square. This needs no layout, unlike `drawn_at`.
pub fn shown_plan(tab: BrowserTab) -> List<(Int, Int, Int)> {
  moorings(tab).map(number => {
    style = tab.attribute(css(".mooring", text: number), "style") else panic("it isn't placed")
    (
      number.to_int() else panic("a buoy has a number"),
      (percent_in(style, "left:") * 3.2).to_int_clamped(),
      (percent_in(style, "top:") * 2.2).to_int_clamped(),
    )
  })
}

fn percent_in(style: Str, property: Str) -> F64 {
  (_, some(rest)) = style.cut_text(property) else panic("there's no such property")
  rest.cut('%').0.trim().to_float() else panic("not a percentage")
}

// The plan that `open_with` saves for these squares, in the form that `shown_plan` gives.
pub fn numbered(places: [(Int, Int)]) -> List<(Int, Int, Int)> {
  List.filled_by(places.size, i => (i + 1, places[i].0, places[i].1))
}
