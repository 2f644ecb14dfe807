import random
import test_tabs { BrowserTab, css, wait }
import ../input/pixel { Pixel }
import ../page_helpers {
  Pointer, click_square, example_plan, open_on_phone, open_planner, press_at, shown_as_selected,
  shown_plan, shows_ranges, spot_of, spot_of_square,
}
import ./reader_helpers { enter, use_them }

with test_tabs

const seventh = "R07 48°01.440' N 012°15.632' W"

test "a double click on Use these ranges moors nothing, and a click a second later does" {
  set_time_limit(120s)
  tab = open_planner(width: 1920, height: 1080)
  for button in ["Receiver 5", "Ranges"] { tab.click(button) }
  tab.type("Rough, m", "250")
  tab.double_click("Use these ranges")
  expect shows_ranges(tab, 500, 400, 250)
  expect shown_plan(tab) == example_plan and tab.is_disabled("Undo")

  wait(1s)
  click_square(tab, 280, 110)
  expect shown_plan(tab) == example_plan + [(5, 280, 110)]
}

test "a double click on Use these positions does just what the preview showed" {
  set_time_limit(120s)
  tab = open_planner()
  tab.click("Receiver 5")
  enter(tab, [seventh])
  tab.double_click(use_them)
  expect shown_plan(tab) == example_plan + [(7, 216, 41)]
  tab.click("Undo")
  expect shown_plan(tab) == example_plan and tab.is_disabled("Undo")
}

test "a double tap on Close in Read positions only closes it" {
  set_time_limit(120s)
  tab = open_on_phone()
  for button in ["Receiver 5", "Read positions"] { tab.tap(button) }
  close = spot_of(tab, "Close")
  for _ in 0..2 { press_at(tab, :finger, close) }
  expect tab.count(css("dialog, .toast")) == 0 and shown_as_selected(tab) == ["5"]
  expect shown_plan(tab) == example_plan and tab.is_disabled("Undo")
}

// What a click on the page could change.
fn state_of(tab: BrowserTab) -> List<Text> {
  tab.texts(css(".mooring, .rack .selected, .verdict p, .toast, dialog h2, button:focus"))
    + [tab.stored(:unsent, "moorings") else "nothing saved"]
}

test "whatever closes any dialog, the second of a double click or tap changes nothing behind it" {
  set_time_limit(240s)
  (opener, pointer, slip) = each(
    ("Ranges", Pointer.mouse, 4.0),
    ("Read positions", :finger, 30.0),
    ("Positions", :mouse, 4.0),
    ("How it works", :finger, 30.0),
  )
  tab = open_planner()
  tab.set_frame_rate(10)
  tab.click("Receiver 5")

  // A click outside a dialog closes it too, and each of these is outside them all.
  outside = ["Clear the chart", "Receiver 6", "Tide", opener].map(it => spot_of(tab, it))
    + [spot_of_square(tab, 20, 90)]

  var chance = random.new(u64(opener.size))
  for way in 0..=outside.size {
    // Without a pause, a press on the opener would be the second of a double click that opened it.
    tab.click(opener)
    wait(700ms)
    first = outside.get(way) else spot_of(tab, "Close")
    press_at(tab, pointer, first)
    expect tab.count(css("dialog")) == 0
    closed = state_of(tab)

    wait(Duration.from_ms(chance.below(480)))
    (angle, away) = (chance.float() * 6.283, chance.float() * slip)
    second = Pixel { x: first.x + away * angle.cos(), y: max(first.y + away * angle.sin(), 1.0) }
    press_at(tab, pointer, second)
    expect state_of(tab) == closed
    wait(700ms)
  }

  expect shown_as_selected(tab) == ["5"] and shown_plan(tab) == example_plan
}

test "after a click has closed a dialog, one elsewhere moors at once, and one there does later" {
  set_time_limit(120s)
  pointer = each(Pointer.all)
  tab = open_planner()
  tab.set_frame_rate(10)
  for (receiver, pause, x, y) in [(5, 0ms, 140, 60), (6, 700ms, 0, 90)] {
    for button in ["Receiver {receiver}", "Ranges"] { tab.click(button) }
    press_at(tab, pointer, spot_of_square(tab, 0, 90))
    wait(pause)
    press_at(tab, pointer, spot_of_square(tab, x, y))
    expect shown_plan(tab).last() == (receiver, x, y)
  }
}
