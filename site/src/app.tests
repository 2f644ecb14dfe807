import test_tabs { css, open_tab }
import ./drawing/paths { covers }
import ./page_helpers {
  drawn_thread, glows_at, notices, open_on_phone, open_with, path_of, set_weather, verdict,
  wait_for_grades,
}
import ./point { Point }

with test_tabs

test "the chart draws land, flats and water where they are" {
  tab = open_tab("/")
  (coast, flats) = (path_of(tab, ".coast"), path_of(tab, ".flats"))

  // These are on Heron Island, on the Wade and in the main channel.
  expect covers(coast, 220, 75) and not covers(coast, 189, 180) and not covers(coast, 220, 110)
  expect covers(flats, 189, 180) and not covers(flats, 220, 110)
}

test "the soundings are depths at low water, and the lane is drawn 250 m wide" {
  tab = open_tab("/")
  tab.type("Tide", "400")

  // This one is beside the lane, where the bed is 1433 cm below datum.
  expect tab.texts(css(`.sounding[x="206"][y="108"]`)) == ["14"]
  expect tab.attribute(css("polyline.lane"), "stroke-width") == "10"
}

test "raising the tide covers the Wade" {
  tab = open_tab("/")
  expect covers(path_of(tab, "path.dry"), 189, 180)
  tab.type("Tide", "300")
  expect not covers(path_of(tab, "path.dry"), 189, 180)
  expect tab.texts(css(".tide span")) == ["3.0 m"]
}

test "on a first visit, the thread runs from river to sea through the gap off Beacon Ness" {
  tab = open_tab("/")
  expect verdict(tab) == "Gate open"
  thread = drawn_thread(tab)
  expect thread[0].x == 0.5 and thread[thread.size - 1].x == 319.5
  expect thread.all(it => it.distance_to(Point { x: 214.5, y: 59.5 }) > 19.0)
  expect thread.any(it => it.distance_to(Point { x: 216, y: 37 }) < 3.0)

  var squares = 0.0
  for i in 1..thread.size { squares += thread[i].distance_to(thread[i - 1]) }
  length = (squares / 40.0).to_fixed(1)
  expect tab.texts(css(".verdict p")) == [
    "In calm weather with 0.5 m of tide, a fish can swim {length} km to sea unheard, through North Gut.",
  ]
}

test "the example has no notice, is open in every condition, and has mooring 4 in a meter" {
  set_time_limit(120s)
  tab = open_tab("/")
  wait_for_grades()
  expect notices(tab).is_empty() and tab.is_visible("Open in all 27 conditions.")
  tab.click("Positions")
  expect tab.texts(css("tbody td"))[12..] == ["R04", "48°01.170' N", "012°14.744' W", "1.0 m"]
}

test "rough weather shrinks the glows from 500 m to 300 m" {
  tab = open_tab("/")
  expect glows_at(tab, 2, 222 + 19, 102) and not glows_at(tab, 2, 222 + 20, 102)
  set_weather(tab, "Rough")
  expect glows_at(tab, 2, 222 + 11, 102) and not glows_at(tab, 2, 222 + 12, 102)
  expect tab.attribute(css("#glow-2 .paper-circle"), "r") == "12"
  expect tab.has_text(css(".verdict p"), "In rough weather with 0.5 m of tide")
}

test "the Scutes cast a shadow in a receiver's glow" {
  tab = open_with([(266, 61)])
  tab.type("Tide", "400")

  // Both squares are under water, and are the same distance away.
  expect not covers(path_of(tab, "path.dry"), 285, 60)
  expect glows_at(tab, 1, 247, 60) and not glows_at(tab, 1, 285, 60)
}

test "the help gives the model's figures, and closes" {
  tab = open_tab("/")
  tab.click("How it works")
  expect tab.has_text(css("dialog"), "500 m in calm weather, 400 m in choppy and 300 m in rough")
  expect tab.has_text(css("dialog"), "With the usual ranges, fourteen are enough.")
  expect tab.has_text(css("dialog"), "It needs 0.5 m of water")
  expect tab.has_text(css("dialog"), "They need at least 0.5 m of water at the lowest tide")
  expect tab.has_text(css("dialog"), "closed at every step can still have a gap between two")
  expect tab.has_text(css("dialog"), "the verdict is for that square's middle, up to 18 m away")
  tab.press("escape")
  expect tab.count(css("dialog")) == 0
}

test "the page fits a phone" {
  tab = open_on_phone(width: 360, height: 740)
  expect not tab.overflows_horizontally(css("html"))
}

test "clicking about at random breaks nothing" {
  set_time_limit(120s)
  tab = open_tab("/")
  tab.run_random_steps(40)
  tab.reload()
  expect verdict(tab) is "Gate open" | "Gate closed"
}
