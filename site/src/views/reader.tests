import test_tabs { css, open_tab, role, wait }
import ../page_helpers {
  double_gate, drop_at, example_plan, moorings, numbered, open_on_phone, open_planner, open_with,
  save_of, shown_plan, shown_summary, verdict, wait_for_grades, weak_links,
}
import ../reading/samples { plotter_file }
import ./reader_helpers { box, enter, final_findings, findings, open_file, rows, use_them }

with test_tabs

const fifth = "R05 48°00.684' N 012°15.510' W"
const second = "R02 48°00.306' N 012°15.833' W"

fn padded(line: Str, bytes: Int) -> Text { line + " ".repeat(bytes - line.size) }

fn copy_text() -> Text {
  tab = open_tab("/", browser: "sender")
  tab.store(:unsent, "moorings", save_of(numbered(double_gate)))
  tab.click("Positions")
  tab.click("Copy")
  copied = tab.copied() else panic("nothing was copied")
  tab.close()
  copied
}

test "a copied plan is previewed, used, undone in one step and saved" {
  set_time_limit(120s)
  text = copy_text()
  tab = open_tab("/")
  enter(tab, [text])
  expect rows(tab).size == 14 and rows(tab)[0] == "2 1 Moves 453 m."
  expect rows(tab)[4..] == List.filled_by(10, i => "{i + 6} {i + 5} Comes from the boat.")
  expect final_findings(tab)
    == ["Closed in all 27 conditions, even with any one receiver lost. Load the boat!"]
  expect shown_plan(tab) == example_plan and tab.stored(:unsent, "moorings") is none
  expect shown_summary(tab) == "Open in all 27 conditions."

  tab.click(use_them)
  expect tab.count(css("dialog")) == 0 and shown_plan(tab) == numbered(double_gate)
  tab.click("Undo")
  expect shown_plan(tab) == example_plan and tab.is_disabled("Undo")
  tab.click("Redo")
  tab.reload()
  expect shown_plan(tab) == numbered(double_gate)
}

test "a plan that's read over itself leaves nothing to undo" {
  set_time_limit(120s)
  text = copy_text()
  tab = open_with(double_gate)
  enter(tab, [text])
  expect rows(tab) == List.filled_by(14, i => "{i + 2} {i + 1} Moves 0 m.")
  tab.click(use_them)
  expect tab.count(css("dialog")) == 0 and tab.is_disabled("Undo")
}

test "a downloaded GPX file reads back as its plan, with the others brought aboard" {
  set_time_limit(120s)
  sender = open_tab("/", browser: "sender")
  sender.store(:unsent, "moorings", save_of(numbered(double_gate)))
  sender.click("Positions")
  sender.click("Download GPX")
  file = sender.downloads()[0]
  sender.close()

  tab = open_tab("/")
  tab.click("Read positions")
  open_file(tab, file.name, file.body)
  tab.click("Bring the others aboard")
  expect tab.value(box) == file.text() and rows(tab).size == 14
  expect rows(tab)[13] == "R14 14 Comes from the boat."
  expect final_findings(tab) == [
    "No receiver would come aboard.",
    "Closed in all 27 conditions, even with any one receiver lost. Load the boat!",
  ]

  tab.click(use_them)
  expect shown_plan(tab) == numbered(double_gate)
  tab.click("Undo")
  expect shown_plan(tab) == example_plan and tab.is_disabled("Undo")
}

test "35 m costs the double gate its spare, but not if the preview is closed" {
  set_time_limit(120s)
  tab = open_with(double_gate)
  lines = [
    "R01 48°01.431' N 012°15.629' W",
    "r5, 48.01140, -12.25851, new battery",
    "13 47 59.795 N 12 15.549 W",
  ]

  enter(tab, lines)
  expect rows(tab) == ["1 1 Moves 25 m.", "2 5 Moves 0 m.", "3 13 Moves 35 m."]
  expect final_findings(tab)
    == ["Closed in 27 of 27 conditions. In 26 of those, it holds with any one receiver lost."]
  tab.press("escape")
  expect tab.count(css("dialog")) == 0 and tab.is_disabled("Undo")
  expect shown_plan(tab) == numbered(double_gate)

  enter(tab, lines)
  tab.click(use_them)
  var moved = numbered(double_gate)
  (moved[0], moved[12]) = ((1, 216, 42), (13, 220, 163))
  expect shown_plan(tab) == moved
  tab.click(css(`.tile[aria-label^="Rough, 4.0 m"]`))
  expect weak_links(tab) == ["11"]
}

test "a second line can make room for the first, so that two moorings swap places" {
  set_time_limit(120s)
  tab = open_tab("/")
  enter(tab, [second])
  expect rows(tab) == ["1 2 It would foul mooring 3, less than 100 m away."]
  expect tab.is_disabled(use_them)
  tab.paste(box, "\nR03 48°00.616' N 012°15.510' W")
  expect rows(tab) == ["1 2 Moves 700 m.", "2 3 Moves 700 m."]
  tab.click(use_them)
  expect shown_plan(tab) == [example_plan[0], (2, 206, 125), (3, 222, 102), example_plan[3]]
}

test "the others can be brought aboard, which has to be ticked each time" {
  set_time_limit(120s)
  tab = open_tab("/")
  enter(tab, [second])
  tab.click("Bring the others aboard")
  expect findings(tab)[0] == "Receivers 1, 3 and 4 would come aboard."
  tab.click(use_them)
  expect shown_plan(tab) == [(2, 206, 125)]
  tab.click("Read positions")
  expect tab.value(box) == "" and not tab.is_checked("Bring the others aboard")
}

test "each line gives its first problem, and none is used" {
  set_time_limit(120s)
  tab = open_tab("/")
  enter(tab, [
    fifth,
    "",
    "R06 48°00.778' N 012°15.510' W",
    "R07 47°59.860' N 012°17.488' W",
    "R08 48.01140 12.25851",
    "R15 48°01.440' N 012°15.632' W",
    "R05 48°01.440' N 012°15.632' W",
    `R09 48°01'26.4" N 012°15'37.9" W`,
    "R10 47°60.000' N 012°15.632' W",
  ])

  expect rows(tab) == [
    "1 5 Comes from the boat.",
    "3 6 That ground dries at low water.",
    "4 7 There's less than 0.5 m there at low water.",
    "5 8 That's off the chart.",
    "6 There's no such receiver.",
    "7 5 An earlier entry gave receiver 5.",
    "8 This can't be read.",
    "9 This can't be read.",
  ]

  expect final_findings(tab) == ["7 entries have a problem, so none can be used."]
  expect tab.is_disabled(use_them)
}

test "an empty box can't be used" {
  set_time_limit(120s)
  tab = open_tab("/")
  tab.click("Read positions")
  expect tab.is_focused(box) and tab.is_disabled(use_them)
  tab.click("Bring the others aboard")
  expect tab.is_disabled(use_them) and findings(tab) == []
}

test "a thousandth of a minute can put a mooring in the lane, or off the chart" {
  set_time_limit(120s)
  tab = open_tab("/")
  for (allowed, x, y, refused, reason) in [
    (
      "00.516' N 012°15.672",
      214,
      109,
      "00.515' N 012°15.672",
      "Moorings aren't allowed in the shipping lane.",
    ),
    ("00.778' N 012°20.000", 0, 90, "00.778' N 012°20.001", "That's off the chart."),
  ] {
    enter(tab, ["R06 48°{refused}' W"])
    expect rows(tab) == ["1 6 {reason}"] and tab.is_disabled(use_them)
    tab.type(box, "R06 48°{allowed}' W")
    tab.click(use_them)
    expect shown_plan(tab) == example_plan + [(6, x, y)]
  }
}

test "a plotter's file gives one receiver, and is refused if it's cut short" {
  set_time_limit(120s)
  tab = open_tab("/")
  tab.click("Read positions")
  open_file(tab, "cut.gpx", plotter_file.trim_suffix("</gpx>"))
  expect findings(tab) == ["This GPX is cut short or malformed, so none of it can be used."]
  expect rows(tab) == [] and tab.is_disabled(use_them)

  open_file(tab, "marks.gpx", "<gpx><wpt/><wpt/></gpx>")
  expect tab.is_disabled(use_them)
    and findings(tab) == [
      "2 waypoints were skipped, for not having a name like R07.",
      "This GPX has no receiver's position.",
    ]

  open_file(tab, "whole.gpx", plotter_file)
  expect rows(tab) == ["R07 7 Comes from the boat."]
  expect tab.texts(css(".rows th"))[0] == "Name"
  expect final_findings(tab) == [
    "1 waypoint was skipped, for not having a name like R07.",
    "Closed in 10 of 27 conditions, but in each a single lost receiver could open it.",
  ]

  tab.click(use_them)
  expect shown_plan(tab) == example_plan + [(7, 216, 41)]
}

test "keys in the box leave the chart alone, and the preview follows another tab" {
  set_time_limit(120s)
  tab = open_planner()
  drop_at(tab, "Mooring 2", 140, 60)
  dragged = shown_plan(tab)
  expect dragged[1] == (2, 140, 60)
  enter(tab, [fifth])
  for key in ["left", "up", "right", "down", "home", "delete"] { tab.press(key) }
  expect tab.value(box) == fifth[1..]
  tab.press("ctrl+z")
  expect tab.value(box) == fifth and shown_plan(tab) == dragged
  expect rows(tab) == ["1 5 Comes from the boat."] and tab.is_enabled(use_them)

  other = open_planner()
  drop_at(other, "Receiver 8", 221, 98)
  expect rows(tab) == ["1 5 It would foul mooring 8, less than 100 m away."]
  expect tab.is_disabled(use_them)
}

test "what another tab has done meanwhile is kept" {
  set_time_limit(120s)
  (tab, other) = (open_tab("/"), open_tab("/"))
  enter(tab, [fifth])
  other.press_in("Mooring 4", "delete")
  tab.click(use_them)
  for it in [tab, other] { expect moorings(it) == ["1", "2", "3", "5"] }
}

test "the sentence is never for earlier text, or an earlier plan" {
  set_time_limit(120s)
  tab = open_tab("/")
  closed: List<Text> = [
    "Closed in 10 of 27 conditions, but in each a single lost receiver could open it.",
  ]
  trying: List<Text> = ["Trying all 27 conditions…"]
  enter(tab, ["R07 48.02400 -12.26053"])
  expect findings(tab) == trying and tab.is_enabled(use_them)
  expect final_findings(tab) == closed

  tab.paste(box, "\n{fifth}")
  expect findings(tab) == trying
  wait(100ms)
  tab.store(:unsent, "moorings", "[]")
  expect findings(tab) == trying
  expect final_findings(tab) == ["Open in all 27 conditions."]
}

test "text of over a megabyte is refused, with the reason" {
  set_time_limit(120s)
  tab = open_tab("/")
  enter(tab, [padded(fifth, 1_000_001)])
  expect findings(tab) == ["This text is over 1 MB, which is too much to read."]
  expect rows(tab) == [] and tab.is_disabled(use_them)
}

test "a file that's too large, or isn't text, leaves the box as it was" {
  set_time_limit(120s)
  tab = open_tab("/")
  enter(tab, [fifth])
  open_file(tab, "big.txt", padded(second, 1_000_001))
  expect tab.texts(role(:alert)) == ["big.txt wasn't opened, because it's over 1 MB."]
  open_file(tab, "photo.jpg", [0xff, 0xd8])
  expect tab.texts(role(:alert))
    == ["photo.jpg wasn't opened, because it can't be read as UTF-8 text."]
  expect tab.value(box) == fifth
  tab.paste(box, " ")
  expect tab.count(role(:alert)) == 0

  open_file(tab, "full.txt", padded(second, 1_000_000))
  expect rows(tab) == ["1 2 It would foul mooring 3, less than 100 m away."]
}

test "the same file can be opened again, after its text has been changed" {
  set_time_limit(120s)
  tab = open_tab("/")
  tab.click("Read positions")
  open_file(tab, "boat.txt", fifth)
  tab.type(box, "no")
  open_file(tab, "boat.txt", fifth)
  expect tab.value(box) == fifth
}

test "on a phone, the box, all 14 rows and the button can be reached" {
  set_time_limit(120s)
  text = copy_text()
  tab = open_on_phone(has_touch_screen: true)
  expect not tab.overflows_horizontally(css("html"))
  enter(tab, [text])
  for part in ["html", "dialog", ".rows", ".rows td", "textarea"] {
    expect not tab.overflows_horizontally(css(part))
  }

  table = tab.bounding_box(css(".rows"))
  boxes = tab.bounding_boxes(css(".rows tbody tr:has(span)"))
  expect boxes.size == 14 and boxes[13].y + boxes[13].height <= table.y + table.height + 1.0
  for it in boxes + [tab.bounding_box(box), tab.bounding_box(use_them)] {
    expect it.x >= 0.0 and it.x + it.width <= 390.0
  }

  button = tab.bounding_box(use_them)
  expect button.y + button.height <= 800.0
  tab.tap(use_them)
  expect shown_plan(tab) == numbered(double_gate)
}

test "a megabyte of entries has a row for each, down to the last" {
  set_time_limit(120s)
  tab = open_tab("/")
  tab.click("Read positions")
  open_file(tab, "log.txt", "R07 48.0240 -12.2605\n".repeat(47_619))
  expect findings(tab) == ["47,618 entries have a problem, so none can be used."]
  expect rows(tab)[0] == "1 7 Comes from the boat."
  tab.scroll_by(css(".rows"), 0.0, 10_000_000.0)
  wait(100ms)
  expect rows(tab).last() == "47619 7 An earlier entry gave receiver 7."
}

test "a line with a second position says so, and can't be used" {
  set_time_limit(120s)
  tab = open_tab("/")
  tab.click("Read positions")
  for (receiver, line) in [
    (7, "R07 48.02400 -12.26053 R08 48.01140 -12.25851"),
    (7, "R07, 48.02400, -12.26053, planned, 48.01140, -12.25851"),
    (1, "R01 48°01.440' N 012°15.632' W 7.4 m R02 48°01.197' N 012°15.632' W 5.0 m"),
  ] {
    open_file(tab, "message.txt", line)
    expect rows(tab) == ["1 {receiver} This line has more than one position."]
    expect tab.is_disabled(use_them)
  }
}

test "other further columns are ignored" {
  set_time_limit(120s)
  tab = open_tab("/")
  enter(tab, [
    "R07, 48.02400, -12.26053, 7.4, 12.5, 2027-01-08 14:05, new battery",
    "R08 48.01140 -12.25851 replaces R09",
  ])

  expect rows(tab) == ["1 7 Comes from the boat.", "2 8 Comes from the boat."]
  expect final_findings(tab)
    == ["Closed in 10 of 27 conditions, but in each a single lost receiver could open it."]
  tab.click(use_them)
  expect shown_plan(tab) == example_plan + [(7, 216, 41), (8, 222, 97)]
}

// README.md takes a newcomer through this.
test "reading in one position closes the example's gate" {
  set_time_limit(120s)
  tab = open_planner()
  expect verdict(tab) == "Gate open" and tab.is_visible("through North Gut")
  enter(tab, ["R05 48°01.440' N 012°15.632' W"])
  expect rows(tab) == ["1 5 Comes from the boat."]
  tab.click(use_them)
  expect verdict(tab) == "Gate closed" and weak_links(tab) == ["1", "2", "3", "5"]
  wait_for_grades()
  expect shown_summary(tab)
    == "Closed in 10 of 27 conditions, but in each a single lost receiver could open it."
}

test "a waypoint in a track is ignored, and so is a second position with a full stop against it" {
  set_time_limit(120s)
  tab = open_planner()
  tab.click("Read positions")
  in_track = `<trk><wpt lat="48.01140" lon="-12.25851"><name>R08</name></wpt></trk>`
  for (label, text) in [
    (
      "R07",
      "<gpx>" + in_track + `<wpt lat="48.02400" lon="-12.26053"><name>R07</name></wpt></gpx>`,
    ),
    ("1", "R07 48.02400 -12.26053 R08 48.01140 -12.25851."),
  ] {
    open_file(tab, "boat.txt", text)
    expect rows(tab) == ["{label} 7 Comes from the boat."]
    expect findings(tab) == ["Trying all 27 conditions…"]
  }
}
