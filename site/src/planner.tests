import random
import test_tabs { BrowserTab, TabStorageArea, css, open_tab }
import ./page_helpers {
  double_gate, example_plan, moorings, notices, numbered, open_on, open_planner, open_with, save_of,
  set_weather, shown_as_selected, shown_plan, shows_ranges, store_ranges, verdict,
}
import ./views/reader_helpers { enter, use_them }

with test_tabs

test "a plan outlasts a reload, even an empty one" {
  tab = open_tab("/")
  tab.press_in("Mooring 1", "shift+up")
  tab.press("enter")
  tab.reload()
  expect verdict(tab) == "Gate closed"

  tab.click("Clear the chart")
  tab.reload()
  expect moorings(tab).is_empty() and verdict(tab) == "Gate open"
}

test "a move in a full plan changes one mooring, through undo, redo and a reload" {
  set_time_limit(120s)
  tab = open_with(double_gate)
  expect shown_plan(tab) == numbered(double_gate)

  // This leaves 1 and 3 exactly 100 m apart.
  var moved = numbered(double_gate)
  moved[0] = (1, 217, 41)
  tab.press_in("Mooring 1", "right")
  tab.press("enter")
  expect shown_plan(tab) == moved
  tab.click("Undo")
  expect shown_plan(tab) == numbered(double_gate)
  tab.click("Redo")

  tab.press_in("Mooring 7", "delete")
  moved.remove(6)
  tab.reload()
  expect shown_plan(tab) == moved
}

test "each change can be undone and redone" {
  tab = open_tab("/")
  tab.press_in("Mooring 2", "delete")
  tab.click("Clear the chart")
  tab.click("Undo")
  expect moorings(tab) == ["1", "3", "4"]
  tab.press("ctrl+z")
  expect moorings(tab) == ["1", "2", "3", "4"] and tab.is_disabled("Undo")
  tab.press("ctrl+shift+z")
  tab.click("Redo")
  expect moorings(tab).is_empty() and tab.is_disabled("Redo")
}

test "a refused move leaves nothing to undo" {
  tab = open_tab("/")
  tab.press_in("Mooring 1", "shift+down")
  tab.press("enter")
  expect tab.is_visible("That's dry land. Receiver 1 is back where it was.")
  expect tab.is_disabled("Undo")
}

test "two tabs that change the plan at once keep each other's work" {
  (first, second) = (open_tab("/"), open_tab("/"))
  first.press_in("Mooring 1", "shift+up")
  second.press_in("Mooring 4", "delete")
  first.press("enter")
  for tab in [first, second] {
    expect moorings(tab) == ["1", "2", "3"] and verdict(tab) == "Gate closed"
  }

  expect second.is_disabled("Undo")
}

test "a saved mooring on drying ground or in the lane stays on the boat" {
  expect moorings(open_with([(189, 180), (140, 60), (200, 114)])) == ["2"]
}

test "planning goes on when the browser has no room to save" {
  tab = open_tab("/")
  tab.set_storage_full(true)
  tab.press_in("Mooring 2", "delete")
  expect moorings(tab) == ["1", "3", "4"]
}

test "after each change that can't be saved the page says so, until one can be" {
  set_time_limit(120s)
  tab = open_tab("/")
  if each(false, true) { tab.store(:unsent, "moorings", "[") }
  tab.set_storage_full(true)
  for button in ["Clear the chart", "Undo", "Redo"] {
    tab.click(button)
    expect tab.screen().contains("couldn't be saved")
    if tab.is_visible("Dismiss") { tab.click("Dismiss") }
  }

  tab.set_storage_full(false)
  tab.click("Undo")
  expect not tab.screen().contains("couldn't be saved") and notices(tab).is_empty()
  tab.reload()
  expect moorings(tab) == ["1", "2", "3", "4"] and notices(tab).is_empty()
}

test "one bad mooring in a save costs only that one, and the page says so" {
  set_time_limit(120s)
  bad = each(
    `{"receiver":15,"x":140,"y":60}`,
    `{"receiver":9,"x":320,"y":60}`,
    `{"receiver":9,"x":200,"y":114}`,
  )
  tab = open_on(`[{"receiver":5,"x":216,"y":49},` + bad + `,{"receiver":14,"x":205,"y":128}]`)
  expect shown_plan(tab) == [(5, 216, 49), (14, 205, 128)]
  expect notices(tab) == ["The saved plan was damaged, and 1 mooring couldn't be put back."]

  tab.press_in("Mooring 5", "delete")
  expect notices(tab).is_empty()
  expect tab.stored(:unsent, "moorings") == `[{"receiver":14,"x":205,"y":128}]`
}

test "a save that can't be read gives an empty chart and a notice, and its text is kept" {
  set_time_limit(120s)
  text = each(`[{"receiver":5,"x":216,"y":49},{"rece`, `[{"receiver":5,"x":216}]`, `{}`)
  tab = open_on(text)
  expect moorings(tab).is_empty() and verdict(tab) == "Gate open"
  expect notices(tab) == ["The saved plan couldn't be read. Your next change will replace it."]
  expect tab.stored(:unsent, "moorings") == text

  tab.press_in("Receiver 6", "shift+up")
  tab.press("enter")
  expect moorings(tab) == ["6"] and notices(tab).is_empty()
  expect tab.stored(:unsent, "moorings.unread") == text
}

const example_lines: List<Text> = [
  "R01 48°01.197' N 012°15.672' W",
  "R02 48°00.616' N 012°15.510' W",
  "R03 48°00.306' N 012°15.833' W",
  "R04 48°01.170' N 012°14.744' W",
]

test "the example's moorings are saved over a save that can't be read, and so is undoing that" {
  set_time_limit(120s)
  undoes = each(false, true)
  text = `[{"receiver":1,"x":2`
  tab = open_on(text)
  expect moorings(tab).is_empty() and notices(tab).size == 1
  enter(tab, [example_lines.join("\n")])
  tab.click(use_them)
  expect notices(tab).is_empty() and tab.stored(:unsent, "moorings.unread") == text
  if undoes { tab.click("Undo") }

  expected = if undoes { [] } else { example_plan }
  expect shown_plan(tab) == expected
  tab.reload()
  expect shown_plan(tab) == expected and notices(tab).is_empty()
}

type Change = read_example | read_first_two | clear | undo | redo

fn make(tab: BrowserTab, change: Change) {
  button = match change {
    :read_example | :read_first_two => {
      enter(tab, [example_lines[..if change == :read_example { 4 } else { 2 }].join("\n")])
      tab.click("Bring the others aboard")
      use_them
    }
    :clear => "Clear the chart"
    :undo => "Undo"
    :redo => "Redo"
  }

  if tab.is_enabled(button) { tab.click(button) }
}

test "whatever was saved, and whatever then damages it, each change saves the plan that's shown" {
  set_time_limit(240s)
  area = each(TabStorageArea.unsent, :local)
  tab = open_tab("/")
  var chance = random.new(u64(Int(area)))
  for found in [none, some("["), some("null"), some(save_of([(5, 216, 49), (15, 0, 0)]))] {
    tab.store(:unsent, "moorings", none)
    tab.store(area, "moorings", found)
    tab.reload()

    // The example and the empty plan can both stand in for a save, so those are the ones to doubt.
    for change in [Change.read_example, :clear]
        + List.filled_by(4, _ => Change.all[chance.below(5)]) {
      before = shown_plan(tab)
      make(tab, change)
      if shown_plan(tab) != before {
        expect tab.stored(:unsent, "moorings") == save_of(shown_plan(tab))
        expect notices(tab).is_empty()
      }

      if change == :read_example { expect shown_plan(tab) == example_plan }
      if chance.below(2) == 0 { tab.store(:unsent, "moorings", "\{") }
    }

    make(tab, :read_first_two)
    make(tab, :read_example)
    tab.reload()
    expect shown_plan(tab) == example_plan and notices(tab).is_empty()
  }
}

test "an open page keeps its plan if the save is damaged, and its next change mends that" {
  tab = open_tab("/")
  expect moorings(tab) == ["1", "2", "3", "4"] and notices(tab).is_empty()
  tab.press_in("Mooring 2", "delete")
  tab.store(:unsent, "moorings", "[")
  expect moorings(tab) == ["1", "3", "4"] and notices(tab).size == 1

  tab.press_in("Mooring 3", "delete")
  tab.reload()
  expect moorings(tab) == ["1", "4"] and notices(tab).is_empty()
}

// A test can't kill the browser. But only :unsent outlasts that, and what it puts back afterward
// comes as an outside change.
test "a move is saved where a crash can't take it, and the page shows it when it's put back" {
  tab = open_tab("/")
  tab.press_in("Mooring 2", "delete")
  kept = tab.stored(:unsent, "moorings")
  expect kept is not none

  restarted = open_tab("/", browser: "restarted")
  restarted.store(:unsent, "moorings", kept)
  expect moorings(restarted) == ["1", "3", "4"]
}

test "an earlier version's plan is taken up, and doesn't come back once it has been changed" {
  set_time_limit(120s)
  tab = open_on(`[{"receiver":5,"x":216,"y":49},{"receiver":14,"x":205,"y":128}]`, area: :local)
  expect moorings(tab) == ["5", "14"] and notices(tab).is_empty()
  tab.press_in("Mooring 5", "delete")
  expect tab.stored(:unsent, "moorings") == `[{"receiver":14,"x":205,"y":128}]`

  tab.click("Clear the chart")
  tab.reload()
  expect moorings(tab).is_empty()

  tab.store(:unsent, "moorings", "[")
  tab.reload()
  expect moorings(tab).is_empty() and notices(tab).size == 1
}

test "an earlier version's damaged save gets a notice too, and its text is left where it was" {
  text = each(`[{"rece`, `[{"receiver":15,"x":140,"y":60}]`)
  tab = open_on(text, area: :local)
  expect moorings(tab).is_empty() and notices(tab).size == 1

  tab.press_in("Receiver 6", "shift+up")
  tab.press("enter")
  expect moorings(tab) == ["6"] and notices(tab).is_empty()
  expect tab.stored(:local, "moorings") == text
}

const in_deep_water: List<(Int, Int, Int)> = [(1, 214, 59), (2, 222, 102), (3, 206, 125)]

// These have 4 cm and 1 cm at low water.
const in_shallows: List<(Int, Int, Int)> = [(4, 271, 61), (9, 207, 32)]

const shallows_notice =
  "Receivers 4 and 9 are back on the boat, because their water was too shallow."

test "moorings that were saved in the shallows open on the boat, and are named until a change" {
  set_time_limit(120s)
  area = each(TabStorageArea.unsent, :local)
  text = save_of(in_deep_water + in_shallows)
  tab = open_on(text, area: area)
  expect shown_plan(tab) == in_deep_water and notices(tab) == [shallows_notice]
  tab.click("Positions")
  expect tab.texts(css("tbody td:first-child")) == ["R01", "R02", "R03"]

  tab.reload()
  expect notices(tab) == [shallows_notice] and tab.is_disabled("Undo")
  for it in [TabStorageArea.unsent, :local] {
    expect tab.stored(it, "moorings") == if it == area { some(text) } else { none }
  }

  tab.press_in("Mooring 3", "delete")
  expect notices(tab).is_empty()
  tab.click("Undo")
  expect shown_plan(tab) == in_deep_water and notices(tab).is_empty()
  expect tab.stored(:unsent, "moorings") == save_of(in_deep_water)
}

test "a save that's damaged as well as too shallow is said to be both" {
  tab = open_on(save_of(in_deep_water + in_shallows + [(6, 222, 90)]))
  expect shown_plan(tab) == in_deep_water
  expect notices(tab)
    == ["{shallows_notice} The saved plan was damaged, and 1 mooring couldn't be put back."]
}

test "the notice names one shallow receiver, or several in order" {
  set_time_limit(120s)
  tab = open_on(save_of([(14, 124, 158), (5, 123, 158)]))
  expect moorings(tab) == ["5"]
  expect notices(tab) == ["Receiver 14 is back on the boat, because its water was too shallow."]

  tab.store(:unsent, "moorings", save_of(in_shallows + [(1, 124, 158)]))
  expect notices(tab)
    == ["Receivers 1, 4 and 9 are back on the boat, because their water was too shallow."]
}

test "a mooring that was saved in the shallows is damage if it's a second, or no receiver's" {
  set_time_limit(120s)
  extra = each((2, 124, 158), (4, 124, 158), (15, 124, 158))
  tab = open_on(save_of(in_deep_water + in_shallows + [extra]))
  expect moorings(tab) == ["1", "2", "3"]
  expect notices(tab)
    == ["{shallows_notice} The saved plan was damaged, and 1 mooring couldn't be put back."]
}

test "saved ranges are stated on the weather buttons and in the help" {
  tab = open_tab("/")
  expect shows_ranges(tab, 500, 400, 300) and tab.stored(:unsent, "ranges") is none
  store_ranges(tab, 800, 351, 50)
  tab.reload()
  expect shows_ranges(tab, 800, 351, 50) and notices(tab).is_empty()
  tab.click("How it works")
  expect tab.has_text(css("dialog"), "800 m in calm weather, 351 m in choppy and 50 m in rough")
}

const ranges_notice =
  "The saved ranges couldn't be used, so the usual ones apply. Press Ranges to enter yours again."

test "saved ranges that can't be used give way to the usual ones, even in a page that's open" {
  set_time_limit(120s)
  tab = open_tab("/")
  for text in [
    `{"calm":450,"choppy":350,"rough":25`,
    `{"calm":450,"choppy":350}`,
    `{"calm":801,"choppy":350,"rough":250}`,
    `{"calm":450,"choppy":350,"rough":49}`,
    `{"calm":450,"choppy":350,"rough":250.5}`,
    `{"calm":450,"choppy":350,"rough":351}`,
    `{"calm":349,"choppy":350,"rough":250}`,
    "null",
    "",
  ] {
    store_ranges(tab, 450, 350, 250)
    expect shows_ranges(tab, 450, 350, 250) and notices(tab).is_empty()
    tab.store(:unsent, "ranges", text)
    expect shows_ranges(tab, 500, 400, 300) and notices(tab) == [ranges_notice]
  }

  // A change to the plan doesn't mend them.
  tab.press_in("Mooring 2", "delete")
  tab.reload()
  expect shows_ranges(tab, 500, 400, 300) and notices(tab) == [ranges_notice]
  expect moorings(tab) == ["1", "3", "4"]
}

test "a damaged plan leaves the ranges alone, and each kind of damage has its own notice" {
  set_time_limit(120s)
  tab = open_on("[")
  store_ranges(tab, 450, 350, 250)
  expect shows_ranges(tab, 450, 350, 250) and notices(tab).size == 1
  tab.store(:unsent, "ranges", "[")
  expect notices(tab)
    == ["The saved plan couldn't be read. Your next change will replace it.", ranges_notice]
}

test "three kinds of trouble have a notice each, in order, and a save ends the plan's two" {
  set_time_limit(120s)
  tab = open_planner()
  for key in ["moorings", "ranges"] { tab.store(:unsent, key, "[") }
  tab.reload()
  tab.set_storage_full(true)
  tab.press_in("Receiver 6", "shift+up")
  tab.press("enter")
  expect notices(tab) == [
    "The saved plan couldn't be read. Your next change will replace it.",
    "This plan couldn't be saved, so a reload would lose your changes.",
    ranges_notice,
  ]

  tab.set_storage_full(false)
  tab.press("delete")
  expect moorings(tab).is_empty() and notices(tab) == [ranges_notice]
}

test "only the plan outlasts a reload, and the example comes back if its save is removed" {
  set_time_limit(120s)
  tab = open_planner()
  tab.press_in("Mooring 4", "delete")
  set_weather(tab, "Rough")
  tab.type("Tide", "400")
  for button in ["Mooring 2", "Suppose lost"] { tab.click(button) }
  expect verdict(tab) == "Gate open without 2"

  tab.reload()
  expect verdict(tab) == "Gate open"
  expect tab.has_text(css(".verdict p"), "In calm weather with 0.5 m of tide")
  expect shown_plan(tab) == example_plan[..3]
  expect shown_as_selected(tab) == [] and tab.is_disabled("Undo")

  tab.press_in("Mooring 3", "delete")
  tab.store(:unsent, "moorings", none)
  expect shown_plan(tab) == example_plan and notices(tab).is_empty() and tab.is_disabled("Undo")
}
