// What the page tests share: ways to work the page, and to read back what it shows.
import test_tabs { BrowserTab, css }
import ./drawing/paths { covers, points_of }
import ./point { Point }

pub fn verdict(tab: BrowserTab) -> Text { tab.texts(css(".verdict h2")).join("") }

pub fn set_weather(tab: BrowserTab, label: Str) { tab.click(css(".weathers span", text: label)) }

pub fn path_of(tab: BrowserTab, selector: Str) -> Text {
  tab.attribute(css(selector), "d") else panic("there's no such path")
}

pub fn glows_at(tab: BrowserTab, receiver: Int, x: Int, y: Int) -> Bool {
  covers(path_of(tab, "#glow-{receiver} .glow"), x, y)
}

pub fn drawn_thread(tab: BrowserTab) -> List<Point> { points_of(path_of(tab, ".thread")) }
