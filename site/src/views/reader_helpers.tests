// Ways to work the "Read positions" dialog, and to read back its preview.
import test_tabs { BrowserTab, css }
import ../page_helpers { wait_for_grades }

pub const box = "A list of positions, or GPX"
pub const use_them = "Use these positions"

pub fn enter(tab: BrowserTab, lines: [Str]) {
  tab.click("Read positions")
  tab.paste(box, lines.join("\n"))
}

pub fn open_file(tab: BrowserTab, name: Str, contents: [u8]) {
  tab.add_file(name, "application/octet-stream", contents)
  tab.type(css("input[type=file]"), name)
}

pub fn rows(tab: BrowserTab) -> List<Text> { tab.texts(css(".rows tbody tr:has(span)")) }
pub fn findings(tab: BrowserTab) -> List<Text> { tab.texts(css(".findings p")) }

pub fn final_findings(tab: BrowserTab) -> List<Text> {
  wait_for_grades()
  findings(tab)
}
