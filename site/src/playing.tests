// Steps and readings that the page tests share.
import test_tabs { BrowserTab, css, open_tab, wait }

pub fn open_puzzle(number: Int) -> BrowserTab {
  tab = open_tab("/?puzzle={number}")
  tab.set_frame_rate(4)
  wait_for_count()
  tab
}

// This is longer than the slowest count, in which all six corners dissolve.
pub fn wait_for_count() { wait(15s) }

pub fn rule(tab: BrowserTab, button: Str) {
  tab.click(button)
  wait_for_count()
}

// What each banner says, in alphabetical order, and then the number on the bleachers.
pub fn tallies(tab: BrowserTab) -> Text {
  (tab.texts(css(".tally")) + tab.texts(css(".seated b"))).join(" ")
}
