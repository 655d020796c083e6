// Steps and readings that the page tests share.
import test_tabs { BrowserTab, css, open_tab, wait }

pub fn open_puzzle(number: Int) -> BrowserTab {
  tab = open_tab("/?puzzle={number}")
  tab.set_frame_rate(4)
  wait_for_count()
  tab
}

// This is longer than the slowest count, in which all six corners dissolve.
pub fn wait_for_count() { wait(15s) }

pub fn rule(tab: BrowserTab, button: Str) {
  tab.click(button)
  wait_for_count()
}

// What each banner says, in alphabetical order, and then the number on the bleachers.
pub fn tallies(tab: BrowserTab) -> Text {
  (tab.texts(css(".tally")) + tab.texts(css(".seated b"))).join(" ")
}

// How many students are drawn in each sixth of a wide court, reading along the top wall and then
// along the bottom one, and last how many are on the bleachers.
pub fn drawn_crowds(tab: BrowserTab) -> List<Int> {
  var crowds = List.filled(7, 0)
  for student in 1..=tab.count(css(".student")) {
    transform = tab.attribute(css(".student:nth-of-type({student})"), "transform") else ""
    numbers = transform.replace("translate(", "").replace(")", "").split(' ').list()
    [x, y] = numbers.filter_map(number => number.to_float()) else panic("a student has no spot")
    column = (x / 300.0).floor().to_int_clamped(0, 3)
    crowds[if column == 3 { 6 } else if y < 235.0 { column } else { column + 3 }] += 1
  }

  crowds
}

pub fn announcement(tab: BrowserTab) -> Text { tab.texts(css(".announcer p")).join("") }
