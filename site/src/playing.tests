// Steps and readings that the page tests share.
import test_tabs { BrowserTab, css, open_tab, wait }

import ./rules/counts { Ruling }
import ./rules/mascots { Mascot }
import ./rules/pairs { Pair }

// A wait takes no real time, but each frame of a walk in it still has to be drawn. Tests mostly
// look at where a walk ends, so a few frames a second are enough, and are much quicker.
pub fn start_opening(address: Str) -> BrowserTab {
  tab = open_tab(address)
  tab.set_frame_rate(4)
  tab
}

// Opens the page, and waits until its opening count is over.
pub fn open_page(address: Str) -> BrowserTab {
  tab = start_opening(address)
  wait_for_count()
  tab
}

pub fn open_puzzle(number: Int) -> BrowserTab { open_page("/?puzzle={number}") }

// This is longer than the slowest count, in which all six corners dissolve.
pub fn wait_for_count() { wait(15s) }

pub fn click_and_wait(tab: BrowserTab, target: Str) {
  tab.click(target)
  wait_for_count()
}

// Makes a ruling that takes one press, by the name of its button, and waits for the count.
pub fn rule(tab: BrowserTab, button: Str) {
  expect ["Close ", "Reopen ", "Set the minimum ", "Split "].any(verb => button.starts_with(verb))
  click_and_wait(tab, button)
}

// Presses the ruling's button, or its two if it's a merge, and doesn't wait for the count.
pub fn make(tab: BrowserTab, ruling: Ruling) {
  if ruling is :merge(pair) { tab.click("Merge {pair.guest.title}") }
  tab.click(button_for(ruling))
}

pub fn play(tab: BrowserTab, plan: [Ruling]) {
  for ruling in plan {
    make(tab, ruling)
    wait_for_count()
  }
}

pub fn merge(tab: BrowserTab, guest: Mascot, host: Mascot) {
  play(tab, [:merge(Pair { guest, host })])
}

pub fn button_for(ruling: Ruling) -> Text {
  match ruling {
    :close(mascot) => "Close {mascot.title}"
    :reopen(mascot) => "Reopen {mascot.title}"
    :set_minimum(minimum) => "Set the minimum to {minimum}"
    :merge(pair) => "{pair.host.title} host {pair.guest.title}"
    :split(guest) => "Split {guest.title}"
  }
}

// Asks for a hint and presses what it points at, which for a merge is the guest and then the host.
pub fn take_hint(tab: BrowserTab) {
  tab.click("Hint")
  is_merge = announcement(tab).contains("merge the")
  tab.click(css(".hinted"))
  if is_merge { tab.click(css(".hinted")) }
  wait_for_count()
}

// What each banner says, in alphabetical order, and then the number on the bleachers.
pub fn tallies(tab: BrowserTab) -> Text {
  (tab.texts(css(".tally")) + tab.texts(css(".seated b"))).join(" ")
}

// The numbers in a path or a transform.
pub fn numbers_in(attribute: Text?) -> List<F64> {
  var text = attribute else panic("there's no such attribute")
  for word in ["translate(", ")", "M", "L", "Q"] { text = text.replace(word, " ") }
  text.split(' ').list().filter_map(word => word.to_float())
}

pub fn student_spot(tab: BrowserTab, position: Int) -> List<F64> {
  numbers_in(tab.attribute(css(".student:nth-of-type({position + 1})"), "transform"))
}

// How many students are drawn in each sixth of a wide court, reading along the top wall and then
// along the bottom one, and last how many are on the bleachers.
pub fn drawn_crowds(tab: BrowserTab) -> List<Int> {
  var crowds = List.filled(7, 0)
  for student in 0..tab.count(css(".student")) {
    [x, y] = student_spot(tab, student) else panic("a student has no spot")
    column = (x / 300.0).floor().to_int_clamped(0, 3)
    crowds[if column == 3 { 6 } else if y < 235.0 { column } else { column + 3 }] += 1
  }

  crowds
}

pub fn announcement(tab: BrowserTab) -> Text { tab.texts(css(".announcer p")).join("") }
