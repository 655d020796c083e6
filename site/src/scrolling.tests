// Where the page is scrolled to, on a screen that can't show all of it.
import test_tabs { BrowserTab, css, open_tab }

import ./playing { rule, wait_for_count }

with test_tabs

fn open_on_phone(address: Str) -> BrowserTab {
  tab = open_tab(address)
  tab.set_frame_rate(4)
  tab.resize(390, 740)
  wait_for_count()
  tab
}

// How many pixels of the page are above the top of the screen.
fn scrolled(tab: BrowserTab) -> F64 { -tab.bounding_box(css("html")).y }

test "on a phone, the next puzzle opens with its underdog and its story in view" {
  tab = open_on_phone("/?puzzle=2")
  tab.scroll_by(css("html"), 0.0, 400.0)
  tab.click("Set the minimum to 8")
  expect scrolled(tab) == 400.0
  wait_for_count()
  expect tab.is_visible("The Pigeons win!")
  rule(tab, "Next puzzle")
  expect tab.is_visible("Elect the Sloths") and scrolled(tab) == 0.0
  story = tab.bounding_box(css(".story"))
  expect story.y + story.height <= 740.0
}

test "on a phone, another school opens at the top" {
  tab = open_on_phone("/?school=7")
  tab.scroll_by(css("html"), 0.0, 400.0)
  for button in ["Set the minimum to 12", "Set the minimum to 1", "Reopen Pickles"] {
    rule(tab, button)
  }

  expect tab.is_visible("The Pickles win!") and tab.is_visible("3 made") and scrolled(tab) > 0.0
  rule(tab, css("dialog button", text: "Another school"))
  expect tab.address() != "/?school=7" and scrolled(tab) == 0.0
}
