// Where the page is scrolled to, on a screen that can't show all of it.
import test_tabs { BrowserTab, css, wait }

import ./playing { click_and_wait, rule, start_opening, take_hint, wait_for_count }

with test_tabs

fn open_on_phone(address: Str) -> BrowserTab {
  tab = start_opening(address)
  tab.resize(390, 740)
  wait_for_count()
  tab
}

// How many pixels of the page are above the top of the screen.
fn scrolled(tab: BrowserTab) -> F64 { -tab.bounding_box(css("html")).y }

test "on a phone, the next puzzle opens with its underdog and its story in view" {
  tab = open_on_phone("/?puzzle=2")
  tab.scroll_by(css("html"), 0.0, 400.0)
  tab.click("Set the minimum to 8")
  expect scrolled(tab) == 400.0
  wait_for_count()
  expect tab.is_visible("The Pigeons win!")
  click_and_wait(tab, "Next puzzle")
  expect tab.is_visible("Elect the Sloths") and scrolled(tab) == 0.0
  story = tab.bounding_box(css(".story"))
  expect story.y + story.height <= 740.0
}

test "on a phone, another school opens at the top" {
  tab = open_on_phone("/?school=7")
  tab.scroll_by(css("html"), 0.0, 400.0)
  for button in ["Set the minimum to 12", "Set the minimum to 1", "Reopen Pickles"] {
    rule(tab, button)
  }

  expect tab.is_visible("The Pickles win!") and tab.is_visible("3 made") and scrolled(tab) > 0.0
  click_and_wait(tab, css("dialog button", text: "Another school"))
  expect tab.address() != "/?school=7" and scrolled(tab) == 0.0
}

test "every way on from a win opens at the top, by mouse, finger or keyboard" {
  set_time_limit(120s)
  (address, way_on) = each(
    ("/?puzzle=1", css("dialog .primary")),
    ("/?puzzle=14", css("dialog .primary")),
    ("/?school=7", css("dialog .primary")),
    ("/?merger=7", css("dialog .primary")),
    ("/?puzzle=1", css("nav a:last-child")),
    ("/?puzzle=1", css(".extras button", text: "Another school")),
  )
  tab = open_on_phone(address)
  while tab.count(css("dialog")) == 0 { take_hint(tab) }

  if not way_on.contains("dialog") {
    tab.click("Back to the gym")
    tab.scroll_by(css("html"), 0.0, 5.0 - scrolled(tab))
  }

  expect scrolled(tab) > 0.0
  match each("mouse", "finger", "keyboard") {
    "mouse" => tab.click(way_on)
    "finger" => tab.tap(way_on)
    else => tab.press_in(way_on, "enter")
  }

  wait_for_count()
  expect tab.address() != address and scrolled(tab) == 0.0
}

test "nothing that's done within a puzzle moves the page, even during a count" {
  set_time_limit(120s)
  tab = open_on_phone("/?puzzle=2")
  tab.scroll_by(css("html"), 0.0, 400.0)
  for button in [
    "Close Wolves", "Undo", "Hint", "Set the minimum to 4", "Start over", "Set the minimum to 8",
    "Back to the gym", "See the chart", "Play again",
  ] {
    tab.click(button)
    for _ in 0..20 {
      wait(500ms)
      expect scrolled(tab) == 400.0
    }
  }
}

test "the browser's Back returns to where the page was left" {
  tab = open_on_phone("/?puzzle=2")
  tab.scroll_by(css("html"), 0.0, 400.0)
  for button in ["Set the minimum to 8", "Next puzzle"] { click_and_wait(tab, button) }
  tab.back()
  wait_for_count()
  expect tab.is_visible("Elect the Pigeons") and scrolled(tab) > 390.0
}
