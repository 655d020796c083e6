// What a tooltip tells the pointer, the keyboard can find out too.
import test_tabs { css, wait }

import ./playing { open_puzzle, rule }

with test_tabs

test "whatever a tooltip says, the keyboard can find out too" {
  set_time_limit(120s)
  tab = open_puzzle(8)
  for button in ["Set the minimum to 12", "Close Tigers", "Reopen Axolotls"] { rule(tab, button) }
  for student in 0..44 {
    tip = tab.attribute(css(".threads path:nth-child({student + 1})"), "data-tip")
      else panic("no tip")
    tab.type("Follow a student", tip.cut(' ').0)
    expect tab.texts(css("figcaption [role=status]")) == [tip]
    expect tab.count(css(".followed")) == 1
    expect tab.attribute(css(".followed"), "data-tip") == tip
  }

  // Links and buttons show theirs on focus. The roll has what a student's says, the banners name a
  // list's pictures, and the help explains a heart. Any other needs a way of its own.
  tab.click("Play again")
  tips = tab.count(css("[data-tip]"))
  expect tab.count(css("a[data-tip], button[data-tip], .student, .ranking li, .votes small"))
    == tips
}

test "the keyboard can find out that the principal's pick may still dissolve" {
  tab = open_puzzle(8)
  tab.focus("Close Axolotls")
  tab.press("tab")
  wait(1s)
  expect tab.is_visible("The principal’s pick can’t be closed, but it can dissolve.")
}
