// What the page knows about the screen that it's on.

// This matches the width at which the style sheets switch to a phone's layout.
const narrow_screen = "(max-width: 600px)"

pub var is_narrow = Window.matches_media(narrow_screen)

task watch_width {
  loop {
    await Window.wait_for(["resize"])
    @is_narrow = Window.matches_media(narrow_screen)
  }
}

pub fn prefers_stillness() -> Bool { Window.matches_media("(prefers-reduced-motion: reduce)") }
