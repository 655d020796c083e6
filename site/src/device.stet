// What the page knows about the screen that it's on.

// The window's width in pixels.
pub var width = Window.size().0

// This is the width at which the style sheets switch to a phone's layout.
pub live is_narrow = @width <= 600

task watch_width {
  loop {
    await Window.wait_for(["resize"])
    @width = Window.size().0
  }
}

pub fn prefers_stillness() -> Bool { Window.matches_media("(prefers-reduced-motion: reduce)") }
