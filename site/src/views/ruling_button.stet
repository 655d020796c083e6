import ../controls { Control }
import ../game { game }
import ../screen_reader { button_words }

// Makes a ruling when it's pressed, and has the gym forecast that ruling while it's pointed at.
// It's never truly disabled, so that it keeps the keyboard's focus through a count.
pub view RulingButton(game: game, control: Control, children: view(), ...button) {
  <button
    class.hinted={game.buttons.is_hinted(control)}
    aria-description={button_words(
      game.buttons.is_hinted(control),
      game.buttons.forecast_of(control),
    )}
    aria-disabled={not game.buttons.allows(control)}
    on.click={game.buttons.press(control)}
    on.pointerenter={game.pointer.consider(control)}
    on.pointerleave={game.pointer.consider(none)}
    on.focus={game.pointer.consider(control)}
    on.blur={game.pointer.consider(none)}
    ...
  >
    children()
  </button>
}
