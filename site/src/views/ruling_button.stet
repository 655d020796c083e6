import ../game { Control, game }

// Makes a ruling when it's pressed, and has the gym forecast that ruling while it's pointed at.
// It's never truly disabled, so that it keeps the keyboard's focus through a count.
pub view RulingButton(game: game, control: Control, children: view(), ...button) {
  <button
    class.hinted={game.is_hinted(control)}
    aria-disabled={not game.allows(control)}
    on.click={game.press(control)}
    on.pointerenter={game.consider(control)}
    on.pointerleave={game.consider(none)}
    on.focus={game.consider(control)}
    on.blur={game.consider(none)}
    ...
  >
    children()
  </button>
}
