import ../game { game }
import ../rules/counts { Ruling }

// Makes a ruling when it's pressed, and has the gym forecast that ruling while it's pointed at.
// It's never truly disabled, so that it keeps the keyboard's focus through a count.
pub view RulingButton(game: game, ruling: Ruling, children: view(), ...button) {
  <button
    class.hinted={game.hint?.ruling == ruling}
    aria-disabled={not game.allows(ruling)}
    on.click={game.rule(ruling)}
    on.pointerenter={game.consider(ruling)}
    on.pointerleave={game.consider(none)}
    on.focus={game.consider(ruling)}
    on.blur={game.consider(none)}
    ...
  >
    children()
  </button>
}
