// The chair's desk, with the controls that don't belong to any one corner.
import icons { Icon }

import ../controls { Control }
import ../game { game }
import ../rules/gym { highest_minimum }
import ./ruling_button { RulingButton }

pub view Desk(game: game) {
  <div class="desk">
    <MinimumPicker game={game}/>
    <div class="tools">
      <button aria-disabled={not game.buttons.allows_hint} on.click={game.buttons.ask_for_hint()}>
        <Icon name={icons.lightbulb}/>"Hint"
      </button>
      <button aria-disabled={not game.has_ruled} on.click={game.undo()}>
        <Icon name={icons.undo_2}/>"Undo"
      </button>
      <button aria-disabled={not game.has_ruled} on.click={game.start_over()}>
        <Icon name={icons.rotate_ccw}/>"Start over"
      </button>
    </div>
  </div>
}

// Any minimum is one press away, since a slider or a stepper would set off a count at each notch.
view MinimumPicker(game: game) {
  <div class="minimums" role="group" aria-label="Minimum">
    <b>"Minimum"</b>
    for minimum in 1..=highest_minimum {
      <RulingButton
        game={game}
        control={Control.minimum(minimum)}
        class="minimum-choice"
        aria-label="Set the minimum to {minimum}"
        aria-pressed={minimum == game.gym.minimum}
      >
        "{minimum}"
      </RulingButton>
    }
  </div>
}
