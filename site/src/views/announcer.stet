// The loudspeaker under the gym, which says what has just happened.
import icons { Icon }

import ../game { game }
import ../minutes { minutes_of }

pub view Announcer(game: game) {
  live latest = minutes_of(game.counts).last() else panic("a meeting has its opening count")

  <div class="announcer">
    <Icon name={icons.megaphone}/>
    <p role="status"><b>{@latest.event}</b> " {@latest.effect}"</p>
    if game.doomed is not none {
      <button on.click={game.skip_to_outcome()}><Icon name={icons.fast_forward}/>"Skip"</button>
    }
  </div>
}
