// The loudspeaker under the gym, which says what has just happened.
import icons { Icon }

import ../game { game }

pub view Announcer(game: game, on.show_result) {
  <div class="announcer">
    <Icon name={icons.megaphone}/>
    <p role="status">
      if game.is_won {
        <b>
          "The {game.meeting.puzzle.underdog.title} have the biggest crowd, and the vote is over!"
        </b>
      } else if game.buttons.picked is some(guest) {
        <b>"Who will host the {guest.title}?"</b>
        " Pick a bigger corner, or cancel for free."
      } else if game.buttons.hint is some(hint) {
        <b>"Psst."</b>
        " {hint.advice}"
      } else {
        <b>{game.shown.news.event}</b>
        " {game.shown.news.effect}"
      }
    </p>
    if game.is_won {
      <button on.click={on.show_result()}><Icon name={icons.chart_spline}/>"See the chart"</button>
    } else if game.shown.doomed is not none {
      <button on.click={game.skip()}><Icon name={icons.fast_forward}/>"Skip"</button>
    }
  </div>
}
