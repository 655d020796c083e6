// Every corner's head count in one row, for screens on which the banners are far above the lists.
import ../game { game }
import ../minutes { why_uncounted }
import ./portrait { Portrait }

pub view HeadCounts(game: game) {
  <ul class="head-counts" aria-label="Head counts">
    for mascot in game.meeting.puzzle.corners() {
      <li class="team-{mascot.name}" class.shut={not game.gym.open.has(mascot)}>
        <Portrait mascot={mascot} class="portrait"/>
        <span>{mascot.title}</span>
        if game.gym.host_of(mascot) is some(host) {
          <small>"with {host.title}"</small>
        } else if why_uncounted(game.shown.counts, mascot) is some(reason) {
          <small>{reason}</small>
        } else {
          <b>"{game.gym.crowd(mascot)}"</b>
        }
      </li>
    }
  </ul>
}
