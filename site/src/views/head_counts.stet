// Every corner's head count in one row, for screens on which the banners are far above the lists.
import ../game { game }
import ../rules/standing { standing_of }
import ./portrait { Portrait }

pub view HeadCounts(game: game) {
  <ul class="head-counts" aria-label="Head counts">
    for mascot in game.meeting.puzzle.corners() {
      standing = standing_of(game.shown.counts, mascot)
      <li class="mascot-card team-{mascot.name}" class.shut={standing is :shut(_)}>
        <Portrait mascot={mascot} class="portrait"/>
        <span>{mascot.title}</span>
        match standing {
          :counted(heads) => <b>"{heads}"</b>
          :guest(host) => <small>"with {host.title}"</small>
          :shut(how) => <small>{how.title}</small>
        }
      </li>
    }
  </ul>
}
