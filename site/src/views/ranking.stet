// A ranked list, drawn as a row of badges with the first choice first.
import icons { Icon }

import ../rules/gym { Gym }
import ../rules/mascots { Mascot }
import ../rules/roll { Place }
import ./portrait { Portrait }

// `place` is where the list has led its owner. It's none for a follower, whose list leads nowhere.
pub view Ranking(ranking: [Mascot], gym: Gym, place: Place?) {
  <ol class="ranking">
    for mascot in ranking {
      <Choice
        mascot={mascot}
        is_open={gym.open.has(mascot)}
        is_chosen={place == Place.corner(mascot)}
      />
    }
    if place == Place.bleachers {
      <li class="chosen team-none" data-tip="On the bleachers">
        <Icon name={icons.armchair}/>
        <span class="sr-only">"Bleachers (here)"</span>
      </li>
    }
  </ol>
}

view Choice(mascot: Mascot, is_open: Bool, is_chosen: Bool) {
  live label = mascot.title + if is_chosen { " (here)" } else if is_open { "" } else { " (shut)" }

  <li
    class="team-{mascot.name}"
    class.chosen={is_chosen}
    class.shut={not is_open}
    data-tip={@label}
  >
    <Portrait mascot={mascot} class="portrait"/>
    <span class="sr-only">{@label}</span>
  </li>
}
