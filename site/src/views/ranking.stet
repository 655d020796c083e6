// A ranked list, drawn as a row of badges with the first choice first.
import icons { Icon }

import ../rules/gym { Gym }
import ../rules/mascots { Mascot }
import ../rules/roll { Place }
import ./portrait { Portrait }

// `pick` is the option that the list has led its owner to. It's none for a follower, whose list
// leads nowhere.
pub view Ranking(ranking: [Mascot], gym: Gym, pick: Place?) {
  <ol class="ranking">
    for mascot in ranking {
      <Choice
        mascot={mascot}
        is_open={gym.open.has(mascot)}
        is_chosen={pick == Place.corner(mascot)}
        host={gym.host_of(mascot)}
      />
    }
    if pick == Place.bleachers {
      <li class="chosen team-none" data-tip="On the bleachers">
        <Icon name={icons.armchair}/>
        <span class="sr-only">"Bleachers (here)"</span>
      </li>
    }
  </ol>
}

// A guest's badge carries a small picture of its host.
view Choice(mascot: Mascot, is_open: Bool, is_chosen: Bool, host: Mascot?) {
  live label = mascot.title + match host {
    some(other) if is_chosen => " (here, with the {other.title})"
    some(other) => " (with the {other.title})"
    none => if is_chosen { " (here)" } else if is_open { "" } else { " (shut)" }
  }

  <li
    class="team-{mascot.name}"
    class.chosen={is_chosen}
    class.shut={not is_open}
    data-tip={@label}
  >
    <Portrait mascot={mascot} class="portrait"/>
    if host is some(other) { <Portrait mascot={other} class="host team-{other.name}"/> }
    <span class="sr-only">{@label}</span>
  </li>
}
