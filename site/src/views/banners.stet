// The banners on the walls. Each has a corner's head count, and the buttons that rule on it.
import icons { Icon }

import ../controls { Control }
import ../game { game }
import ../layout/floor_plan { Berth, FloorPlan }
import ../rules/mascots { Mascot }
import ../rules/standing { Standing, standing_of }
import ./portrait { Portrait }
import ./ruling_button { RulingButton }

pub view Wall(game: game, plan: FloorPlan, is_top: Bool) {
  <div class="wall" style.width="{100.0 * plan.court_width / plan.width()}%">
    for mascot in plan.corners if plan.berth(mascot).is_top == is_top {
      <Banner game={game} mascot={mascot} column={plan.berth(mascot).column}/>
    }
    if not plan.corners.any(mascot => plan.berth(mascot) == Berth { column: 1, is_top }) {
      <Bunting/>
    }
  </div>
}

// This hangs where a wall has no middle banner.
view Bunting() {
  <svg class="bunting" viewBox="0 0 240 50" aria-hidden="true">
    <path d="M0 4Q120 36 240 4" class="cord"/>
    for flag in 0..7 {
      x = 24.0 + F64(flag) * 32.0
      along = x / 240.0
      <path
        class="flag"
        class.gold={flag % 2 == 0}
        d="M-11 0h22l-11 24z"
        transform="translate({x} {4.0 + 64.0 * along * (1.0 - along)}) rotate({15.0 - 30.0 * along})"
      />
    }
  </svg>
}

view Banner(game: game, mascot: Mascot, column: Int) {
  live standing = standing_of(game.shown.counts, mascot)
  live is_doomed = game.shown.doomed == (game.gym.host_of(mascot) else mascot)
  live allows_merging = game.meeting.puzzle.allows_merging

  <section
    class="banner mascot-card team-{mascot.name}"
    class.shut={@standing is :shut(_)}
    class.doomed={@is_doomed}
    class.merging={@allows_merging}
    style.grid-column="{column + 1}"
    aria-label={mascot.title}
  >
    <Portrait mascot={mascot} class="portrait"/>
    <h3>{mascot.title}</h3>
    <p class="tally">
      match @standing {
        :counted(heads) => {
          <b>"{heads}"</b>
          if game.gym.is_led_by(mascot) { <Crown/> }
        }
        :guest(_) => <small>"Guest"</small>
        :shut(how) => <small>{how.title}</small>
      }
    </p>
    if @is_doomed { <p class="sr-only">"About to dissolve"</p> }
    <CornerButton game={game} mascot={mascot} standing={@standing}/>
    if @allows_merging { <MergeButton game={game} mascot={mascot}/> }
  </section>
}

view Crown() {
  <span class="crown" role="img" aria-label="in the lead"><Icon name={icons.crown}/></span>
}

// It's still a button while it's locked, so that the keyboard can reach its tooltip.
view CornerButton(game: game, mascot: Mascot, standing: Standing) {
  live is_locked = standing is :counted(_) and game.meeting.puzzle.principals_pick == mascot
  live label = match standing {
    :counted(_) => if @is_locked { "Locked" } else { "Close" }
    :guest(_) => "Split"
    :shut(_) => "Reopen"
  }

  <RulingButton
    game={game}
    control={Control.corner(mascot)}
    class="control"
    class.locked={@is_locked}
    aria-label="{@label} {mascot.title}"
    data-tip={if @is_locked { "The principal’s pick can’t be closed, but it can dissolve." }}
  >
    if @is_locked { <Icon name={icons.lock}/> }
    {@label}
  </RulingButton>
}

// In a pair it names the other mascot. It's still a button then, so that it keeps the focus.
view MergeButton(game: game, mascot: Mascot) {
  live partner = game.gym.host_of(mascot) else game.gym.guest_of(mascot)
  live words = merge_words(mascot, @partner, game.buttons.picked)

  <RulingButton
    game={game}
    control={Control.merge(mascot)}
    class="control merge"
    class.partner={@partner is not none}
    class.offered={game.buttons.picked is not none and game.buttons.picked != mascot}
    aria-label={@words.1}
  >
    if @partner is some(other) { <Portrait mascot={other} class="companion"/> }
    {@words.0}
  </RulingButton>
}

// What the button shows, and what a screen reader says for it.
fn merge_words(mascot: Mascot, partner: Mascot?, picked: Mascot?) -> (Text, Text) {
  if partner is some(other) {
    return ("with {other.title}", "{mascot.title} with {other.title}")
  }

  match picked {
    none => ("Merge", "Merge {mascot.title}")
    some(guest) if guest == mascot => ("Cancel", "Cancel merging {mascot.title}")
    some(guest) => ("Host", "{mascot.title} host {guest.title}")
  }
}
