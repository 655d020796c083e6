// The chair's papers, beside the gym.
import widgets/tabs

import ../game { game }
import ../minutes { Minute, minutes_of }
import ./cliques { Cliques }
import ./head_counts { HeadCounts }
import ./students { Students }

table Paper | label: Str {
  cliques   | "Who wants what"
  students  | "Students"
  minutes   | "Minutes"
}

pub view Papers(game: game) {
  var paper = Paper.cliques

  // A row that goes from under the pointer never hears it leave.
  fn turn_to(next: Paper) {
    @paper = next
    game.pointer.shine_on(none)
  }

  <section class="papers">
    <HeadCounts game={game}/>
    <tabs.Tabs
      id="papers"
      aria-label="Papers"
      items={Paper.all}
      selected={@paper}
      on.select={turn_to(value)}
    >
      view label(tab) { {tab.label} }
    </tabs.Tabs>
    <tabs.Panel id="papers" class="sheet">
      match @paper {
        :cliques => <Cliques game={game}/>
        :students => <Students game={game}/>
        :minutes => <Minutes minutes={minutes_of(game.shown.counts)}/>
      }
    </tabs.Panel>
  </section>
}

view Minutes(minutes: [Minute]) {
  <ol class="minutes" follow={minutes.size} tabindex="0" aria-label="The minutes">
    for i, minute in minutes key i {
      <li class.ruling={minute.is_ruling}><b>{minute.event}</b> " {minute.effect}"</li>
    }
  </ol>
}
