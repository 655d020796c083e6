// Chooses a puzzle from the address.
import widgets/tooltips

import ./progress
import ./puzzles/agenda { puzzles }
import ./puzzles/schools { SchoolKind, school }
import ./venue { Venue, current_venue }
import ./views/masthead { Masthead }
import ./views/play { Play }
import ./views/visit { VisitButton }

// The paper is cream on any device, so every screen goes in here to get colors that show on it.
view Frame(children: view()) {
  <div class="page light">
    children()
    <tooltips.Tooltips/>
  </div>
}

view Page() at "/" in Frame {
  // This is read once, so that winning a puzzle doesn't whisk it away.
  var where_left_off = progress.first_unwon()
  live venue = current_venue(@where_left_off)

  <Masthead venue={@venue}/>
  match @venue {
    some(:agenda(number)) => <AgendaItem number={number} key={number}/>
    some(:school(kind, number)) => <School kind={kind} number={number} key={(kind, number)}/>
    none => <Missing/>
  }
}

view AgendaItem(number: Int) {
  live puzzle = puzzles[number - 1]

  <Play puzzle={@puzzle} on.win={progress.record_win(@puzzle, value)}>
    if number < puzzles.size {
      <a class="button primary" href={Venue.agenda(number + 1).address()}>"Next puzzle"</a>
    } else {
      <VisitButton kind={Venue.agenda(number).next_kind()} class="primary"/>
    }
  </Play>
}

// Wins at other schools aren't saved, since there's no end to them.
view School(kind: SchoolKind, number: Int) {
  live puzzle = school(kind, number)

  <Play puzzle={@puzzle}><VisitButton kind={kind} class="primary"/></Play>
}

view AnyOtherAddress() at else in Frame { <Missing/> }

view Missing() {
  <main class="empty">
    <h2>"This gym is empty"</h2>
    <p>"There’s no puzzle at this address."</p>
    <a class="button primary" href={Venue.agenda(1).address()}>"Go to the first puzzle"</a>
  </main>
}
