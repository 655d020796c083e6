// Chooses a puzzle from the address.
import router
import widgets/tooltips

import ./progress
import ./puzzles/agenda { puzzles }
import ./puzzles/schools
import ./views/masthead { Masthead }
import ./views/play { Play }
import ./views/visit { VisitButton }

// The paper is cream on any device, so every screen goes in here to get colors that show on it.
view Frame(children: view()) {
  <div class="page light">
    children()
    <tooltips.Tooltips/>
  </div>
}

view Page() at "/" in Frame {
  // This is read once, so that winning a puzzle doesn't whisk it away.
  var where_left_off = progress.first_unwon()

  // These aren't parameters, since one that's empty or unreadable would pass for one that's absent.
  live school = router.query("school")
  live puzzle = router.query("puzzle")
  live number = if @puzzle is some(text) { text.to_int() } else { some(@where_left_off) }

  <Masthead current={if @school is none { @number } else { none }}/>
  if @school?.to_int() is some(seed) {
    <School number={seed} key={seed}/>
  } else if @school is none and @number is some(number) and 1 <= number <= puzzles.size {
    <AgendaItem number={number} key={number}/>
  } else {
    <Missing/>
  }
}

view AgendaItem(number: Int) {
  live puzzle = puzzles[number - 1]

  <Play puzzle={@puzzle} on.win={progress.record_win(@puzzle, value)}>
    if number < puzzles.size {
      <a class="button primary" href="/?puzzle={number + 1}">"Next puzzle"</a>
    } else {
      <VisitButton class="primary"/>
    }
  </Play>
}

// Wins at other schools aren't saved, since there's no end to them.
view School(number: Int) {
  live puzzle = schools.school(number)

  <Play puzzle={@puzzle}><VisitButton class="primary"/></Play>
}

view AnyOtherAddress() at else in Frame { <Missing/> }

view Missing() {
  <main class="empty">
    <h2>"This gym is empty"</h2>
    <p>"There’s no puzzle at this address."</p>
    <a class="button primary" href="/?puzzle=1">"Go to the first puzzle"</a>
  </main>
}
