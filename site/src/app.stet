// Chooses a puzzle from the address.
import widgets/tooltips

import ./progress
import ./puzzles/agenda { puzzles }
import ./puzzles/schools
import ./views/masthead { Masthead }
import ./views/play { Play }
import ./views/visit { VisitButton }

view Page(puzzle: Int? = none, school: Int? = none) at "/" {
  // This is read once, so that winning a puzzle doesn't whisk it away.
  var where_left_off = progress.first_unwon()
  live number = puzzle else @where_left_off

  <div class="page light">
    <Masthead current={if school is none { some(@number) } else { none }}/>
    if school is some(seed) {
      <School number={seed} key={seed}/>
    } else if 1 <= @number <= puzzles.size {
      <AgendaItem number={@number} key={@number}/>
    } else {
      <Missing/>
    }
    <tooltips.Tooltips/>
  </div>
}

view AgendaItem(number: Int) {
  live puzzle = puzzles[number - 1]

  <Play puzzle={@puzzle} on.win={progress.record_win(@puzzle, value)}>
    if number < puzzles.size {
      <a class="button primary" href="/?puzzle={number + 1}">"Next puzzle"</a>
    } else {
      <VisitButton class="primary"/>
    }
  </Play>
}

// Wins at other schools aren't saved, since there's no end to them.
view School(number: Int) {
  live puzzle = schools.school(number)

  <Play puzzle={@puzzle}><VisitButton class="primary"/></Play>
}

view AnyOtherAddress() at else { <Missing/> }

view Missing() {
  <main class="empty">
    <h2>"This gym is empty"</h2>
    <p>"There’s no puzzle at this address."</p>
    <a class="button primary" href="/?puzzle=1">"Go to the first puzzle"</a>
  </main>
}
