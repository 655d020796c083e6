// Chooses a puzzle from the address.
import widgets/tooltips

import ./progress
import ./puzzles/agenda { puzzles }
import ./views/masthead { Masthead }
import ./views/play { Play }

view Page(puzzle: Int? = none) at "/" {
  // This is read once, so that winning a puzzle doesn't whisk it away.
  var where_left_off = progress.first_unwon()
  live number = puzzle else @where_left_off

  <div class="page light">
    <Masthead current={@number}/>
    if 1 <= @number <= puzzles.size {
      <AgendaItem number={@number} key={@number}/>
    } else {
      <Missing/>
    }
    <tooltips.Tooltips/>
  </div>
}

view AgendaItem(number: Int) {
  live puzzle = puzzles[number - 1]

  <Play puzzle={@puzzle} on.win={progress.record_win(@puzzle, value)}>
    if number < puzzles.size {
      <a class="button primary" href="/?puzzle={number + 1}" autofocus>"Next puzzle"</a>
    }
  </Play>
}

view AnyOtherAddress() at else { <Missing/> }

view Missing() {
  <main class="empty">
    <h2>"This gym is empty"</h2>
    <p>"There’s no puzzle at this address."</p>
    <a class="button primary" href="/?puzzle=1">"Go to the first puzzle"</a>
  </main>
}
