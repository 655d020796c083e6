// Chooses a puzzle from the address.
import router
import widgets/tooltips

import ./progress
import ./puzzles/agenda { puzzles }
import ./puzzles/schools
import ./views/masthead { Masthead }
import ./views/play { Play }
import ./views/visit { VisitButton }

// The paper is cream on any device, so every screen goes in here to get colors that show on it.
view Frame(children: view()) {
  <div class="page light">
    children()
    <tooltips.Tooltips/>
  </div>
}

// What an address asks for.
type Venue = agenda(Int) | school(Int) | merger(Int)

fn venue_of(school: Text?, merger: Text?, puzzle: Text?, where_left_off: Int) -> Venue? {
  if school is some(text) { return :school(try text.to_int()) }
  if merger is some(text) { return :merger(try text.to_int()) }

  number = if puzzle is some(text) { try text.to_int() } else { where_left_off }
  if 1 <= number <= puzzles.size { :agenda(number) } else { none }
}

view Page() at "/" in Frame {
  // This is read once, so that winning a puzzle doesn't whisk it away.
  var where_left_off = progress.first_unwon()

  // These aren't parameters, since one that's empty or unreadable would pass for one that's absent.
  live venue = venue_of(
    router.query("school"),
    router.query("merger"),
    router.query("puzzle"),
    @where_left_off,
  )
  live current = if @venue is some(:agenda(number)) { some(number) } else { none }
  live allows_merging =
    @venue is some(:merger(_)) or (@current is some(number) and puzzles[number - 1].allows_merging)

  <Masthead current={@current} allows_merging={@allows_merging}/>
  match @venue {
    some(:agenda(number)) => <AgendaItem number={number} key={number}/>
    some(:school(number)) => <School number={number} allows_merging={false} key={number}/>
    some(:merger(number)) => <School number={number} allows_merging={true} key={number}/>
    none => <Missing/>
  }
}

view AgendaItem(number: Int) {
  live puzzle = puzzles[number - 1]

  <Play puzzle={@puzzle} on.win={progress.record_win(@puzzle, value)}>
    if number < puzzles.size {
      <a class="button primary" href="/?puzzle={number + 1}">"Next puzzle"</a>
    } else {
      <VisitButton allows_merging={@puzzle.allows_merging} class="primary"/>
    }
  </Play>
}

// Wins at other schools aren't saved, since there's no end to them.
view School(number: Int, allows_merging: Bool) {
  live puzzle = schools.school(if allows_merging { :merger } else { :plain }, number)

  <Play puzzle={@puzzle}><VisitButton allows_merging={allows_merging} class="primary"/></Play>
}

view AnyOtherAddress() at else in Frame { <Missing/> }

view Missing() {
  <main class="empty">
    <h2>"This gym is empty"</h2>
    <p>"There’s no puzzle at this address."</p>
    <a class="button primary" href="/?puzzle=1">"Go to the first puzzle"</a>
  </main>
}
