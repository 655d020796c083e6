// The top of the page, with a link to each puzzle.
import ../progress
import ../puzzles/agenda { puzzles }
import ../venue { Venue }
import ./help { HelpButton }
import ./portrait { Portrait }
import ./stars { Stars }
import ./visit { VisitButton }

// `venue` is the one that's showing, or none in an empty gym.
pub view Masthead(venue: Venue?) {
  <header>
    <h1>"Corners of the Gym"</h1>
    <nav aria-label="Puzzles">
      for i, puzzle in puzzles key i {
        item = Venue.agenda(i + 1)
        <a
          href={item.address()}
          aria-current={if venue == item { "page" }}
          data-tip="{i + 1}. {puzzle.title}"
        >
          <Portrait mascot={puzzle.underdog} class="portrait"/>
          <span class="sr-only">"Puzzle {i + 1}: {puzzle.underdog.title}"</span>
          <Stars earned={progress.stars(puzzle)}/>
        </a>
      }
    </nav>
    <div class="extras">
      <VisitButton kind={venue?.next_kind() else :plain} class="ghost"/><HelpButton/>
    </div>
  </header>
}
