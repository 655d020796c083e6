// The top of the page, with a link to each puzzle.
import ../progress
import ../puzzles/agenda { puzzles }
import ./help { HelpButton }
import ./portrait { Portrait }
import ./stars { Stars }
import ./visit { VisitButton }

// `allows_merging` is about the puzzle that's showing, and decides what kind of school comes next.
pub view Masthead(current: Int?, allows_merging: Bool) {
  <header>
    <h1>"Corners of the Gym"</h1>
    <nav aria-label="Puzzles">
      for i, puzzle in puzzles key i {
        <a
          href="/?puzzle={i + 1}"
          aria-current={if current == i + 1 { "page" }}
          data-tip="{i + 1}. {puzzle.title}"
        >
          <Portrait mascot={puzzle.underdog} class="portrait"/>
          <span class="sr-only">"Puzzle {i + 1}: {puzzle.underdog.title}"</span>
          <Stars earned={progress.stars(puzzle)}/>
        </a>
      }
    </nav>
    <div class="extras">
      <VisitButton allows_merging={allows_merging} class="ghost"/><HelpButton/>
    </div>
  </header>
}
