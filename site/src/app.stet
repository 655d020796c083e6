import widgets/tooltips

import ./puzzles/agenda { puzzles }
import ./views/play { Play }

view Page(puzzle: Int = 1) at "/" {
  <div class="light">
    <header class="masthead"><h1>"Corners of the Gym"</h1></header>
    <Play puzzle={puzzles[puzzle - 1]} key={puzzle}/>
    <tooltips.Tooltips/>
  </div>
}
