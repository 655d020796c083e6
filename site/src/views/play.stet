// The screen on which a puzzle is played.
import ../game { game }
import ../rules/puzzle { Puzzle }
import ./announcer { Announcer }
import ./desk { Desk }
import ./floor { Floor }
import ./papers { Papers }
import ./portrait { Portrait }
import ./result { Result }

// The crowd gets a moment to cheer before the chart covers it.
const cheering_time = 1400ms

// `on.win` gets the number of rulings. The children are the way onward, and are shown after a win.
pub view Play(puzzle: Puzzle, on.win: Int, children: view()) {
  live session = game(puzzle, on.win: on.win(value))
  var shows_result = false

  task celebrate {
    restart on @session.is_won

    @shows_result = false
    if @session.is_won {
      await sleep(cheering_time)
      @shows_result = true
    }
  }

  <title>"Elect the {puzzle.underdog.title} · Corners of the Gym"</title>
  <main>
    <Brief puzzle={puzzle} rulings_made={@session.meeting.rulings_made()}/>
    <div class="stage">
      <div class="walls">
        <Floor game={@session}/>
        <Announcer game={@session} on.show_result={@shows_result = true}/>
      </div>
      <Desk game={@session}/>
    </div>
    <Papers game={@session}/>
    if @shows_result and @session.is_won {
      <Result
        meeting={@session.meeting}
        on.close={@shows_result = false}
        on.replay={@session.start_over()}
      >
        children()
      </Result>
    }
  </main>
}

view Brief(puzzle: Puzzle, rulings_made: Int) {
  <section class="brief">
    <Portrait mascot={puzzle.underdog} class="underdog"/>
    <hgroup>
      <p>{puzzle.title}</p>
      <h2>"Elect the {puzzle.underdog.title}"</h2>
    </hgroup>
    <p class="story">{puzzle.story}</p>
    <p class="score">
      <span>
        "Give them the biggest crowd in " <b>{puzzle.par.with_noun("ruling", "rulings")}</b>
      </span>
      <span class="made" class.over={rulings_made > puzzle.par}>"{rulings_made} made"</span>
    </p>
  </section>
}
