// The screen on which a puzzle is played.
import router

import ../game { game }
import ../rules/puzzle { Puzzle }
import ./announcer { Announcer }
import ./desk { Desk }
import ./floor { Floor }
import ./papers { Papers }
import ./portrait { Portrait }
import ./result { Result }

// The crowd gets a moment to cheer before the chart covers it.
const cheering_time = 1400ms

type ResultState = unseen | showing | dismissed

// `on.win` gets the number of rulings. The children are the way onward, and are shown after a win.
pub view Play(puzzle: Puzzle, on.win: Int, children: view()) {
  live session = game(puzzle, on.win: on.win(value))
  var result_state = ResultState.unseen

  // The router goes to the top too, but a dialog that closes with the old puzzle then scrolls back.
  task open_at_top {
    await next_draw()
    if router.arrival == :pushed { Window.scroll("html", 0, 0) }
  }

  task celebrate {
    restart on @session.is_won

    @result_state = :unseen
    if @session.is_won {
      await sleep(cheering_time)
      if @result_state == :unseen { @result_state = :showing }
    }
  }

  <title>"Elect the {puzzle.underdog.title} · Corners of the Gym"</title>
  <main on.keydown.escape={@session.buttons.back_out()}>
    <Brief puzzle={puzzle} rulings_made={@session.meeting.rulings_made()}/>
    <div class="stage">
      <div class="walls">
        <Floor game={@session}/>
        <Announcer game={@session} on.show_result={@result_state = :showing}/>
      </div>
      <Desk game={@session}/>
    </div>
    <Papers game={@session}/>
    if @result_state == :showing and @session.is_won {
      <Result
        meeting={@session.meeting}
        on.close={@result_state = :dismissed}
        on.replay={@session.start_over()}
      >
        children()
      </Result>
    }
  </main>
}

view Brief(puzzle: Puzzle, rulings_made: Int) {
  <section class="brief">
    <Portrait mascot={puzzle.underdog} class="underdog"/>
    <hgroup>
      <p>{puzzle.title}</p>
      <h2>"Elect the {puzzle.underdog.title}"</h2>
    </hgroup>
    <p class="story">{puzzle.story}</p>
    <p class="score">
      <span>
        "Give them the biggest crowd in " <b>{puzzle.par.with_noun("ruling", "rulings")}</b>
      </span>
      <span class="made" class.over={rulings_made > puzzle.par}>"{rulings_made} made"</span>
    </p>
  </section>
}
