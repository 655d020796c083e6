// The end of a puzzle.
import widgets/dialog

import ../names { introduce, name_of }
import ../rules/meeting { Meeting }
import ../rules/scores { stars_for }
import ./chart { Chart }
import ./portrait { Portrait }
import ./stars { Stars }

pub view Result(meeting: Meeting, on.close, on.replay, children: view()) {
  live underdog = meeting.puzzle.underdog

  <dialog.Dialog class="result" aria-label="The {@underdog.title} win" on.close={on.close()}>
    <header>
      <Portrait mascot={@underdog} class="winner"/>
      <div>
        <h2 tabindex="-1" autofocus>"The {@underdog.title} win!"</h2>
        <p class="verdict">{verdict(meeting)}</p>
      </div>
      <Stars earned={stars_for(meeting.rulings_made(), meeting.puzzle.par)} class="award"/>
    </header>
    <Migrations meeting={meeting}/>
    <footer>
      <button class="ghost" on.click={on.close()}>"Back to the gym"</button>
      <button on.click={on.replay()}>"Play again"</button>
      children()
    </footer>
  </dialog.Dialog>
}

// The list does for a keyboard or a finger what pointing at a thread does for a mouse.
view Migrations(meeting: Meeting) {
  var followed: Int? = none
  live students = meeting.gym().roll.students

  <figure>
    <Chart meeting={meeting} followed={@followed}/>
    <figcaption>
      <select aria-label="Follow a student" value={edit @followed}>
        <option value="">"Follow a student"</option>
        for position in 0..@students.size {
          <option value="{position}">{name_of(position)}</option>
        }
      </select>
      <span role="status">
        if @followed is some(position) {
          {introduce(position, @students[position])}
        } else {
          "Each thread is one student, in the color of their first choice."
        }
      </span>
    </figcaption>
  </figure>
}

fn verdict(meeting: Meeting) -> Text {
  puzzle = meeting.puzzle
  students = meeting.gym().roll.students
  fans = students.count(student => student.ranking.first() == puzzle.underdog)
  rulings = meeting.rulings_made().with_noun("ruling", "rulings")
  outlook = if meeting.rulings_made() > puzzle.par {
    "It can be done in {puzzle.par}."
  } else {
    "Nobody could do it in fewer."
  }

  "They were the first choice of {fans} of {students.size} students, and you got "
    + "{meeting.gym().crowd(puzzle.underdog)} into their corner with {rulings}. {outlook}"
}
