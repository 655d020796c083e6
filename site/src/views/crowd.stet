// The students, with a dotted line from each follower to their friend.
import ../game { game }
import ../layout/point { Point }
import ../names { introduce }
import ../rules/roll { Place, Student }
import ./portrait { shirt_of }

const skin_tones: List<Literal> = ["#f6d2b0", "#8d5a3b", "#e3b184", "#5e3a26", "#c68a5c"]

const hair_colors: List<Literal> = [
  "#2b2233", "#6b3d1e", "#2b2233", "#d9a23a", "#3d2a20", "#a8431f", "#2b2233",
]

const hairstyles: List<Literal> = [
  "M-8 -9a8 8 0 0 1 16 0q-7 -1 -11 -4q-2 3 -5 4z",
  "M-9 0v-9a9 8.5 0 0 1 18 0v9h-2.5v-11q-6.5 0 -6.5 -3q0 3 -6.5 3v11z",
  "M-8 -8q-5 -6 1 -9q2 -5 7 -3q5 -2 7 3q6 3 1 9q-1 -5 -8 -5t-8 5z",
  "M-8 -9a8 8 0 0 1 5 -7.5a3.5 3.5 0 1 1 6 0a8 8 0 0 1 5 7.5q-8 -7 -16 0z",
]

pub view Crowd(game: game, spots: [Point]) {
  live students = game.gym.roll.students
  live cliques = game.meeting.puzzle.clique_numbers()

  for i, student in @students key i {
    if student.friend is some(friend) {
      <path class="tether" d="M{spots[i].svg()}L{spots[friend].svg()}"/>
    }
  }
  for i, student in @students key i {
    <g
      class="student"
      class.spotlit={game.pointer.spotlight == @cliques[i]}
      class.cheering={
        game.is_won and game.gym.places[i] == Place.corner(game.meeting.puzzle.underdog)
      }
      transform="translate({spots[i].svg()})"
      data-tip={introduce(i, student)}
      data-tip-side="top"
      on.pointerenter={game.pointer.shine_on(@cliques[i])}
      on.pointerleave={game.pointer.shine_on(none)}
    >
      <circle class="halo" r="19"/>
      <g class="figure" style.animation-delay="{i % 7 * 70}ms">
        <Figure student={student} look={i}/>
      </g>
    </g>
  }
}

// `look` picks the skin and the hair. Those lists have lengths with no common factor, so few
// students look the same.
view Figure(student: Student, look: Int) {
  <ellipse class="shadow" cy="15" rx="11" ry="3.5"/>
  <path class="shirt team-{shirt_of(student)}" d="M-11 14v-5a11 10.5 0 0 1 22 0v5q-11 3 -22 0z"/>
  <circle class="head" cy="-8" r="8" fill={skin_tones[look % skin_tones.size]}/>
  <path d={hairstyles[look % hairstyles.size]} fill={hair_colors[look % hair_colors.size]}/>
  <path class="eyes" d="M-3 -7v1M3 -7v1"/>
  if student.friend is not none {
    <path class="heart" d="M0 13l-5 -5a3 3 0 0 1 5 -3.5a3 3 0 0 1 5 3.5z"/>
  }
}
