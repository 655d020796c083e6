// The whole roll, with each student's own list, and their clique or the friend that they stick
// with.
import fields
import extra/data_table

import ../game { game }
import ../names { name_of }
import ../phrases { place_title }
import ../rules/gym { Gym }
import ../rules/puzzle { Puzzle }
import ./ranking { Ranking }

data Row { position: Int, name: Text, company: Text, place: Text }
Row is fields.Fields

fn rows_of(puzzle: Puzzle, gym: Gym) -> List<Row> {
  clique_numbers = puzzle.clique_numbers()
  List.filled_by(gym.places.size, position => Row {
    position,
    name: name_of(position),
    company: match gym.roll.students[position].friend {
      some(friend) => "with {name_of(friend)}"
      none => puzzle.cliques[clique_numbers[position]].name
    },
    place: place_title(gym.places[position]),
  })
}

pub view Students(game: game) {
  live columns = [
    data_table.column("name", "Student"),
    data_table.column("position", "Own list", sortable: false),
    data_table.column("place", "Where"),
  ]
  live table = data_table.table(
    rows_of(game.meeting.puzzle, game.gym),
    row => row.name,
    @columns,
    query: data_table.Query { page_size: 50 },
  )

  <data_table.Table table={@table} label="Students" cards={false} class="ballots">
    view cell(row, field) {
      match field {
        "name" => <span class="who">{row.name} <small>{row.company}</small></span>
        "place" => "{row.place}"
        else => <OwnList gym={game.gym} position={row.position}/>
      }
    }
  </data_table.Table>
}

view OwnList(gym: Gym, position: Int) {
  live student = gym.roll.students[position]

  <Ranking
    ranking={@student.ranking}
    gym={gym}
    pick={if @student.friend is none { some(gym.picks[position]) } else { none }}
  />
}
