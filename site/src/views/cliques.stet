// The table that a puzzle is solved from: how many votes each clique has, and its ranked list.
import fields
import icons { Icon }
import extra/data_table

import ../game { game }
import ../phrases { place_title }
import ../rules/gym { Gym }
import ../rules/puzzle { Puzzle }
import ../screen_reader { votes_words }
import ./ranking { Ranking }

// Sorting by `place` brings together the cliques that share a corner.
data Row { number: Int, name: Text, votes: Int, place: Text }
Row is fields.Fields

// A clique always stands together, so its first student speaks for it.
fn first_student(puzzle: Puzzle, number: Int) -> Int {
  puzzle.cliques[..number].sum(clique => clique.headcount())
}

fn rows_of(puzzle: Puzzle, gym: Gym) -> List<Row> {
  List.filled_by(puzzle.cliques.size, number => Row {
    number,
    name: puzzle.cliques[number].name,
    votes: puzzle.cliques[number].headcount(),
    place: place_title(gym.places[first_student(puzzle, number)]),
  })
}

pub view Cliques(game: game) {
  live columns = [
    data_table.column("name", "Clique"),
    data_table.column("votes", "Votes"),
    data_table.column("place", "Ranked list"),
  ]
  live table =
    data_table.table(rows_of(game.meeting.puzzle, game.gym), row => "{row.number}", @columns)

  <data_table.Table table={@table} label="Cliques" cards={false} class="ballots">
    view row(index, row) {
      <data_table.TableRow
        table={@table}
        index={index}
        row={row}
        class.spotlit={game.pointer.spotlight == row.record.number}
        on.pointerenter={game.pointer.shine_on(row.record.number)}
        on.pointerleave={game.pointer.shine_on(none)}
      >
        view cell(record, field) { <Cell game={game} row={record} field={field}/> }
      </data_table.TableRow>
    }
  </data_table.Table>
}

view Cell(game: game, row: Row, field: Str) {
  live clique = game.meeting.puzzle.cliques[row.number]

  match field {
    "name" => "{row.name}"
    "votes" => {
      <span class="votes">
        <span class="sr-only">{votes_words(@clique)}</span>
        <b aria-hidden="true">"{row.votes}"</b>
        if not @clique.followers.is_empty() {
          <small
            aria-hidden="true"
            data-tip="Including {@clique.followers.size.with_noun("follower", "followers")}"
          >
            <Icon name={icons.heart}/>
            "{@clique.followers.size}"
          </small>
        }
      </span>
    }
    else => {
      <Ranking
        ranking={@clique.ranking}
        gym={game.gym}
        pick={game.gym.picks[first_student(game.meeting.puzzle, row.number)]}
      />
    }
  }
}
