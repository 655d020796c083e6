import codec
import sha256

import ../rules/meeting { Meeting }
import ../rules/model
import ../rules/solver { shortest_plan }

test "any school fits the gym, and can be won in its par" {
  set_time_limit(120s)
  for number in List.filled_by(30, i => i + 1) + [0, -1, Int.max_value(), Int.min_value()] {
    var meeting = Meeting(school(:plain, number))
    expect meeting.gym().places.size <= most_students and not meeting.is_won()

    plan = shortest_plan(meeting.puzzle, meeting.gym()) else []
    for ruling in plan { expect meeting.rule(ruling) }
    expect meeting.is_won() and meeting.puzzle.par == plan.size
  }
}

test "any school has a true underdog, and the model agrees with its par" (number: Int) {
  set_time_limit(120s)
  puzzle = school(:plain, number)
  shortest = model.all_shortest_plans(puzzle, model.opening(puzzle))
  expect shortest.first()?.size == puzzle.par

  everything_open = model.Position { open: model.ballot(puzzle), minimum: 1 }
  fans = model.votes(puzzle, everything_open, puzzle.underdog)
  expect puzzle.rivals.count(rival => model.votes(puzzle, everything_open, rival) > fans) >= 3
}

test "a number always gives the same school, and its neighbor gives another" {
  expect school(:plain, 7) == school(:plain, 7)
    and school(:plain, 7).cliques != school(:plain, 8).cliques
}

fn titles(ranking: [Mascot]) -> Text { ranking.map(mascot => mascot.title).join(" ") }

// All that a school's address decides. The story is left out, so that it can be reworded.
fn description(puzzle: Puzzle) -> Text {
  var lines: List<Text> = [
    "{puzzle.title}: the {puzzle.underdog.title} in {puzzle.par}, against {titles(puzzle.rivals)}",
    "Minimum {puzzle.minimum}, {puzzle.closed.size} closed, "
      + "principal's pick {puzzle.principals_pick?.title else "none"}",
  ]

  for clique in puzzle.cliques {
    followers = clique.followers.map(ranking => " + {titles(ranking)}").join("")
    lines.push("{clique.name}, {clique.size}: {titles(clique.ranking)}{followers}")
  }

  lines.join("\n")
}

// People have sent these addresses to their friends. If one of the next two tests fails, mend the
// code and not the test, since the change would give an old link a different puzzle.
test "school 7 is the one that it has always been" {
  expect description(school(:plain, 7)) == """
    Elm Falls High: the Pickles in 3, against Bears Dragons Sharks Tigers Wolves
    Minimum 2, 0 closed, principal's pick none
    Skaters, 5: Bears Tigers + Tigers Dragons
    Football team, 2: Bears Sharks
    Yearbook, 2: Bears Pickles + Pickles Dragons
    Art club, 2: Dragons Sharks + Sharks Tigers + Tigers Wolves
    Marching band, 3: Dragons Sharks + Bears Sharks
    Choir, 5: Pickles Wolves
    Mathletes, 3: Sharks Wolves + Bears Pickles
    Track team, 5: Tigers Dragons Wolves + Sharks Pickles + Wolves Bears
    Chess club, 2: Wolves Tigers + Dragons Sharks
    """
}

test "200 schools, from number 1 to 999,976, are the ones that they have always been" {
  set_time_limit(120s)
  descriptions = List.filled_by(200, i => description(school(:plain, 1 + i * 5025)))
  expect codec.hex(sha256.sha256(descriptions.join("\n")))
    == "0d87186f3e8fd1e458097ce6b2a7df9de6ae771e18aab1dea6e3d840dce8c057"
}

test "any merger school has a true underdog, and by the model every best plan merges" (
  number: Int,
) {
  set_time_limit(120s)
  puzzle = school(:merger, number)
  shortest = model.all_shortest_plans(puzzle, model.opening(puzzle))
  expect shortest.first()?.size == puzzle.par and 2 <= puzzle.par <= 4
  expect shortest.all(plan => plan.any(ruling => ruling is :merge(_)))

  everything_open = model.Position { open: model.ballot(puzzle), minimum: 1 }
  fans = model.votes(puzzle, everything_open, puzzle.underdog)
  expect puzzle.rivals.count(rival => model.votes(puzzle, everything_open, rival) > fans) >= 3
}

// These addresses get sent to friends too, so mend the code if either test fails.
test "merger school 7 is the one that it has always been" {
  expect description(school(:merger, 7)) == """
    Maple Falls High: the Axolotls in 2, against Bears Dragons Sharks Tigers Wolves
    Minimum 3, 0 closed, principal's pick none
    Marching band, 3: Axolotls Bears Dragons + Sharks Wolves
    Drama club, 4: Bears Sharks Wolves + Wolves Sharks + Axolotls Sharks
    Yearbook, 5: Bears Axolotls Dragons Wolves
    Debate team, 3: Dragons Tigers Sharks + Axolotls Tigers + Tigers Wolves
    Track team, 5: Sharks Wolves + Wolves Dragons + Dragons Axolotls
    Anime club, 3: Tigers Axolotls Wolves Dragons + Bears Dragons + Axolotls Sharks
    Cheer squad, 6: Tigers Wolves Dragons
    Art club, 3: Tigers Bears Sharks Wolves + Wolves Axolotls + Bears Wolves
    Robotics, 3: Wolves Bears Sharks
    """
}

test "200 merger schools, of all three pars, are the ones that they have always been" {
  set_time_limit(120s)
  drawn = List.filled_by(200, i => school(:merger, 1 + i * 5025))
  expect Set.of(drawn.map(puzzle => puzzle.par)).size == 3
  expect codec.hex(sha256.sha256(drawn.map(description).join("\n")))
    == "dfdb1de5345890cb92da571dc952fb2196ca2b73a6b47fb00e66ab6bda4b77e9"
}
