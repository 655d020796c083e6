// Whatever a picture alone tells the player, a screen reader is given in words.
import test_tabs { BrowserTab, css, role, wait }

import ./playing { button_for, merge, open_puzzle, play, rule }
import ./puzzles/agenda { puzzles, solutions }
import ./rules/model { Position }
import ./rules/puzzle { Puzzle }

with test_tabs

fn votes_in(tab: BrowserTab, row: Int) -> Text {
  tab.name_of(css("tbody tr:nth-child({row}) > :nth-child(2)"))
}

fn news_of_the_lead(tab: BrowserTab) -> List<Text> {
  tab.texts(role(:status)).filter(news => news.contains("in the lead"))
}

test "a clique's votes and followers are told apart" {
  tab = open_puzzle(10)
  expect votes_in(tab, 1) == "6 votes, of which 2 are followers"
  expect votes_in(tab, 2) == "4 votes"
  expect votes_in(tab, 3) == "5 votes, of which 1 is a follower"
}

test "the leader is named, and so is the next one" {
  tab = open_puzzle(10)
  expect news_of_the_lead(tab) == ["The Sharks are in the lead, with 11."]
  rule(tab, "Close Bears")
  expect news_of_the_lead(tab) == ["The Wolves are in the lead, with 14."]
}

fn expect_the_leader_told(tab: BrowserTab, puzzle: Puzzle, position: Position) {
  leaders = position.open.filter(mascot => {
    own = model.votes(puzzle, position, mascot)
    position.open.all(other => other == mascot or model.votes(puzzle, position, other) < own)
  })

  expect tab.count(role(:img, "in the lead")) == leaders.size
  if leaders.first() is some(leader) {
    votes = model.votes(puzzle, position, leader)
    expect news_of_the_lead(tab) == ["The {leader.title} are in the lead, with {votes}."]
    expect tab.count(css(".banner.team-{leader.name} [aria-label='in the lead'] svg")) == 1
  } else {
    expect news_of_the_lead(tab) == ["Nobody is in the lead."]
  }
}

test "all the way through each puzzle, the votes and the leader are told as the model has them" {
  set_time_limit(120s)
  index = each(0..puzzles.size)
  puzzle = puzzles[index]
  tab = open_puzzle(index + 1)
  for row, clique in puzzle.cliques {
    told = votes_in(tab, row + 1)
    numbers = told.words().list().filter_map(word => word.to_int())
    followers = clique.followers.size
    expect numbers == [clique.size + followers, followers].filter(number => number > 0)
    expect told.contains("vote") and told.contains("follower") == (followers > 0)
  }

  var position = model.opening(puzzle)
  for ruling in solutions[index] {
    expect_the_leader_told(tab, puzzle, position)
    play(tab, [ruling])
    position = model.after(puzzle, position, ruling)

    // A label does nothing on what's hidden from screen readers.
    expect tab.count(css("[aria-hidden=true][aria-label], [aria-hidden=true] [aria-label]")) == 0
  }

  tab.click("Back to the gym")
  expect_the_leader_told(tab, puzzle, position)
}

test "the lead is told as the crown shows it, in a tie and in the middle of a count" {
  tab = open_puzzle(1)
  rule(tab, "Close Bears")
  expect news_of_the_lead(tab) == ["Nobody is in the lead."]
  tab.visit("/?puzzle=2")
  tab.click("Set the minimum to 8")
  wait(4s)
  expect news_of_the_lead(tab) == ["The Wolves are in the lead, with 14."]
  wait(2s)
  expect news_of_the_lead(tab) == ["The Pigeons are in the lead, with 20."]
}

fn description_of(tab: BrowserTab, button: Str) -> Text {
  tab.attribute(button, "aria-description") else ""
}

test "a ruling's button says where its arrows would go" {
  tab = open_puzzle(6)
  expect description_of(tab, "Close Dragons")
    == "This would first send 4 from the Dragons to the bleachers and 3 from the Dragons to the Pickles."
  tab.visit("/?puzzle=11")
  expect description_of(tab, "Merge Sharks") == ""
  tab.click("Merge Sharks")
  expect description_of(tab, "Bears host Sharks")
    == "This would first send 8 from the Sharks to the Bears."
  expect description_of(tab, "Close Wolves") == ""
}

test "every button says the numbers that its arrows show" {
  set_time_limit(120s)
  index = each(3, 7, 12)
  puzzle = puzzles[index]
  tab = open_puzzle(index + 1)
  play(tab, solutions[index][..1])
  tab.focus("Hint")
  for ruling in model.fair_rulings(
    puzzle,
    model.after(puzzle, model.opening(puzzle), solutions[index][0]),
  ) {
    if ruling is :merge(_) { continue }

    told = description_of(tab, button_for(ruling))
    tab.focus(button_for(ruling))
    expect told.words().list().filter_map(word => word.to_int()).map(number => "{number}")
      == tab.texts(css(".movers"))
  }
}

test "the button that glows for a hint says so, and no other does" {
  tab = open_puzzle(11)
  tab.click("Hint")
  for button in ["Merge Tigers", "Newts host Tigers"] {
    expect description_of(tab, button).starts_with("The hint points here.")
    expect tab.count(css("[aria-description*=hint]")) == 1
    tab.click(button)
  }

  expect tab.count(css("[aria-description*=hint]")) == 0
}

test "a banner that wobbles says that it's about to dissolve, and no other does" {
  tab = open_puzzle(11)
  merge(tab, :tigers, :newts)
  merge(tab, :wolves, :sharks)
  tab.click("Set the minimum to 12")
  expect tab.count(css(".banner.doomed"), showing: "About to dissolve") == 2
  expect tab.count(css(".banner"), showing: "About to dissolve") == 2
}

test "the chart's counts are told, and so is the path of a student who is followed" {
  tab = open_puzzle(11)
  play(tab, solutions[10])
  counts = tab.texts(css("figure ol li"))
  expect counts.size == 3
    and counts[1].starts_with("You merge the Tigers into the Newts. Off they go")
  expect counts[0].ends_with(" Bears 12, Newts 7, Sharks 8, Tigers 4, Wolves 7.")
  expect counts[1].ends_with(" Bears 12, Newts 11, Sharks 8, Tigers with Newts, Wolves 7.")
  expect counts[2].ends_with(" Bears 12, Newts 19, Tigers with Newts, Wolves 7.")
  tab.type("Follow a student", "Bao")
  expect tab.has_text(css("figure"), "Bao’s place at each count: Tigers, Newts, Newts.")
}

test "the chart tells of the bleachers too" {
  tab = open_puzzle(6)
  play(tab, solutions[5])
  expect tab.texts(css("figure ol li:last-child"))[0]
    .ends_with(" Pickles 17, Sharks 13, Bleachers 14.")
}
