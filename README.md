# Corners of the Gym

A puzzle game in a web page. A school is choosing its mascot by standing in corners, and you're the
chair. Close a corner, reopen one, merge two or change the minimum, and watch the crowd cross the gym,
until an underdog such as the Snails or the Toasters has the biggest corner. Each win ends with a
chart that follows every student, and can pick out any one of them. It opens at the winning count.

- **Who wants what** has each clique's votes and ranked list. **Students** has everyone's own list,
  with their clique or friend, and **Minutes** has each count so far. Where these are below the gym,
  as on a phone, every corner's head count stays in view above them.
- Point at a ruling, or tab to it, to see where it would send people first. No arrow or its number
  covers the minimum, or any part of another number.
- No ruling or hint is taken while a ruling's crowd is walking or a corner is dissolving. A change to
  the minimum that dissolves nothing has no wait at all. A double click is one ruling.
- To merge, press **Merge** on the guest's banner and then **Host** on a bigger corner's. Until then
  no other ruling can be made, and **Cancel** or Escape backs out for free.
- What a picture alone shows, a screen reader is given in words: a clique's votes and followers, who
  leads and with how many, a corner that's about to dissolve, a ruling's arrows, the button that a hint
  points at, and the chart's counts and followed thread. A change in the lead is announced.
- The fewest possible rulings earn three stars, and one more earns two. Undo and hints are free.
- From 320 pixels up, at the browser's usual text size or at Large (20 pixels), every name and head
  count is whole, the crown is at least 14 pixels across, and the page doesn't scroll sideways. On a
  narrow phone, the words in a banner only grow as far as it has room. A table or the chart that's too
  wide scrolls in its own box.
- There are fourteen puzzles, whose best scores are kept in the browser. A win is saved as soon as its
  ruling is made, even if the player leaves or undoes it while the crowd is still walking.
- **Another school** makes up a new puzzle, and its address can be sent to a friend. An address whose
  number is damaged says that the gym is empty. It leads to `/?merger=N` from a puzzle that allows
  merging, and to `/?school=N` from any other. Both have pars from 2 to 4.
- A puzzle that the player goes on to opens at the top of the page. Rulings and Undo leave the page
  where it is, and the browser's Back returns to where it was left.
- A half-played puzzle starts over on a reload, and wins at made-up schools aren't saved.
- A school opens, and a hint comes, within two seconds on an ordinary computer. A slow phone may take
  longer.

It's written in Stet, whose pages are experimental. It has only been tried in Chromium.

    stet run --watch    # serves it at http://127.0.0.1:8080, and needs Node 22.15 or later
    stet prove          # proves the rules
    stet test           # runs the tests, some in Chromium. --scripts times and measures the page too
    stet release        # writes the site to site/dist, to be served from the top of a site

The page's address is `/`, and `/index.html` needn't show a puzzle.

## The rules

1. Every student stands in exactly one open corner, or sits on the bleachers.
2. An independent student takes the highest-ranked open option on their list, and the bleachers if
   there's none.
3. A follower goes with their friend, whatever their own list says, and even to the bleachers.
4. Corners under the minimum dissolve one at a time, smallest first, with a recount after each.

The brief left these open, so they're this page's choices.

- In a tie for smallest, the first in the alphabet dissolves. Even the last corner can dissolve.
- A corner that has dissolved stays shut until it's reopened, even if the minimum comes down.
- The underdog wins once nothing is left to dissolve and its corner is bigger than each of the others.
  A tie isn't enough, and the bleachers count for nobody. The vote then takes no more rulings.
- The minimum is from 1 to 12, and changing it by any amount is one ruling. So is a run of changes.
- A friend may be a follower too, but friends never form a ring.
- Some puzzles have a principal's pick, which the chair can't close, though it can dissolve.

### Runs

Changes to the minimum that follow one another are a run. Closing, reopening, merging or splitting
ends it. A hint doesn't, nor does backing out of a merge, nor a ruling that has been undone.

- Each press takes effect at once. It's announced, and the crowd walks on from where it stands.
- A run is one ruling. The minutes and the chart show its last number, and then what dissolved.
- A run that comes back to the number it began from costs nothing, and leaves no line.
- The exception to both is a run that has dissolved a corner which its last number alone would have
  spared. That's two rulings, one up and one down, until the minimum is raised far enough again. The
  corner stays shut, which no one ruling can do, so this keeps pars and shared links true.
- Raising the minimum in steps costs no more than going straight to the last number.
- Undo takes back the whole run, even one that counts as two. After a run that comes back, it takes
  back the ruling before it.
- The number made, the minutes, the chart, the stars, the saved scores and the hints all go by this
  count. So a hint may be to put the minimum back, if that saves a ruling.

### Merging

Puzzles 11 to 14 and the schools at `/?merger=N` allow merging, and none of them can be won in par
without it. Puzzles 1 to 10 and `/?school=N` offer none.

- A merge is one ruling. It moves an open corner, the guest, in with a strictly bigger one, the host.
  The guest's whole crowd moves, and nobody else does.
- Neither may already be in a pair, so no corner holds more than two mascots, though several pairs
  may stand at once. The principal's pick may be a host, but never a guest. The underdog may be either.
- The guest stays an open option on everyone's list. Whoever chooses it, then or later, stands in the
  host's corner and counts for the host.
- A pair is one corner, under the host's name, for the minimum, the tie for smallest and the lead. So
  an underdog can't win while it's a guest.
- When a host is closed or dissolves, its guest shuts in the same way at the same count. Each can then
  be reopened, alone.
- A guest can't be closed. Its button is Split, one ruling that gives it its own corner back, where
  the minimum applies as usual.
- Par is the true fewest rulings, and a hint begins a win in the fewest, counting merges and splits
  wherever they're allowed.

## What's proved

These hold for any students, any lists and any rulings. A *meeting* is one attempt at a puzzle. The gym
is *counted* at the opening, after each ruling, and after each corner dissolves.

### The vote

- A meeting opens with its puzzle's minimum, and with every corner on the ballot but the closed ones.
  None has merged. Its students are the cliques' members and followers, each with the right list and
  friend, and a clique always stands together. No later count changes a student, or opens a corner
  that isn't on the ballot.
- Rules 1 to 3 hold at every count, with whoever chooses a guest standing in its host's corner. The
  head counts add up to the number of students, and nobody counts for a guest.
- Rule 4 holds, with a pair as one corner under its host's name. A tie goes by the order of the table
  of mascots. The dissolving always ends, and leaves no corner in use under the minimum.
- A meeting is won exactly when nothing is left to dissolve and the underdog's corner is bigger than
  each of the others. It's never won while the underdog is a guest.

### Rulings

- A ruling is refused if the vote is won, or if it would change nothing, close the principal's pick or
  a guest, open a corner that isn't on the ballot, or make a merge that the rules above don't allow.
  Every other ruling is taken.
- A ruling makes its one change and no other, and one that's refused changes nothing. A host that's
  closed or dissolves takes its guest with it, at the same count.
- A merge moves the guest's whole crowd to the host's corner, moves nobody else and dissolves nothing.
- No corner ever holds more than two mascots. The principal's pick is never a guest, and there's never
  a pair in a puzzle that doesn't allow merging.
- Each press in a run changes the gym from where it stood, just as it would outside a run. It never
  removes or alters an earlier closing, reopening, merge or split.
- Every ruling adds one to the number made, unless it goes on with a run.
- A run that counts as one stays at one, or drops to none if it's back at its first number. But it
  becomes two if the new number would have spared a corner that it dissolved.
- While a run counts as one or two, raising the minimum adds nothing. That a run never counts as more
  than two, and when it drops back from two, are only tested.
- Undo takes back exactly the last ruling, or the whole of a run, and what it set off.
- A run that has dropped to none is forgotten. The next change to the minimum costs one again, and
  Undo takes back the ruling before the run.

### The record and the forecasts

- The counts that the minutes and the chart are drawn from go from the opening to the gym as it
  stands. Each follows from the last by one ruling, or by one corner dissolving under rule 4. They
  have as many rulings as the number made.
- A shut mascot is marked as dissolved if it dissolved and hasn't been closed since, and otherwise it
  isn't. A guest goes the way of its host.
- The list of who moved between two counts has each move from one place to another once, with the
  right number of students and the biggest first. A forecast is that list for the first count at which
  the ruling would move anyone.

### Hints, pars and stars

- The solver's plan wins, and no shorter plan does, counting merges and splits where they're allowed.
  It finds none only if none exists, or none within the limit that it was given.
- A hint names a ruling whenever there's still a way to win. Outside a run, that ruling begins a
  shortest way.
- In a run, a hint first tries out each minimum. It then picks the win that ends on the fewest rulings
  made, from here or from any minimum that's free. The picking is proved, but the trying out is only
  tested. So it isn't proved that a hint in a run is the cheapest, or that it leads to a win.
- A made-up school can be won in its par, which is from 2 to 4, and never in fewer. It has no more
  than 48 students. A merger school allows merging, and can't be won in par without a merge. The other
  schools don't allow it.
- Par earns three stars, one more ruling earns two, and any more earn one.
- Recording a win keeps the lower of the old and new number of rulings. Every other puzzle keeps its
  score, or stays without one.

### Where the proofs stop

- They're about the values that the rules work out. No claim covers what the page passes to the rules,
  or what it draws, says and saves from their answers.
- They cover the calls that return. It isn't proved that nothing panics, that the solver ends, or that
  every number finds a school, since schools are drawn until one makes a good puzzle.
- The fourteen puzzles' pars are written by hand, so they're tested and not proved. So is that the
  last four need a merge.

A few things are checked as the page runs, and a failure is a panic: that a clique has a member, that
a friend is already on the roll, that two counts being compared have as many students, that a merge
being carried out is of two unpaired corners, that an arrow has room for its number, and that
everyone has a spot and a name.

## What's only tested

Several of these use a plain model of the vote, rules/model.tests, which calls none of the page's code.

- That the vote matches the model at every position that the fourteen puzzles can reach, and in
  small generated puzzles. That the table of mascots is in alphabetical order.
- That runs cost what the model says, including one that has come to count as two, and that raising
  the minimum in steps gives the very same meeting as going straight.
- That following the hints from within a run ends in a win, and that two more changes to the minimum
  couldn't have made it cheaper.
- That each puzzle has the right par, by the solver, by the model and by separately found answers.
  What the stories say about winning is checked against all of a puzzle's shortest plans, and so is
  that the Jellyfish need two rivals merged and the Crabs need a split.
- That a school's address goes on showing the same school. Of each kind, school 7 is written out,
  200 more are pinned by a digest, and some are opened in the page. A failure there means that old
  links would change, so mend the code and not the test.
- That a school opens, and a hint comes, within two seconds. test/speed.mjs times the slowest of the
  first 100,000 merger schools, which opens in about 0.8 s, and the longest search for a hint that
  was found in 3,000, which takes about 0.2 s. In a run a hint can take two searches, and that's
  timed too. Nothing has been timed on a phone.
- That a school is found for the numbers that are tried, and that a full gym has spots and names.
- That the page saves a win under the right puzzle however the player leaves, keeps wins from two
  tabs, and reads old scores.
- That an address shows what it names or says that it can't, in light colors on any device.
- That a dimmed button does nothing, and that the keyboard can find out what each tooltip says. Only
  a pointer can tell which figure on the floor is which student.
- That a ruling makes the player wait just if someone moves or a corner dissolves.
- That a screen reader is given the same votes and leader as the model has, and words for the other
  pictures. The tests read the page's labels, and no real screen reader has been tried.
- That each way on from a win opens at the top, and that no press within a puzzle scrolls the page.
- That a merge can be picked by mouse, finger or keyboard, and backed out of.
- That no arrow or its number is on the minimum or on another number.
- That a phone shows the head counts with the lists, and opens the chart at the win.
- That names, head counts and crowns fit, and the page doesn't scroll sideways. test/fit.mjs measures
  ten screens at both text sizes, by mouse and by touch, and only in the fonts that its machine has.
  It samples the widths, so run slow/fit.sh, which tries them all, after changing a style sheet.
- All that's drawn or said: the banners, where students stand and walk, the arrows, the tables, the
  announcer, the words of a hint, the chart and the stars. Page tests read these back, and try double
  clicks, undoing in the middle of a count, resizing and random presses. One compares the banners with
  the model after generated presses.

## The code

| In site/src | What it has |
|-|-|
| rules/ | The vote, its claims and the solver. Start with roll.stet, pairs.stet, gym.stet and counts.stet |
| rules/plans.stet, rules/proofs/ | What a winning plan and a true par are, and the lemmas behind the solver |
| rules/runs.stet, rules/finish.stet | Why a run can be kept as one ruling, and the cheapest win from within one |
| puzzles/ | The fourteen puzzles, and the maker of other schools |
| layout/ | The geometry of the floor, the arrows, the walk and the chart, as plain functions |
| game.stet, walk.stet, progress.stet, device.stet | The page's state |
| minutes.stet, hints.stet, names.stet | What the page says |
| app.stet, views/ | The addresses, and the views with their style sheets |

The page uses Stet's look, data_table, dialog, tabs, tooltips and icons. It leaves out extra/undo,
since a meeting already keeps its rounds for the chart, and widgets/shortcuts, since every control is
one that the keyboard reaches. The chart's list of students is a plain select and not a combobox, so
that the arrow keys step from thread to thread. A host is picked on its own banner and not from
widgets/menus, whose popup would cover the floor where the arrows are drawn.
