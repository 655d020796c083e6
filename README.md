# Corners of the Gym

This is a puzzle game in a web page. A school is choosing its mascot by standing in the corners of the
gym, and you're the chair. You make rulings that send the crowd across the floor, until an underdog
such as the Snails or the Toasters has the biggest corner.

## Run it, and win a puzzle

    stet run --watch

That needs Stet, and Node 22.15 or later. Once it's running, open http://127.0.0.1:8080/?puzzle=1.

1. The banners read Bears 11, Sharks 8, Snails 4 and Tigers 5. You have to elect the Snails.
2. Look at **Who wants what**. The eight on the Swim team stand with the Sharks, and their next choice
   is the Snails.
3. Press **Close** on the Sharks' banner. The announcer says "You close the Sharks. Off they go: 8 to
   the Snails."
4. The Snails now have 12 to the Bears' 11, so they win. One ruling is the fewest possible, which earns
   three stars, and a chart shows where every student went. **Next puzzle** takes you on.

There are fourteen puzzles, and **Another school** makes up as many more as you like. If you're stuck,
press **Hint**.

## The rules

The brief in SPEC.md gives rules 1 to 4 in outline. The rest are this page's choices.

### The vote

A *meeting* is one attempt at a puzzle. The gym is *counted* when the meeting opens, after each ruling,
and after each corner dissolves.

1. Every student stands in exactly one open corner, or sits on the bleachers.
2. An independent student takes the highest-ranked open option on their list, or the bleachers if
   there's none.
3. A follower goes with their friend, whatever their own list says, and even to the bleachers. A friend
   may be a follower too, but friends never form a ring.
4. Corners under the minimum dissolve one at a time, smallest first, with a recount after each. In a
   tie, the first in the alphabet goes. Even the last corner can dissolve, and a dissolved corner stays
   shut until it's reopened, however low the minimum goes.
5. The underdog wins once nothing is left to dissolve and its corner is bigger than each of the others.
   A tie isn't enough, and the bleachers count for nobody. The vote then takes no more rulings.

### Rulings

6. A ruling closes a corner, reopens one, or sets the minimum to any number from 1 to 12. It has to
   change something. Some puzzles have a principal's pick, which you can't close, though it can
   dissolve.
7. Changes to the minimum that follow one another are a *run*. Only another kind of ruling ends a run,
   and not if it's undone. Each press takes effect at once, and is announced, and the crowd walks on
   from where it stands.
8. Each ruling adds one to the number made, and a whole run counts as if you had gone straight to its
   last number. So raising the minimum in steps costs nothing extra, and a run that comes back to where
   it began costs nothing at all. But a run counts as two, one up and one down, for as long as it has
   dissolved a corner that its last number alone would have spared. No one ruling could leave that
   corner shut, so this keeps pars and shared links true. The minutes, the chart, the stars, the saved
   scores and the hints all go by this count.
9. **Undo** takes back the last ruling that counts, with whatever it set off. It takes back a run as a
   whole, even one that counts as two.

### Merging

Only puzzles 11 to 14 and the merger schools allow merges and splits. None of them can be won in the
fewest rulings without a merge.

10. A merge moves one open corner, the *guest*, in with a strictly bigger one, the *host*. Neither may
    already be in a pair, though several pairs may stand at once. The principal's pick may be a host
    but never a guest, and the underdog may be either.
11. The guest stays an open option on everyone's list. Whoever chooses it, then or later, stands in the
    host's corner and counts for the host. So a pair is one corner, under the host's name, in rules 4
    and 5, and an underdog can't win while it's a guest.
12. A guest can't be closed, but when its host is closed or dissolves, it shuts in the same way at the
    same count. Each can then be reopened, alone. A split gives a guest its own corner back, where the
    minimum applies as usual.

### Stars, hints and schools

13. A puzzle's *par* is the fewest rulings that can win it. A win in par earns three stars, one more
    ruling earns two, and any more earn one. Undo and hints are free.
14. A hint begins the win that ends on the fewest rulings made. In a run, that may mean putting the
    minimum back.
15. The browser keeps your best score for each of the fourteen puzzles. A win is saved as soon as its
    ruling is made, even if you leave or undo it while the crowd is walking. Wins at other schools
    aren't saved, and a half-played puzzle starts over on a reload.
16. A made-up school has a par from 2 to 4. Its address always shows the same school, so you can send it
    to a friend. Another school leads to a merger school, at `/?merger=N`, from a puzzle that allows
    merging, and to a plain one, at `/?school=N`, from any other. An address whose number is damaged
    says that the gym is empty.

## Using the page

**Who wants what** has each clique's votes and ranked list. **Students** has everyone's own list, with
their clique or friend, and **Minutes** has each count so far. Where these are below the gym, as on a
phone, every corner's head count stays in view above them. The chart after a win opens at the winning
count, and can pick out any one student.

Point at a ruling, or tab to it, and arrows show where it would send people first. No arrow or its
number covers the minimum, or any part of another number. To merge, press **Merge** on the guest's
banner and then **Host** on another. Until then no other ruling can be made, and **Cancel** backs out
for free. Escape does too, with the exception under Known limits.

No ruling or hint is taken while a ruling's crowd is walking or a corner is dissolving, so a double
click is one ruling. A change to the minimum that dissolves nothing has no wait at all. A school opens,
and a hint comes, within two seconds on an ordinary computer. A puzzle that you go on to opens at the
top of the page. Rulings and Undo leave the page where it is, and the browser's Back returns to where
it was left.

The page fits any window from 320 pixels up, at the browser's usual text size or at Large (20 pixels).
Every name and head count is whole, the crown is at least 14 pixels across, and the page doesn't scroll
sideways, though a wide table or chart scrolls in its own box. On a narrow phone, the words in a banner
only grow as far as it has room.

Whatever a picture alone shows, a screen reader is given in words. That covers a clique's votes and
followers, who leads and with how many, a corner that's about to dissolve, a ruling's arrows, the button
that a hint points at, and the chart's counts and followed thread. A change in the lead is announced.

## Known limits

- Escape doesn't back out of a merge once How to play has been opened and closed. Cancel still does.
- The Dismiss button on the warning that a win wasn't saved is white on white.
- Stet's pages are experimental, and this one has only been tried in Chromium. It hasn't been tried with
  a real screen reader, or timed on a phone, where a school or a hint may take longer.
- The page's address is `/`, and `/index.html` needn't show a puzzle.

## What's proved

`stet prove` shows that these hold for any students, any lists and any rulings.

**The vote.** Rules 1 to 5 hold, with pairs as rule 11 has them, except that a tie goes by the order of
the table of mascots. A meeting opens with its puzzle's minimum, with no pairs, and with every corner on
the ballot but the closed ones. Its students are the cliques' members and followers, each with the right
list and friend, and a clique always stands together. No later count changes a student, or opens a
corner that isn't on the ballot. The head counts add up to the number of students, and the dissolving
always ends.

**Rulings.** A ruling is taken exactly when rules 5, 6, 10 and 12 allow it, its corner is on the ballot,
and, if it's a merge, the puzzle allows merging. It makes its one change and no other, and one that's
refused changes nothing. A merge moves the guest's whole crowd and nobody else, and dissolves nothing.
No corner ever holds more than two mascots, and a guest shuts with its host.

**Runs and Undo.** Each press in a run changes the gym just as it would outside a run, and leaves every
earlier ruling of another kind alone. Rule 8's count is proved for a ruling outside a run, and for any
press in a run that counts as one. Raising the minimum never adds to a run's cost, and a run that has
dropped to nothing is forgotten. Rule 9 holds.

**The record.** The counts that the minutes and the chart are drawn from go from the opening to the gym
as it stands. Each follows from the last by one ruling or by one corner dissolving, and they have as
many rulings as the number made. At any count, a mascot is given its true head count, or its host, or
the way that it was last shut. The list of who moved between two counts has each move once, with the
right number of students and the biggest first. A forecast is that list for the first count at which
the ruling would move anyone.

**Hints.** The solver's plan wins, and no shorter plan does, counting merges and splits where they're
allowed. It finds none only if none exists, or none within the limit that it was given. A hint names a
ruling whenever there's still a way to win, and outside a run that ruling begins a shortest way.

**Schools and scores.** A made-up school has a true par from 2 to 4, and no more than 48 students. Only
a merger school allows merging, and it can't be won in par without a merge. The stars follow rule 13.
Recording a win keeps the lower of the old and the new number of rulings, and leaves every other
puzzle's score alone.

### Where the proofs stop

- They're about the values that the rules work out. No claim covers what the page passes to the rules,
  or what it draws, says and saves from their answers.
- They cover the calls that return. It isn't proved that nothing panics, that the solver ends, or that
  every number finds a school, since schools are drawn until one makes a good puzzle.
- The fourteen puzzles' pars are written by hand, so they're tested and not proved. So is that the
  last four need a merge.
- It isn't proved that a run never counts as more than two, or when it drops back from two.
- In a run, a hint first tries out each minimum. It then picks the win that ends on the fewest rulings
  made, from here or from any minimum that's free. The picking is proved, but the trying out is only
  tested. So it isn't proved that a hint in a run is the cheapest, or that it leads to a win.

A few things are checked as the page runs, and a failure is a panic. It checks that a clique has a
member, that a friend is already on the roll, that two counts being compared have as many students,
that a merge being carried out is of two unpaired corners, that a ruling being shown has a place among
the meeting's counts, that an arrow has room for its number, and that everyone has a spot and a name.

## What's only tested

**The vote** is compared with a plain model, rules/model.tests, which calls none of the page's code. The
tests visit every position that the fourteen puzzles can reach, and do the same in small generated
puzzles. They compare what runs cost, including those that count as two, and check that raising the
minimum in steps gives the very same meeting as going straight. They follow the hints from within a run
to a win, which two more changes to the minimum couldn't have made cheaper. They also check that the
table of mascots is in alphabetical order.

**Each puzzle's par** is checked by the solver, by the model and against answers that were found
separately. What a story says about winning is checked against all of the puzzle's shortest plans.

**Schools** are pinned, so that their addresses go on showing the same ones. Of each kind, school 7 is
written out, 200 more are covered by a digest, and some are opened in the page. A failure there means
that old links would change, so mend the code and not the test. Every number that's tried finds a
school, and a full gym has spots and names.

**The page** is only tested, and that includes all that Using the page says, the saving of scores and
the reading of addresses. The tests read back the banners, the crowd, the arrows, the tables, the
announcer, the hints, the chart, the stars and a screen reader's labels. They use the mouse, a finger
and the keyboard, and try double clicks, undoing in the middle of a count, resizing and random presses.
One compares the banners with the model after generated presses. Others leave a win in every way, win
in two tabs, read old scores, and check that the colors stay light on a dark device. A dimmed button
has to do nothing, and the keyboard has to be able to find out what each tooltip says, though only a
pointer can tell which figure on the floor is which student.

**Speed** is timed by test/speed.mjs. It opens the slowest of the first 100,000 merger schools, and asks
for the slowest hint that was found in 3,000, both in a run and outside one. Each takes under a second.

**Fit** is measured by test/fit.mjs, on ten screens at both text sizes, by mouse and by touch, and only
in the fonts that its machine has. It samples the widths, so after changing a style sheet, run
slow/fit.sh, which tries them all.

## Working on it

    stet test           # runs the tests, some in Chromium. --scripts times and measures the page too
    stet prove          # proves the claims
    stet release        # writes the site to site/dist, to be served from the top of a site

| In site/src | What it has |
|-|-|
| rules/ | The vote, its claims and the solver. Start with roll.stet, pairs.stet, gym.stet, counts.stet and meeting.stet |
| rules/runs.stet, rules/finish.stet | How a run is counted, and the cheapest win from within one |
| rules/plans.stet, rules/proofs/ | What a winning plan and a true par are, and the lemmas behind plans, runs and the solver |
| puzzles/ | The fourteen puzzles, and the maker of other schools |
| layout/ | The geometry of the floor, the arrows, the walk and the chart, as plain functions |
| game.stet | The meeting that's being played |
| playback.stet, controls.stet, pointing.stet | Its counts as they're shown, its buttons and hint, and what's pointed at |
| walk.stet, progress.stet, device.stet | The rest of the page's state |
| minutes.stet, hints.stet, screen_reader.stet, phrases.stet, names.stet | What the page says |
| venue.stet, app.stet, views/ | The addresses, and the views with their style sheets |
| rules/helpers.tests, playing.tests | What the rules' tests share, and what the page's tests share |

The page uses Stet's look, data_table, dialog, tabs, tooltips and icons. It leaves out extra/undo,
since a meeting already keeps its rounds for the chart, and widgets/shortcuts, since every control is
one that the keyboard reaches. The chart's list of students is a plain select and not a combobox, so
that the arrow keys step from thread to thread. A host is picked on its own banner and not from
widgets/menus, whose popup would cover the floor where the arrows are drawn.
