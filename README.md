# Corners of the Gym

A puzzle game in a web page. A school is choosing its mascot by standing in corners, and you're the
chair. Close a corner, reopen one or change the minimum, and watch the crowd cross the gym, until an
underdog such as the Snails or the Toasters has the biggest corner. Each win ends with a chart that
follows every student.

- **Who wants what** has each clique's votes and ranked list. **Students** has everyone's own list
  and friend, and **Minutes** has each count so far.
- Point at a ruling, or tab to it, to see where it would send people first.
- The fewest possible rulings earn three stars, and one more earns two. Undo and hints are free.
- There are ten puzzles, whose best scores are kept in the browser. **Another school** makes up a new
  one, and its address can be sent to a friend. A reload starts the puzzle over.

It's written in Stet, whose pages are experimental. It has only been tried in Chromium.

    stet run --watch    # serves it at http://127.0.0.1:8080, and needs Node 22.15 or later
    stet prove          # proves the rules
    stet test           # runs the tests, some of them in Chromium
    stet release        # writes the site to site/dist, to be served from the top of a site

## The rules

1. Every student stands in exactly one open corner, or sits on the bleachers.
2. An independent student takes the highest-ranked open corner on their list, and the bleachers if
   there's none.
3. A follower goes with their friend, whatever their own list says, and even to the bleachers.
4. Corners under the minimum dissolve one at a time, smallest first, with a recount after each.

The brief left these open, so they're this page's choices.

- In a tie for smallest, the first in the alphabet dissolves. Even the last corner can dissolve.
- A corner that has dissolved stays shut until it's reopened, even if the minimum comes down.
- The underdog wins once nothing is left to dissolve and its corner is bigger than each of the others.
  A tie isn't enough, and the bleachers count for nobody. The vote then takes no more rulings.
- The minimum is from 1 to 12, and changing it by any amount is one ruling.
- A friend may be a follower too, but friends never form a ring.
- The brief's "merge" is what happens when a corner shuts and its crowd joins others. It isn't a
  ruling of its own.
- Some puzzles have a principal's pick, which the chair can't close, though it can dissolve.

## What's proved

These hold for any students, any lists and any rulings.

- Rules 1 to 3 hold at every count, and the head counts add up to the number of students.
- Rule 4 holds, with its tie-break. The dissolving always ends, and leaves no open corner under the
  minimum.
- A ruling makes its one change and no other, and one that's refused changes nothing. None is taken
  after a win, and none closes the principal's pick.
- A meeting is won exactly when the underdog has the strictly biggest corner of the settled gym.
- Undo takes back exactly the last ruling and what it set off.
- Recording a win keeps the lower of the old and new number of rulings, and leaves the other puzzles'
  scores as they were.

## What's only tested

- That every other ruling which changes something is accepted, and that a puzzle's cliques become the
  right students and opening corners.
- That par is the fewest rulings, and that hints lead to it. The solver is compared with trying
  everything on one small puzzle, and with separately found answers for the ten. Of the made-up
  schools, 34 are played through.
- All that's drawn or said: the banners, where students stand and walk, the arrows, the tables, the
  announcer, the chart, the stars and their saving. Page tests read these back, and try double clicks,
  undoing in the middle of a count, resizing and random presses.

## The code

| In site/src | What it has |
|-|-|
| rules/ | The vote, its claims and the solver. Start with roll.stet, gym.stet and counts.stet |
| puzzles/ | The ten puzzles, and the maker of other schools |
| layout/ | The geometry of the floor, the walk and the chart, as plain functions |
| game.stet, walk.stet, progress.stet, device.stet | The page's state |
| minutes.stet, hints.stet, names.stet | What the page says |
| app.stet, views/ | The addresses, and the views with their style sheets |

The page uses Stet's look, data_table, dialog, tabs, tooltips and icons. It leaves out extra/undo,
since a meeting already keeps its rounds for the chart, and widgets/shortcuts, since every control is
a button that the keyboard reaches.
