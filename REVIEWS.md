# Reviews

## 2027-01-09, at 97f0837

One small bug. No wrong count, wrong hint or lost score was found.

### What was tried

All of it was on the built site, in Chromium.

- About 6,900 random rulings and 2,300 hints, with undoing, skipping and starting over, in the
  fourteen puzzles and 138 schools of both kinds. A separate model of README.md's rules checked the
  pars, each student's place, the number made, the rulings in the minutes and the chart, the stars,
  and that no run of any length beats a hint. They always agreed.
- Negative, 64-bit, repeated and damaged numbers in the address, and Back and Forward.
- A good and a worse win in two tabs, and a win with the storage full, which the page warns of.
- Double clicks on the result's buttons, and resizing or opening How to play during a count.
- A game of 305 rulings, touch, a phone on its side, and widths from 320 to 1,300 pixels.

### Bugs

1. **Escape doesn't back out of a merge once the player has looked at How to play.** It's minor,
   since Cancel still works and nothing is lost.
   - Input: at `/?puzzle=11`, press Merge on the Tigers. Open How to play, and close it by its button
     or by Escape. Then press Escape.
   - Right answer: the merge is dropped. README.md says "**Cancel** or Escape backs out for free",
     and it does after a click on the floor, the story or the Students tab.
   - What it did: nothing, on three presses. It still asked "Who will host the Tigers?", and ignored
     Close on the Sharks. The same happens with the keyboard on the link to a puzzle.

### For the owner to decide

1. **A run can cost two rulings, though the ticket says one, or none if it comes back.** In puzzle 2,
   a minimum of 7 and then 4 reads "2 made". So does 4 and then 2, the number that it opened with. So
   a curious player can still be fined. README.md asks about this, and says why it protects par.
2. **After a run that comes back, Undo takes back the ruling before it.** In puzzle 3, close the
   Wolves, and set the minimum to 1 and then 3. The announcer says "You set the minimum to 3", but
   Undo reopens the Wolves. That fits a run that leaves no line, but it may surprise, and there's no redo.
3. **A press within 1.2 seconds of the last is dropped, even if nobody is walking.** In puzzle 2, press
   3 and then, 0.7 seconds later, 4. The minimum stays at 3. The buttons are dimmed meanwhile, with no
   Skip. The ticket says that each press "still takes effect at once".
4. **A slow phone may miss the two seconds for opening a school.** The slowest known, `/?merger=19936`,
   took 0.6 s here, 1.7 s with the processor slowed four times, and 2.8 s with it slowed six times.
   `/?merger=7` stayed under 0.7 s.
