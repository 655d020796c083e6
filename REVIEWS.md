# Reviews

## 2027-01-09, at 97f0837

One small bug. No wrong count, wrong hint or lost score was found.

### What was tried

All of it was on the built site, in Chromium.

- About 6,900 random rulings and 2,300 hints, with undoing, skipping and starting over, in the
  fourteen puzzles and 138 schools of both kinds. A separate model of README.md's rules checked the
  pars, each student's place, the number made, the rulings in the minutes and the chart, the stars,
  and that no run of any length beats a hint. They always agreed.
- Negative, 64-bit, repeated and damaged numbers in the address, and Back and Forward.
- A good and a worse win in two tabs, and a win with the storage full, which the page warns of.
- Double clicks on the result's buttons, and resizing or opening How to play during a count.
- A game of 305 rulings, touch, a phone on its side, and widths from 320 to 1,300 pixels.

### Bugs

1. **Escape doesn't back out of a merge once the player has looked at How to play.** It's minor,
   since Cancel still works and nothing is lost.
   - Input: at `/?puzzle=11`, press Merge on the Tigers. Open How to play, and close it by its button
     or by Escape. Then press Escape.
   - Right answer: the merge is dropped. README.md says "**Cancel** or Escape backs out for free",
     and it does after a click on the floor, the story or the Students tab.
   - What it did: nothing, on three presses. It still asked "Who will host the Tigers?", and ignored
     Close on the Sharks. The same happens with the keyboard on the link to a puzzle.

### For the owner to decide

1. **A run can cost two rulings, though the ticket says one, or none if it comes back.** In puzzle 2,
   a minimum of 7 and then 4 reads "2 made". So does 4 and then 2, the number that it opened with. So
   a curious player can still be fined. README.md asks about this, and says why it protects par.
2. **After a run that comes back, Undo takes back the ruling before it.** In puzzle 3, close the
   Wolves, and set the minimum to 1 and then 3. The announcer says "You set the minimum to 3", but
   Undo reopens the Wolves. That fits a run that leaves no line, but it may surprise, and there's no redo.
3. **A press within 1.2 seconds of the last is dropped, even if nobody is walking.** In puzzle 2, press
   3 and then, 0.7 seconds later, 4. The minimum stays at 3. The buttons are dimmed meanwhile, with no
   Skip. The ticket says that each press "still takes effect at once".
4. **A slow phone may miss the two seconds for opening a school.** The slowest known, `/?merger=19936`,
   took 0.6 s here, 1.7 s with the processor slowed four times, and 2.8 s with it slowed six times.
   `/?merger=7` stayed under 0.7 s.

## 2027-01-09, second review, at 0fdbf08

Three small bugs, all in how the page looks. No wrong count, wrong sentence or lost score was found.
The code hasn't changed since the review above, so its findings still stand.

### What was tried

This looked where the first review didn't. All but the drawing of schools was on the built site, in
Chromium.

- About 2,300 random rulings, in the fourteen puzzles and 50 schools. A separate model checked the
  announcer's and the minutes' words, the numbers and colors of 21,600 arrows, Closed against Dissolved,
  the phone's head counts, the ranked lists in both tables as they were sorted, and the threads and
  head counts of 22 charts. They always agreed. The minutes and the chart weren't compared after a run
  that counts as two.
- Every number that Another school can pick, 1 to 999,999, for both kinds of school, in a native build.
  Each found a school, with no panic. The eight slowest open in about 0.6 s, as `/?merger=19936` does.
- Blocked storage, damaged scores, a tab frozen during a count, Back from the result, where the focus
  goes after Skip and the dialogs, and following each student through a chart by keyboard.
- The banners at 38 widths from 320 to 1,920 pixels, by mouse, by touch and with larger text. Also
  high-contrast mode.

### Bugs

1. **On a phone, the next puzzle opens with its goal and its story scrolled off the screen.**
   - Input: on a 390 by 740 phone, open `/?puzzle=2`, scroll down just far enough to press the minimum
     of 8, and win. Press Next puzzle.
   - Right answer: puzzle 3 opens with "Elect the Sloths" and its story in view. They name the underdog,
     and the story is what teaches followers.
   - What it did: it stayed scrolled down by 301 pixels. The first words on the screen were "Give them
     the biggest crowd in 2 rulings", with nothing to say who. Another school, pressed in a result, does
     the same. Scrolling up shows it all.
2. **One arrow can strike out another's number.**
   - Input: at `/?puzzle=10`, 1,300 pixels wide, close the Bears and then the Tigers. Point at Reopen on
     the Tigers.
   - Right answer: two arrows, each with a 5 that can be read. The number is the forecast's only count.
   - What it did: the shaft from the Wolves ran through the middle of the Toasters' 5, and hid half of
     it. At 500 pixels wide, the same happens to a 6 in puzzle 5: set the minimum to 9, and point at
     Reopen on the Potatoes. Of the 21,600 numbers, 78 were at least partly covered.
3. **The warning that a win wasn't saved has a blank button.**
   - Input: with the browser's storage full or blocked, close the Sharks at `/?puzzle=1`.
   - Right answer: "Your changes couldn't be saved on this device.", and a button that reads "Dismiss".
   - What it did: the sentence showed, but "Dismiss" was #fcfaf6 on white, so the button looked empty.

### For the owner to decide

1. **With the browser's text set to Large (20 pixels), some names don't fit.** In puzzle 12 at 1,280 by
   700, the Close buttons cut them to "Dragon" and "Jellyfis", and How to play runs off the right edge.
   The ticket says that "every name should fit". At the default size they did, at every width tried.
2. **`/index.html` says that the gym is empty,** and so does `/index.html?puzzle=3`. That only matters
   if a host or a link names the file.
