// The puzzle that's being played. This holds the meeting, and tells the other parts of the page's
// state when it changes.
import ./controls { controls }
import ./playback { playback }
import ./pointing { pointing }
import ./rules/counts { Ruling }
import ./rules/meeting { Meeting }
import ./rules/puzzle { Puzzle }

// `on.win` gets the number of rulings as soon as the winning one is made, since the player may not
// stay to watch its counts.
pub helper game(puzzle: Puzzle, on.win: Int) {
  pub var meeting = Meeting(puzzle)
  pub live shown = playback(@meeting.rounds[0])
  pub live buttons = controls(@meeting, @shown.is_counting, on.rule: rule(value))
  pub live pointer = pointing()

  // The gym that the player sees, which lags behind the meeting's during a count.
  pub live gym = @shown.gym
  pub live has_ruled = @meeting.rulings_made() > 0
  pub live is_won = @meeting.is_won() and not @shown.is_counting

  fn rule(ruling: Ruling) {
    @meeting.rule(ruling)
    @shown.show_ruling(ruling, @meeting)
    @buttons.reset()

    // The pressed button would otherwise forecast its next ruling, such as Reopen after Close.
    @pointer.consider(none)
    if @meeting.is_won() { on.win(@meeting.rulings_made()) }
  }

  pub fn skip() { @shown.show_outcome(@meeting) }

  pub fn undo() {
    if not @has_ruled { return }

    @meeting.undo()
    show_rewound()
  }

  pub fn start_over() {
    if not @has_ruled { return }

    @meeting = Meeting(puzzle)
    show_rewound()
  }

  fn show_rewound() {
    @shown.show_outcome(@meeting)
    @buttons.reset()
  }
}
