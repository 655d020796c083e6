// The state of the puzzle that's being played. The meeting settles a ruling all at once, and this
// shows its counts one after another, so that the player can follow them.
import ./hints { Hint, hint_for }
import ./rules/counts { Ruling }
import ./rules/meeting { Meeting }
import ./rules/migrations { Migration, first_wave }
import ./rules/puzzle { Puzzle }

pub const walking_time = 1200ms
const warning_time = 600ms

// `on.win` gets the number of rulings as soon as the winning one is made, since the player may not
// stay to watch its counts.
pub helper game(puzzle: Puzzle, on.win: Int) {
  pub var meeting = Meeting(puzzle)
  pub var hint: Hint? = none
  var shown_count = 1

  // The clique that the pointer is on, in the gym or in the table.
  pub var spotlight: Int? = none

  // The ruling whose button has the pointer or the focus.
  var considered: Ruling? = none

  live all_counts = @meeting.counts()
  pub live counts = @all_counts[..@shown_count].list()
  pub live gym = @counts[@shown_count - 1].gym

  // The corner that dissolves at the next count.
  pub live doomed = if @all_counts.get(@shown_count)?.cause is some(:dissolved(mascot)) {
    some(mascot)
  } else {
    none
  }

  pub live has_ruled = @meeting.rulings_made() > 0
  pub live is_counting = show_counts.running
  pub live awaits_ruling = not @is_counting and not @meeting.is_won()
  pub live is_won = @meeting.is_won() and not @is_counting

  pub live forecast: List<Migration> = if @considered is some(ruling) and allows(ruling) {
    first_wave(@gym, ruling)
  } else {
    []
  }

  task open_meeting {
    if @doomed is not none { show_counts() }
  }

  action show_counts() {
    restart if running

    await sleep(walking_time)
    while @shown_count < @all_counts.size {
      await sleep(warning_time)
      @shown_count += 1
      await sleep(walking_time)
    }
  }

  // No ruling is taken during a count, since it would apply to a gym that the player hasn't seen.
  pub fn allows(ruling: Ruling) -> Bool { not @is_counting and @meeting.allows(ruling) }

  pub fn rule(ruling: Ruling) {
    if not allows(ruling) { return }

    @meeting.rule(ruling)
    @considered = none
    @hint = none
    @shown_count += 1
    show_counts()
    if @meeting.is_won() { on.win(@meeting.rulings_made()) }
  }

  pub fn ask_for_hint() {
    if @awaits_ruling { @hint = hint_for(@meeting) }
  }

  pub fn consider(ruling: Ruling?) { @considered = ruling }

  pub fn shine_on(clique: Int?) { @spotlight = clique }

  pub fn skip_to_outcome() {
    show_counts.stop()
    @hint = none
    @shown_count = @all_counts.size
  }

  pub fn undo() {
    if not @has_ruled { return }

    @meeting.undo()
    skip_to_outcome()
  }

  pub fn start_over() {
    if not @has_ruled { return }

    @meeting = Meeting(puzzle)
    skip_to_outcome()
  }
}
