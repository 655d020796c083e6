// The state of the puzzle that's being played. The meeting settles a ruling all at once, and this
// shows its counts one after another, so that the player can follow them.
import ./hints { Hint, hint_for }
import ./minutes { Minute, minute_of, minutes_of }
import ./rules/counts { Ruling }
import ./rules/gym { Minimum }
import ./rules/mascots { Mascot }
import ./rules/meeting { Meeting }
import ./rules/migrations { Migration, first_wave }
import ./rules/pairs { Pair }
import ./rules/puzzle { Puzzle }
import ./rules/rulings { round_of }

pub const walking_time = 1200ms
const warning_time = 600ms

// A button that makes a ruling. A `corner` closes, reopens or splits its mascot. A merge takes two
// presses, on the guest's `merger` and then on the host's.
pub type Control = corner(Mascot) | merger(Mascot) | minimum(Minimum)

// `on.win` gets the number of rulings as soon as the winning one is made, since the player may not
// stay to watch its counts.
pub helper game(puzzle: Puzzle, on.win: Int) {
  pub var meeting = Meeting(puzzle)
  pub var hint: Hint? = none
  var shown_count = 1

  // The guest that has been picked for a merge, and is waiting for a host.
  pub var picked: Mascot? = none

  // The clique that the pointer is on, in the gym or in the table.
  pub var spotlight: Int? = none

  // The button that has the pointer or the focus. Its ruling can change while it does.
  var considered: Control? = none

  live all_counts = @meeting.counts()
  pub live counts = @all_counts[..@shown_count].list()
  pub live gym = @counts[@shown_count - 1].gym

  // Every press is announced, though one in a run has no line of its own in the minutes.
  var just_ruled: Minute? = none

  pub live news =
    @just_ruled else minutes_of(@counts).last() else panic("a meeting has its opening count")

  // The corner that dissolves at the next count.
  pub live doomed = if @all_counts.get(@shown_count)?.cause is some(:dissolved(mascot)) {
    some(mascot)
  } else {
    none
  }

  pub live has_ruled = @meeting.rulings_made() > 0
  pub live is_counting = show_counts.running
  pub live awaits_ruling = not @is_counting and not @meeting.is_won()
  pub live is_won = @meeting.is_won() and not @is_counting

  pub live forecast: List<Migration> = @considered.map(control => forecast_of(control)) else []

  task open_meeting {
    if @doomed is not none { show_counts() }
  }

  action show_counts() {
    restart if running

    await sleep(walking_time)
    while @shown_count < @all_counts.size {
      await sleep(warning_time)
      @shown_count += 1
      @just_ruled = none
      await sleep(walking_time)
    }
  }

  // This is none if the button would only pick a guest, or back out.
  fn ruling_of(control: Control) -> Ruling? {
    match control {
      :corner(mascot) if @gym.is_guest(mascot) => :split(mascot)
      :corner(mascot) => if @gym.open.has(mascot) { :close(mascot) } else { :reopen(mascot) }
      :merger(host) => {
        guest = try @picked
        if guest == host { none } else { :merge(Pair { guest, host }) }
      }
      :minimum(minimum) => :set_minimum(minimum)
    }
  }

  // No ruling is taken during a count, since it would apply to a gym that the player hasn't seen.
  // Nor is any but a merge while a guest is picked, so that missing the host's button costs
  // nothing.
  pub fn allows(control: Control) -> Bool {
    if @is_counting { return false }

    if ruling_of(control) is some(ruling) {
      (@picked is none or ruling is :merge(_)) and @meeting.allows(ruling)
    } else {
      control is :merger(guest)
        and @gym.open.any(host => @meeting.allows(:merge(Pair { guest, host })))
    }
  }

  pub fn forecast_of(control: Control) -> List<Migration> {
    if allows(control) and ruling_of(control) is some(ruling) {
      first_wave(@gym, ruling)
    } else {
      []
    }
  }

  // Whether this is the next button to press, for a player who is taking the hint.
  pub fn is_hinted(control: Control) -> Bool {
    suggested = @hint?.ruling else return false
    if suggested is :merge(pair) and @picked is none { return control == :merger(pair.guest) }

    allows(control) and ruling_of(control) == suggested
  }

  pub fn press(control: Control) {
    if not allows(control) { return }

    if ruling_of(control) is some(ruling) {
      rule(ruling)
    } else if control is :merger(guest) {
      @picked = if @picked is none { some(guest) } else { none }
    }
  }

  fn rule(ruling: Ruling) {
    round = round_of(ruling, @gym)
    @just_ruled = minute_of(@gym, round.counts[0])
    @meeting.rule(ruling)
    @considered = none
    @picked = none
    @hint = none

    // A run rewrites its earlier counts, so this goes by the recounts that are yet to be seen.
    @shown_count = @all_counts.size - (round.counts.size - 1)

    // Any other ruling moves someone or dissolves a corner, which the player has to see first.
    is_uneventful = round.sets_minimum() and round.counts.size == 1
    if not is_uneventful { show_counts() }
    if @meeting.is_won() { on.win(@meeting.rulings_made()) }
  }

  pub fn back_out() { @picked = none }

  pub fn ask_for_hint() {
    if not @awaits_ruling { return }

    @picked = none
    @hint = hint_for(@meeting)
  }

  pub fn consider(control: Control?) { @considered = control }

  pub fn shine_on(clique: Int?) { @spotlight = clique }

  pub fn skip_to_outcome() {
    show_counts.stop()
    @picked = none
    @hint = none
    @just_ruled = none
    @shown_count = @all_counts.size
  }

  pub fn undo() {
    if not @has_ruled { return }

    @meeting.undo()
    skip_to_outcome()
  }

  pub fn start_over() {
    if not @has_ruled { return }

    @meeting = Meeting(puzzle)
    skip_to_outcome()
  }
}
