// The state of the puzzle that's being played.
import ./hints { Hint, hint_for }
import ./playback { playback }
import ./rules/counts { Ruling }
import ./rules/gym { Minimum }
import ./rules/mascots { Mascot }
import ./rules/meeting { Meeting }
import ./rules/migrations { Migration, first_wave }
import ./rules/pairs { Pair }
import ./rules/puzzle { Puzzle }

// A button that makes a ruling. A `corner` closes, reopens or splits its mascot. A merge takes two
// presses, on the guest's `merger` and then on the host's.
pub type Control = corner(Mascot) | merger(Mascot) | minimum(Minimum)

// `on.win` gets the number of rulings as soon as the winning one is made, since the player may not
// stay to watch its counts.
pub helper game(puzzle: Puzzle, on.win: Int) {
  pub var meeting = Meeting(puzzle)
  pub live shown = playback(@meeting.rounds[0])
  pub var hint: Hint? = none

  // The guest that has been picked for a merge, and is waiting for a host.
  pub var picked: Mascot? = none

  // The clique that the pointer is on, in the gym or in the table.
  pub var spotlight: Int? = none

  // The button that has the pointer or the focus. Its ruling can change while it does.
  var considered: Control? = none

  pub live gym = @shown.gym
  pub live has_ruled = @meeting.rulings_made() > 0
  pub live awaits_ruling = not @shown.is_counting and not @meeting.is_won()
  pub live is_won = @meeting.is_won() and not @shown.is_counting

  pub live forecast: List<Migration> = @considered.map(control => forecast_of(control)) else []

  // This is none if the button would only pick a guest, or back out.
  fn ruling_of(control: Control) -> Ruling? {
    match control {
      :corner(mascot) if @gym.is_guest(mascot) => :split(mascot)
      :corner(mascot) => if @gym.open.has(mascot) { :close(mascot) } else { :reopen(mascot) }
      :merger(host) => {
        guest = try @picked
        if guest == host { none } else { :merge(Pair { guest, host }) }
      }
      :minimum(minimum) => :set_minimum(minimum)
    }
  }

  // No ruling is taken during a count, since it would apply to a gym that the player hasn't seen.
  // Nor is any but a merge while a guest is picked, so that missing the host's button costs
  // nothing.
  pub fn allows(control: Control) -> Bool {
    if @shown.is_counting { return false }

    if ruling_of(control) is some(ruling) {
      (@picked is none or ruling is :merge(_)) and @meeting.allows(ruling)
    } else {
      control is :merger(guest)
        and @gym.open.any(host => @meeting.allows(:merge(Pair { guest, host })))
    }
  }

  pub fn forecast_of(control: Control) -> List<Migration> {
    if allows(control) and ruling_of(control) is some(ruling) {
      first_wave(@gym, ruling)
    } else {
      []
    }
  }

  // Whether this is the next button to press, for a player who is taking the hint.
  pub fn is_hinted(control: Control) -> Bool {
    suggested = @hint?.ruling else return false
    if suggested is :merge(pair) and @picked is none { return control == :merger(pair.guest) }

    allows(control) and ruling_of(control) == suggested
  }

  pub fn press(control: Control) {
    if not allows(control) { return }

    if ruling_of(control) is some(ruling) {
      rule(ruling)
    } else if control is :merger(guest) {
      @picked = if @picked is none { some(guest) } else { none }
    }
  }

  fn rule(ruling: Ruling) {
    @meeting.rule(ruling)
    @shown.show_ruling(ruling, @meeting)
    @considered = none
    forget_plans()
    if @meeting.is_won() { on.win(@meeting.rulings_made()) }
  }

  fn forget_plans() {
    @picked = none
    @hint = none
  }

  pub fn back_out() { @picked = none }

  pub fn ask_for_hint() {
    if not @awaits_ruling { return }

    @picked = none
    @hint = hint_for(@meeting)
  }

  pub fn consider(control: Control?) { @considered = control }

  pub fn shine_on(clique: Int?) { @spotlight = clique }

  pub fn skip() { @shown.show_outcome(@meeting) }

  pub fn undo() {
    if not @has_ruled { return }

    @meeting.undo()
    show_rewound()
  }

  pub fn start_over() {
    if not @has_ruled { return }

    @meeting = Meeting(puzzle)
    show_rewound()
  }

  fn show_rewound() {
    @shown.show_outcome(@meeting)
    forget_plans()
  }
}
