// The buttons that make rulings: what each would do, which can be pressed, and which is hinted at.
import ./hints { Hint, hint_for }
import ./rules/counts { Ruling }
import ./rules/gym { Minimum }
import ./rules/mascots { Mascot }
import ./rules/meeting { Meeting }
import ./rules/migrations { Migration, first_wave }
import ./rules/pairs { Pair }

// A `corner` closes, reopens or splits its mascot. A merge takes two presses, on the guest's
// `merge` and then on the host's.
pub type Control = corner(Mascot) | merge(Mascot) | minimum(Minimum)

// Nothing can be pressed during a count, since it would apply to a gym that the player hasn't seen.
pub helper controls(meeting: Meeting, is_counting: Bool, on.rule: Ruling) {
  // The guest that has been picked for a merge, and is waiting for a host.
  pub var picked: Mascot? = none
  pub var hint: Hint? = none

  pub live allows_hint = not is_counting and not meeting.is_won()

  // This is none if the button would only pick a guest, or back out.
  fn ruling_of(control: Control) -> Ruling? {
    gym = meeting.gym()
    match control {
      :corner(mascot) if gym.is_guest(mascot) => :split(mascot)
      :corner(mascot) => if gym.open.has(mascot) { :close(mascot) } else { :reopen(mascot) }
      :merge(host) => {
        guest = try @picked
        if guest == host { none } else { :merge(Pair { guest, host }) }
      }
      :minimum(minimum) => :set_minimum(minimum)
    }
  }

  // Only a merge is taken while a guest is picked, so that missing the host's button costs nothing.
  pub fn allows(control: Control) -> Bool {
    if is_counting { return false }

    if ruling_of(control) is some(ruling) {
      (@picked is none or ruling is :merge(_)) and meeting.allows(ruling)
    } else {
      control is :merge(guest)
        and meeting.gym().open.any(host => meeting.allows(:merge(Pair { guest, host })))
    }
  }

  pub fn forecast_of(control: Control) -> List<Migration> {
    if allows(control) and ruling_of(control) is some(ruling) {
      first_wave(meeting.gym(), ruling)
    } else {
      []
    }
  }

  // Whether this is the next button to press, for a player who is taking the hint.
  pub fn is_hinted(control: Control) -> Bool {
    suggested = @hint?.ruling else return false
    if suggested is :merge(pair) and @picked is none { return control == :merge(pair.guest) }

    allows(control) and ruling_of(control) == suggested
  }

  pub fn press(control: Control) {
    if not allows(control) { return }

    if ruling_of(control) is some(ruling) {
      on.rule(ruling)
    } else if control is :merge(guest) {
      @picked = if @picked is none { some(guest) } else { none }
    }
  }

  pub fn back_out() { @picked = none }

  pub fn ask_for_hint() {
    if not @allows_hint { return }

    back_out()
    @hint = hint_for(meeting)
  }

  // A picked guest and a hint are about the meeting as it stood, so they go whenever it changes.
  pub fn reset() {
    back_out()
    @hint = none
  }
}
