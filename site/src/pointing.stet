// What the player is pointing at.
import ./controls { Control }

pub helper pointing() {
  // The clique that the pointer is on, in the gym or in the table.
  pub var spotlight: Int? = none

  // The button that has the pointer or the focus. Its ruling can change while it does.
  pub var considered: Control? = none

  pub fn shine_on(clique: Int?) { @spotlight = clique }

  pub fn consider(control: Control?) { @considered = control }
}
