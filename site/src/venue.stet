// What an address asks for. Addresses are read and written here, and nowhere else.
import router

import ./puzzles/agenda { puzzles }
import ./puzzles/schools { SchoolKind }

// One of the numbered puzzles, which count from 1, or a made-up school.
pub type Venue = agenda(Int) | school(SchoolKind, Int)

pub fn Venue.address(self) -> Href {
  match self {
    :agenda(number) => "/?puzzle={number}"
    :school(:plain, number) => "/?school={number}"
    :school(:merger, number) => "/?merger={number}"
  }
}

// This is none if the address is damaged. It doesn't leave the query to a view's parameters, since
// one that's empty or unreadable would then pass for one that's absent.
pub fn current_venue(where_left_off: Int) -> Venue? {
  if router.query("school") is some(text) { return :school(:plain, try text.to_int()) }
  if router.query("merger") is some(text) { return :school(:merger, try text.to_int()) }

  number = if router.query("puzzle") is some(text) { try text.to_int() } else { where_left_off }
  if 1 <= number <= puzzles.size { :agenda(number) } else { none }
}

// The kind of school that Another school leads to, which allows merging just if this venue does.
pub fn Venue.next_kind(self) -> SchoolKind {
  match self {
    :agenda(number) => if puzzles[number - 1].allows_merging { :merger } else { :plain }
    :school(kind, _) => kind
  }
}
