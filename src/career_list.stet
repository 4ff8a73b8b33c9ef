// The list on the career page while it's open: the finished seasons, and the one that's picked.
import ./bookmark { Bookmark }
import ./career { Career }
import ./record { Outcome, outcomes_of, reveal_of }
import ./reveals { Reveal }

// What grows with the career is Frozen, because the interface copies its state at every key.
pub type CareerList {
  career: Frozen<Career>,
  pub readonly outcomes: Frozen<List<Outcome>>,
  // This counts from the newest season.
  pub readonly row: Size = 0,
  // The season that's open over the list, and the place in it.
  pub opened: Reveal? = none,
  pub bookmark: Bookmark = Bookmark {},
}

pub fn CareerList.of(take career: Frozen<Career>) -> CareerList {
  outcomes = Frozen.of(outcomes_of(career.value))
  CareerList { career, outcomes }
}

pub fn CareerList.at_row(self, row: Size) -> Outcome { @outcomes[@outcomes.size - 1 - row] }

// Stops at either end of the list.
pub fn CareerList.move_down(edit self, rows: Int) {
  if 0 <= @row + rows < @outcomes.size { @row += rows }
}

pub fn CareerList.open_row(edit self) {
  if @outcomes.is_empty() { return }
  @opened = reveal_of(@career.value, @at_row(@row))
  @bookmark = Bookmark {}
}
