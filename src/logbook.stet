// The career page while it's open: the finished seasons, and the one that's picked.
import ./bookmark { Bookmark }
import ./career { Career }
import ./record { Outcome, outcomes_of, reveal_of }
import ./reveals { Reveal }

// What grows with the career is Frozen, because the interface copies its state at every key.
pub type Logbook {
  career: Frozen<Career>,
  pub readonly outcomes: Frozen<List<Outcome>>,
  // This counts from the newest season.
  pub readonly row: Size = 0,
  // The season that's open over the list, and the place in it.
  pub opened: Reveal? = none,
  pub bookmark: Bookmark = Bookmark {},
}

pub fn Logbook.of(take career: Frozen<Career>) -> Logbook {
  outcomes = Frozen.of(outcomes_of(career.value))
  Logbook { career, outcomes }
}

pub fn Logbook.at_row(self, row: Size) -> Outcome { @outcomes[@outcomes.size - 1 - row] }

// Stops at either end of the list.
pub fn Logbook.move_down(edit self, rows: Int) {
  if 0 <= @row + rows < @outcomes.size { @row += rows }
}

pub fn Logbook.open_row(edit self) {
  if @outcomes.is_empty() { return }
  @opened = reveal_of(@career.value, @at_row(@row))
  @bookmark = Bookmark {}
}
