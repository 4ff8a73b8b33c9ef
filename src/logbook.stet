// The career page while it's open: the finished seasons, and the one that's picked.
import ./career { Career }
import ./record { Outcome, outcomes_of }

// `row` counts from the newest season. The outcomes are Frozen because the interface copies its
// state at every key.
pub type Logbook { pub readonly outcomes: Frozen<List<Outcome>>, pub readonly row: Size = 0 }

pub fn Logbook.of(career: Career) -> Logbook {
  Logbook { outcomes: Frozen.of(outcomes_of(career)) }
}

pub fn Logbook.at_row(self, row: Size) -> Outcome { @outcomes[@outcomes.size - 1 - row] }

// Stops at either end of the list.
pub fn Logbook.move_down(edit self, rows: Int) {
  if 0 <= @row + rows < @outcomes.size { @row += rows }
}
