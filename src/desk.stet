// The forecast that's being written, and the cursor in it.
import ./chances { Chances, Lean, Percent }
import ./coast { Beach, beach_count }
import ./forecast { Forecast }
import ./surf { Surf }

pub type Desk {
  pub readonly draft: Forecast,
  pub readonly beach: Beach = :drongo,
  pub readonly size: Surf = :flat,
  // For each beach, the cells that have been set, the oldest first.
  typed: List<List<Surf>>,
}

pub fn Desk.new() -> Desk {
  Desk { draft: Forecast.even(), typed: List.filled(beach_count, []) }
}

pub fn Desk.move_down(edit self, rows: Int) {
  @beach = Beach.all[(Int(@beach) + rows).floor_mod(beach_count)]
}

pub fn Desk.move_right(edit self, columns: Int) {
  @size = Surf.all[(Int(@size) + columns).floor_mod(Surf.all.size)]
}

pub fn Desk.start_next_row(edit self) {
  @move_down(1)
  @size = :flat
}

// Sets the cell and moves on, so that the whole table can be typed as a run of digits.
pub fn Desk.enter(edit self, percent: Percent) {
  @set(percent)
  if @size is :wild { @start_next_row() } else { @move_right(1) }
}

// Goes back to the cell that `enter` would have come from.
pub fn Desk.step_back(edit self) {
  if @size is :flat { @move_down(-1) }
  @move_right(-1)
}

pub fn Desk.nudge(edit self, points: Int) {
  @set((@draft.at(@beach).percent(@size) + points).clamp(0, 100))
}

pub fn Desk.set(edit self, percent: Percent) {
  size = @size
  edit held = @typed[Int(@beach)]
  held.retain(other => other != size)
  @draft.at(@beach).set(size, percent, held)
  held.push(size)
}

pub fn Desk.lean_row(edit self, lean: Lean) {
  claim identical(self, Desk { ..old self, draft: @draft })
  claim every beach: Beach {
    before = (old @draft).at(beach)
    @draft.at(beach) == if beach == @beach { before.leaned(lean) } else { before }
  }

  @draft.at(@beach) = @draft.at(@beach).leaned(lean)
}

pub fn Desk.lean_table(edit self, lean: Lean) {
  claim identical(self, Desk { ..old self, draft: @draft })
  claim every beach: Beach { @draft.at(beach) == (old @draft).at(beach).leaned(lean) }

  for edit row in @draft.rows { row = row.leaned(lean) }
}

pub fn Desk.reset_row(edit self) {
  @draft.at(@beach) = Chances.even()
  @typed[Int(@beach)].clear()
}
