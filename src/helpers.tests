// Shorthand that several modules' tests use.
import ./chances { Chances, Percent }

pub fn row(flat: Percent, small: Percent, good: Percent, wild: Percent) -> Chances {
  Chances.from([flat, small, good, wild]) else panic("a test's row doesn't add up to 100")
}
