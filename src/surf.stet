// The four sizes of surf, and the heights that they stand for.

// In tenths of a metre, which is also how it's shown, so a height never seems to be the wrong size.
pub type Height = Int where it >= 0

pub table Surf | heights: Str {
  flat         | "0-0.4"
  small        | "0.5-0.9"
  good         | "1-1.9"
  wild         | "2 m+"
}

pub table size_of(height: Height) -> Surf {
  0..=4   => :flat
  5..=9   => :small
  10..=19 => :good
  else    => :wild
}

pub fn metres(height: Height) -> Text { "{height / 10}.{height % 10} m" }

test "each size starts where its label says" {
  expect [0, 4, 5, 9, 10, 19, 20, 99].map(height => size_of(height))
    == [:flat, :flat, :small, :small, :good, :good, :wild, :wild]
  expect metres(4) == "0.4 m" and metres(20) == "2.0 m"
}
