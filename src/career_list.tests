import ./record { outcomes_with }

pub fn career_list_with(take outcomes: List<Outcome>) -> CareerList {
  CareerList { career: Frozen.of(Career.new(0)), outcomes: Frozen.of(outcomes) }
}

test "the picked row stops at either end" {
  var list = career_list_with(outcomes_with([(0, 1), (0, 1), (0, 1)])), rows = List<Size>()
  for step in [-1, 1, 1, 1, -1] {
    list.move_down(step)
    rows.push(list.row)
  }

  expect rows == [0, 1, 2, 2, 1]
}
