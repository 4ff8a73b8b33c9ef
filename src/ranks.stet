// What the locals call a forecaster, by their share of what the true odds would have scored.
import ./chances { Percent }
import ./score { Points }

pub table Rank | title: Str            | percent_of_best: Percent {
  blow_in      | "Blow-in"             | 0
  grommet      | "Grommet"             | 10
  weekender    | "Weekend Warrior"     | 25
  local        | "Local"               | 40
  legend       | "Legend of the Coast" | 55
}

pub fn rank(points: Points, best_points: Points) -> Rank {
  Rank.all.last_where(each => points * 100 >= best_points * each.percent_of_best) else :blow_in
}
