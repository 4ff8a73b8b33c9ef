// A row for each finished season, below how the seasons compare.
import extra/tui { Frame, Style }
import ../career_list { CareerList }
import ../ranks { rank }
import ../record { Outcome, Share, find_best, split_recent, total_share }
import ./paint { accent, bold, faint, plain, right_aligned, rule, signed }

const list_row = 7
const visible_rows = 15

pub fn draw(edit page: Frame, list: CareerList) {
  if list.outcomes.is_empty() {
    page.put(2, 2, "No season is finished yet.", bold)
    page.put(2, 3, "A season joins your record when its last day is published.", plain)
    return
  }

  draw_comparison(edit page, list.outcomes.value)
  count = list.outcomes.size
  rule(edit page, list_row - 2, "{count.with_noun("season", "seasons")}, newest first")
  draw_cells(
    edit page,
    list_row - 1,
    ["season", "seed", "score", "share", "rank", "sound calls"],
    faint,
  )

  // The picked row stays in the middle, except near the ends of the list.
  top = (list.row - visible_rows / 2).clamp(0, max(count - visible_rows, 0))
  for row in top..min(top + visible_rows, count) {
    draw_outcome(edit page, list_row + row - top, list.at_row(row), is_picked: row == list.row)
  }

  page.put(
    2,
    22,
    "A share is your score as a percentage of what the true odds would have scored.",
    faint,
  )
}

fn draw_comparison(edit page: Frame, outcomes: [Outcome]) {
  best = outcomes[find_best(outcomes)]
  page.put(2, 2, "Your best is ", plain)
  page.append("season {best.number}", Style { ..accent, bold: true })
  page.append(", with a share of {percent(best.share)}.", plain)

  (earlier, latest) = split_recent(outcomes)
  page.put(2, 3, "Latest {latest.size.with_noun("season", "seasons")}: ", plain)
  page.append(percent(total_share(latest)), bold)
  if not earlier.is_empty() {
    page.append("     Earlier {earlier.size.with_noun("season", "seasons")}: ", plain)
    page.append(percent(total_share(earlier)), bold)
  }
}

fn draw_outcome(edit page: Frame, row: Int, outcome: Outcome, is_picked: Bool) {
  share = outcome.share
  cells: [Text; 6] = [
    "{outcome.number}",
    "{outcome.seed}",
    signed(share.points),
    percent(share),
    rank(share.points, share.best_points).title,
    "{outcome.sound_calls} of {outcome.visited_calls}",
  ]
  if is_picked { page.put(0, row, "▸", bold) }
  draw_cells(edit page, row, cells, if is_picked { bold } else { plain })
}

fn draw_cells(edit page: Frame, row: Int, cells: [Text; 6], style: Style) {
  for at, end in [8, 19, 31, 40] { right_aligned(edit page, end, row, cells[at], style) }
  page.put(44, row, cells[4], style)
  right_aligned(edit page, 78, row, cells[5], style)
}

fn percent(share: Share) -> Text { "{share.percent()}%" }
