import ../career_list { career_list_with }
import ../record { outcomes_with, sample_career }
import ./reading { drawn, words_at }

fn page_of(list: CareerList) -> Frame { drawn((edit blank) => draw(edit blank, list)) }

test "the newest season comes first, below the best one and the two groups" {
  page = page_of(CareerList.of(Frozen.of(sample_career(6))))
  expect words_at(page, 2) == "Your best is season 3, with a share of 6%."
  expect words_at(page, 3) == "Latest 5 seasons: 0% Earlier 1 season: -25%"
  expect List.filled_by(8, at => words_at(page, 6 + at)) == [
    "season seed score share rank sound calls",
    "▸ 6 12 -192 -5% Blow-in 3 of 28",
    "5 11 -132 -4% Blow-in 3 of 28",
    "4 10 +108 2% Blow-in 5 of 28",
    "3 9 +228 6% Blow-in 4 of 28",
    "2 8 +168 3% Blow-in 2 of 28",
    "1 7 -916 -25% Blow-in 2 of 28",
    "",
  ]
}

test "there's no earlier figure until there are six seasons" {
  expect words_at(page_of(CareerList.of(Frozen.of(sample_career(3)))), 3) == "Latest 3 seasons: -5%"
  expect words_at(page_of(CareerList.of(Frozen.of(sample_career(1)))), 3) == "Latest 1 season: -25%"
  expect not page_of(CareerList.of(Frozen.of(sample_career(5)))).text().contains("Earlier")
}

test "the widest values don't run together" {
  var outcomes = outcomes_with([(-13999.98, 1335.14), (8399.98, 1335.14)])
  outcomes[1] = Outcome {
    ..outcomes[1],
    number: 99999,
    seed: 999999,
    sound_calls: 112,
    visited_calls: 112,
  }

  page = page_of(career_list_with(outcomes))
  expect words_at(page, 7) == "▸ 99999 999999 +8399.98 629% Legend of the Coast 112 of 112"
  expect words_at(page, 8) == "1 100 -13999.98 -1049% Blow-in 0 of 0"
}

test "a long list scrolls, so that the picked season is always among 15 in order" {
  count = each(15, 16, 40)
  var list = career_list_with(outcomes_with(List.filled(count, (0, 1000))))
  for picked in reverse 1..=count {
    page = page_of(list)
    numbers = List.filled_by(15, at => words_at(page, 7 + at, 1, 8).to_int() else panic("no row"))
    expect numbers == List.filled_by(15, at => numbers[0] - at)
    at = numbers.find(picked) else panic("the picked season isn't shown")
    expect words_at(page, 7 + at).starts_with("▸") and page.text().count("▸") == 1
    expect words_at(page, 22).ends_with("would have scored.") and words_at(page, 23) == ""
    list.move_down(1)
  }
}
