// A season's play. All of its waves are drawn before the first morning, and only this module can
// see them until the last forecast is in.
import random { Rng }
import ./coast { Banks, Beach, Coast, bank_count, beach_count, draw_coast }
import ./forecast { Forecast }
import ./score { Points }
import ./surf { Height, size_of }
import ./surfers { Surfer, goes_to }
import ./weather { Buoy, Conditions, Morning }

pub const day_count = 28

pub data Day { morning: Morning, conditions: Conditions, waves: [Height; beach_count] }
pub data Truth { coast: Coast, days: List<Day> } where days.size == day_count

// What the forecaster knows at the end of a day.
pub data Evening { forecast: Forecast, conditions: Conditions, reports: [Height?; beach_count] }

pub type Season { truth: Truth, pub readonly evenings: List<Evening> = [] }
  claim every day in @truth.days { follows_habits(day, @truth.coast) }
  claim @evenings.size <= day_count
  claim every at in 0..@evenings.size { reports_truly(@evenings[at], @truth.days[at]) }

  // Nothing that the forecaster does changes a beach's habits, or any day's waves.
  claim every method { @truth == old @truth }

// Lets another module's claims say that the habits and waves are unchanged, without seeing them.
pub spec fn is_same_sea(a: Season, b: Season) -> Bool { a.truth == b.truth }

// One buoy was right, and each beach's waves are what its habits make of that swell.
spec fn follows_habits(day: Day, beaches: Coast) -> Bool {
  (any buoy: Buoy { day.conditions == day.morning.if_right(buoy) }) and every at in 0..beach_count {
    any banks: Banks { day.waves[at] == beaches[at].waves(day.conditions, banks) }
  }
}

spec fn reports_truly(evening: Evening, day: Day) -> Bool {
  evening.conditions == day.conditions and every beach: Beach {
    if any surfer: Surfer { goes_to(surfer, evening.forecast, beach) } {
      evening.reports[Int(beach)] == day.waves[Int(beach)]
    } else {
      evening.reports[Int(beach)] is none
    }
  }
}

pub fn Season.new(seed: Int) -> Season {
  var rng = random.new(seed)
  beaches = draw_coast(edit rng)
  days = List.filled_by(day_count, _ => Day.draw(edit rng, beaches))
  Season { truth: Truth { coast: beaches, days } }
}

fn Day.draw(edit rng: Rng, beaches: Coast) -> Day {
  claim follows_habits(result, beaches)

  morning = Morning.draw(edit rng)
  conditions = morning.draw_conditions(edit rng)
  var waves: [Height; beach_count] = [0; beach_count]
  for at, habits in beaches { waves[at] = habits.waves(conditions, rng.below(bank_count)) }
  Day { morning, conditions, waves }
}

pub fn Season.is_over(self) -> Bool { @evenings.size == day_count }

pub fn Season.morning(self) -> Morning {
  require not @is_over()
  claim result == @truth.days[@evenings.size].morning

  @truth.days[@evenings.size].morning
}

pub fn Season.publish(edit self, forecast: Forecast) {
  require not @is_over()
  claim @evenings.size == (old @evenings).size + 1
  claim @evenings[..@evenings.size - 1] == old @evenings
  claim @evenings[@evenings.size - 1].forecast == forecast

  @evenings.push(@truth.days[@evenings.size].evening(forecast))
}

pub fn Day.evening(self, forecast: Forecast) -> Evening {
  claim reports_truly(result, self) and result.forecast == forecast

  var reports: [Height?; beach_count] = [none; beach_count]
  for surfer in Surfer.all {
    if surfer.destination(forecast) is some(beach) { reports[Int(beach)] = @waves[Int(beach)] }
  }

  Evening { forecast, conditions: @conditions, reports }
}

pub fn Season.revealed(self) -> Truth? {
  claim if @evenings.size < day_count { result is none } else { result == @truth }

  if @is_over() { @truth } else { none }
}

pub fn Season.points(self) -> Points { @evenings.sum(evening => evening.points()) }

pub fn Evening.report(self, beach: Beach) -> Height? { @reports[Int(beach)] }

// A beach without a report isn't scored, since its points would give its waves away.
pub fn Evening.points_at(self, beach: Beach) -> Points? {
  claim match @reports[Int(beach)] {
    some(waves) => result == score.points(@forecast.rows[Int(beach)], size_of(waves))
    none => result is none
  }

  score.points(@forecast.at(beach), size_of(try @report(beach)))
}

pub fn Evening.points(self) -> Points { Beach.all.filter_map(beach => @points_at(beach)).sum() }

// Two unfinished seasons that have shown the same so far can't be told apart by asking them,
// whatever their habits, unseen waves, right buoys and days to come. Add any new query here.
pub proof fn queries_keep_secrets(a: Season, b: Season) {
  require a.evenings == b.evenings and a.evenings.size < day_count
  require a.truth.days[a.evenings.size].morning == b.truth.days[a.evenings.size].morning
  claim a.morning() == b.morning() and a.is_over() == b.is_over()
  claim a.points() == b.points() and a.revealed() == b.revealed()
}

// An evening is the same, score and all, whatever the waves were where nobody went.
pub proof fn evenings_keep_secrets(a: Day, b: Day, forecast: Forecast) {
  require a.conditions == b.conditions
  require every beach: Beach, surfer: Surfer {
    if goes_to(surfer, forecast, beach) { a.waves[Int(beach)] == b.waves[Int(beach)] }
  }

  claim a.evening(forecast) == b.evening(forecast)
}
