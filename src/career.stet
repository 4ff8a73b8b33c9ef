// What was published in each season of a career. Everything else follows from that and the seeds.
import bytes { Bytes }
import ./forecast { Forecast }
import ./season { Season, day_count, is_same_sea }

pub data Played { seed: u32, forecasts: List<Forecast> = [] } where forecasts.size <= day_count

// `current` stays as it is after its last day, until the next season begins.
pub type Career { pub readonly earlier: List<Played> = [], pub readonly current: Played }
  claim every played in @earlier { played.forecasts.size == day_count }

  // A forecast stands once it's published, and a finished season never changes.
  claim every method { carries_on(old self, self) }

pub Career is Bytes { is_saved = true }

pub spec fn carries_on(before: Career, after: Career) -> Bool {
  if after.earlier == before.earlier {
    after.current.seed == before.current.seed
      and after.current.forecasts.size >= before.current.forecasts.size
      and after.current.forecasts[..before.current.forecasts.size] == before.current.forecasts
  } else {
    after.earlier == before.earlier + [before.current]
  }
}

pub fn Career.new(seed: u32) -> Career { Career { current: Played { seed } } }

pub fn Career.publish(edit self, forecasts: [Forecast]) {
  require @current.forecasts.size + forecasts.size <= day_count

  @current = Played { ..@current, forecasts: @current.forecasts + forecasts }
}

pub fn Career.begin_season(edit self, seed: u32) {
  require @current.is_finished()
  proved require not @has_had(seed)

  @earlier.push(replace(edit @current, Played { seed }))
}

pub fn Career.has_had(self, seed: u32) -> Bool {
  @current.seed == seed or @earlier.any(played => played.seed == seed)
}

// The seasons that have had their last day, the earliest first.
pub fn Career.finished(self) -> List<Played> {
  claim every played in result { played.forecasts.size == day_count }
  claim result == if @current.forecasts.size == 28 { @earlier + [@current] } else { @earlier }

  if @current.is_finished() { @earlier + [@current] } else { @earlier }
}

// Whatever a career does next, its record keeps every season in its place.
pub proof fn the_record_only_grows(before: Career, after: Career) {
  require carries_on(before, after)
  claim before.finished().size <= after.finished().size
  claim after.finished()[..before.finished().size] == before.finished()
}

fn Played.is_finished(self) -> Bool { @forecasts.size == day_count }

// Deals the season again, and publishes the same forecasts.
pub fn Played.replay(self) -> Season {
  claim is_replay(result, self)

  var season = Season.new(@seed)
  for forecast in @forecasts { season.publish(forecast) }
  season
}

// The season was dealt from this seed, and has had just these forecasts.
pub spec fn is_replay(season: Season, played: Played) -> Bool {
  is_same_sea(season, Season.new(played.seed))
    and season.evenings.size == played.forecasts.size
    and every at in 0..played.forecasts.size {
      season.evenings[at].forecast == played.forecasts[at]
    }
}

// However many sittings it took, the same seed and forecasts make the same season.
pub proof fn sittings_change_nothing(a: Season, b: Season, played: Played) {
  require is_replay(a, played) and is_replay(b, played)
  claim a == b
}
