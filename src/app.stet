// Where the player is in the game. This module knows nothing of keys or drawing.
import file_changes { Snapshot }
import system { FsError }
import ./bookmark { Bookmark }
import ./career { Career, carries_on, is_replay }
import ./career_folder { SavedCareer }
import ./career_list { CareerList }
import ./desk { Desk }
import ./forecast { Forecast }
import ./reveals { Reveal }
import ./season { Season, day_count, is_same_sea }

// Six digits are easy to pass on to a friend.
pub const random_seeds = 1_000_000

pub type Stage = morning | evening | over(Reveal)

// A page that's open over the stage.
pub type Overlay = notebook | help

// What a dialog is asking the player to confirm.
pub type Question = quit | give_up

pub type App {
  pub readonly seed: u32,
  pub readonly season: Season,
  pub readonly stage: Stage = :morning,
  // This is none in practice.
  pub readonly saved: SavedCareer? = none,
  // Why the last step wasn't taken, until one is.
  pub save_failure: FsError? = none,
  pub desk: Desk,
  // The career page, if it's open. The help page can open over it.
  pub career_list: CareerList? = none,
  pub overlay: Overlay? = none,
  pub question: Question? = none,
  pub bookmark: Bookmark = Bookmark {},
}
  // A reveal is only ever of this season, once it's over.
  claim match @stage {
    :morning => not @season.is_over()
    :evening => not @season.evenings.is_empty()
    :over(finished) => @season.revealed() == finished.truth
      and finished.seed == @seed
      and finished.points == @season.points()
  }

  // In a career, the season on the screen is the one that was saved, with no day more or less.
  claim if @saved is some(kept) {
    @seed == kept.career.current.seed and is_replay(@season, kept.career.current)
  }

  // No step leaves the career, or takes back anything in it.
  claim every method {
    match (old @saved, @saved) {
      (some(before), some(after)) => carries_on(before.career.value, after.career.value)
      (before, after) => before is none and after is none
    }
  }

  // A season's own claims don't stop it from being swapped for another.
  claim every method { old @stage is :over(_) or is_same_sea(@season, old @season) }

// Begins a practice season.
pub fn App.new(seed: u32) -> App { App { seed, season: Season.new(seed), desk: Desk.new() } }

// Carries on from the evening of the last published day, or else from the first morning.
pub fn App.resume(take kept: SavedCareer) -> App {
  claim result.saved is some(resumed) and resumed.career == (old kept).career
  claim if result.season.evenings.is_empty() {
    result.stage is :morning
  } else {
    result.stage is :evening
  }

  season = kept.career.current.replay()
  stage: Stage = if season.evenings.is_empty() { :morning } else { :evening }
  App { seed: kept.career.current.seed, season, stage, saved: kept, desk: Desk.new() }
}

pub fn random_seed() -> u32 { u32(Random.below(random_seeds)) }

fn fresh_seed(career: Career) -> u32 {
  claim not career.has_had(result)

  loop {
    seed = random_seed()
    if not career.has_had(seed) { return seed }
  }
}

// A career loses only the morning's table, but practice loses the whole season.
pub fn App.would_lose_work(self) -> Bool {
  if @saved is none {
    not @season.evenings.is_empty() and @stage is not :over(_)
  } else {
    @desk.draft != Forecast.even()
  }
}

// It's a career, and all that may differ is what it knows about its file.
spec fn stays_put(before: App, after: App) -> Bool {
  before.saved is some(was)
    and after.saved is some(kept)
    and kept.career == was.career
    and identical(App { ..after, saved: before.saved }, before)
}

// Publishes the morning's forecast, goes on from the evening's reports, or starts the next season.
pub fn App.advance(edit self) {
  claim if fails { stays_put(old self, self) }
  claim if old @saved is none { Snapshot.replace_if_unchanged never called }

  // A career never plays a seed twice.
  claim if succeeds and old @stage is :over(_) and old @saved is some(kept) {
    @seed != old @seed and every played in kept.career.earlier { played.seed != @seed }
  }

  // What's published is what was on the desk, and nothing else adds or changes an evening.
  claim fails or match old @stage {
    :morning => @stage is :evening
      and @season.evenings.size == (old @season).evenings.size + 1
      and @season.evenings[..@season.evenings.size - 1] == (old @season).evenings
      and @season.evenings[@season.evenings.size - 1].forecast == (old @desk).draft
    :evening => @season == old @season and (@stage is :over(_)) == @season.is_over()
    :over(_) => @season.evenings.is_empty()
  }

  match @stage {
    :morning => {
      if edit @saved is some(kept) { kept.publish([@desk.draft]) }
      @season.publish(@desk.draft)
      @desk = Desk.new()
      @stage = :evening
    }
    :evening => @stage = if Reveal.of(@seed, @season) is some(finished) {
      :over(finished)
    } else {
      :morning
    }
    :over(_) => if edit @saved is some(kept) {
      kept.begin_season(fresh_seed(kept.career.value))
      prove kept.career.current.seed != @seed
      self = App.resume(kept)
    } else {
      self = App.new(@seed +% 1)
    }
  }
}

// Publishes even tables for today and every day that's left, and opens the reveal.
pub fn App.give_up(edit self) {
  require @stage is :morning
  claim if fails { stays_put(old self, self) }
  claim if old @saved is none { Snapshot.replace_if_unchanged never called }
  claim if succeeds {
    @stage is :over(_)
      and @season.evenings[..(old @season).evenings.size] == (old @season).evenings
      and every at in (old @season).evenings.size..day_count {
        @season.evenings[at].forecast == Forecast.even()
      }
  }

  rest = List.filled(day_count - @season.evenings.size, Forecast.even())
  if edit @saved is some(kept) { kept.publish(rest) }
  publish_each(edit @season, rest)
  @desk = Desk.new()
  @stage = :over(Reveal.of(@seed, @season) else panic("every day has been published"))
}

fn publish_each(edit season: Season, forecasts: [Forecast]) {
  claim is_same_sea(season, old season)
  claim season.evenings.size == (old season).evenings.size + forecasts.size
  claim season.evenings[..(old season).evenings.size] == (old season).evenings
  claim every at in (old season).evenings.size..season.evenings.size {
    season.evenings[at].forecast == forecasts[at - (old season).evenings.size]
  }

  for forecast in forecasts { season.publish(forecast) }
}
