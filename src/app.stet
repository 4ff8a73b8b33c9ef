// Where the player is in the game. This module knows nothing of keys or drawing.
import ./desk { Desk }
import ./forecast { Forecast }
import ./review { Review }
import ./season { Season, day_count, is_same_sea }

pub type Stage = morning | evening | over(Review)

// A page that's open over the stage.
pub type Overlay = notebook | help

// What a dialog is asking the player to confirm.
pub type Question = quit | give_up

pub table Chapter | title: Str {
  coastline       | "The coastline"
  calls           | "Your calls"
  summary         | "Your season"
}

pub type App {
  pub readonly seed: u32,
  pub readonly season: Season,
  pub readonly stage: Stage = :morning,
  pub desk: Desk,
  pub overlay: Overlay? = none,
  pub question: Question? = none,
  // The page of the review that's open, and the day that's picked out there.
  pub readonly chapter: Chapter = :coastline,
  pub readonly reviewed_day: Size = 0,
}
  // A review is only ever of this season, once it's over.
  claim match @stage {
    :morning => not @season.is_over()
    :evening => not @season.evenings.is_empty()
    :over(judged) => @season.revealed() == judged.truth
  }

  // A season's own claims don't stop it from being swapped for another.
  claim every method { old @stage is :over(_) or is_same_sea(@season, old @season) }

pub fn App.new(seed: u32) -> App { App { seed, season: Season.new(seed), desk: Desk.new() } }

pub fn App.turn_chapter(edit self) {
  @chapter = Chapter.all[(Int(@chapter) + 1) % Chapter.all.size]
}

pub fn App.move_reviewed_day(edit self, days: Int) {
  @reviewed_day = (@reviewed_day + days).floor_mod(day_count)
}

// Publishes the morning's forecast, goes on from the evening's reports, or starts the next season.
pub fn App.advance(edit self) {
  // What's published is what was on the desk, and nothing else adds or changes an evening.
  claim match old @stage {
    :morning => @stage is :evening
      and @season.evenings.size == (old @season).evenings.size + 1
      and @season.evenings[..@season.evenings.size - 1] == (old @season).evenings
      and @season.evenings[@season.evenings.size - 1].forecast == (old @desk).draft
    :evening => @season == old @season and (@stage is :over(_)) == @season.is_over()
    :over(_) => @season.evenings.is_empty()
  }

  match @stage {
    :morning => {
      @season.publish(@desk.draft)
      @desk = Desk.new()
      @stage = :evening
    }
    :evening => @stage = if Review.of(@season) is some(judged) { :over(judged) } else { :morning }
    :over(_) => self = App.new(@seed +% 1)
  }
}

// Publishes even tables for today and every day that's left, and opens the review.
pub fn App.give_up(edit self) {
  require @stage is :morning
  claim @stage is :over(_)
  claim @season.evenings[..(old @season).evenings.size] == (old @season).evenings
  claim every at in (old @season).evenings.size..day_count {
    @season.evenings[at].forecast == Forecast.even()
  }

  while not @season.is_over() { @season.publish(Forecast.even()) }
  @desk = Desk.new()
  @stage = :over(Review.of(@season) else panic("every day has been published"))
}
