// Where the player is in the game. This module knows nothing of keys or drawing.
import ./desk { Desk }
import ./season { Season }

pub type Stage = morning | evening

// A page that's open over the stage.
pub type Overlay = | notebook

pub type App {
  pub readonly seed: u32,
  pub readonly season: Season,
  pub readonly stage: Stage = :morning,
  pub desk: Desk,
  pub overlay: Overlay? = none,
}

pub fn App.new(seed: u32) -> App { App { seed, season: Season.new(seed), desk: Desk.new() } }

// Publishes the morning's forecast, or goes on from the evening's reports.
pub fn App.advance(edit self) {
  match @stage {
    :morning => {
      @season.publish(@desk.draft)
      @desk = Desk.new()
      @stage = :evening
    }
    :evening => if not @season.is_over() { @stage = :morning }
  }
}
