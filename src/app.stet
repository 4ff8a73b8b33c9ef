// Where the player is in the game. This module knows nothing of keys or drawing.
import ./desk { Desk }
import ./season { Season }

pub data App { seed: u32, season: Season, desk: Desk }

pub fn App.new(seed: u32) -> App { App { seed, season: Season.new(seed), desk: Desk.new() } }
