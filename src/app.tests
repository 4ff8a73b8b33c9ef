import random { Rng }
import ./career_folder { reseeded }
import ./season { lookalike }

// Returns a game that differs from this one in all that's hidden, its seed included.
pub fn twin_of(game: App, edit rng: Rng) -> App {
  hidden = lookalike(game.season, edit rng, has_seen_morning: game.stage is :morning)
  seed = u32.wrap(rng.next())
  App { ..game, seed, season: hidden, saved: game.saved.map(kept => reseeded(kept, seed)) }
}
