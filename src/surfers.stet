// Who reads the forecast, and where it sends them.
import ./chances { Chances, Percent }
import ./coast { Beach }
import ./forecast { Forecast }
import ./surf { Surf }

// A surfer stays home unless some beach gives at least `needs` percent for the surf that they want.
pub table Surfer | title: Str | needs: Percent | home: Beach {
  shaz           | "Shaz"     | 40             | :pavlova
  davo           | "Davo"     | 40             | :dead_ute
  kez            | "Kez"      | 30             | :lost_thong
  minh           | "Minh"     | 60             | :galah
}

pub table wants(surfer: Surfer, size: Surf) -> Bool {
  :shaz or :minh | :small => true
  :davo or :minh | :good  => true
  :kez           | :wild  => true
  _              | _      => false
}

// Returns none for a surfer who stays home.
pub fn Surfer.destination(self, forecast: Forecast) -> Beach? uses nothing {
  // Nobody is sent to a beach whose numbers wouldn't persuade them.
  claim if result is some(beach) { @hope(forecast.at(beach)) >= @needs }

  if self is not :minh { return @best_beach(forecast) }

  // Minh surfs alone, and can tell from the forecast where the others will be.
  others = [Surfer.shaz, :davo, :kez]
  @best_beach(forecast, others.filter_map(other => other.best_beach(forecast)))
}

pub fn visitors(forecast: Forecast, beach: Beach) -> List<Surfer> {
  Surfer.all.filter(surfer => surfer.destination(forecast) == beach)
}

pub fn is_visited(forecast: Forecast, beach: Beach) -> Bool {
  Surfer.all.any(surfer => surfer.destination(forecast) == beach)
}

fn Surfer.best_beach(self, forecast: Forecast, avoiding: [Beach] = []) -> Beach? {
  Beach.all
    .filter(beach => not avoiding.has(beach) and @hope(forecast.at(beach)) >= @needs)
    .min_by(beach => (-@hope(forecast.at(beach)), (Int(beach) - Int(@home)).abs()))
}

fn Surfer.hope(self, chances: Chances) -> Int {
  Surf.all.sum(size => if wants(self, size) { chances.percent(size) } else { 0 })
}
