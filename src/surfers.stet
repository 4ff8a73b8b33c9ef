// Who reads the forecast, and where it sends them.
import ./chances { Chances, Percent }
import ./coast { Beach }
import ./forecast { Forecast }
import ./surf { Surf }

// A surfer stays home unless some beach gives at least `needs` percent for the surf that they want.
pub table Surfer | title: Str | needs: Percent | home: Beach {
  shaz           | "Shaz"     | 40             | :pavlova
  davo           | "Davo"     | 40             | :dead_ute
  kez            | "Kez"      | 30             | :lost_thong
  minh           | "Minh"     | 60             | :galah
}

pub table wants(surfer: Surfer, size: Surf) -> Bool {
  :shaz or :minh | :small => true
  :davo or :minh | :good  => true
  :kez           | :wild  => true
  _              | _      => false
}

// Returns none for a surfer who stays home.
pub fn Surfer.destination(self, forecast: Forecast) -> Beach? uses nothing {
  claim every beach: Beach { (result == beach) == goes_to(self, forecast, beach) }

  if self is not :minh { return @best_beach(forecast) }

  // Minh surfs alone, and can tell from the forecast where the others will be.
  others = [Surfer.shaz, :davo, :kez]
  taken = others.filter_map(other => other.best_beach(forecast))
  prove every beach: Beach {
    (Surfer.shaz.best_beach(forecast) == beach) == is_first_choice(:shaz, forecast, beach)
  }

  prove every beach: Beach {
    (Surfer.davo.best_beach(forecast) == beach) == is_first_choice(:davo, forecast, beach)
  }

  prove every beach: Beach {
    (Surfer.kez.best_beach(forecast) == beach) == is_first_choice(:kez, forecast, beach)
  }

  prove every beach: Beach { taken.has(beach) == not is_quiet(forecast, beach) }
  @best_beach(forecast, taken)
}

pub fn visitors(forecast: Forecast, beach: Beach) -> List<Surfer> {
  claim every surfer: Surfer { result.has(surfer) == goes_to(surfer, forecast, beach) }

  Surfer.all.filter(surfer => surfer.destination(forecast) == beach)
}

pub fn is_visited(forecast: Forecast, beach: Beach) -> Bool {
  Surfer.all.any(surfer => surfer.destination(forecast) == beach)
}

fn Surfer.best_beach(self, forecast: Forecast, avoiding: [Beach] = []) -> Beach? {
  claim (result is none) == every beach: Beach {
    avoiding.has(beach) or not is_persuaded(self, forecast, beach)
  }

  claim if result is some(chosen) {
    not avoiding.has(chosen) and is_persuaded(self, forecast, chosen) and every other: Beach {
      other == chosen or avoiding.has(other) or prefers(self, forecast, chosen, other)
    }
  }

  Beach.all
    .filter(beach => not avoiding.has(beach) and @hope(forecast.at(beach)) >= @needs)
    .min_by(beach => (-@hope(forecast.at(beach)), (Int(beach) - Int(@home)).abs()))
}

fn Surfer.hope(self, chances: Chances) -> Int {
  claim result == chance_for(self, chances)

  Surf.all.sum(size => if wants(self, size) { chances.percent(size) } else { 0 })
}

// The rule from README.md, with its ties from NOTES.md. It has its own numbers, and uses neither
// `wants` nor `hope`, so that a slip in the code above can't change it too.
pub spec fn goes_to(surfer: Surfer, forecast: Forecast, beach: Beach) -> Bool {
  if surfer is not :minh { return is_first_choice(surfer, forecast, beach) }
  is_persuaded(surfer, forecast, beach) and is_quiet(forecast, beach) and every other: Beach {
    other == beach or not is_quiet(forecast, other) or prefers(surfer, forecast, beach, other)
  }
}

spec fn is_first_choice(surfer: Surfer, forecast: Forecast, beach: Beach) -> Bool {
  is_persuaded(surfer, forecast, beach)
    and every other: Beach { other == beach or prefers(surfer, forecast, beach, other) }
}

spec fn is_quiet(forecast: Forecast, beach: Beach) -> Bool {
  not is_first_choice(:shaz, forecast, beach)
    and not is_first_choice(:davo, forecast, beach)
    and not is_first_choice(:kez, forecast, beach)
}

spec fn is_persuaded(surfer: Surfer, forecast: Forecast, beach: Beach) -> Bool {
  chance_for(surfer, forecast.at(beach)) >= match surfer {
    :shaz | :davo => 40
    :kez => 30
    :minh => 60
  }
}

spec fn chance_for(surfer: Surfer, chances: Chances) -> Int {
  match surfer {
    :shaz => chances.percent(:small)
    :davo => chances.percent(:good)
    :kez => chances.percent(:wild)
    :minh => chances.percent(:small) + chances.percent(:good)
  }
}

// The better chance wins, then the beach nearer home, and then the western one.
spec fn prefers(surfer: Surfer, forecast: Forecast, beach: Beach, other: Beach) -> Bool {
  lead = chance_for(surfer, forecast.at(beach)) - chance_for(surfer, forecast.at(other))
  saved = (Int(other) - Int(surfer.home)).abs() - (Int(beach) - Int(surfer.home)).abs()
  if lead != 0 { lead > 0 } else if saved != 0 { saved > 0 } else { Int(beach) < Int(other) }
}

// A beach that would persuade someone is never left empty while they stay home.
pub proof fn nobody_sits_out_a_good_forecast(surfer: Surfer, forecast: Forecast, beach: Beach) {
  require is_persuaded(surfer, forecast, beach)
  claim surfer.destination(forecast) is not none or is_visited(forecast, beach)
}

pub proof fn minh_surfs_alone(forecast: Forecast, other: Surfer) {
  require other is not :minh
  claim if Surfer.minh.destination(forecast) is some(beach) { other.destination(forecast) != beach }
}
