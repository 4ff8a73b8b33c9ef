// What the reports so far say about one beach. It's built only from what the forecaster has seen.
import ./coast { Beach }
import ./season { Evening }
import ./surf { Height }
import ./weather { Conditions }

// `day` counts from 1.
pub data Entry { day: Size, conditions: Conditions, waves: Height }

pub fn entries_for(evenings: [Evening], beach: Beach) -> List<Entry> {
  var entries = List<Entry>()
  for at, evening in evenings {
    if evening.report(beach) is some(waves) {
      entries.push(Entry { day: at + 1, conditions: evening.conditions, waves })
    }
  }

  entries
}

// The height of the waves as a multiple of the swell's.
pub fn Entry.gain(self) -> F64 { F64(@waves) / F64(@conditions.swell.height) }

pub fn average_gain(entries: [Entry]) -> F64? {
  if entries.is_empty() { return none }
  entries.sum(entry => entry.gain()) / F64(entries.size)
}

// Puts the days that are most like this one first. The swell's height is left out, since it doesn't
// change the gain.
pub fn by_likeness(entries: [Entry], today: Conditions) -> List<Entry> {
  entries.sorted_by(entry => {
    entry.conditions.swell.direction.steps_from(today.swell.direction)
      + entry.conditions.tide.steps_from(today.tide)
      + entry.conditions.wind.steps_from(today.wind)
  })
}
