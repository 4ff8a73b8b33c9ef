// A call, and the mark that it gets beside the true odds.
import ./chances { Chances, Percent }
import ./surf { Height, Surf, size_of }

// A call is only faulted for being at least this many points from the true odds.
const margin = 25
const even_chance = 25

// One beach's forecast on one day.
pub data Call { said: Chances, odds: Chances, waves: Height, was_seen: Bool }

pub type Mark = sound | timid | overconfident | unseen | missed

pub fn Call.mark(self) -> Mark {
  // Calls are judged only where someone went, and only for being 25 points out.
  claim (result is :unseen | :missed) == not @was_seen
  claim (result is :missed) == (not @was_seen and 10 <= @waves < 20)
  claim if result is :timid {
    any size: Surf { (@said.percent(size) - @odds.percent(size)).abs() >= 25 }
  }

  claim if result is :sound {
    every size: Surf { -25 < @said.percent(size) - @odds.percent(size) < 25 }
  }

  // Overconfidence takes 25 points in the wrong places, and 25 too many on a lone favourite is
  // enough.
  claim if result is :overconfident {
    Surf.all.sum(size => max(@said.percent(size) - @odds.percent(size), 0)) >= 25
  }

  claim every size: Surf {
    if @was_seen
        and is_lone_favourite(@said, size)
        and @said.percent(size) - @odds.percent(size) >= 25 {
      result is :overconfident
    }
  }

  // Nobody is blamed for publishing the true odds, or called overconfident for an even spread.
  claim if @was_seen and @said == @odds { result is :sound }
  claim if @said == Chances.even() { result is not :overconfident }

  if not @was_seen {
    return if size_of(@waves) is :good { :missed } else { :unseen }
  }

  if Surf.all.any(size => @overrates(size)) { return :overconfident }
  if Surf.all.all(size => (@said.percent(size) - @odds.percent(size)).abs() < margin) {
    return :sound
  }

  // A size can be far out because the call was hedged, or because it was sure of the wrong thing.
  if highest_first(@said) < highest_first(@odds) { :timid } else { :overconfident }
}

// A size that was backed is taken together with those that were backed at least as much, so that
// splitting a bet between two wrong sizes counts, and hedging between a wrong and a right one
// doesn't.
fn Call.overrates(self, size: Surf) -> Bool {
  backed = Surf.all.filter(other => @said.percent(other) >= @said.percent(size))
  @said.percent(size) > even_chance
    and backed.sum(other => @said.percent(other) - @odds.percent(other)) >= margin
}

// A row's three highest chances, in order. They settle the fourth.
fn highest_first(row: Chances) -> (Percent, Percent, Percent) {
  claim result.0 == highest(row) and result.0 + result.1 == highest_pair(row)
  claim result.0 + result.1 + result.2 == 100 - lowest(row)

  percents = Surf.all.map(size => row.percent(size)).sorted()
  (percents[3], percents[2], percents[1])
}

pub proof fn luck_is_never_judged(call: Call, other_waves: Height) {
  require call.was_seen
  claim Call { ..call, waves: other_waves }.mark() == call.mark()
}

// Nobody is told to be bolder when they were already as sure as the true odds.
pub proof fn boldness_is_never_timid(call: Call) {
  require call.mark() is :timid
  claim highest(call.said) <= highest(call.odds)
  claim highest(call.said) < highest(call.odds)
    or highest_pair(call.said) < highest_pair(call.odds)
    or lowest(call.said) > lowest(call.odds)
}

// Nobody is told to be more careful when all they did was hedge the true odds toward an even
// spread.
pub proof fn hedging_is_never_overconfident(call: Call) {
  require every size: Surf {
    min(call.odds.percent(size), 25) <= call.said.percent(size) <= max(call.odds.percent(size), 25)
  }

  claim call.mark() is not :overconfident
}

spec fn is_lone_favourite(row: Chances, size: Surf) -> Bool {
  every other: Surf { other == size or row.percent(other) < row.percent(size) }
}

spec fn highest(row: Chances) -> Int {
  max(max(row.percent(:flat), row.percent(:small)), max(row.percent(:good), row.percent(:wild)))
}

spec fn lowest(row: Chances) -> Int {
  min(min(row.percent(:flat), row.percent(:small)), min(row.percent(:good), row.percent(:wild)))
}

// The most that any two sizes have between them. A pair without flat has what the others leave.
spec fn highest_pair(row: Chances) -> Int {
  flat = row.percent(:flat)
  others = [row.percent(:small), row.percent(:good), row.percent(:wild)]
  max(
    flat + max(others[0], max(others[1], others[2])),
    100 - flat - min(others[0], min(others[1], others[2])),
  )
}
