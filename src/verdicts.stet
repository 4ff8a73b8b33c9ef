// What a beach's calls say about how it was forecast, over a whole season.
import ./calls { Call, Mark }
import ./chances { Lean }
import ./score { expected_loss, expected_score }
import ./surf { Surf }

const visits_to_judge = 7

pub type Verdict = never_looked | barely_seen | well_read | too_timid | too_sure | hit_and_miss

pub fn verdict(calls: [Call]) -> Verdict {
  claim (result is :never_looked) == not calls.any(call => call.was_seen)
  claim (result is :barely_seen) == (1 <= calls.count(call => call.was_seen) < 7)

  // From seven visits on, it takes more than half to be well read. Otherwise the commoner fault
  // wins, so long as its remedy would have paid.
  claim if calls.count(call => call.was_seen) >= 7 {
    if 2 * marked(calls, :sound) > calls.count(call => call.was_seen) {
      result is :well_read
    } else if marked(calls, :timid) > marked(calls, :overconfident)
        and expected_gain(calls, :bolder) > 0 {
      result is :too_timid
    } else if marked(calls, :timid) < marked(calls, :overconfident)
        and expected_gain(calls, :hedge) > 0 {
      result is :too_sure
    } else {
      result is :hit_and_miss
    }
  }

  visits = calls.count(call => call.was_seen)
  if visits == 0 { return :never_looked }
  if visits < visits_to_judge { return :barely_seen }
  if 2 * calls.count(call => call.mark() is :sound) > visits { return :well_read }

  timid = calls.count(call => call.mark() is :timid)
  overconfident = calls.count(call => call.mark() is :overconfident)
  if timid > overconfident and gain_from(calls, :bolder) > 0 { return :too_timid }
  if overconfident > timid and gain_from(calls, :hedge) > 0 { return :too_sure }
  :hit_and_miss
}

// What one press of b or h on each visited call would have been expected to gain, in
// ten-thousandths of a point. The same calls count, whoever the new numbers would have persuaded.
fn gain_from(calls: [Call], lean: Lean) -> Int {
  claim result == expected_gain(calls, lean)

  calls.sum(call => if call.was_seen {
    expected_loss(call.odds, call.said) - expected_loss(call.odds, call.said.leaned(lean))
  } else {
    0
  })
}

// Nobody is steered toward a key that the true odds wouldn't expect to gain them points.
pub proof fn advice_pays(calls: [Call]) {
  claim if verdict(calls) is :too_timid { expected_gain(calls, :bolder) > 0 }
  claim if verdict(calls) is :too_sure { expected_gain(calls, :hedge) > 0 }
}

// Nobody is praised for a beach unless most of their calls there were near the true odds.
pub proof fn praise_is_earned(calls: [Call]) {
  require verdict(calls) is :well_read
  claim 2 * calls.count(call => call.was_seen and is_near(call))
    > calls.count(call => call.was_seen)
}

spec fn marked(calls: [Call], mark: Mark) -> Int { calls.count(call => call.mark() == mark) }

// The same gain as `gain_from`, worked from the scores that the true odds expect, in the same
// units.
spec fn expected_gain(calls: [Call], lean: Lean) -> Int {
  calls.sum(call => if call.was_seen {
    expected_score(call.odds, call.said.leaned(lean)) - expected_score(call.odds, call.said)
  } else {
    0
  })
}

spec fn is_near(call: Call) -> Bool {
  every size: Surf { -25 < call.said.percent(size) - call.odds.percent(size) < 25 }
}
