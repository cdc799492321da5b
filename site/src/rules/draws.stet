// What each finished step of a cloth took from the jars, so that going back returns just that.
import json { Json }
import ./amounts { Tenths }
import ./cloth { Step }
import ./job { Job }
import ./stock { Stock, is_same_jar }

pub data Draw is Json { name: Text, grams: Tenths }

pub spec fn drawn_from(name: Str, draws: [Draw?]) -> Int {
  draws.sum(draw => if draw is some(one) and is_same_jar(one.name, name) {
    Int(one.grams)
  } else {
    0
  })
}

// Takes a bath's dye, or all that there is. Nothing comes from a blank jar, or for any other step.
pub fn take_for(step: Step, edit jars: Stock) -> Draw? {
  claim match step {
    :dip(bath)
      if bath.amounts is some(weighed)
        and (old jars).jar(bath.dye.name).holds is some(holds) => result
          == Draw { name: bath.dye.name, grams: min(weighed.dye, holds) }
    else => result is none
  }

  claim has_moved(old jars, jars, [], [result])

  :dip(bath) = step else return none
  grams = min((try bath.amounts).dye, try jars.jar(bath.dye.name).holds)
  jars.record(bath.dye.name, grams)
  Draw { name: bath.dye.name, grams }
}

pub fn jars_after(step: Step, take jars: Stock) -> Stock {
  _ = take_for(step, edit jars)
  jars
}

// Brings the draws level with the steps that are done. Done, Back and a revision all come through
// here, so a bath is counted once however it came to be finished.
pub fn settle(edit draws: List<Draw?>, edit jars: Stock, current: Job) {
  claim draws.size == current.done
  claim draws.starts_with(old draws) or (old draws).starts_with(draws)
  claim has_moved(old jars, jars, old draws, draws)

  while draws.size > current.done {
    if draws.pop() is some(some(draw)) { jars.record(draw.name, -draw.grams) }
  }

  while draws.size < current.done { draws.push(take_for(current.steps[draws.size], edit jars)) }
}

// A blank jar stays blank, and in any other, what's left and what's drawn add up as they did.
pub spec fn has_moved(before: Stock, after: Stock, were: [Draw?], draws: [Draw?]) -> Bool {
  every name: Text {
    match before.jar(name).holds {
      some(holds) => after.jar(name).holds is some(left)
        and left + drawn_from(name, draws) == holds + drawn_from(name, were)
      none => after.jar(name).holds is none
    }
  }
}
