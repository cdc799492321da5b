// What each finished step of a cloth took from the jars, so that going back returns just that.
import json { Json }
import ./amounts { Tenths }
import ./cloth { Step }
import ./job { Job }
import ./stock { Stock }

// `jar` is the dye's id.
pub data Draw is Json { jar: Text, grams: Tenths }

spec fn grams_from(key: Str, draw: Draw?) -> Int {
  if draw is some(one) and one.jar == key { one.grams } else { 0 }
}

spec fn total_from(key: Str, draws: [Draw?]) -> Int { draws.sum(draw => grams_from(key, draw)) }

// A blank jar stays blank, and any other goes down by just this much, as does the ledger's record.
// No bath takes one below zero.
spec fn goes_down(before: Stock, after: Stock, key: Str, grams: Int) -> Bool {
  after.ledger.drawn_from(key) == before.ledger.drawn_from(key) + grams
    and match before.balance(key) {
      some(was) => after.balance(key) is some(left) and left == was - grams and left >= min(was, 0)
      none => after.balance(key) is none
    }
}

// A bath takes its dye, or all that there is. Nothing comes from a blank jar, or for another step.
fn draw_for(step: Step, jars: Stock) -> Draw? {
  claim match step {
    :dip(bath)
      if bath.amounts is some(weighed) and jars.jar(bath.dye).holds() is some(holds) => result
        == Draw { jar: bath.dye.id(), grams: min(weighed.dye, holds) }
    else => result is none
  }

  claim if result is some(draw) {
    jars.balance(draw.jar) is some(left) and draw.grams <= max(left, 0)
  }

  :dip(bath) = step else return none
  grams = min((try bath.amounts).dye, try jars.jar(bath.dye).holds())
  Draw { jar: bath.dye.id(), grams }
}

pub fn jars_after(step: Step, take jars: Stock) -> Stock {
  if draw_for(step, jars) is some(draw) { jars.record(draw.jar, draw.grams) }
  jars
}

// Brings the draws level with the steps that are done. Done, Back and a revision all come through
// here, so a bath is counted once however it came to be finished.
pub fn settle(edit draws: List<Draw?>, edit jars: Stock, current: Job) {
  spec were = old draws
  spec before = old jars
  claim draws.size == current.done
  claim every at in 0..min(draws.size, were.size) { draws[at] == were[at] }
  claim if current.done == were.size + 1 {
    draws[were.size] == draw_for(current.steps[were.size], before)
  }

  claim every key: Text {
    goes_down(before, jars, key, total_from(key, draws) - total_from(key, were))
  }

  while draws.size > current.done {
    if draws.pop() is some(some(draw)) { jars.record(draw.jar, -draw.grams) }
  }

  // The invariants say that a step forward draws on the jars just as they were.
  while draws.size < current.done {
    invariant if draws.size == were.size { identical(jars, before) }
    invariant if draws.size > were.size {
      draws[were.size] == draw_for(current.steps[were.size], before)
    }

    next = draw_for(current.steps[draws.size], jars)
    if next is some(draw) { jars.record(draw.jar, draw.grams) }
    draws.push(next)
  }
}
