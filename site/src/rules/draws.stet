// What each finished step of a cloth took from the jars, so that going back returns just that.
import json { Json }
import ./amounts { Tenths }
import ./cloth { Step }
import ./job { Job }
import ./stock { Stock }

pub data Draw { dye_id: Text, grams: Tenths }
pub Draw is Json { dye_id as "jar" }

spec fn grams_from(dye_id: Str, draw: Draw?) -> Int {
  if draw is some(one) and one.dye_id == dye_id { one.grams } else { 0 }
}

spec fn total_from(dye_id: Str, draws: [Draw?]) -> Int {
  draws.sum(draw => grams_from(dye_id, draw))
}

// A blank jar stays blank, and any other goes down by just this much, as does the ledger's record.
// No bath takes one below zero.
spec fn goes_down(before: Stock, after: Stock, dye_id: Str, grams: Int) -> Bool {
  after.ledger.drawn_from(dye_id) == before.ledger.drawn_from(dye_id) + grams
    and match before.balance(dye_id) {
      some(was) =>
        after.balance(dye_id) is some(left) and left == was - grams and left >= min(was, 0)
      none => after.balance(dye_id) is none
    }
}

// A bath takes its dye, or all that there is. Nothing comes from a blank jar, or for another step.
fn draw_for(step: Step, stock: Stock) -> Draw? {
  claim match step {
    :dip(bath)
      if bath.amounts is some(weighed) and stock.jar(bath.dye).holds() is some(holds) => result
        == Draw { dye_id: bath.dye.id(), grams: min(weighed.dye, holds) }
    else => result is none
  }

  claim if result is some(draw) {
    stock.balance(draw.dye_id) is some(left) and draw.grams <= max(left, 0)
  }

  :dip(bath) = step else return none
  grams = min((try bath.amounts).dye, try stock.jar(bath.dye).holds())
  Draw { dye_id: bath.dye.id(), grams }
}

pub fn stock_after(step: Step, take stock: Stock) -> Stock {
  if draw_for(step, stock) is some(draw) { stock.record(draw.dye_id, draw.grams) }
  stock
}

// Brings the draws level with the steps that are done. Done, Back and a revision all come through
// here, so a bath is counted once however it came to be finished.
pub fn settle(edit draws: List<Draw?>, edit stock: Stock, current: Job) {
  spec were = old draws
  spec before = old stock
  claim draws.size == current.done
  claim every at in 0..min(draws.size, were.size) { draws[at] == were[at] }
  claim if current.done == were.size + 1 {
    draws[were.size] == draw_for(current.steps[were.size], before)
  }

  claim every dye_id: Text {
    goes_down(before, stock, dye_id, total_from(dye_id, draws) - total_from(dye_id, were))
  }

  while draws.size > current.done {
    if draws.pop() is some(some(draw)) { stock.record(draw.dye_id, -draw.grams) }
  }

  // The invariants say that a step forward draws on the jars just as they were.
  while draws.size < current.done {
    invariant if draws.size == were.size { identical(stock, before) }
    invariant if draws.size > were.size {
      draws[were.size] == draw_for(current.steps[were.size], before)
    }

    next = draw_for(current.steps[draws.size], stock)
    if next is some(draw) { stock.record(draw.dye_id, draw.grams) }
    draws.push(next)
  }
}
