// The designer's jars of dye, and the baths that are weighed out of them.
import json { Json }
import ./amounts { Amounts, Percent, Tenths, Weight }
import ./cloth { Step }
import ./dye { Bath, Dye, Strength, full_strength }

// A jar that hasn't been measured has plenty. Its balance is below zero if Undo has brought back a
// smaller amount than baths have taken since, so that Back can't return dye that it never had.
pub data Jar { percent: Percent = 30, balance: Int? = none }
pub Jar is Json { balance as "holds" }

pub fn Jar.holds(self) -> Tenths? { max(try @balance, 0) }

// All that baths have ever taken from each jar, less what was returned. Of two ledgers, the one
// with the higher version is the later.
pub data Ledger is Json { version: Int = 0, drawn: Map<Text, Int> = Map() }

pub fn Ledger.drawn_from(self, dye_id: Str) -> Int { @drawn.get(dye_id) else 0 }

// A jar is found by its dye's id. What it holds is as of this ledger, so an older copy, such as one
// that Undo brings back, can catch up.
pub data Stock is Json { jars: Map<Text, Jar> = Map(), ledger: Ledger = Ledger {} }

pub fn Stock.jar(self, dye: Dye) -> Jar { @jars.get(dye.id()) else Jar {} }

pub spec fn Stock.balance(self, dye_id: Str) -> Int? { (try @jars.get(dye_id)).balance }

pub spec fn Stock.is_blank(self) -> Bool {
  every _, jar in @jars { jar.balance is none }
}

pub fn Stock.set_percent(edit self, dye: Dye, percent: Percent) {
  @put(dye, Jar { ..@jar(dye), percent })
}

pub fn Stock.set_holds(edit self, dye: Dye, holds: Tenths?) {
  @put(dye, Jar { ..@jar(dye), balance: holds })
}

// A jar with the starting values isn't kept, so that entering those again isn't a change to undo.
pub fn Stock.put(edit self, dye: Dye, jar: Jar) {
  dye_id = dye.id()
  if jar == Jar {} { @jars.swap_remove(dye_id) } else { @jars[dye_id] = jar }
}

// Counts what's been drawn since this stock's own ledger. Doing that again changes nothing.
pub fn Stock.caught_up(take self, later: Ledger) -> Stock {
  claim if later.version <= (old self).ledger.version {
    identical(result, old self)
  } else {
    identical(result.ledger, later) and every dye_id: Text {
      since = later.drawn_from(dye_id) - (old self).ledger.drawn_from(dye_id)
      match (old self).jars.get(dye_id) {
        some(was) => result.jars.get(dye_id) is some(now)
          and now.percent == was.percent
          and match was.balance {
            some(balance) => now.balance is some(left) and left == balance - since
            none => now.balance is none
          }
        none => not result.jars.has(dye_id)
      }
    }
  }

  if later.version <= @ledger.version { return self }
  for dye_id, edit jar in @jars {
    balance = jar.balance else continue
    jar.balance = balance - (later.drawn_from(dye_id) - @ledger.drawn_from(dye_id))
  }

  Stock { jars: @jars, ledger: later }
}

// Undo catches an earlier stock up, and Done and Back move the ledger on. So whichever comes first,
// and however far the ledger has gone in between, a jar ends the same.
pub proof fn no_dye_is_made_on_the_way(earlier: Stock, between: Ledger, last: Ledger, dye: Dye) {
  require earlier.ledger.version <= between.version < last.version
  claim earlier.caught_up(between).caught_up(last).jar(dye) == earlier.caught_up(last).jar(dye)
}

// Takes dye from a jar, or returns it if the amount is negative.
pub fn Stock.record(edit self, dye_id: Str, grams: Int) {
  claim @ledger.version > old @ledger.version
  claim every other: Text {
    change = if other == dye_id { grams } else { 0 }
    @ledger.drawn_from(other) == (old @ledger).drawn_from(other) + change
      and match (old self).balance(other) {
        some(balance) => @balance(other) is some(left) and left == balance - change
        none => @balance(other) is none
      }
  }

  var later = Ledger { ..@ledger, version: @ledger.version + 1 }
  later.drawn.get_or_insert(dye_id, 0) += grams
  self = @caught_up(later)
}

// The dye that these steps take from this dye's jar.
pub fn total(steps: [Step], dye: Dye) -> Int {
  dye_id = dye.id()
  steps.sum(step => taken_by(step, dye_id))
}

pub spec fn Stock.can_supply(self, steps: [Step]) -> Bool {
  opaque
  every step in steps {
    if step is :dip(bath) { @lack(steps, bath.dye) == 0 }
  }
}

// No jar is asked for more than it holds.
pub fn Stock.fits(self, steps: [Step]) -> Bool {
  claim result == @can_supply(steps)
  claim result == every dye: Dye {
    if @jar(dye).holds() is some(holds) { total(steps, dye) <= holds }
  }

  steps.all(step => step is not :dip(bath) or @lack(steps, bath.dye) == 0)
}

// How much more of a dye these steps need than its jar holds.
pub fn Stock.lack(self, steps: [Step], dye: Dye) -> Tenths {
  holds = @jar(dye).holds() else return 0
  max(total(steps, dye) - holds, 0)
}

pub data Shortage { dye: Dye, lack: Tenths }

// Each is listed once, in the order of its first bath.
pub fn Stock.shortages(self, steps: [Step]) -> List<Shortage> {
  claim result.is_empty() == @can_supply(steps)
  claim every one in result { one.lack > 0 and one.lack == @lack(steps, one.dye) }
  claim every step in steps {
    if step is :dip(bath) and @lack(steps, bath.dye) > 0 {
      result.any(one => one.dye.id() == bath.dye.id())
    }
  }

  var found = List<Shortage>()
  for step in steps {
    :dip(bath) = step else continue
    short = Shortage { dye: bath.dye, lack: @lack(steps, bath.dye) }
    if short.lack > 0 and not found.any(one => one.dye.id() == short.dye.id()) { found.push(short) }
  }

  found
}

fn taken_by(step: Step, dye_id: Str) -> Tenths {
  :dip(bath) = step else return 0
  if bath.dye.id() == dye_id { bath.amounts?.dye else 0 } else { 0 }
}

// What a cloth's new baths are weighed by. A cloth that was started before the page gave amounts
// has no weight.
pub data Supply { weight: Weight? = none, stock: Stock = Stock {} }

pub fn Supply.bath(self, dye: Dye, strength: Strength) -> Bath {
  claim result.dye == dye and result.strength == strength
  claim match @weight {
    some(weight) => result.amounts == Amounts(weight, @stock.jar(dye).percent, strength)
    none => result.amounts is none
  }

  weight = @weight else return Bath { dye, strength }
  Bath { dye, strength, amounts: Amounts(weight, @stock.jar(dye).percent, strength) }
}

// Every bath has its amounts, so none can pass for fitting a jar by having none.
pub spec fn Supply.weighs(self, steps: [Step]) -> Bool {
  opaque
  every step in steps {
    if step is :dip(bath) {
      if @bath(bath.dye, bath.strength) returns weighed { bath == weighed }
    }
  }
}

// What the search needs to know of a jar. `takes` has a bath's dye at each strength, from a
// quarter.
pub type Limit { holds: Tenths?, takes: List<Int> }

pub fn Supply.limit(self, dye: Dye) -> Limit {
  Limit {
    holds: @stock.jar(dye).holds(),
    takes: List.filled_by(full_strength, at => @bath(dye, at + 1).amounts?.dye else 0),
  }
}

pub fn Limit.allows(self, baths: [Strength]) -> Bool {
  holds = @holds else return true
  baths.sum(strength => @takes[strength - 1]) <= holds
}

// Whether there's enough for this dose however it has to be shared. Baths of ¼, ½ and then full
// strength can make up every smaller dose, and rounding them up wastes under half a gram.
pub fn Limit.can_share(self, dose: Int) -> Bool {
  var baths = List<Strength>()
  while baths.sum() < dose {
    baths.push(min(min(baths.sum() + 1, full_strength), dose - baths.sum()))
  }

  @allows(baths)
}
