// The designer's jars of dye, and the baths that are weighed out of them.
import json { Json }
import ./amounts { Amounts, Percent, Tenths, Weight }
import ./cloth { Step }
import ./dye { Bath, Dye, Strength, full_strength }

// A jar that hasn't been measured has plenty. Its balance is below zero if Undo has brought back a
// smaller amount than baths have taken since, so that Back can't return dye that it never had.
pub data Jar { percent: Percent = 30, balance: Int? = none }
pub Jar is Json { balance as "holds" }

pub fn Jar.holds(self) -> Tenths? { max(try @balance, 0) }

// All that baths have ever taken from each jar, less what was returned. Of two ledgers, the one
// with the higher version is the later.
pub data Ledger is Json { version: Int = 0, drawn: Map<Text, Int> = Map() }

pub fn Ledger.drawn_from(self, key: Str) -> Int { @drawn.get(key) else 0 }

// A jar's key is its dye's id. What it holds is as of this ledger, so an older copy, such as one
// that Undo brings back, can catch up.
pub data Stock is Json { jars: Map<Text, Jar> = Map(), ledger: Ledger = Ledger {} }

pub fn Stock.jar(self, used: Dye) -> Jar { @jars.get(used.id()) else Jar {} }

pub spec fn Stock.balance(self, key: Str) -> Int? { (try @jars.get(key)).balance }

pub spec fn Stock.is_blank(self) -> Bool {
  every _, jar in @jars { jar.balance is none }
}

pub fn Stock.set_percent(edit self, used: Dye, percent: Percent) {
  @put(used, Jar { ..@jar(used), percent })
}

pub fn Stock.set_holds(edit self, used: Dye, holds: Tenths?) {
  @put(used, Jar { ..@jar(used), balance: holds })
}

// A jar with the starting values isn't kept, so that entering those again isn't a change to undo.
pub fn Stock.put(edit self, used: Dye, jar: Jar) {
  key = used.id()
  if jar == Jar {} { @jars.swap_remove(key) } else { @jars[key] = jar }
}

// Counts what's been drawn since this stock's own ledger. Doing that again changes nothing.
pub fn Stock.caught_up(take self, later: Ledger) -> Stock {
  claim if later.version <= (old self).ledger.version {
    identical(result, old self)
  } else {
    identical(result.ledger, later) and every key: Text {
      since = later.drawn_from(key) - (old self).ledger.drawn_from(key)
      match (old self).jars.get(key) {
        some(was) => result.jars.get(key) is some(now)
          and now.percent == was.percent
          and match was.balance {
            some(balance) => now.balance is some(left) and left == balance - since
            none => now.balance is none
          }
        none => not result.jars.has(key)
      }
    }
  }

  if later.version <= @ledger.version { return self }
  for key, edit jar in @jars {
    balance = jar.balance else continue
    jar.balance = balance - (later.drawn_from(key) - @ledger.drawn_from(key))
  }

  Stock { jars: @jars, ledger: later }
}

// Undo catches an earlier stock up, and Done and Back move the ledger on. So whichever comes first,
// and however far the ledger has gone in between, a jar ends the same.
pub proof fn no_dye_is_made_on_the_way(earlier: Stock, between: Ledger, last: Ledger, used: Dye) {
  require earlier.ledger.version <= between.version < last.version
  claim earlier.caught_up(between).caught_up(last).jar(used) == earlier.caught_up(last).jar(used)
}

// Takes dye from a jar, or returns it if the amount is negative.
pub fn Stock.record(edit self, key: Str, grams: Int) {
  claim @ledger.version > old @ledger.version
  claim every other: Text {
    change = if other == key { grams } else { 0 }
    @ledger.drawn_from(other) == (old @ledger).drawn_from(other) + change
      and match (old self).balance(other) {
        some(balance) => @balance(other) is some(left) and left == balance - change
        none => @balance(other) is none
      }
  }

  var later = Ledger { ..@ledger, version: @ledger.version + 1 }
  later.drawn.get_or_insert(key, 0) += grams
  self = @caught_up(later)
}

// The dye that these steps take from this dye's jar.
pub fn total(steps: [Step], used: Dye) -> Int {
  key = used.id()
  steps.sum(step => taken_by(step, key))
}

pub spec fn Stock.can_supply(self, steps: [Step]) -> Bool {
  opaque
  every step in steps {
    if step is :dip(bath) { @lack(steps, bath.dye) == 0 }
  }
}

// No jar is asked for more than it holds.
pub fn Stock.fits(self, steps: [Step]) -> Bool {
  claim result == @can_supply(steps)
  claim result == every used: Dye {
    if @jar(used).holds() is some(holds) { total(steps, used) <= holds }
  }

  steps.all(step => step is not :dip(bath) or @lack(steps, bath.dye) == 0)
}

// How much more of a dye these steps need than its jar holds.
pub fn Stock.lack(self, steps: [Step], used: Dye) -> Tenths {
  holds = @jar(used).holds() else return 0
  max(total(steps, used) - holds, 0)
}

pub data Shortage { dye: Dye, lack: Tenths }

// Each is listed once, in the order of its first bath.
pub fn Stock.shortages(self, steps: [Step]) -> List<Shortage> {
  claim result.is_empty() == @can_supply(steps)
  claim every one in result { one.lack > 0 and one.lack == @lack(steps, one.dye) }
  claim every step in steps {
    if step is :dip(bath) and @lack(steps, bath.dye) > 0 {
      result.any(one => one.dye.id() == bath.dye.id())
    }
  }

  var found = List<Shortage>()
  for step in steps {
    :dip(bath) = step else continue
    short = Shortage { dye: bath.dye, lack: @lack(steps, bath.dye) }
    if short.lack > 0 and not found.any(one => one.dye.id() == short.dye.id()) { found.push(short) }
  }

  found
}

fn taken_by(step: Step, key: Str) -> Tenths {
  :dip(bath) = step else return 0
  if bath.dye.id() == key { bath.amounts?.dye else 0 } else { 0 }
}

// What a cloth's new baths are weighed by. A cloth that was started before the page gave amounts
// has no weight.
pub data Supply { weight: Weight? = none, stock: Stock = Stock {} }

pub fn Supply.bath(self, used: Dye, strength: Strength) -> Bath {
  claim result.dye == used and result.strength == strength
  claim match @weight {
    some(weight) => result.amounts == Amounts(weight, @stock.jar(used).percent, strength)
    none => result.amounts is none
  }

  weight = @weight else return Bath { dye: used, strength }
  Bath { dye: used, strength, amounts: Amounts(weight, @stock.jar(used).percent, strength) }
}

// Every bath has its amounts, so none can pass for fitting a jar by having none.
pub spec fn Supply.weighs(self, steps: [Step]) -> Bool {
  opaque
  every step in steps {
    if step is :dip(bath) {
      if @bath(bath.dye, bath.strength) returns weighed { bath == weighed }
    }
  }
}

// What the search needs to know of a jar. `takes` has a bath's dye at each strength, from a
// quarter.
pub type Limit { holds: Tenths?, takes: List<Int> }

pub fn Supply.limit(self, used: Dye) -> Limit {
  Limit {
    holds: @stock.jar(used).holds(),
    takes: List.filled_by(full_strength, at => @bath(used, at + 1).amounts?.dye else 0),
  }
}

pub fn Limit.allows(self, baths: [Strength]) -> Bool {
  holds = @holds else return true
  baths.sum(strength => @takes[strength - 1]) <= holds
}

// Whether there's enough for this dose however it has to be shared. Baths of ¼, ½ and then full
// strength can make up every smaller dose, and rounding them up wastes under half a gram.
pub fn Limit.can_share(self, dose: Int) -> Bool {
  var baths = List<Strength>()
  while baths.sum() < dose {
    baths.push(min(min(baths.sum() + 1, full_strength), dose - baths.sum()))
  }

  @allows(baths)
}
