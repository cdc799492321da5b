// The designer's jars of dye, and the baths that are weighed out of them.
import json { Json }
import unicode
import ./amounts { Amounts, Percent, Weight }
import ./dye { Bath, Dye, Strength }

pub data Jar { percent: Percent = 30 }

// A jar is known by its dye's name, whatever its capitals or its color.
pub data Stock is Json { jars: Map<Text, Jar> = Map() }

pub fn Stock.jar(self, name: Str) -> Jar { @jars.get(unicode.name_key(name)) else Jar {} }

// What a cloth's new baths are weighed by. A cloth that was started before the page gave amounts
// has no weight.
pub data Supply { weight: Weight? = none, stock: Stock = Stock {} }

pub fn Supply.bath(self, used: Dye, strength: Strength) -> Bath {
  claim result.dye == used and result.strength == strength
  claim match @weight {
    some(weight) => result.amounts == Amounts(weight, @stock.jar(used.name).percent, strength)
    none => result.amounts is none
  }

  weight = @weight else return Bath { dye: used, strength }
  Bath { dye: used, strength, amounts: Amounts(weight, @stock.jar(used.name).percent, strength) }
}
