// Dyes whose mixes are easy to work out by hand, for the tests of the rules to share.
import ./cloth { Cloth, Step }
import ./color { from_hex, to_hex }
import ./dye { Bath, Dye, Strength }

pub const white = from_hex(0xffffff)
pub const yellow = Dye { name: "Yellow", color: from_hex(0xffcc33) }
pub const blue = Dye { name: "Blue", color: from_hex(0x3399cc) }

pub fn dip(chosen: Dye, strength: Strength = 4) -> Step { :dip(Bath { dye: chosen, strength }) }

pub fn hexes(dyed: Cloth) -> List<Text> { dyed.colors().map(to_hex) }
