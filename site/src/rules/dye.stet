// The mixing model. A dye is a filter that holds back some of the red, green and blue light, and
// each bath lays one more filter over those that are there. So yellow over blue makes green, and
// nothing ever makes a color lighter.
import colors { Color }
import json { Json }
import unicode
import ./amounts { Amounts }

// How much of one kind of light is held back, on a logarithmic scale. Adding densities multiplies
// the colors, and since they're whole numbers, no rounding builds up from bath to bath.
const density_scale = 1_000_000.0
const black_density = 6_400_000

type Density = Int where 0 <= it <= black_density

pub data Shade { red: Density, green: Density, blue: Density }

pub fn Shade.new(color: Color) -> Shade {
  Shade { red: density(color.red()), green: density(color.green()), blue: density(color.blue()) }
}

pub fn Shade.color(self) -> Color { colors.rgb(level(@red), level(@green), level(@blue)) }

fn density(channel: u8) -> Density {
  if channel == 0 { return black_density }
  ((255.0 / F64(channel)).ln() * density_scale).round().to_int_clamped(0, black_density)
}

fn level(held_back: Density) -> u8 {
  u8((255.0 * (-F64(held_back) / density_scale).exp()).round().to_int_clamped(0, 255))
}

pub fn Shade.is_as_dark_as(self, other: Shade) -> Bool {
  @red >= other.red and @green >= other.green and @blue >= other.blue
}

// Densities add up until no light is left.
pub spec fn is_sum(total: Int, first: Int, second: Int) -> Bool {
  total == first + second or (total == black_density and first + second > total)
}

pub fn Shade.plus(self, layer: Shade) -> Shade {
  claim result.is_as_dark_as(self) and result.is_as_dark_as(layer)
  claim is_sum(result.red, @red, layer.red)
    and is_sum(result.green, @green, layer.green)
    and is_sum(result.blue, @blue, layer.blue)

  Shade {
    red: min(@red + layer.red, black_density),
    green: min(@green + layer.green, black_density),
    blue: min(@blue + layer.blue, black_density),
  }
}

// The layer that brings this shade as near to another as adding can.
pub fn Shade.layer_toward(self, wanted: Shade) -> Shade {
  claim if wanted.is_as_dark_as(self) { @plus(result) == wanted }

  Shade {
    red: max(wanted.red - @red, 0),
    green: max(wanted.green - @green, 0),
    blue: max(wanted.blue - @blue, 0),
  }
}

// The planner relies on this when it reorders a region's baths.
pub proof fn order_does_not_matter(cloth: Shade, first: Shade, second: Shade) {
  claim cloth.plus(first).plus(second) == cloth.plus(second).plus(first)
}

// A dye's color is what one bath at full strength gives on white cloth.
pub data Dye is Json { name: Text, color: Color, other_id: Text? = none }

// shelf.stet says what an id is for, and how it's given. It's stored only if it isn't the key of
// the name, so a dye that was saved without one needs no converting.
pub fn Dye.id(self) -> Text { @other_id else unicode.name_key(@name) }

pub fn with_id(id: Str, name: Str, color: Color) -> Dye {
  claim result.id() == id and result.name == name and result.color == color

  Dye { name, color, other_id: if id == unicode.name_key(name) { none } else { id } }
}

pub fn Dye.renamed(self, name: Str) -> Dye { with_id(@id(), name, @color) }

pub const full_strength = 4

// A bath's strength, in quarters of the dye that a full bath takes.
pub type Strength = Int where 1 <= it <= full_strength

// A bath has amounts once it has been weighed out for a cloth. They have no part in its color.
pub data Bath is Json { dye: Dye, strength: Strength, amounts: Amounts? = none }

// A quarter is rounded before it's multiplied, so two half baths add exactly what a full one does.
pub fn Bath.layer(self) -> Shade {
  full = Shade(@dye.color)
  Shade {
    red: full.red / full_strength * @strength,
    green: full.green / full_strength * @strength,
    blue: full.blue / full_strength * @strength,
  }
}

// The planner relies on this when it divides a dose among baths.
pub proof fn weak_baths_add_up(cloth: Shade, first: Bath, second: Bath, both: Bath) {
  require first.dye == both.dye and second.dye == both.dye
  require first.strength + second.strength == both.strength
  claim cloth.plus(first.layer()).plus(second.layer()) == cloth.plus(both.layer())
}
