// How far apart two colors look, and how far apart they may be.
import colors { Color }
import json { Json }

// A gap is in tenths of ΔE, the CIE's measure of a difference in color. A gap of 20 is about the
// least that anyone notices on cloth.
pub table Tolerance | label: Str | widest_gap: Int {
  strict            | "Strict"   | 30
  close             | "Close"    | 60
  loose             | "Loose"    | 120
}

pub Tolerance is Json

// Every flag is judged by these, which README.md gives as a ΔE of 3, 6 and 12.
claim Tolerance.strict.widest_gap == 30
  and Tolerance.close.widest_gap == 60
  and Tolerance.loose.widest_gap == 120

// A color in CIELAB, which is laid out by how colors look to the eye.
pub type Lab { lightness: F64, a: F64, b: F64 }

const light_of_channel: List<F64> =
  List.filled_by(256, level => colors.srgb_to_linear(F64(level) / 255.0))

pub fn Lab.new(color: Color) -> Lab {
  red = light_of_channel[color.red()]
  green = light_of_channel[color.green()]
  blue = light_of_channel[color.blue()]
  x = perceived((0.4124 * red + 0.3576 * green + 0.1805 * blue) / 0.9505)
  y = perceived(0.2126 * red + 0.7152 * green + 0.0722 * blue)
  z = perceived((0.0193 * red + 0.1192 * green + 0.9505 * blue) / 1.089)
  Lab { lightness: 116.0 * y - 16.0, a: 500.0 * (x - y), b: 200.0 * (y - z) }
}

fn perceived(light: F64) -> F64 {
  if light > 0.008856 { light.cbrt() } else { 7.787 * light + 16.0 / 116.0 }
}

pub fn Lab.percent_light(self) -> Int { @lightness.to_int_clamped(0, 100) }

pub fn Lab.hue_degrees(self) -> Int {
  @b.atan2(@a).to_degrees().floor_mod(360.0).to_int_clamped(0, 360)
}

fn Lab.chroma(self) -> F64 { (squared(@a) + squared(@b)).sqrt() }

fn squared(x: F64) -> F64 { x * x }

// This is the CIE's formula of 1994, in which the eye forgives more between vivid colors. It goes
// by the mean chroma of the two, as their later formula does. Going by the target's alone would
// count a muddy gray as nearer to white than a clear yellow is.
pub fn Lab.delta_e(self, actual: Lab) -> F64 {
  mean_chroma = (@chroma() + actual.chroma()) / 2.0
  chroma_change = @chroma() - actual.chroma()
  hue_change_squared = squared(@a - actual.a) + squared(@b - actual.b) - squared(chroma_change)
  total = squared(@lightness - actual.lightness)
    + squared(chroma_change / (1.0 + 0.045 * mean_chroma))
    + max(hue_change_squared, 0.0) / squared(1.0 + 0.015 * mean_chroma)
  total.sqrt()
}

pub fn Lab.gap_to(self, actual: Lab) -> Int {
  (@delta_e(actual) * 10.0).round().to_int_clamped(0, 9999)
}

pub fn gap(target: Color, actual: Color) -> Int { Lab(target).gap_to(Lab(actual)) }

// Makes a color from a number such as 0xc8372d.
pub fn from_hex(rgb: u32) -> Color {
  colors.rgb(u8.wrap(rgb >> 16), u8.wrap(rgb >> 8), u8.wrap(rgb))
}

// Writes a color as "#c8372d", which is the only form that a color field takes.
pub fn to_hex(color: Color) -> Text { "#{Int(color.rgba >> 8).hex(6)}" }
