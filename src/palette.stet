// The pictures' colors.
import extra/tui { Color, Style }
import ./geometry { Area }
import ./hazards { Finding, Hazard }

pub data Rgb { red: u8, green: u8, blue: u8 }

pub fn Rgb.color(self) -> Color { :rgb(@red, @green, @blue) }

pub fn Rgb.mix(self, other: Rgb, percent: Percent) -> Rgb {
  Rgb {
    red: blend(@red, other.red, percent),
    green: blend(@green, other.green, percent),
    blue: blend(@blue, other.blue, percent),
  }
}

pub type Percent = Int where 0 <= it <= 100

fn blend(from: u8, to: u8, percent: Percent) -> u8 {
  u8((Int(from) * (100 - percent) + Int(to) * percent) / 100)
}

fn rgb(red: u8, green: u8, blue: u8) -> Rgb { Rgb { red, green, blue } }

pub table hazard_color(hazard: Hazard) -> Rgb {
  :clamp_strike   => rgb(255, 135, 0)
  :rapid_in_metal => rgb(255, 95, 255)
  :gouge          => rgb(255, 65, 65)
  :heavy_pass     => rgb(255, 225, 0)
}

// What a pixel shows. `glyph` stands for it on a terminal with no color.
pub data Ink { rgb: Rgb, glyph: Char }

pub const air = Ink { rgb: rgb(18, 18, 18), glyph: ' ' }
pub const tool = Ink { rgb: rgb(0, 215, 255), glyph: '@' }
pub const clamp = Ink { rgb: rgb(65, 95, 190), glyph: '#' }
const struck_clamp = Ink { rgb: hazard_color(:clamp_strike), glyph: '!' }
pub const gouge = Ink { rgb: hazard_color(:gouge), glyph: 'x' }

// In the section, the metal under the finished surface is the part, and the rest is waste.
pub const part = Ink { rgb: rgb(200, 200, 200), glyph: '█' }
pub const waste = Ink { rgb: rgb(125, 125, 125), glyph: '▒' }

// Says whether this ink of the section stands for metal or a clamp.
pub fn Ink.is_solid(self) -> Bool { [part, waste, clamp, struck_clamp].has(self) }

const shades = ['█', '▓', '▒', '░']

// `depth` is a share of the job's deepest cut.
pub fn metal(depth: Percent) -> Ink {
  rgb = rgb(218, 218, 218).mix(rgb(58, 58, 58), depth)
  Ink { rgb, glyph: shades[(depth * (shades.size - 1)).ceil_div(100)] }
}

// A clamp lights up while the current move is one that strikes it.
pub fn clamp_ink(area: Area, findings: [Finding]) -> Ink {
  is_struck =
    findings.any(finding => finding.hazard is :clamp_strike and area.touches(finding.spot))
  if is_struck { struck_clamp } else { clamp }
}

// The color of what the current move has cut, given that move's findings.
pub fn fresh_cut(findings: [Finding]) -> Rgb {
  bite = findings.first_where(finding => finding.hazard is :rapid_in_metal | :heavy_pass)
  if bite is some(finding) { hazard_color(finding.hazard) } else { rgb(70, 200, 120) }
}

// The space that the current move has emptied.
pub fn removed(findings: [Finding]) -> Ink {
  Ink { rgb: air.rgb.mix(fresh_cut(findings), 60), glyph: '.' }
}

// Draws a cell that's all one ink. Its glyph can be seen only where colors can't.
pub fn Ink.fill(self) -> (Char, Style) {
  (@glyph, Style { color: @rgb.color(), background: @rgb.color() })
}

// Draws a block character in this ink, over another.
pub fn Ink.over(self, other: Ink, block: Char) -> (Char, Style) {
  (block, Style { color: @rgb.color(), background: other.rgb.color() })
}
