// The colors of the riders' threads.
import shading { Rgb, srgb }

// Neighbors in the list are far apart in hue, since they tend to go to riders who share a van.
// style.css has the same colors, for the van's card.
const colors = [
  srgb(0xff5566),
  srgb(0x3fb8ff),
  srgb(0xffd23f),
  srgb(0xb877ff),
  srgb(0x8ce04a),
  srgb(0xff6fcf),
  srgb(0xff9236),
  srgb(0x6482ff),
]

pub const dye_count = 8

pub type Dye = Int where 0 <= it < dye_count

pub fn color_of(dye: Dye) -> Rgb { colors[dye] }

// The dyes of a van's riders, packed into four bits each so that they're cheap to send to a shader.
pub data Skein { count: u32 = 0, bits: u32 = 0 }

pub fn Skein.of(dyes: [Dye]) -> Skein {
  var bits: u32 = 0
  for dye in reverse dyes { bits = (bits <<% 4) | u32(dye) }
  Skein { count: u32(dyes.size), bits }
}

pub fn Skein.color(self, strand: u32) -> Rgb { color_of((@bits >> ((strand & 7) * 4)) & 7) }
