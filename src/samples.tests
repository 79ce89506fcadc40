// Helpers for tests that make their own sound.

import codec
import ./sound { Encoding }

// Encodes a sample from -1 to just under 1.
pub fn sample(encoding: Encoding, value: F64) -> List<u8> {
  whole = u32.wrap((value * 2_147_483_648.0).to_int() else panic("the value is finite"))
  match encoding {
    :unsigned8 => [u8(whole >> 24) ^ 128]
    :signed16 | :signed24 | :signed32 => copy whole.le_bytes()[4 - encoding.sample_bytes..]
    :float32 => copy F32(value).bits().le_bytes()[..]
  }
}

// Encodes samples from -128 to 127, which every encoding holds exactly.
pub fn encode(encoding: Encoding, levels: [Int]) -> List<u8> {
  levels.flat_map(level => sample(encoding, F64(level) / 128.0))
}

pub fn from_hex(text: Str) -> List<u8> {
  codec.from_hex(text.replace(" ", "")) else panic("not hex")
}
