// Helpers for tests that make their own sound, and WAV files of it.

import codec
import ./sound { Encoding, Format }
import ./wav

// Encodes a sample from -1 to just under 1.
pub fn sample(encoding: Encoding, value: F64) -> List<u8> {
  whole = u32.wrap((value * 2_147_483_648.0).to_int() else panic("the value is finite"))
  match encoding {
    :unsigned8 => [u8(whole >> 24) ^ 128]
    :signed16 | :signed24 | :signed32 => copy whole.le_bytes()[4 - encoding.sample_bytes..]
    :float32 => copy F32(value).bits().le_bytes()[..]
  }
}

// Encodes samples from -128 to 127, which every encoding holds exactly.
pub fn encode(encoding: Encoding, levels: [Int]) -> List<u8> {
  levels.flat_map(level => sample(encoding, F64(level) / 128.0))
}

pub fn from_hex(text: Str) -> List<u8> {
  codec.from_hex(text.replace(" ", "")) else panic("not hex")
}

// The program writes just one channel, so this corrects the two fields that a reader looks at.
pub fn wav_header(format: Format, channels: Size, data_size: Size) -> [u8; wav.header_size] {
  (channels_at, frame_bytes_at) = (22, 32)
  var header = wav.header(format, data_size)
  header.store_le16(channels_at, u16(channels))
  header.store_le16(frame_bytes_at, u16(channels * format.encoding.sample_bytes))
  header
}

// Returns a whole file, given the bytes of each sample of each channel.
pub fn wav_file(format: Format, channels: [List<List<u8>>]) -> List<u8> {
  var frames = List<u8>()
  for at in 0..channels[0].size {
    for channel in channels { frames.extend(channel[at]) }
  }

  padding = List.filled(frames.size % 2, format.encoding.silent_byte)
  concat([wav_header(format, channels.size, frames.size), frames, padding])
}

// Each character is a tenth of a second. A letter is loud, and has its own samples. A dot is a
// murmur at -48 dB, and a space is pure silence.
pub fn track(drawing: Str) -> List<u8> {
  var samples = List<u8>()
  for symbol in drawing.bytes {
    other: u8 = match symbol {
      ' ' => 128
      '.' => 127
      else => symbol
    }

    for _ in 0..50 { samples.extend([128, other]) }
  }

  concat([wav.header(Format { rate: 1000, encoding: :unsigned8 }, samples.size), samples])
}

// A track with a constant offset, made of waves that each last some hundredths of a second. A
// wave's characters are its samples, so "n" is silence. These are the others, to the nearest dBFS:
//
//   mo   lp   jr   is   fv   dx   bz   _}   ^~
//   -42  -36  -30  -28  -24  -22  -21  -19  -18
pub fn waves(parts: [(Str, Int)]) -> List<u8> {
  samples = wave_samples(parts, rate: 1100)
  concat([wav.header(Format { rate: 1100, encoding: :unsigned8 }, samples.size), samples])
}

fn wave_samples(parts: [(Str, Int)], rate: Int) -> List<u8> {
  var samples = List<u8>()
  for (wave, hundredths) in parts {
    for _ in 0..rate * hundredths / 100 { samples.push(wave[samples.size % wave.size]) }
  }

  samples
}

pub fn early_word() -> List<u8> { waves([("n", 20), ("_}", 40), ("n", 40)]) }

pub fn late_word() -> List<u8> { waves([("n", 40), ("_}", 40), ("n", 20)]) }

// The second channel begins first. The rate differs from that of `waves`.
pub fn stereo_call() -> List<u8> {
  left = wave_samples([("n", 50), ("_}", 50), ("n", 40)], rate: 1300)
  right = wave_samples([("n", 20), ("_}", 60), ("n", 60)], rate: 1300)
  channels = [left, right].map(samples => samples.map(byte => List.filled(1, byte)))
  wav_file(Format { rate: 1300, encoding: :unsigned8 }, channels)
}
