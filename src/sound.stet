// How samples are stored, and how loud they are. Sound stays in the bytes that it came in, all the
// way to the output, and is decoded only to be measured.

// `silent_byte` is what each byte of a silent sample holds.
pub table Encoding | sample_bytes: Size | silent_byte: u8 | title: Str {
  unsigned8        | 1                  | 128             | "8-bit"
  signed16         | 2                  | 0               | "16-bit"
  signed24         | 3                  | 0               | "24-bit"
  signed32         | 4                  | 0               | "32-bit"
  float32          | 4                  | 0               | "32-bit float"
}

// Speech doesn't survive a lower rate, and no recorder uses a higher one. The pool's memory grows
// with the rate, so a damaged header mustn't be free to choose it.
pub const min_rate = 1000
pub const max_rate = 768_000
pub type Rate = Int where min_rate <= it <= max_rate

// Sound is classified, queued and played in chunks of 10 ms, rounded up to a whole sample.
const chunks_per_second = 100
const max_chunk_samples = max_rate / chunks_per_second

// One chunk of each speaker's, all from the same time. It's short or empty at a track's end.
pub type Chunks = List<List<u8>>

// A length of time that an option gives.
pub type Span = Duration where 0s <= it <= 24h, "must be from 0s to 24h"

pub data Format { rate: Rate, encoding: Encoding }

pub Format is Shown {
  fn text(self) -> Text { "{@rate} Hz, {@encoding.title}" }
}

pub fn Format.chunk_samples(self) -> Size { @rate.ceil_div(chunks_per_second) }

pub fn Format.chunk_bytes(self) -> Size { @chunk_samples() * @encoding.sample_bytes }

// Returns the fewest chunks that last as long as the span.
pub fn Format.chunks_in(self, span: Span) -> Size {
  (span.micros() * @rate).ceil_div(@chunk_samples() * 1_000_000)
}

// Returns how long some chunks last, to the nearest hundredth of a second.
pub fn Format.hundredths(self, chunks: Size) -> Int {
  Int((i128(chunks) * @chunk_samples() * 100 + @rate / 2) / @rate)
}

// Decibels relative to full scale.
pub type Decibels = Int where -120 <= it <= 0

pub fn power_of(level: Decibels) -> F64 { F64(10).pow(F64(level) / 10.0) }

// Every encoding is measured as 24-bit samples, so that a chunk's sums are exact in an Int.
const full_scale = 1 << 23
type Level = Int where -full_scale <= it <= full_scale

// Returns a chunk's power, where 1 is a square wave at full scale. That's the variance of its
// samples, so the constant offset that some microphones add doesn't count as sound.
pub simd fn Encoding.power(self, chunk: [u8]) -> F64 {
  require 0 < chunk.size / @sample_bytes <= max_chunk_samples

  match self {
    :unsigned8 => variance(chunk.size, i => (Int(chunk[i]) - 128) * 65_536)
    :signed16 => variance(chunk.size / 2, i => Int(i16.wrap(chunk.load_le16(2 * i))) * 256)
    :signed24 => variance(chunk.size / 3, i => {
      Int(i16.wrap(chunk.load_le16(3 * i + 1))) * 256 + chunk[3 * i]
    })
    :signed32 => variance(chunk.size / 4, i => Int(i32.wrap(chunk.load_le32(4 * i))) >> 8)
    :float32 => variance(chunk.size / 4, i => {
      // A float may be beyond full scale, where it's measured as a loudspeaker would clip it.
      scaled = F64(F32.from_bits(chunk.load_le32(4 * i))) * F64(full_scale)
      scaled.to_int_clamped(-full_scale, full_scale)
    })
  }
}

inline fn variance(count: Size, level_at: fn(Int) -> Level) -> F64 {
  require 0 < count <= max_chunk_samples

  var sum = 0, squares = 0
  for i in 0..count {
    level = level_at(i)
    sum += level
    squares += level * level
  }

  mean = F64(sum) / F64(count)
  (F64(squares) / F64(count) - mean * mean) / F64(full_scale * full_scale)
}
