// The bytes of a WAV file's header.
//
// The file is "RIFF", a size and "WAVE", and then sections, each with a name of four letters and a
// size. "fmt " describes the samples, and "data" holds them. (RIFF calls a section a chunk, which
// here means 10 ms of sound.)

must not panic

import ./sound { Encoding, Format, Rate }

pub const header_size = 44

// The size that's written when the real one isn't known yet, or needs more than 32 bits. Such data
// runs to the end of the file.
pub const unknown_size: u32 = 0xffff_ffff

const integer_tag = 1
const float_tag = 3

// With this tag, the real one is at byte 24, at the start of a GUID.
const extensible_tag = 0xfffe
const guid_ending: [u8] = [0, 0, 0, 0, 0x10, 0, 0x80, 0, 0, 0xaa, 0, 0x38, 0x9b, 0x71]

// Nothing after this many bytes of a "fmt " section matters.
pub const max_format_size = 40

// Each channel gets buffers of its own, and its sound is held while it's read ahead, so a damaged
// header mustn't be free to name thousands of them.
const max_channels = 256

// A frame has one sample for each channel.
pub data Layout { format: Format, channels: u16 } where 0 < channels <= max_channels

pub fn Layout.frame_bytes(self) -> Size { Int(@channels) * @format.encoding.sample_bytes }

pub table Problem   | message: Str {
  not_wav           | "it isn't a WAV file"
  bad_header        | "its header is damaged"
  cut_short         | "it has been cut short"
  overlong          | "it has more samples than its header says, or a damaged end"
  bad_encoding      | "its samples must be 8, 16, 24 or 32-bit integers, or 32-bit floats"
  bad_rate          | "its sample rate must be from 1000 to 768000 Hz"
  too_many_channels | "it has more than 256 channels"
}

table encoding_of(tag: u16, bits: u16) -> Encoding? {
  wav.integer_tag | 8  => :unsigned8
  wav.integer_tag | 16 => :signed16
  wav.integer_tag | 24 => :signed24
  wav.integer_tag | 32 => :signed32
  wav.float_tag   | 32 => :float32
  _               | _  => none
}

// Reads the body of a "fmt " section.
pub fn parse_layout(body: [u8]) -> Layout fails Problem {
  if body.size < 16 { fail :bad_header }
  var tag = body.load_le16(0)
  if tag == extensible_tag {
    if body.size < max_format_size { fail :bad_header }
    if body[26..max_format_size] != guid_ending { fail :bad_encoding }
    tag = body.load_le16(24)
  }

  encoding = encoding_of(tag, body.load_le16(14)) else fail :bad_encoding
  rate = Rate.of(body.load_le32(4)) else fail :bad_rate
  channels = body.load_le16(2)
  if channels == 0 { fail :bad_header }
  if channels > max_channels { fail :too_many_channels }
  layout = Layout { format: Format { rate, encoding }, channels }
  if body.load_le16(12) != layout.frame_bytes() { fail :bad_header }
  layout
}

// A section of an odd size is followed by a byte that its size doesn't count.
pub fn padding(size: Size) -> Size { size % 2 }

pub fn is_name_byte(byte: u8) -> Bool { byte is ' '..='~' }

// Whether a section with this name is one that has no sound in it.
pub fn is_metadata(name: [u8]) -> Bool {
  name.all(is_name_byte) and name != "data".bytes and name != "RIFF".bytes
}

// Returns all that comes before the samples, in a file of one channel.
pub fn header(format: Format, data_size: Size) -> [u8; header_size] {
  var bytes = [u8(0); header_size]
  bytes[0..4].copy_from("RIFF")
  bytes.store_le32(4, unknown_size)
  bytes[8..16].copy_from("WAVEfmt ")
  bytes.store_le32(16, 16)

  sample_bytes = format.encoding.sample_bytes
  bytes.store_le16(20, if format.encoding is :float32 { float_tag } else { integer_tag })
  bytes.store_le16(22, 1)
  bytes.store_le32(24, u32(format.rate))
  bytes.store_le32(28, u32(format.rate * sample_bytes))
  bytes.store_le16(32, u16(sample_bytes))
  bytes.store_le16(34, u16(sample_bytes * 8))

  bytes[36..40].copy_from("data")
  bytes.store_le32(40, unknown_size)
  if u32.of(header_size - 8 + data_size + padding(data_size)) is some(riff_size) {
    bytes.store_le32(4, riff_size)
    bytes.store_le32(40, u32(data_size))
  }

  bytes
}
