// The tags that programs for music add to the end of any file, outside its sections.

must not panic

const id3v1_size = 128
const id3v2_header_size = 10  // Its footer, if it has one, is the same size.
const id3v2_has_footer = 0x10
const ape_header_size = 32  // So is this one's.
const ape_is_header = 1 << 29

// The functions below look at no more than this many bytes.
pub const lookahead = ape_header_size

// Returns the size of the tag that begins with these bytes, if one does.
pub fn size(bytes: [u8]) -> Size? {
  if bytes.starts_with("TAG") { return id3v1_size }
  id3v2_size(bytes) else ape_size(bytes)
}

fn id3v2_size(bytes: [u8]) -> Size? {
  header = try bytes.slice(0, id3v2_header_size)
  version = header[3]
  if not header.starts_with("ID3") or version is not 2..=4 { return none }

  // The size is stored seven bits to a byte.
  if not header[6..].is_ascii() { return none }
  body = Int(header[6]) << 21 | Int(header[7]) << 14 | Int(header[8]) << 7 | Int(header[9])
  has_footer = version == 4 and (header[5] & id3v2_has_footer) != 0
  id3v2_header_size + body + if has_footer { id3v2_header_size } else { 0 }
}

fn ape_size(bytes: [u8]) -> Size? {
  header = try bytes.slice(0, ape_header_size)
  if not header.starts_with("APETAGEX") or (header.load_le32(20) & ape_is_header) == 0 {
    return none
  }

  ape_header_size + Int(header.load_le32(12))
}
