// The tags that programs for music add to the end of any file, outside its sections.

must not panic

const id3v1_size = 128
const id3v2_header_size = 10  // Its footer, if it has one, is the same size.
const id3v2_has_footer = 0x10

// An APE tag is a header, some items and a footer, and may leave out the first or the last. Those
// two differ only in a flag, and both give the size of all but the header.
pub const ape_footer_size = 32
const ape_is_header = 1 << 29

// An item is its value's size, some flags, a key that ends in a zero, and the value.
pub const ape_key_offset = 8
const reserved_ape_flags = 0x1fff_fff8
const min_ape_key_size = 2
const max_ape_key_size = 255

// The functions below look at no more than this many bytes.
pub const lookahead = ape_key_offset + max_ape_key_size + 1

// Returns the size of the tag that begins with these bytes, if it gives that at its start.
pub fn size(bytes: [u8]) -> Size? {
  if bytes.starts_with("TAG") { return id3v1_size }
  id3v2_size(bytes) else (ape_footer_size + Int(try ape_size(bytes, is_header: true)))
}

fn id3v2_size(bytes: [u8]) -> Size? {
  header = try bytes.slice(0, id3v2_header_size)
  version = header[3]
  if not header.starts_with("ID3") or version is not 2..=4 { return none }

  // The size is stored seven bits to a byte.
  if not header[6..].is_ascii() { return none }
  body = Int(header[6]) << 21 | Int(header[7]) << 14 | Int(header[8]) << 7 | Int(header[9])
  has_footer = version == 4 and (header[5] & id3v2_has_footer) != 0
  id3v2_header_size + body + if has_footer { id3v2_header_size } else { 0 }
}

// If these bytes begin with an APE footer, returns the size of its tag's items.
pub fn size_before_ape_footer(bytes: [u8]) -> Int? {
  Int(try ape_size(bytes, is_header: false)) - ape_footer_size
}

fn ape_size(bytes: [u8], is_header: Bool) -> u32? {
  block = try bytes.slice(0, ape_footer_size)
  has_flag = (block.load_le32(20) & ape_is_header) != 0
  if block.starts_with("APETAGEX") and has_flag == is_header { block.load_le32(12) } else { none }
}

// Returns the size of the APE item that begins with these bytes, if one does.
pub fn ape_item_size(bytes: [u8]) -> Size? {
  if ((try bytes.le32(4)) & reserved_ape_flags) != 0 { return none }
  rest = try bytes.slice(ape_key_offset, min(bytes.size, lookahead))
  key_size = try rest.find_where(byte => byte is not ' '..='~')
  if key_size < min_ape_key_size or rest[key_size] != 0 { return none }
  ape_key_offset + key_size + 1 + Int(try bytes.le32(0))
}
