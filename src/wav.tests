import ./samples { from_hex }

const telephone = Format { rate: 8000, encoding: :signed16 }

test "a header, worked by hand" {
  expect header(telephone, 160) == concat([
    "RIFF",
    from_hex("c4000000"),
    "WAVEfmt ",
    from_hex("10000000 0100 0100 401f0000 803e0000 0200 1000"),
    "data",
    from_hex("a0000000"),
  ])
}

fn sizes(data_size: Size) -> (u32, u32) {
  bytes = header(telephone, data_size)
  (bytes.load_le32(4), bytes.load_le32(40))
}

test "sizes count the padding, and are left unknown if they don't fit" {
  expect sizes(3) == (40, 3)
  expect sizes((1 << 32) - 38) == (0xffff_fffe, 0xffff_ffda)
  expect sizes((1 << 32) - 37) == (unknown_size, unknown_size)
}

test "every format reads back as it was written" (format: Format) {
  expect parse_layout(header(format, 0)[20..36]) == Layout { format, channels: 1 }
}

test "an extensible header names its encoding by a GUID" {
  start = "feff 0200 80bb0000 00650400 0600 1800 1600 1800 03000000"
  expect parse_layout(from_hex("{start} 01000000 0000 1000 8000 00aa00389b71"))
    == Layout { format: Format { rate: 48_000, encoding: :signed24 }, channels: 2 }
  expect parse_layout(from_hex("{start} 01000000 2107 d311 8644 c8c1ca000000")) fails :bad_encoding
  expect parse_layout(from_hex(start)) fails :bad_header
}

test "compressed and impossible formats are refused" {
  expect parse_layout(from_hex("0700 0100 401f0000 401f0000 0100 0800")) fails :bad_encoding
  expect parse_layout(from_hex("0100 0100 00000000 00000000 0200 1000")) fails :bad_rate
  expect parse_layout(from_hex("0100 0100 ffffffff 00000000 0200 1000")) fails :bad_rate
  expect parse_layout(from_hex("0100 0000 401f0000 00000000 0000 1000")) fails :bad_header
  expect parse_layout(from_hex("0100 0200 401f0000 803e0000 0200 1000")) fails :bad_header
  expect parse_layout([]) fails :bad_header
}

test "a header can't ask for unlimited memory by its channels" {
  expect parse_layout(from_hex("0100 0001 00b80b00 00000000 0001 0800")).channels == 256
  expect parse_layout(from_hex("0100 0101 00b80b00 00000000 0101 0800")) fails :too_many_channels
  expect parse_layout(from_hex("0100 ffff 00b80b00 00000000 ffff 0800")) fails :too_many_channels
}
