import io
import random
import system { FakeDisk, FakeStdin }
import ./recording { Unusable }
import ./samples { sample, wav_header }
import ./sound { Encoding }
import ./wav

with Fs, Disk, FileInfo, FileControl = FakeDisk.new(), Stdin = FakeStdin.new("")

// Returns all the samples of each channel.
fn read_channels(file: [u8], most: Size = 1) -> List<List<u8>> {
  io.save("in.wav", file)
  var tracks = Tracks()
  tracks.add(io.reader("in.wav"), "in.wav")
  var found = List.filled(tracks.names.size, List<u8>())
  while tracks.read(most) {
    for chunks in tracks.batch {
      for channel, chunk in chunks { found[channel].extend(chunk) }
    }
  }

  found
}

// What recorders and editors put after the samples.
table Extra | bytes: Str {
  list      | "LIST\u{4}\0\0\0INFO"
  empty     | "cue \0\0\0\0"
  padded    | "_PMX\u{3}\0\0\0odd\0"
  unpadded  | "id3 \u{3}\0\0\0odd"
  capitals  | "ID3 \u{2}\0\0\0Az"
  zeros     | "\0\0\0\0\0\0\0\0\0"
}

// Each holds the size of its title, or of its body or each of its values.
type Tag = id3v1(TitleSize) | id3v2(Id3Version, BodySize) | ape(ApeForm, List<BodySize>)
type ApeForm = first_version | footer_only | header_only | header_and_footer
type TitleSize = Int where 0 <= it <= 30
type BodySize = Int where 0 <= it <= 300

table Id3Version | number: u8 | flags: u8 {
  second         | 2          | 0
  third          | 3          | 0x80
  fourth         | 4          | 0
  with_footer    | 4          | 0x10
}

fn filler(size: Size) -> Text { "Lesson".repeat(size).first_bytes(size) }

fn Tag.bytes(self) -> List<u8> {
  match self {
    :id3v1(size) => concat(["TAG", filler(size).pad_end(124, '\0'), "e"])
    :id3v2(version, size) => {
      fields = [version.number, 0, version.flags, 0, 0, u8(size / 128), u8(size % 128)]
      footer = if version is :with_footer { concat(["3DI", fields]) } else { [] }
      concat(["ID3", fields, filler(size), footer])
    }
    :ape(:first_version, sizes) => ape_items(sizes) + ape_summary(sizes, 1000, flags: 0)
    :ape(:footer_only, sizes) => ape_items(sizes) + ape_summary(sizes, 2000, flags: 0)
    :ape(:header_only, sizes) => {
      var header = ape_summary(sizes, 2000, flags: 0xe000_0000)
      header.store_le32(12, u32(ape_items(sizes).size))
      header + ape_items(sizes)
    }
    :ape(:header_and_footer, sizes) => {
      header = ape_summary(sizes, 2000, flags: 0xa000_0000)
      concat([header, ape_items(sizes), ape_summary(sizes, 2000, flags: 0x8000_0000)])
    }
  }
}

fn ape_items(sizes: [BodySize]) -> List<u8> {
  sizes.flat_map(size => concat([u32(size).le_bytes(), "\0\0\0\0Comment\0", filler(size)]))
}

// An APE tag's header and footer differ only in their flags.
fn ape_summary(sizes: [BodySize], version: u32, flags: u32) -> List<u8> {
  fields = [version, u32(ape_items(sizes).size + 32), u32(sizes.size), flags, 0, 0]
  concat(["APETAGEX", fields.flat_map(field => copy field.le_bytes()[..])])
}

type Part = extra(Extra) | tag(Tag)

fn bytes_of(parts: [Part]) -> List<u8> {
  parts.flat_map(part => match part {
    :extra(extra) => copy extra.bytes.bytes
    :tag(tag) => tag.bytes()
  })
}

// Whether these can't be told from zeros and then a few stray bytes.
fn is_stray(bytes: [u8]) -> Bool { bytes.size - bytes.skip(0, "\0") <= 7 }

type Channels = Int where 1 <= it <= 3

test "a track is read whole or refused, whatever size its header gives" (
  encoding: Encoding,
  channels: Channels,
  frames: u8,
  is_padded: Bool,
  parts: List<Part>,
  seed: u32,
) {
  var rng = random.new(seed)
  var voices = List.filled(channels, List<u8>()), data = List<u8>()
  for at in 0..channels * frames {
    next = sample(encoding, 0.1 + 0.8 * rng.float() - F64(rng.below(2)))
    voices[at % channels].extend(next)
    data.extend(next)
  }

  var file = concat([
    wav_header(Format { rate: 1000, encoding }, channels, data.size),
    data,
    List.filled(if is_padded { data.size % 2 } else { 0 }, encoding.silent_byte),
    bytes_of(parts),
  ])

  expect read_channels(file) == voices
  expect read_channels(file, most: 7) == voices

  // A few stray bytes at the end, such as a line break from an upload, aren't taken for samples.
  var wrong_sizes: List<Int> = [file.size + rng.below(1 << 31)]
  if data.size >= 8 {
    wrong_sizes.extend([0, rng.below(data.size - 7), data.size - 8])
  }

  for size in wrong_sizes {
    if size < data.size and is_stray(file[wav.header_size + size + size % 2..]) { continue }
    file.store_le32(wav.header_size - 4, u32(size))
    expect read_channels(file) fails Unusable { .. }
  }
}

test "only the last batch is short, and a track that has ended has empty chunks in it" {
  var tracks = Tracks(), sizes = List<List<List<Int>>>()
  for (name, size) in [("ann", 15), ("bo", 43)] {
    header = wav.header(Format { rate: 1000, encoding: :unsigned8 }, size)
    io.save("./{name}", concat([header, "a".repeat(size)]))
    tracks.add(io.reader("./{name}"), name)
  }

  while tracks.read(2) {
    sizes.push(tracks.batch.map(chunks => chunks.map(chunk => chunk.size)))
  }

  expect sizes == [[[10, 10], [5, 10]], [[0, 10], [0, 10]], [[0, 3]]]
}

const one_word = concat([wav.header(Format { rate: 1000, encoding: :signed16 }, 4), "word"])

test "a line break after the samples is ignored" {
  expect read_channels(concat([one_word, "\r\n"])) == [copy "word".bytes]
}

test "samples in a second section, in a joined file or after silence are refused" {
  for more in [
    concat(["data\u{4}\0\0\0more"]),
    one_word,
    concat(["\0".repeat(100_000), "and more"]),
  ] {
    expect read_channels(one_word + more) fails Unusable { problem: :overlong, .. }
  }
}

fn expect_whole(ending: [u8]) {
  expect read_channels(one_word + ending) == [copy "word".bytes]
}

fn expect_refused(ending: [u8]) {
  expect read_channels(one_word + ending) fails Unusable { problem: :overlong, .. }
}

test "up to 7 stray bytes may follow any sections, zeros and tags" (parts: List<Part>) {
  for size in 0..=7 { expect_whole(concat([bytes_of(parts), "\n".repeat(size)])) }
  expect_refused(concat([bytes_of(parts), "x\n\n\n\n\n\n\n"]))
}

test "more sound is refused, whatever is on each side of it" (
  before: List<Part>,
  after: List<Part>,
) {
  speech = "Az".repeat(100)
  for sound in [
    one_word,
    concat(["data\u{4}\0\0\0more"]),
    concat([speech]),
    concat(["ID3", speech]),
    concat(["APETAGEX", speech]),
    concat(["TAG", speech]),
  ] {
    expect_refused(concat([bytes_of(before), sound, bytes_of(after)]))
  }
}

test "a tag is as long as it says, and is refused if it's cut short" (
  before: List<Part>,
  tag: Tag,
  cut: u16,
) {
  bytes = tag.bytes()
  expect_refused(concat([bytes_of(before), bytes, "\n".repeat(8)]))
  for size in [bytes.size - 1, cut % bytes.size] {
    padding =
      Int(size > 0 and before.last() == :extra(:unpadded) and not wav.is_name_byte(bytes[0]))
    if not is_stray(bytes[padding..size]) { expect_refused(bytes_of(before) + bytes[..size]) }
  }
}

test "what begins with TAG may be a section only if the file's size counts it" {
  size = each(0, 200)
  var file = concat([one_word, "TAGS", u32(size).le_bytes(), filler(size)])
  expect read_channels(file) fails Unusable { problem: :overlong, .. }

  file.store_le32(4, u32(file.size - 8))
  expect read_channels(file) == [copy "word".bytes]
}

test "an APE item may begin with what looks like zeros or padding, and have the longest key" {
  before = each("", "\0", "\0".repeat(5000), Extra.unpadded.bytes)
  size = each(0, 1, 256, 65_536)
  item = concat([u32(size).le_bytes(), "\0\0\0\0", filler(each(2, 4, 255)), "\0", filler(size)])
  var footer = ape_summary([], 2000, flags: 0)
  footer.store_le32(12, u32(item.size + 32))
  expect_whole(concat([before, item, footer]))
}

test "an APE footer has to give the size of just its own items" (sizes: List<BodySize>, more: u8) {
  tag = Tag.ape(:footer_only, sizes).bytes()
  for size in [tag.size - 1, tag.size + 1 + Int(more)] {
    // Samples that were letters could form a whole section with the tag.
    var wrong = concat([List.filled(1 + Int(more), u8(128)), tag])
    wrong.store_le32(wrong.size - 20, u32(size))
    expect_refused(wrong)
    expect_refused(wrong[wrong.size - tag.size..])
  }
}
