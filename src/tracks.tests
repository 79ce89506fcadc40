import io
import random
import system { FakeDisk, FakeStdin }
import ./recording { Unusable }
import ./samples { sample }
import ./sound { Encoding }
import ./wav

with Fs, Disk, FileInfo, FileControl = FakeDisk.new(), Stdin = FakeStdin.new("")

// Returns all the samples of each channel.
fn read_channels(file: [u8], most: Size = 1) -> List<List<u8>> {
  io.save("in.wav", file)
  var tracks = Tracks()
  tracks.add(io.reader("in.wav"), "in.wav")
  var found = List.filled(tracks.names.size, List<u8>())
  while tracks.read(most) {
    for chunks in tracks.stretch {
      for channel, chunk in chunks { found[channel].extend(chunk) }
    }
  }

  found
}

// What recorders and editors put after the samples. Tags for music players come last of all.
table Extra | bytes: Str {
  list      | "LIST\u{4}\0\0\0INFO"
  empty     | "cue \0\0\0\0"
  padded    | "_PMX\u{3}\0\0\0odd\0"
  unpadded  | "id3 \u{3}\0\0\0odd"
  zeros     | "\0\0\0\0\0\0\0\0\0"
}

table Tag  | bytes: Str {
  untagged | ""
  id3v1    | "TAGOur first call"
  id3v2    | "ID3\u{4}\0\0\0\0\0\u{c}TIT2\0\0\0\u{2}\0\0\u{3}A"
  ape      | "APETAGEX and its items"
}

type Channels = Int where 1 <= it <= 3

test "a track is read whole or refused, whatever size its header gives" (
  encoding: Encoding,
  channels: Channels,
  frames: u8,
  is_padded: Bool,
  extras: List<Extra>,
  tag: Tag,
  seed: u32,
) {
  var rng = random.new(seed)
  var voices = List.filled(channels, List<u8>()), data = List<u8>()
  for at in 0..channels * frames {
    next = sample(encoding, 0.1 + 0.8 * rng.float() - F64(rng.below(2)))
    voices[at % channels].extend(next)
    data.extend(next)
  }

  var file = concat([
    wav.header(Format { rate: 1000, encoding }, data.size),
    data,
    List.filled(if is_padded { data.size % 2 } else { 0 }, encoding.silent_byte),
    extras.map(extra => extra.bytes).join(""),
    tag.bytes,
  ])

  file.store_le16(22, u16(channels))
  file.store_le16(32, u16(channels * encoding.sample_bytes))
  expect read_channels(file) == voices
  expect read_channels(file, most: 7) == voices

  // A few stray bytes at the end, such as a line break from an upload, aren't taken for samples.
  var wrong_sizes: List<Int> = [file.size + rng.below(1 << 31)]
  if data.size >= 8 {
    wrong_sizes.extend([0, rng.below(data.size - 7), data.size - 8])
  }

  for size in wrong_sizes {
    file.store_le32(wav.header_size - 4, u32(size))
    expect read_channels(file) fails Unusable { .. }
  }
}

test "only the last stretch is short, and a track that has ended has empty chunks in it" {
  var tracks = Tracks(), sizes = List<List<List<Int>>>()
  for (name, size) in [("ann", 15), ("bo", 43)] {
    header = wav.header(Format { rate: 1000, encoding: :unsigned8 }, size)
    io.save("./{name}", concat([header, "a".repeat(size)]))
    tracks.add(io.reader("./{name}"), name)
  }

  while tracks.read(2) {
    sizes.push(tracks.stretch.map(chunks => chunks.map(chunk => chunk.size)))
  }

  expect sizes == [[[10, 10], [5, 10]], [[0, 10], [0, 10]], [[0, 3]]]
}

const one_word = concat([wav.header(Format { rate: 1000, encoding: :signed16 }, 4), "word"])

test "a line break after the samples is ignored" {
  expect read_channels(concat([one_word, "\r\n"])) == [copy "word".bytes]
}

test "samples in a second section, in a joined file or after silence are refused" {
  for more in [concat(["data\u{4}\0\0\0more"]), one_word, concat(["\0".repeat(100_000), "more"])] {
    expect read_channels(one_word + more) fails Unusable { problem: :overlong, .. }
  }
}
