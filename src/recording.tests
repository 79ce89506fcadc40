import system { FakeDisk, FakeStdin }
import ./samples { wav_header }
import ./sound { Format }

with Fs, Disk, FileInfo, FileControl = FakeDisk.new(), Stdin = FakeStdin.new("")

fn section(name: Str, body: [u8]) -> List<u8> {
  concat([name, u32(body.size).le_bytes(), body, "\0".repeat(body.size % 2)])
}

fn riff(sections: [u8]) -> List<u8> { section("RIFF", concat(["WAVE", sections])) }

// A chunk has ten samples of two bytes.
fn format_section(channels: u16) -> List<u8> {
  header = wav_header(Format { rate: 1000, encoding: :signed16 }, channels, 0)
  copy header[riff("").size..header.size - section("data", "").size]
}

// Returns the chunks in the order that they're read.
fn chunks_of(file: [u8]) -> List<Text> {
  io.save("in.wav", file)
  var input = Recording(io.reader("in.wav")), found = List<Text>()
  var chunks = List.filled(input.layout.channels, List<u8>())
  loop {
    input.read(edit chunks)
    if chunks.all(chunk => chunk.is_empty()) { return found }
    for chunk in chunks { found.push(chunk.utf8_lossy()) }
  }
}

test "other sections are skipped, before the samples and after them" {
  other = section("LIST", "odd")
  file = riff(other + format_section(1) + other + section("data", "00112233445566778899aa") + other)
  expect chunks_of(file) == ["00112233445566778899", "aa"]
}

test "each channel gets its own chunks" {
  expect chunks_of(riff(format_section(3) + section("data", "a1b1c1a2b2c2")))
    == ["a1a2", "b1b2", "c1c2"]
}

test "samples of an unknown size run to the end of the file" {
  start = concat([riff(format_section(1)), "data", wav.unknown_size.le_bytes()])
  expect chunks_of(start) == []
  expect chunks_of(concat([start, each("0011", "0011x")])) == ["0011"]
}

test "a file that's cut short anywhere is refused" {
  file = riff(format_section(1) + section("LIST", "odd") + section("data", "00112233"))
  for size in 0..12 {
    expect chunks_of(file[..size]) fails Unusable { problem: :not_wav, .. }
  }

  for size in 12..file.size {
    expect chunks_of(file[..size]) fails Unusable { problem: :cut_short, .. }
  }
}

test "samples without a format are refused" {
  expect chunks_of(riff(section("data", "00"))) fails Unusable { problem: :bad_header, .. }
}

test "no damaged byte makes it panic, hang or invent samples" {
  file = riff(format_section(2) + section("LIST", "odd") + section("data", "00112233"))
  for at in 0..file.size {
    for byte in [u8(0), 1, 127, 255] {
      var damaged = copy file
      damaged[at] = byte
      chunks = chunks_of(damaged) catch Unusable(_) { continue }
      expect chunks.sum(chunk => chunk.char_count()) <= 8
    }
  }
}
