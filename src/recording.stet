// Reads a WAV file or pipe, a chunk at a time.

import io
import ./ending
import ./wav { Layout, Problem }

pub data Unusable { name: Text, problem: Problem }

// A program that writes to a pipe can't go back to fill in the size, so it puts some number near
// 2 or 4 GiB there.
fn is_placeholder(size: u32) -> Bool {
  size is 0x7fff_0000..=0x8001_0000 | 0xffff_0000..=0xffff_ffff
}

pub type Recording {
  pub readonly layout: Layout,
  reader: io.Reader,
  bytes_left: Size?,  // This is none if the samples run to the end of the input.
  riff_end: Size,     // Where the header says that the last section ends.
}

// Reads as far as the first sample.
pub fn Recording.new(take reader: io.Reader) -> Recording {
  var found: Layout? = none
  is_wav = reader.fill(12) >= 12
    and reader.buffered().starts_with("RIFF")
    and reader.buffered()[8..].starts_with("WAVE")
  if not is_wav { fail unusable(reader, :not_wav) }
  riff_end = 8 + Int(reader.buffered().load_le32(4))
  reader.skip(12)

  loop {
    need(edit reader, 8)
    section = copy reader.buffered()[..8]
    reader.skip(8)
    size = section.load_le32(4)
    if section.starts_with("data") {
      layout = found else fail unusable(reader, :bad_header)
      is_pipe = reader.size() is none
      is_unknown = size == wav.unknown_size or (is_pipe and is_placeholder(size))
      bytes_left: Size? = if is_unknown { none } else { size }
      return Recording { layout, reader, bytes_left, riff_end }
    }

    if section.starts_with("fmt ") {
      body_size = min(size, wav.max_format_size)
      need(edit reader, body_size)
      body = reader.buffered()[..body_size]
      found = wav.parse_layout(body) catch problem { fail unusable(reader, problem) }
    }

    next_section = reader.position() + size + wav.padding(size)
    if not reader.seek(next_section) { fail unusable(reader, :cut_short) }
  }
}

pub fn Recording.is_pipe(self) -> Bool { @reader.size() is none }

// Replaces each of `chunks` with the next chunk of its channel. They're short or empty at the end,
// where bytes that don't make a whole frame are taken for padding.
pub fn Recording.read(edit self, edit chunks: [List<u8>]) {
  require chunks.size == @layout.channels

  var size = @layout.format.chunk_samples() * @layout.frame_bytes()
  if @bytes_left is some(left) {
    size = min(size, left)
    @bytes_left = left - size
  } else {
    size = min(size, @reader.fill(size))
  }

  need(edit @reader, size)
  split_channels(@reader.buffered()[..size], @layout, edit chunks)
  @reader.skip(size)
}

// Reads what follows the samples, and fails if that may be more of them. A recorder that's stopped
// suddenly leaves a size that's too small, and some wrap it at 4 GiB.
pub fn Recording.check_end(edit self) {
  if not ending.is_whole(edit @reader, @riff_end) { fail unusable(@reader, :overlong) }
}

fn split_channels(bytes: [u8], layout: Layout, edit chunks: [List<u8>]) {
  width = layout.format.encoding.sample_bytes
  stride = layout.frame_bytes()
  frames = bytes.size / stride
  for channel, edit chunk in chunks {
    chunk.clear()
    if layout.channels == 1 {
      chunk.extend(bytes[..frames * width])
      continue
    }

    // The long loop is the inner one, since a copy of each sample by itself would be much slower.
    chunk.grow_to(frames * width, 0)
    for byte in 0..width {
      for frame in 0..frames {
        chunk[frame * width + byte] = bytes[frame * stride + channel * width + byte]
      }
    }
  }
}

// Buffers the next `size` bytes, which have to be there.
fn need(edit reader: io.Reader, size: Size) {
  if reader.fill(size) < size { fail unusable(reader, :cut_short) }
}

fn unusable(reader: io.Reader, problem: Problem) -> Unusable {
  Unusable { name: reader.name, problem }
}
