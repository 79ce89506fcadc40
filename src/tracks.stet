// All the speakers' tracks, read in step. Each channel of each recording is one speaker.

import io
import ./recording { Recording }
import ./sound { Format }

// Converting a track would change its samples, so they all have to be in one format.
pub data Mismatch { name: Text, found: Format, expected: Format }

pub type Tracks {
  pub readonly names: List<Text> = [],
  pub readonly chunks: List<List<u8>> = [],  // What was last read for each speaker.
  recordings: List<Recording> = [],
}

pub fn Tracks.new() -> Tracks { Tracks {} }

pub fn Tracks.format(self) -> Format { @recordings[0].layout.format }

pub fn Tracks.add(edit self, take reader: io.Reader, name: Str) {
  added = Recording(take reader)
  layout = added.layout
  if not @recordings.is_empty() and layout.format != @format() {
    fail Mismatch { name, found: layout.format, expected: @format() }
  }

  @recordings.push(added)
  for channel in 1..=layout.channels {
    @names.push(if layout.channels == 1 { "{name}" } else { "{name}:{channel}" })
    @chunks.push([])
  }
}

// Reads the next chunk of every track. Returns false once they've all ended.
pub fn Tracks.read(edit self) -> Bool {
  var first = 0
  for edit input in @recordings {
    end = first + input.layout.channels
    input.read(edit @chunks[first..end])
    first = end
  }

  if @chunks.any(chunk => not chunk.is_empty()) { return true }

  // This waits for a pipe to be closed, which its writer may not do until it has written them all.
  for edit input in @recordings { input.check_end() }
  false
}
