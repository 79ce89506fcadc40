// All the speakers' tracks, read in step. Each channel of each recording is one speaker.

import io
import tasks
import ./recording { Recording }
import ./sound { Chunks, Format }

// Converting a track would change its samples, so they all have to be in one format.
pub data Mismatch { name: Text, found: Format, expected: Format }

pub type Tracks {
  pub readonly names: List<Text> = [],
  pub readonly batch: List<Chunks> = [],  // What was last read, oldest first.
  recordings: List<Recording> = [],
  has_ended: Bool = false,
}

pub fn Tracks.new() -> Tracks { Tracks {} }

pub fn Tracks.format(self) -> Format { @recordings[0].layout.format }

pub fn Tracks.add(edit self, take reader: io.Reader, name: Str) {
  added = Recording(take reader)
  layout = added.layout
  if not @recordings.is_empty() and layout.format != @format() {
    fail Mismatch { name, found: layout.format, expected: @format() }
  }

  @recordings.push(added)
  for channel in 1..=layout.channels {
    @names.push(if layout.channels == 1 { "{name}" } else { "{name}:{channel}" })
  }
}

// Reads the next `most` chunks of every track, or fewer if they all end first. Returns false if
// there were none.
pub fn Tracks.read(edit self, most: Size) -> Bool {
  var size = 0
  while size < most and not @has_ended {
    if size == @batch.size { @batch.push(List.filled(@names.size, List<u8>())) }
    if @read_chunks(size) { size += 1 } else { @has_ended = true }
  }

  @batch.truncate(size)
  size > 0
}

// Reads just one chunk of each track, since a program that writes several pipes would be stuck if
// one were read far ahead. Returns false once they've all ended.
fn Tracks.read_chunks(edit self, at: Size) -> Bool {
  edit chunks = @batch[at]
  var first = 0
  for edit input in @recordings {
    end = first + input.layout.channels
    input.read(edit chunks[first..end])
    first = end
  }

  if chunks.any(chunk => not chunk.is_empty()) { return true }

  // This waits for a pipe to be closed, which its writer may not do until it has written them all,
  // tags included. Files take turns, so that it's always the first damaged one that's named.
  max_tasks = if @recordings.any(input => input.is_pipe()) { @recordings.size } else { 1 }
  tasks.each(edit @recordings, max_tasks: max_tasks, (_, edit input) => input.check_end())
  false
}
