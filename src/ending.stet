// Checks what follows a track's samples. That may be whole sections, zeros and whole tags, in any
// order, and then a few stray bytes. Anything else may be sound that the header didn't count.
//
// The same bytes can begin different things, and a pipe can't go back for another try. So every way
// of reading them is followed in one pass, always from the nearest place that one has reached.

import io
import ./tags
import ./wav

const max_stray_bytes = 7

// `padding` is the byte after an odd size, which some programs leave out. A `part` is a section, a
// run of zeros or a tag. An APE tag with no header is followed an item at a time, to its footer.
type Expected = padding | part | ape_item_or_footer

data Place { expected: Expected, at: Size }

type Search {
  riff_end: Size,
  places: Heap<Place> = Heap(),
  ape_starts: Set<Int> = Set(),  // Where a tag with no header may have begun.
}

// Reads on from the end of the samples. `riff_end` is where the header says that its sections end.
pub fn is_whole(edit reader: io.Reader, riff_end: Size) -> Bool {
  var search = Search { riff_end }

  // The samples began at an even offset, so theirs is an odd size if this one is.
  search.add(after_size(reader.position()), reader.position())
  while search.next() is some(Place { expected, at }) and reader.seek(at) {
    is_at_end = reader.fill(tags.lookahead) <= max_stray_bytes
    match expected {
      :padding | :part if is_at_end => return true
      :padding => search.follow_padding(at, reader.buffered())
      :part => search.follow_part(at, reader.buffered())
      :ape_item_or_footer => search.follow_ape_tag(at, reader.buffered())
    }
  }

  false
}

fn Search.follow_padding(edit self, at: Size, bytes: [u8]) {
  @add(:part, at)
  if not wav.is_name_byte(bytes[0]) { @add(:part, at + 1) }
}

fn Search.follow_part(edit self, at: Size, bytes: [u8]) {
  // The last few zeros are taken one at a time, since an APE item may begin with some.
  if bytes[0] == 0 {
    @add(:part, at + max(bytes.skip(0, "\0") - tags.ape_key_offset, 1))
  }

  is_ape_footer = tags.size_before_ape_footer(bytes) is not none
  if is_ape_footer or tags.ape_item_size(bytes) is not none {
    _ = @ape_starts.add(at)
    @add(:ape_item_or_footer, at)
  }

  tag_size = tags.size(bytes)
  if tag_size is some(size) { @add(:part, at + size) }

  // A tag's first bytes could pass for a section's, with a size that reaches past real sound.
  is_tag = at >= @riff_end and (tag_size is not none or is_ape_footer)
  if wav.is_metadata(bytes[..4]) and not is_tag {
    size = bytes.load_le32(4)
    @add(after_size(size), at + 8 + size)
  }
}

fn Search.follow_ape_tag(edit self, at: Size, bytes: [u8]) {
  if tags.ape_item_size(bytes) is some(size) { @add(:ape_item_or_footer, at + size) }
  if tags.size_before_ape_footer(bytes) is some(size) and @ape_starts.has(at - size) {
    @add(:part, at + tags.ape_footer_size)
  }
}

fn after_size(size: Size) -> Expected {
  if wav.padding(size) > 0 { :padding } else { :part }
}

fn Search.add(edit self, expected: Expected, at: Size) {
  @places.push(Place { expected, at }, is_nearer)
}

// Returns each place once, however many ways lead to it.
fn Search.next(edit self) -> Place? {
  nearest = try @places.pop(is_nearer)
  while @places.peek() == nearest { @places.pop(is_nearer) }
  nearest
}

fn is_nearer(place: Place, other: Place) -> Bool {
  (place.at, Int(place.expected)) < (other.at, Int(other.expected))
}
