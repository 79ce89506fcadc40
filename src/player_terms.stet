// Terms that only the player's own proofs use.

part of player

// Whether a chunk was spoken in a remark that's still in the queue.
spec fn is_queued(queue: Deque<Remark>, speaker: Int, time: Int) -> Bool {
  any i in 0..queue.size {
    queue[i].speaker == speaker and queue[i].spoken.from <= time < queue[i].spoken.to
  }
}

// What has been heard of a remark so far.
spec fn Remark.pieces(self, tracks: [List<Piece>]) -> [Piece] {
  require @speaker < tracks.size, @spoken.from <= @spoken.to <= tracks[@speaker].size

  tracks[@speaker][@spoken.from..@spoken.to]
}

spec fn Player.speaker_of(self, number: Size) -> Size {
  require @retired <= number < @retired + @queue.size

  @queue[number - @retired].speaker
}

// Returns the tracks with the chunks of those who were idle, and still are.
spec fn with_idle(tracks: [List<Piece>], heard: [Heard], is_talking: [Bool]) -> List<List<Piece>> {
  require tracks.size == heard.size, is_talking.size == heard.size

  range_list(0, heard.size).map(speaker => {
    is_idle = heard[speaker].role is :idle and not is_talking[speaker]
    if is_idle { tracks[speaker] + [heard[speaker].piece(:ignored)] } else { tracks[speaker] }
  })
}

// A tie goes to whose speech comes first, and then to the first speaker.
spec fn goes_first(heard: [Heard], speaker: Size, other: Size) -> Bool {
  require speaker < heard.size, other < heard.size

  (heard[speaker].role.until_speech(), speaker) < (heard[other].role.until_speech(), other)
}
