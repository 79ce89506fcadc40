// Finds the remarks in one speaker's track.
//
// What a silent chunk is depends on what follows it, so chunks pass through a delay line, and are
// labeled as they leave. A remark is a run of chunks that aren't idle:
//
//   idle | lead-in, speech, tail, pause, lead-in, speech, tail | idle

import ./pool { Chain, Pool }

// These count chunks.
pub data Timing {
  lead_in: Size,    // Kept before speech, so that a soft first syllable survives.
  tail: Size,       // Kept after speech, for a soft last one.
  max_pause: Size,  // More silence than this between a tail and a lead-in ends the remark.
}

// The longest silence that can lie inside a remark, and so how far a detector looks ahead.
fn Timing.reach(self) -> Int { @tail + @max_pause + @lead_in }

// A lead-in holds the number of chunks until its speech.
pub type Label = speech | lead_in(Size) | tail | pause | idle

// Whether a chunk has to be played as it is. The others may be left out, to catch up.
pub fn Label.is_protected(self) -> Bool { self is :speech | :lead_in(_) | :tail }

pub type Detector {
  timing: Timing,
  pool: Pool,
  delayed: Chain,
  is_speech: Deque<Bool>,  // For each delayed chunk, oldest first.
  silent_ahead: Size,      // How many of those come before the first that's speech.
  since_speech: Size?,     // The distance back from the oldest to the last speech that has left.
}
  claim @silent_ahead <= @is_speech.size and every i in 0..@silent_ahead { not @is_speech[i] }
  claim if @silent_ahead < @is_speech.size { @is_speech[@silent_ahead] }
  claim @is_speech.size == @delayed.size and @pool.capacity > @timing.lead_in
  claim @pool.holds(@delayed)

pub fn Detector.new(timing: Timing, chunk_bytes: Size) -> Detector {
  Detector {
    timing,
    pool: Pool(timing.reach() + 1, chunk_bytes),
    delayed: Chain(id: 0),
    is_speech: Deque(),
    silent_ahead: 0,
    since_speech: none,
  }
}

// A full detector has seen far enough ahead to label its oldest chunk.
pub fn Detector.is_full(self) -> Bool {
  claim if result { @is_speech.size > @timing.lead_in }

  @delayed.size == @pool.capacity
}

pub fn Detector.is_empty(self) -> Bool { @delayed.size == 0 }

pub fn Detector.push(edit self, chunk: [u8], is_speech: Bool) {
  if not @pool.push(edit @delayed, chunk) { panic("a full detector is popped before it's pushed") }
  if not is_speech and @silent_ahead == @is_speech.size { @silent_ahead += 1 }
  @is_speech.push_back(is_speech)
}

// Moves the oldest chunk into `out`, and returns its label. Call this when the detector is full, or
// once the track has ended.
pub fn Detector.pop(edit self, edit out: [u8]) -> Label {
  require not @is_empty()

  claim (result is :speech) == old @is_speech[0]

  // A first syllable is never cut off.
  claim every i in 0..old @is_speech.size {
    if i <= @timing.lead_in and (old self).is_speech[i] { result is :speech | :lead_in(_) }
  }

  @pool.pop(edit @delayed, edit out)
  until_speech: Size? = if @silent_ahead < @is_speech.size { @silent_ahead } else { none }
  is_speech = @is_speech.pop_front() else panic("each delayed chunk has a flag")
  prove every i in 0..@is_speech.size { @is_speech[i] == (old self).is_speech[i + 1] }
  if is_speech {
    @since_speech = 1
    while @silent_ahead < @is_speech.size and not @is_speech[@silent_ahead] { @silent_ahead += 1 }
    return :speech
  }

  label = label_silence(@timing, @since_speech, until_speech)
  if @since_speech is some(since) { @since_speech = since + 1 }
  @silent_ahead -= 1
  label
}

// Labels a silent chunk by its distances from the nearest speech on each side.
fn label_silence(timing: Timing, since_speech: Size?, until_speech: Size?) -> Label {
  match (since_speech, until_speech) {
    (_, some(until)) if until <= timing.lead_in => :lead_in(until)
    (some(since), _) if since <= timing.tail => :tail
    (some(since), some(until)) if since + until - 1 <= timing.reach() => :pause
    else => :idle
  }
}
