// Finds the remarks in one speaker's track.
//
// What a silent chunk is depends on what follows it, so chunks pass through a delay line, and are
// given their roles as they leave. A remark is a run of chunks that aren't idle:
//
//   idle | lead-in, speech, tail, pause, lead-in, speech, tail | idle

// These count chunks.
pub data Timing {
  lead_in: Size,    // Kept before speech, so that a soft first syllable survives.
  tail: Size,       // Kept after speech, for a soft last one.
  max_pause: Size,  // More silence than this between a tail and a lead-in ends the remark.
}

// The longest silence that can lie inside a remark, and so how far a detector looks ahead.
pub fn Timing.reach(self) -> Int { @tail + @max_pause + @lead_in }

// The part that a chunk has in a remark. A lead-in holds the number of chunks until its speech.
pub type Role = speech | lead_in(Size) | tail | pause | idle

// Whether a chunk has to be played as it is. The others may be left out, to catch up.
pub fn Role.is_protected(self) -> Bool { self is :speech | :lead_in(_) | :tail }

// For a remark's first chunk, this is how far off its speech is.
pub fn Role.until_speech(self) -> Size {
  if self is :lead_in(until) { until } else { 0 }
}

// One chunk of a track, as a detector is given it.
pub spec data Sound { chunk: List<u8>, is_speech: Bool }

// Whether there's speech in any of the chunks from `first` to `last`.
pub spec fn has_speech(track: [Sound], first: Int, last: Int) -> Bool {
  any time, sound in track { sound.is_speech and first <= time <= last }
}

// Whether a chunk has speech on both sides of it, with at most `longest` chunks between.
spec fn is_between_speech(track: [Sound], time: Int, longest: Int) -> Bool {
  any before, sound in track {
    sound.is_speech and before < time and has_speech(track, time + 1, before + longest + 1)
  }
}

// What each role means, in terms of the whole track.
pub spec fn Role.fits(self, track: [Sound], time: Int, timing: Timing) -> Bool {
  Timing { lead_in, tail, max_pause } = timing
  if has_speech(track, time, time) { return self is :speech }
  if has_speech(track, time, time + lead_in) {
    :lead_in(until) = self else return false
    return has_speech(track, time, time + until) and not has_speech(track, time, time + until - 1)
  }

  if has_speech(track, time - tail, time) { return self is :tail }
  if is_between_speech(track, time, tail + max_pause + lead_in) { return self is :pause }
  self is :idle
}

// A full detector has seen all that could affect a role.
pub proof fn later_sound_changes_no_role(
  role: Role,
  track: [Sound],
  longer: [Sound],
  time: Int,
  timing: Timing,
) {
  require role.fits(track, time, timing),
    track.is_prefix_of(longer),
    time + timing.reach() < track.size

  about role.fits(track, time, timing), role.fits(longer, time, timing)

  claim role.fits(longer, time, timing)
}

pub type Detector {
  pub readonly timing: Timing,
  delayed: Deque<List<u8>>,  // This grows as sound comes, since the timing may reach for days.
  is_speech: Deque<Bool>,  // For each delayed chunk, oldest first.
  silent_ahead: Size,  // How many of those come before the first that's speech.
  since_speech: Size?,  // The distance back from the oldest to the last speech that has left.
  pub readonly track: ProofOnly<List<Sound>> = proof_only([]),  // All that has been pushed.
}
  claim @silent_ahead <= @is_speech.size and every i in 0..@silent_ahead { not @is_speech[i] }
  claim if @silent_ahead < @is_speech.size { @is_speech[@silent_ahead] }
  claim @is_speech.size == @delayed.size
  claim @delayed.size <= @timing.reach() + 1 and @delayed.size <= @track.size

  // The delay line has the end of the track, and `since_speech` sums up the rest.
  claim every time in @popped()..@track.size {
    @delayed[time - @popped()] == @track[time].chunk
      and @is_speech[time - @popped()] == @track[time].is_speech
  }
  claim if @since_speech is some(since) {
    0 < since <= @popped() and @track[@popped() - since].is_speech
  }
  claim every time in 0..@popped() {
    if @track[time].is_speech { @since_speech is some(since) and time <= @popped() - since }
  }

// How many chunks have left, which is the time of the oldest one that hasn't.
pub spec fn Detector.popped(self) -> Int { @track.size - @delayed.size }

pub fn Detector.new(timing: Timing) -> Detector {
  claim result.timing == timing and result.track == []

  Detector { timing, delayed: Deque(), is_speech: Deque(), silent_ahead: 0, since_speech: none }
}

// A full detector has seen far enough ahead to know its oldest chunk's role.
pub fn Detector.is_full(self) -> Bool {
  claim result == (@track.size > @popped() + @timing.reach())

  @delayed.size > @timing.reach()
}

pub fn Detector.is_empty(self) -> Bool { @delayed.size == 0 }

pub fn Detector.push(edit self, chunk: [u8], is_speech: Bool) {
  proved require not @is_full()

  claim @track == old @track + [Sound { chunk, is_speech }] and @popped() == old @popped()

  @delayed.push_back(chunk)
  if not is_speech and @silent_ahead == @is_speech.size { @silent_ahead += 1 }
  @is_speech.push_back(is_speech)
  @track = proof_only(@track + [Sound { chunk, is_speech }])
}

// Moves the oldest chunk into `out`, and returns its role. Call this when the detector is full, or
// once the track has ended.
pub fn Detector.pop(edit self, edit out: [u8]) -> Role {
  require not @is_empty()

  spec time = old @popped()
  claim @popped() == time + 1 and out == @track[time].chunk
  claim result.fits(@track, time, @timing)

  oldest = @delayed.pop_front() else panic("it isn't empty")
  out.copy_from(oldest)
  until_speech: Size? = if @silent_ahead < @is_speech.size { @silent_ahead } else { none }
  is_speech = @is_speech.pop_front() else panic("each delayed chunk has a flag")
  prove every i in 0..@is_speech.size { @is_speech[i] == (old self).is_speech[i + 1] }
  if is_speech {
    @since_speech = 1
    while @silent_ahead < @is_speech.size and not @is_speech[@silent_ahead] { @silent_ahead += 1 }
    return :speech
  }

  role = role_of_silence(@timing, @since_speech, until_speech)
  if @since_speech is some(since) { @since_speech = since + 1 }
  @silent_ahead -= 1
  role
}

// Finds a silent chunk's role by its distances from the nearest speech on each side.
fn role_of_silence(timing: Timing, since_speech: Size?, until_speech: Size?) -> Role {
  match (since_speech, until_speech) {
    (_, some(until)) if until <= timing.lead_in => :lead_in(until)
    (some(since), _) if since <= timing.tail => :tail
    (some(since), some(until)) if since + until - 1 <= timing.reach() => :pause
    else => :idle
  }
}
