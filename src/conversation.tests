// These check the rules in NOTES.md on generated conversations. Each chunk has its speaker and its
// time written into its samples, so the output alone shows what was played, and when.

import random
import ./player { Played, Interval }
import ./samples { encode }

data Origin { speaker: Int, time: Int }

// `last_samples` cuts the last chunk short.
data Track { is_speech: List<Bool>, last_samples: Int = 100 }

// A chunk's first samples hold its speaker, its time in three quiet digits, and any speech.
const mark_samples = 5

// This threshold is above those digits, and below the speech.
const usual = Choice.fixed(-20)

// Returns a chunk's samples, of which there are none after the track's end.
fn Track.levels(self, origin: Origin, format: Format) -> List<Int> {
  Origin { speaker, time } = origin
  is_speech = @is_speech.get(time) else return []
  var levels: List<Int> = [speaker + 1, time % 16, time / 16 % 16, time / 256]
  levels.grow_to((format.rate + 99) / 100, if is_speech { -100 } else { 1 })
  if time == @is_speech.size - 1 { levels.truncate(@last_samples) }
  levels
}

// `output` has none for a chunk of plain silence.
data Run { tracks: List<List<Bool>>, settings: Settings, output: List<Origin?>, outcome: Outcome }

fn run(tracks: [Track], format: Format, settings: Settings) -> Run {
  var conversation = Conversation(tracks.size, format, settings)
  var written = List<List<u8>>(), origins = Map<List<u8>, Origin>()
  silence = encode(format.encoding, List.filled((format.rate + 99) / 100, 0))
  length = tracks.map(track => track.is_speech.size).max() else 0
  for time in 0..length {
    var chunks = List<List<u8>>()
    for speaker, track in tracks {
      origin = Origin { speaker, time }
      chunk = encode(format.encoding, track.levels(origin, format))
      if not chunk.is_empty() { origins[concat([chunk, silence[chunk.size..]])] = origin }
      chunks.push(chunk)
    }

    conversation.hear(chunks, chunk => written.push(chunk))
  }

  outcome = conversation.finish(chunk => written.push(chunk))
  expect written.size >= length
  expect written.all(chunk => chunk == silence or origins.has(chunk))

  output: List<Origin?> = written.map(chunk => copy origins.get(chunk))
  var found = Run { tracks: tracks.map(track => track.is_speech), settings, output, outcome }
  found.mark_overhanging_tails()
  found
}

// A tail that runs past the end of its track is plain silence, so only its place identifies it.
fn Run.mark_overhanging_tails(edit self) {
  for Played { speaker, spoken, played, .. } in copy @outcome.played {
    var at = played.to
    for time in reverse @tracks[speaker].size..spoken.to {
      if @times_lost(speaker, time) > 0 { continue }
      at -= 1
      expect @output[at] is none
      @output[at] = Origin { speaker, time }
    }
  }
}

fn covers(interval: Interval, time: Int) -> Bool { interval.from <= time < interval.to }

fn Run.must_be_kept(self, speaker: Int, time: Int) -> Bool {
  for near in time - @settings.timing.tail..=time + @settings.timing.lead_in {
    if @tracks[speaker].get(near) == true { return true }
  }

  false
}

fn Run.check_turns(self) {
  var free_from = 0, last_onset = (-1, -1)
  for remark in @outcome.played {
    lead_in =
      @tracks[remark.speaker][remark.spoken.from..].find(true) else panic("it has no speech")
    onset = (remark.spoken.from + lead_in, Int(remark.speaker))
    expect onset > last_onset
    expect max(free_from, remark.spoken.from) <= remark.played.from < remark.played.to
    expect @output[free_from..remark.played.from].all(origin => origin is none)

    // It waits no longer than for the one before it, and a pause.
    expect remark.played.from <= max(remark.spoken.from, free_from + @settings.timing.max_pause)
    (free_from, last_onset) = (remark.played.to, onset)
  }

  expect @output[free_from..].all(origin => origin is none)
}

// Where the list says that a remark was played, the output has that remark and nothing else.
fn Run.check_list(self) {
  for remark in @outcome.played {
    var at = remark.played.from, trimmed = 0
    for time in remark.spoken.from..remark.spoken.to {
      if at < remark.played.to and @output[at] == Origin { speaker: remark.speaker, time } {
        at += 1
      } else if @times_lost(remark.speaker, time) == 0 {
        trimmed += 1
      }
    }

    expect at == remark.played.to and trimmed == remark.trimmed
  }
}

fn Run.times_lost(self, speaker: Int, time: Int) -> Int {
  @outcome.lost.count(lost => lost.speaker == speaker and covers(lost.spoken, time))
}

fn Run.check_losses(self) {
  var played_at = Map<Origin, Int>(), waiting = List.filled(@output.size, 0)
  for at, entry in @output {
    origin = entry else continue
    expect not played_at.has(origin) and at >= origin.time
    played_at[origin] = at
    for time in origin.time..=at { waiting[time] += 1 }
  }

  expect waiting.all(chunks => chunks <= @settings.pool_chunks)
  for time in 0..(@tracks.map(track => track.size).max() else 0) {
    for speaker in 0..@tracks.size {
      times_lost = @times_lost(speaker, time)
      if times_lost > 0 { expect waiting[time] == @settings.pool_chunks }
      if @must_be_kept(speaker, time) {
        expect times_lost + Int(played_at.has(Origin { speaker, time })) == 1
      } else {
        expect times_lost == 0
      }
    }
  }
}

// When the speech began, in the remark that a chunk belongs to. This puts remarks in their order.
fn Run.onset(self, origin: Origin) -> (Int, Int) {
  Timing { lead_in, tail, max_pause } = @settings.timing
  var onset = 0, last_speech: Int? = none
  for time, is_speech in @tracks[origin.speaker].first_items(origin.time + lead_in + 1) {
    if not is_speech { continue }
    goes_on = last_speech is some(last) and time - last - 1 <= tail + max_pause + lead_in
    if not goes_on { onset = time }
    last_speech = time
  }

  (onset, origin.speaker)
}

// The intervals from a tail to the next lead-in that are short enough to be inside a remark.
fn Run.pauses(self, speaker: Int) -> List<Interval> {
  Timing { lead_in, tail, max_pause } = @settings.timing
  var found = List<Interval>(), tail_end: Int? = none
  for time, is_speech in @tracks[speaker] {
    if not is_speech { continue }
    if tail_end is some(from) and from < time - lead_in <= from + max_pause {
      found.push(Interval { from, to: time - lead_in })
    }

    tail_end = time + 1 + tail
  }

  found
}

// The chunks that were waiting when this one arrived. Those of one tick arrive in their turn.
fn Run.backlog(self, arrival: Origin) -> List<Origin> {
  @output[arrival.time..].filter_map(origin => origin).filter(origin => {
    origin.time < arrival.time or (origin.time == arrival.time and @onset(origin) < @onset(arrival))
  })
}

// Whether a pause is on or under the line from `max_pause` with no backlog, to none at `catch_up`.
fn Run.is_within_limit(self, pause: Int, backlog: Int) -> Bool {
  max_pause = @settings.timing.max_pause
  catch_up = @settings.catch_up.clamp(1, @settings.pool_chunks)
  pause * catch_up + backlog * max_pause <= max_pause * catch_up
}

// Whether everything that comes before this chunk had been played by the time that it arrived.
fn Run.is_live(self, arrival: Origin) -> Bool {
  next = @output[arrival.time..].filter_map(origin => origin).first() else return true
  (@onset(next), next.time) >= (@onset(arrival), arrival.time)
}

fn Run.check_pauses(self) {
  for speaker in 0..@tracks.size {
    for pause in @pauses(speaker) {
      for time in pause.from..pause.to {
        origin = Origin { speaker, time }
        fits = @is_within_limit(time + 1 - pause.from, @backlog(origin).size)
        expect @output.has(origin) == (fits or @is_live(origin))
      }
    }
  }
}

fn Run.is_talking(self, speaker: Int, time: Int) -> Bool {
  @must_be_kept(speaker, time) or @pauses(speaker).any(pause => covers(pause, time))
}

fn Run.is_in_a_remark(self, time: Int) -> Bool {
  any speaker in 0..@tracks.size { @is_talking(speaker, time) }
}

// A remark starts as soon as the silence that came before it has been kept, up to the same limit.
// Of those that begin together only the first has a silence before it, even if that one is lost.
fn Run.check_gaps(self) {
  for index, remark in @outcome.played {
    free_from = if index == 0 { 0 } else { @outcome.played[index - 1].played.to }
    var quiet_from = remark.spoken.from
    while quiet_from > 0 and not @is_in_a_remark(quiet_from - 1) { quiet_from -= 1 }
    is_first = every other in 0..remark.speaker { not @is_talking(other, remark.spoken.from) }

    for at in max(free_from, remark.spoken.from)..=remark.played.from {
      backlog = @output[at..].count(entry => entry is some(origin) and origin.time <= at)
      gap = at + 1 - free_from
      waits = is_first and gap <= remark.spoken.from - quiet_from and @is_within_limit(gap, backlog)
      expect waits == (at < remark.played.from)
    }
  }
}

fn Run.check_rules(self) {
  @check_turns()
  @check_list()
  @check_losses()
  @check_pauses()
  @check_gaps()
}

type Few = Int where 0 <= it <= 4
type Several = Int where 0 <= it <= 16
data Burst { silence: Several, speech: Several }
type ShortChunk = Int where mark_samples <= it <= 23
data Speaker { bursts: List<Burst>, last_samples: ShortChunk }
type Speakers = List<Speaker> where 1 <= it.size <= 4

// At most of these rates, a chunk is a little over 10 ms.
type LowRate = Int where 1000 <= it <= 2205

fn speech_of(bursts: [Burst]) -> List<Bool> {
  bursts.flat_map(burst => List.filled(burst.silence, false) + List.filled(burst.speech, true))
}

test "the rules hold in any conversation" (
  speakers: Speakers,
  rate: LowRate,
  encoding: Encoding,
  lead_in: Few,
  tail: Few,
  max_pause: Few,
  catch_up: Several,
  spare_chunks: u8,
) {
  timing = Timing { lead_in, tail, max_pause }
  thresholds = List.filled(speakers.size, usual)
  settings = Settings { thresholds, timing, catch_up, pool_chunks: Int(spare_chunks) + 1 }
  tracks = speakers.map(speaker => {
    Track { is_speech: speech_of(speaker.bursts), last_samples: speaker.last_samples }
  })

  run(tracks, Format { rate, encoding }, settings).check_rules()
}

test "the rules hold while the pool fills and empties many times" {
  var rng = random.new(7)
  tracks = List.filled_by(3, _ => {
    bursts = List.filled_by(200, _ => Burst { silence: rng.below(17), speech: rng.below(4) })
    Track { is_speech: speech_of(bursts) }
  })

  timing = Timing { lead_in: 1, tail: 1, max_pause: 4 }
  settings = Settings {
    thresholds: List.filled(3, usual),
    timing,
    catch_up: 8,
    pool_chunks: each(1, 5, 12),
  }

  long = run(tracks, Format { rate: 1000, encoding: :signed16 }, settings)
  long.check_rules()
  expect long.outcome.lost.size > 10
  expect long.outcome.played.count(remark => remark.played.from == remark.spoken.from) > 10
}

test "the rules hold for a long pause behind each backlog" {
  timing = Timing { lead_in: 0, tail: 0, max_pause: 10 }
  settings = Settings { thresholds: [usual, usual], timing, catch_up: 20, pool_chunks: 100 }
  var kept = List<Int>()
  for backlog in 1..=16 {
    first = Track { is_speech: List.filled(30, true) }
    bursts = [Burst { silence: 0, speech: backlog }, Burst { silence: 10, speech: 1 }]
    tracks = [first, Track { is_speech: speech_of(bursts) }]
    waited = run(tracks, Format { rate: 1050, encoding: :signed24 }, settings)
    waited.check_rules()
    kept.push(10 - waited.outcome.played[1].trimmed)
  }

  // The chunk that's playing counts as backlog, and so does what's been kept of the pause.
  expect kept == [6, 6, 5, 5, 5, 4, 4, 4, 3, 3, 3, 2, 2, 2, 1, 1]
}

test "a short last chunk is padded, and an offset in it isn't taken for speech" {
  timing = Timing { lead_in: 1, tail: 1, max_pause: 1 }
  settings = Settings {
    thresholds: List.filled(3, Choice.fixed(-40)),
    timing,
    catch_up: 1,
    pool_chunks: 9,
  }

  var conversation = Conversation(3, Format { rate: 1000, encoding: :unsigned8 }, settings)
  var bytes = List<u8>()
  conversation.hear([[200, 200, 200], [0, 255], []], chunk => bytes.extend(chunk))
  outcome = conversation.finish(chunk => bytes.extend(chunk))
  expect outcome.played.size == 1
  expect bytes == [0, 255, 128, 128, 128, 128, 128, 128, 128, 128]
}
