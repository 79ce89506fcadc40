// These check the rules in NOTES.md on generated conversations. Each chunk has its speaker and its
// time written into its samples, so the output alone shows what was played, and when.

import random
import ./player { Stretch }

const format = Format { rate: 1000, encoding: :signed16 }
const chunk_bytes = 20

data Origin { speaker: Int, time: Int }

fn marked_chunk(origin: Origin, is_speech: Bool) -> List<u8> {
  var chunk = List.filled(chunk_bytes, u8(0))
  chunk[0] = u8(origin.speaker + 1)
  chunk[2] = u8(origin.time % 200)
  chunk[4] = u8(origin.time / 200)
  if is_speech { chunk[chunk_bytes - 1] = 100 }
  chunk
}

// `output` has none for a chunk of plain silence.
data Run { tracks: List<List<Bool>>, settings: Settings, output: List<Origin?>, outcome: Outcome }

fn run(tracks: [List<Bool>], settings: Settings) -> Run {
  var conversation = Conversation(tracks.size, format, settings), bytes = List<u8>()
  for time in 0..(tracks.map(track => track.size).max() else 0) {
    chunks = List.filled_by(tracks.size, speaker => {
      marked_chunk(Origin { speaker, time }, tracks[speaker].get(time) == true)
    })

    conversation.hear(chunks, chunk => bytes.extend(chunk))
  }

  outcome = conversation.finish(chunk => bytes.extend(chunk))
  var output = List<Origin?>()
  for chunk in bytes.chunks(chunk_bytes) {
    if chunk.all(byte => byte == 0) {
      output.push(none)
    } else {
      origin = Origin { speaker: chunk[0] - 1, time: Int(chunk[4]) * 200 + chunk[2] }
      expect chunk == marked_chunk(origin, tracks[origin.speaker].get(origin.time) == true)
      output.push(origin)
    }
  }

  Run { tracks, settings, output, outcome }
}

fn covers(stretch: Stretch, time: Int) -> Bool { stretch.from <= time < stretch.to }

fn Run.must_be_kept(self, speaker: Int, time: Int) -> Bool {
  for near in time - @settings.timing.tail..=time + @settings.timing.lead_in {
    if @tracks[speaker].get(near) == true { return true }
  }

  false
}

fn Run.check_turns(self) {
  var free_from = 0, last_onset = (-1, -1)
  for remark in @outcome.played {
    lead_in =
      @tracks[remark.speaker][remark.spoken.from..].find(true) else panic("it has no speech")
    onset = (remark.spoken.from + lead_in, Int(remark.speaker))
    expect onset > last_onset
    expect max(free_from, remark.spoken.from) <= remark.played.from < remark.played.to
    expect @output[free_from..remark.played.from].all(origin => origin is none)

    // It waits no longer than for the one before it, and a pause.
    expect remark.played.from <= max(remark.spoken.from, free_from + @settings.timing.max_pause)
    (free_from, last_onset) = (remark.played.to, onset)
  }

  expect @output[free_from..].all(origin => origin is none)
}

// Where the list says that a remark was played, the output has that remark and nothing else.
fn Run.check_list(self) {
  for remark in @outcome.played {
    var at = remark.played.from, trimmed = 0
    for time in remark.spoken.from..remark.spoken.to {
      if at < remark.played.to and @output[at] == Origin { speaker: remark.speaker, time } {
        at += 1
      } else if @times_lost(remark.speaker, time) == 0 {
        trimmed += 1
      }
    }

    expect at == remark.played.to and trimmed == remark.trimmed
  }
}

fn Run.times_lost(self, speaker: Int, time: Int) -> Int {
  @outcome.lost.count(lost => lost.speaker == speaker and covers(lost.spoken, time))
}

fn Run.check_losses(self) {
  var played_at = Map<Origin, Int>(), waiting = List.filled(@output.size, 0)
  for at, entry in @output {
    origin = entry else continue
    expect not played_at.has(origin) and at >= origin.time
    played_at[origin] = at
    for time in origin.time..=at { waiting[time] += 1 }
  }

  expect waiting.all(chunks => chunks <= @settings.pool_chunks)
  for time in 0..(@tracks.map(track => track.size).max() else 0) {
    for speaker in 0..@tracks.size {
      times_lost = @times_lost(speaker, time)
      if times_lost > 0 { expect waiting[time] == @settings.pool_chunks }
      if @must_be_kept(speaker, time) {
        expect times_lost + Int(played_at.has(Origin { speaker, time })) == 1
      } else {
        expect times_lost == 0
      }
    }
  }
}

fn Run.check_rules(self) {
  @check_turns()
  @check_list()
  @check_losses()
}

type Few = Int where 0 <= it <= 4
type Several = Int where 0 <= it <= 16
data Burst { silence: Several, speech: Several }
type Speakers = List<List<Burst>> where 1 <= it.size <= 4

fn track_of(bursts: [Burst]) -> List<Bool> {
  bursts.flat_map(burst => List.filled(burst.silence, false) + List.filled(burst.speech, true))
}

test "the rules hold in any conversation" (
  speakers: Speakers,
  lead_in: Few,
  tail: Few,
  max_pause: Few,
  catch_up: Several,
  spare_chunks: u8,
) {
  timing = Timing { lead_in, tail, max_pause }
  settings = Settings { threshold: -40, timing, catch_up, pool_chunks: Int(spare_chunks) + 1 }
  run(speakers.map(bursts => track_of(bursts)), settings).check_rules()
}

test "the rules hold while the pool fills and empties many times" {
  var rng = random.new(7)
  tracks = List.filled_by(3, _ => {
    track_of(List.filled_by(200, _ => Burst { silence: rng.below(17), speech: rng.below(4) }))
  })

  timing = Timing { lead_in: 1, tail: 1, max_pause: 4 }
  long = run(tracks, Settings { threshold: -40, timing, catch_up: 8, pool_chunks: each(1, 5, 12) })
  long.check_rules()
  expect long.outcome.lost.size > 10
  expect long.outcome.played.count(remark => remark.played.from == remark.spoken.from) > 10
}

test "a short last chunk is padded, and an offset in it isn't taken for speech" {
  timing = Timing { lead_in: 1, tail: 1, max_pause: 1 }
  settings = Settings { threshold: -40, timing, catch_up: 1, pool_chunks: 9 }
  var conversation = Conversation(3, Format { rate: 1000, encoding: :unsigned8 }, settings)
  var bytes = List<u8>()
  conversation.hear([[200, 200, 200], [0, 255], []], chunk => bytes.extend(chunk))
  outcome = conversation.finish(chunk => bytes.extend(chunk))
  expect outcome.played.size == 1
  expect bytes == [0, 255, 128, 128, 128, 128, 128, 128, 128, 128]
}
