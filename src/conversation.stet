// The whole path from the speakers' sound to the output: a threshold and a detector for each, one
// leak finder, and one player.

import ./detector { Detector, Role, Sound, Timing }
import ./history { Piece }
import ./leaks { LeakFinder, Margin, Verdict }
import ./pace { Pace }
import ./player { Heard, Outcome, Player }
import ./pool { Pool }
import ./sound { Chunks, Encoding, Format }
import ./threshold { Choice, Threshold }

pub data Settings {
  thresholds: List<Choice>,  // One for each speaker.
  leak: Margin? = none,
  timing: Timing,
  catch_up: Size,
  pool_chunks: Size,
}

pub fn Settings.has_auto(self) -> Bool { @thresholds.has(:auto) }

pub type Conversation {
  format: Format,
  thresholds: List<Threshold>,
  leaks: LeakFinder,
  verdicts: List<Verdict>,  // On each speaker's latest chunk.
  detectors: List<Detector>,
  heard: List<Heard>,
  player: Player,
  scratch: List<u8>,  // Room for one chunk.
}
  claim @player.is_ready() and @player.silent_byte == @format.encoding.silent_byte
  claim @scratch.size == @format.chunk_bytes()
  claim @detectors.size > 0
    and @thresholds.size == @detectors.size
    and @leaks.counts.size == @detectors.size
    and @verdicts.size == @detectors.size
    and @heard.size == @detectors.size
    and @player.tracks.size == @detectors.size

  // The detectors keep in step, and the player has heard just what has left them.
  claim every speaker, each in @detectors {
    each.timing == @detectors[0].timing
      and each.track.size == @detectors[0].track.size
      and each.popped() == min(each.track.size, @player.output.size)
      and all_come_from(each, @player.tracks[speaker])
  }

  // They take for speech just what's left once the leaks have been found.
  claim @leaks.all_verdicts.size == @detectors[0].track.size
  claim every speaker, each in @detectors {
    every time, said in each.track {
      said.is_speech == (@leaks.all_verdicts[time][speaker] is :speech(_))
    }
  }

  // The settings never change.
  claim every method {
    @format == old @format
      and identical(@leaks.ratio, old @leaks.ratio)
      and @player.capacity() == old @player.capacity()
      and @thresholds.size == old @thresholds.size
      and every speaker, each in @thresholds { each.choice == (old @thresholds)[speaker].choice }
  }

// This is the detector's own chunk for that time, with its right role, or is idle after its end.
spec fn comes_from(source: Detector, time: Int, role: Role, chunk: [u8]) -> Bool {
  given = source.track.get(time) else return role is :idle
  chunk == given.chunk and role.fits(source.track, time, source.timing)
}

spec fn all_come_from(source: Detector, pieces: [Piece]) -> Bool {
  every time, piece in pieces { comes_from(source, time, piece.role, piece.chunk) }
}

// What's true until the tracks end: each detector holds as much as it has to look ahead.
pub spec fn Conversation.is_listening(self) -> Bool {
  @player.output.size == max(@detectors[0].track.size - @detectors[0].timing.reach(), 0)
}

pub fn Conversation.new(speakers: Size, format: Format, settings: Settings) -> Conversation {
  require speakers > 0, settings.thresholds.size == speakers

  claim result.is_listening() and result.detectors.size == speakers
  claim result.format == format
  claim every speaker, choice in settings.thresholds {
    identical(result.thresholds[speaker], Threshold(choice))
  }

  claim identical(result.leaks.ratio, LeakFinder(speakers, settings.leak).ratio)
  claim every each in result.detectors { each.track == [] and each.timing == settings.timing }

  // The pool fits in 2 GiB, and is smaller than was asked only if one more chunk wouldn't fit.
  spec limit = 2 * 1024 * 1024 * 1024
  claim result.player.capacity() <= settings.pool_chunks
    and result.player.capacity() * format.chunk_bytes() <= limit
  claim result.player.capacity() == settings.pool_chunks
    or (result.player.capacity() + 1) * format.chunk_bytes() > limit

  silence = List.filled(format.chunk_bytes(), format.encoding.silent_byte)
  waiting = Pool(min(settings.pool_chunks, pool.max_bytes / silence.size), silence.size)
  pace = Pace { max_pause: settings.timing.max_pause, catch_up: settings.catch_up }
  Conversation {
    format,
    thresholds: settings.thresholds.map(Threshold.new),
    leaks: LeakFinder(speakers, settings.leak),
    verdicts: List.filled(speakers, Verdict.quiet),
    detectors: List.filled_by(speakers, _ => Detector(settings.timing)),
    heard: List.filled(speakers, Heard { role: :idle, chunk: silence }),
    player: Player(speakers, waiting, pace, format.encoding.silent_byte),
    scratch: silence,
  }
}

// Sets the threshold of each speaker on `auto`, for the stretch that's about to be heard.
pub fn Conversation.follow_noise(edit self, stretch: [Chunks]) {
  claim identical(self, Conversation { ..old self, thresholds: @thresholds })
  spec encoding = (old @format).encoding
  claim @thresholds.size == old @thresholds.size and every speaker, last in old @thresholds {
    if last.choice is :auto {
      identical(@thresholds[speaker], last.next(own_powers(stretch, speaker, encoding)))
    }
  }

  for speaker, edit each in @thresholds {
    invariant @thresholds.size == old @thresholds.size and every i, last in old @thresholds {
      if i < speaker and last.choice is :auto {
        identical(@thresholds[i], last.next(own_powers(stretch, i, encoding)))
      } else {
        identical(@thresholds[i], last)
      }
    }

    if each.choice is :auto {
      each = each.next(own_powers(stretch, speaker, @format.encoding))
    }
  }
}

fn own_powers(stretch: [Chunks], speaker: Size, encoding: Encoding) -> List<F64> {
  require every chunks in stretch { speaker < chunks.size }

  // Nobody else's sound is measured, and nor is the time after the speaker's track has ended.
  spec own = own_chunks(stretch, speaker)
  claim result.size == own.size
    and every i, chunk in own { identical(result[i], encoding.power(chunk)) }

  var powers = List<F64>()
  for time, chunks in stretch {
    invariant powers.size == own_chunks(stretch[..time], speaker).size
    invariant every i, chunk in own_chunks(stretch[..time], speaker) {
      identical(powers[i], encoding.power(chunk))
    }

    if not chunks[speaker].is_empty() { powers.push(encoding.power(chunks[speaker])) }
  }

  powers
}

spec fn own_chunks(stretch: [Chunks], speaker: Size) -> List<List<u8>> {
  stretch.map(chunks => chunks.get(speaker) else []).filter(chunk => chunk.size > 0)
}

// Takes the next chunk of each speaker's track, which is short or empty at the track's end. Once
// the detectors can see far enough ahead, each call passes one chunk of the output to `write`.
pub fn Conversation.hear<E>(edit self, chunks: [List<u8>], write: fn([u8]) fails E) fails E {
  require chunks.size == @detectors.size
  proved require @is_listening()

  claim @is_listening() and identical(@thresholds, old @thresholds)
  claim @detectors.size == chunks.size and every speaker, chunk in chunks {
    spec latest = sound_of(chunk, @format, @verdicts[speaker])
    adds((old @detectors)[speaker], @detectors[speaker], latest)
  }

  // A chunk is speech or a leak exactly when it reaches its own speaker's threshold.
  claim identical(@leaks.all_verdicts, old @leaks.all_verdicts + [@verdicts])
  claim every speaker, chunk in chunks {
    identical(@verdicts[speaker].power(), loud_power(chunk, @format, @thresholds[speaker]))
  }

  // The padding isn't measured, since the step to it from a microphone's offset would be loud.
  for speaker, chunk in chunks {
    invariant @verdicts.size == chunks.size and every i in 0..speaker {
      @verdicts[i] is not :leak(_)
        and identical(@verdicts[i].power(), loud_power(chunks[i], @format, @thresholds[i]))
    }

    @verdicts[speaker] = judge_alone(chunk, @format.encoding, @thresholds[speaker])
  }

  @leaks.mark(edit @verdicts)
  for speaker, chunk in chunks {
    invariant every i in 0..speaker {
      adds((old @detectors)[i], @detectors[i], sound_of(chunks[i], @format, @verdicts[i]))
        and @detectors[i].popped() == (old @detectors)[i].popped()
    }

    @scratch[..chunk.size].copy_from(chunk)
    @scratch[chunk.size..].fill(@format.encoding.silent_byte)
    @detectors[speaker].push(@scratch, @verdicts[speaker] is :speech(_))
  }

  if @detectors[0].is_full() {
    @tick()
    write(@scratch)
  }
}

fn judge_alone(chunk: [u8], encoding: Encoding, threshold: Threshold) -> Verdict {
  if chunk.is_empty() { return :quiet }
  power = encoding.power(chunk)
  if power >= threshold.power { :speech(power) } else { :quiet }
}

// A chunk's power, if that reaches the threshold.
spec fn loud_power(chunk: [u8], format: Format, threshold: Threshold) -> F64? {
  if chunk.size == 0 { return none }
  power = format.encoding.power(chunk)
  if power >= threshold.power { power } else { none }
}

// A chunk padded with silence, and whether it's speech.
spec fn sound_of(chunk: [u8], format: Format, verdict: Verdict) -> Sound {
  Sound {
    chunk: chunk
      + repeated_byte(format.encoding.silent_byte, max(format.chunk_bytes() - chunk.size, 0)),
    is_speech: verdict is :speech(_),
  }
}

spec fn adds(before: Detector, after: Detector, latest: Sound) -> Bool {
  after.track == before.track + [latest] and after.timing == before.timing
}

// How one speaker's sound has been judged so far. `leaks` counts chunks, if they were looked for.
pub data Summary { threshold: Threshold, leaks: Size? }

pub fn Conversation.summaries(self) -> List<Summary> {
  claim result.size == @thresholds.size and every speaker, each in result {
    identical(each.threshold, @thresholds[speaker])
      and (each.leaks is none) == (@leaks.ratio is none)
      and (each.leaks else 0) == leaks.count_leaks(@leaks.all_verdicts, speaker)
  }

  List.filled_by(@thresholds.size, speaker => Summary {
    threshold: @thresholds[speaker],
    leaks: if @leaks.ratio is none { none } else { @leaks.counts[speaker] },
  })
}

// Plays all that's left, once every track has ended.
pub fn Conversation.finish<E>(take self, write: fn([u8]) fails E) -> Outcome fails E {
  claim if succeeds { player.take_turns(result.played) }
  claim if succeeds { player.keep_silences_once(result.played) }
  claim if succeeds { history.is_faithful(result, @format.encoding.silent_byte) }
  claim if succeeds {
    result.tracks.size == @detectors.size and every speaker, each in @detectors {
      result.tracks[speaker].size >= each.track.size and all_come_from(each, result.tracks[speaker])
    }
  }

  claim if succeeds {
    every each in @detectors { result.output.size >= each.track.size }
  }

  // The main promise, in terms of just the input, the output and the list: speech and what's near
  // it is played unchanged in its own remark's turn, unless it's listed as lost.
  claim if succeeds {
    every speaker, each in @detectors {
      every time, said in each.track {
        if detector.has_speech(each.track, time - each.timing.tail, time + each.timing.lead_in) {
          history.is_played(result, speaker, time, said.chunk)
            or history.is_listed(result.lost, speaker, time)
        }
      }
    }
  }

  // No voice vanishes as a leak: whatever reached its threshold is heard or listed as lost, or else
  // another's louder speech from just before it is.
  claim if succeeds {
    every time, verdicts in @leaks.all_verdicts {
      every speaker, verdict in verdicts {
        match verdict {
          :quiet => true
          :speech(_) => @is_accounted_for(result, speaker, time)
          :leak(power) => any at, sources in @leaks.all_verdicts {
            time - 10 <= at <= time and any other, source in sources {
              other != speaker
                and source is :speech(louder)
                and louder > power
                and @is_accounted_for(result, other, at)
            }
          }
        }
      }
    }
  }

  while not @detectors[0].is_empty() or @player.backlog() > 0 {
    invariant @has_tracks_of(old self)

    @tick()
    write(@scratch)
  }

  spec silent_byte = @player.silent_byte
  outcome = (take @player).finish()
  proof history.kept_chunks_are_played(outcome, silent_byte)
  outcome
}

spec fn Conversation.is_accounted_for(self, outcome: Outcome, speaker: Int, time: Int) -> Bool {
  each = @detectors.get(speaker) else return false
  said = each.track.get(time) else return false
  history.is_played(outcome, speaker, time, said.chunk)
    or history.is_listed(outcome.lost, speaker, time)
}

// Leaves the next chunk of the output in `scratch`.
fn Conversation.tick(edit self) {
  claim @has_tracks_of(old self) and @player.output == old @player.output + [@scratch]

  spec now = @player.output.size
  for speaker, edit heard in @heard {
    invariant @detectors.size == @heard.size
    invariant every i, each in @detectors {
      spec before = (old @detectors)[i]
      each.track == before.track
        and each.timing == before.timing
        and each.popped() == min(each.track.size, now + Int(i < speaker))
    }

    invariant every i in 0..speaker {
      comes_from(@detectors[i], now, @heard[i].role, @heard[i].chunk)
    }

    edit detector = @detectors[speaker]
    heard.role = if detector.is_empty() { :idle } else { detector.pop(edit heard.chunk) }
  }

  @player.tick(@heard, edit @scratch)
}

spec fn Conversation.has_tracks_of(self, other: Conversation) -> Bool {
  @detectors.size == other.detectors.size and every i, each in @detectors {
    each.track == other.detectors[i].track and each.timing == other.detectors[i].timing
  }
}
