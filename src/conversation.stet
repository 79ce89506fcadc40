// The whole path from the speakers' sound to the output: a detector for each, and one player.

import ./detector { Detector, Timing }
import ./pace { Pace }
import ./player { Heard, Outcome, Player }
import ./pool { Pool }
import ./sound { Decibels, Format }

pub data Settings {
  threshold: Decibels,  // A chunk is speech if it's at least this loud.
  timing: Timing,
  catch_up: Size,
  pool_chunks: Size,
}

pub type Conversation {
  format: Format,
  speech_power: F64,
  detectors: List<Detector>,
  heard: List<Heard>,
  player: Player,
  scratch: List<u8>,  // Room for one chunk.
}
  claim @player.is_ready()

pub fn Conversation.new(speakers: Size, format: Format, settings: Settings) -> Conversation {
  require speakers > 0

  silence = List.filled(format.chunk_bytes(), format.encoding.silent_byte)
  pool = Pool(settings.pool_chunks, silence.size)
  pace = Pace { max_pause: settings.timing.max_pause, catch_up: settings.catch_up }
  Conversation {
    format,
    speech_power: sound.power_of(settings.threshold),
    detectors: List.filled_by(speakers, _ => Detector(settings.timing, silence.size)),
    heard: List.filled(speakers, Heard { label: :idle, chunk: silence }),
    player: Player(speakers, pool, pace, format.encoding.silent_byte),
    scratch: silence,
  }
}

// Takes the next chunk of each speaker's track, which is short or empty at the track's end. Once
// the detectors can see far enough ahead, each call passes one chunk of the output to `write`.
pub fn Conversation.hear<E>(edit self, chunks: [List<u8>], write: fn([u8]) fails E) fails E {
  require chunks.size == @detectors.size

  for speaker, chunk in chunks {
    // The padding isn't measured, since the step to it from a microphone's offset would be loud.
    is_speech = not chunk.is_empty() and @format.encoding.power(chunk) >= @speech_power
    @scratch[..chunk.size].copy_from(chunk)
    @scratch[chunk.size..].fill(@format.encoding.silent_byte)
    @detectors[speaker].push(@scratch, is_speech)
  }

  if @detectors[0].is_full() {
    @tick()
    write(@scratch)
  }
}

// Plays all that's left, once every track has ended.
pub fn Conversation.finish<E>(take self, write: fn([u8]) fails E) -> Outcome fails E {
  claim if succeeds { player.take_turns(result.played) }

  while not @detectors[0].is_empty() or @player.backlog() > 0 {
    @tick()
    write(@scratch)
  }

  (take @player).finish()
}

// Leaves the next chunk of the output in `scratch`.
fn Conversation.tick(edit self) {
  for speaker, edit heard in @heard {
    edit detector = @detectors[speaker]
    heard.label = if detector.is_empty() { :idle } else { detector.pop(edit heard.chunk) }
  }

  @player.tick(@heard, edit @scratch)
}
