// The proofs start at the speakers' chunks, and stop at the output's chunks and the outcome. This
// test covers what lies on each side: files, channels, options and the printed list.

import random
import server/scenarios { read_file, read_file_bytes, remove_file, run_command, write_file }
import ../conversation { Conversation, Settings }
import ../detector { Timing }
import ../main { with_tool }
import ../player { Outcome, Interval }
import ../samples { wav_file }
import ../sound { Encoding, Format }
import ../threshold { Choice }

// Returns the bytes of each sample, which are silent or random in turns.
fn noise_bursts(edit rng: random.Rng, encoding: Encoding, samples: Size) -> List<List<u8>> {
  var is_loud = false
  List.filled_by(samples, _ => {
    if rng.below(if is_loud { 30 } else { 60 }) == 0 { is_loud = not is_loud }
    List.filled_by(encoding.sample_bytes, _ => if is_loud {
      u8(rng.below(256))
    } else {
      encoding.silent_byte
    })
  })
}

fn play_in_memory(
  voices: [List<List<u8>>],
  format: Format,
  settings: Settings,
) -> (List<u8>, Outcome) {
  var talk = Conversation(voices.size, format, settings), written = List<List<u8>>()
  step = (format.rate + 99) / 100
  for at in 0..(voices.map(voice => voice.size).max() else 0) by step {
    chunks = voices.map(voice => voice[min(at, voice.size)..].first_items(step).join([]))
    talk.hear(chunks, chunk => written.push(chunk))
  }

  outcome = talk.finish(chunk => written.push(chunk))
  (wav_file(format, [written]), outcome)
}

// The rows that the list should have, with one space between their columns.
fn rows_for(outcome: Outcome, names: [Text], rate: Int) -> List<Text> {
  played = outcome.played.map(row => {
    late = seconds(row.played.from - row.spoken.from, rate)
    times = "{span(row.spoken, rate)} {span(row.played, rate)}"
    "{names[row.speaker]} {times} {late}s {seconds(row.trimmed, rate)}s"
  })

  played + outcome.lost.map(row => "{names[row.speaker]} {span(row.spoken, rate)} lost")
}

fn seconds(chunks: Int, rate: Int) -> Text {
  samples = chunks * ((rate + 99) / 100)
  ((F64(samples * 100) / F64(rate)).round() / 100.0).to_fixed(2)
}

// These conversations are over within ten seconds.
fn span(interval: Interval, rate: Int) -> Text {
  "0:0{seconds(interval.from, rate)}-0:0{seconds(interval.to, rate)}"
}

// Reads the labels off the list's rows, which have one space between their columns.
fn labels_for(rows: [Text]) -> Text {
  var labels = ""
  for row in rows {
    [speaker, _, played, late, _] = row.split(' ').list() else continue
    labels.add("{played.replace("0:0", "").replace("-", "\t")}\t{speaker}")
    labels.add(if late == "0.00s" { "\n" } else { " ({late} late)\n" })
  }

  labels
}

fn chunks_for(ms: Int, rate: Int) -> Size {
  var chunks = 0
  while chunks * ((rate + 99) / 100) * 1000 < ms * rate { chunks += 1 }
  chunks
}

type Channels = Int where 1 <= it <= 3
type ChannelCounts = List<Channels> where 1 <= it.size <= 3
type LowRate = Int where 1000 <= it <= 2205

test "the command plays any files as their channels play in memory" (
  files: ChannelCounts,
  rate: LowRate,
  encoding: Encoding,
  seed: u32,
) with scenarios {
  with_tool(() => {
    format = Format { rate, encoding }
    var rng = random.new(seed), command = "-o out"
    var voices = List<List<List<u8>>>(), names = List<Text>()
    for number, channels in files {
      samples = rng.below(500)
      added = List.filled_by(channels, _ => noise_bursts(edit rng, encoding, samples))
      write_file("in{number}", wav_file(format, added))
      command += " in{number}"
      voices.append(added)
      names += if channels == 1 {
        ["in{number}"]
      } else {
        List.filled_by(channels, i => "in{number}:{i + 1}")
      }
    }

    var chunks = Map<Text, Size>()
    for (option, most_ms) in [
      ("lead-in", 25),
      ("tail", 25),
      ("max-pause", 60),
      ("catch-up", 300),
      ("pool", 600),
    ] {
      ms = 1 + rng.below(most_ms)
      command += " --{option} {ms}ms"
      chunks[option] = chunks_for(ms, rate)
    }

    timing = Timing {
      lead_in: chunks["lead-in"],
      tail: chunks["tail"],
      max_pause: chunks["max-pause"],
    }

    settings = Settings {
      thresholds: voices.map(_ => Choice.fixed(-45)),
      timing,
      catch_up: chunks["catch-up"],
      pool_chunks: chunks["pool"],
    }

    (expected, outcome) = play_in_memory(voices, format, settings)

    finished = run_command(command)
    expect finished.exit_code == 0 and read_file_bytes("out") == expected
    rows = finished.stdout.lines()[1..].map(line => line.words().list().join(" "))
    expect rows.sorted() == rows_for(outcome, names, rate).sorted()

    remove_file("out")
    expect run_command("{command} --labels") == finished and read_file_bytes("out") == expected
    expect read_file("out.txt") == labels_for(rows)
  })
}
