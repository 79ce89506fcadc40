// Runs the real main on a simulated machine. The tests in src/command/, which has a file for each
// subject, share these helpers.

import random
import server/scenarios {
  CommandResult, check_concurrent, main_host, read_file, read_file_bytes, remove_file, run_command,
  start_command, write_file,
}
import ./player { Stretch }
import ./samples { early_word, late_word, track, wav_file, waves }
import ./sound { Encoding }
import ./threshold { Choice }

// Runs a test's commands on a machine where Bo talks over Ann.
pub fn with_tool(scene: fn()) {
  scenarios.run(main, autostart: false, () => {
    write_file("ann", track("..ABCDEFGH......"))
    write_file("bo", track("....UV....WX"))
    scene()
  })
}

pub const both = "ann bo -o out --lead-in 100ms --tail 100ms"

pub fn failed_with(message: Str) -> CommandResult {
  CommandResult { exit_code: 1, stderr: "one-voice: {message}\n" }
}

test "a track is never overwritten" with scenarios {
  with_tool(() => {
    refusal = run_command(each("ann bo -o ./bo", "ann bo -o ./bo --force"))
    expect refusal.exit_code == 2 and refusal.stderr.contains("--out is one of the tracks")
    expect read_file_bytes("bo") == track("....UV....WX")
  })
}

pub fn refused_to_replace(name: Str) -> CommandResult {
  advice = "choose another --out, or add --force to replace it (see --help)"
  CommandResult { exit_code: 2, stderr: "one-voice: {name} already exists, so {advice}\n" }
}

test "forgetting the output's name doesn't destroy the first recording" with scenarios {
  with_tool(() => {
    refusal = run_command("-o ann bo")
    expect read_file_bytes("ann") == track("..ABCDEFGH......")
    expect refusal == refused_to_replace("ann")
  })
}

test "an earlier output is replaced only with --force" with scenarios {
  with_tool(() => {
    write_file("ann.wav", waves([("n", 50), ("bz", 120), ("n", 70)]))
    write_file("bo.wav", waves([("n", 100), ("fv", 60), ("n", 80)]))
    expect run_command("-o ann.wav bo.wav") == refused_to_replace("ann.wav")

    first = """
      speaker  spoken           played            late  trimmed
      ann.wav  0:00.35-0:01.85  0:00.35-0:01.85  0.00s    0.00s
      bo.wav   0:00.85-0:01.75  0:01.85-0:02.75  1.00s    0.00s

      """
    expect run_command("ann.wav bo.wav -o both.wav") == CommandResult { stdout: first }
    expect run_command("ann.wav missing.wav -o both.wav") == refused_to_replace("both.wav")

    second = """
      speaker  spoken           played            late  trimmed
      bo.wav   0:00.85-0:01.75  0:00.85-0:01.75  0.00s    0.00s

      """
    expect run_command("bo.wav -o both.wav --force") == CommandResult { stdout: second }

    read_back = """
      speaker   spoken           played            late  trimmed
      both.wav  0:00.85-0:01.75  0:00.85-0:01.75  0.00s    0.00s

      """
    expect run_command("both.wav -o again.wav --force") == CommandResult { stdout: read_back }
  })
}

test "a wrong command line is refused" with scenarios {
  with_tool(() => {
    for options in ["--pool 0s", "--pool 25h", "--tail -1s", "--threshold 1", "--threshold -121"] {
      expect run_command("ann -o out {options}").exit_code == 2
    }

    expect run_command("ann").exit_code == 2 and run_command("-o out").exit_code == 2
    expect run_command("--help").stdout.contains("usage")
  })
}

test "a reader that goes away ends the tool with 141, after the track is saved" with scenarios {
  with_tool(() => {
    process = start_command(both)
    process.close_output()
    expect process.wait_for_exit(1m) == 141 and read_file_bytes("out") is not none
  })
}

test "whatever fails, the output is the old track or the whole new one" with scenarios {
  with_tool(() => {
    write_file("out", track("Z"))
    var exit_code = 1
    simulate(() => {
      exit_code = run_command("{both} --catch-up 300ms --force").exit_code
    })

    found = read_file_bytes("out")
    expect found == track(" .ABCDEFGH..UV..WX ") or (exit_code != 0 and found == track("Z"))
  })
}

test "whatever fails, a file is kept without --force" with scenarios {
  with_tool(() => {
    write_file("out", track("Z"))
    simulate(() => { expect run_command(both).exit_code != 0 })
    expect read_file_bytes("out") == track("Z")
  })
}

test "two forced runs that write one file act as if one ran after the other" with scenarios {
  other = each("bo -o out", "ann -o out --tail 0s")
  with_tool(() => check_concurrent("ann -o out --force", "{other} --force"))
}

fn with_lesson(scene: fn()) {
  with_tool(() => {
    write_file("ann.wav", waves([("n", 30), ("bz", 90), ("n", 130), ("bz", 20), ("n", 34)]))
    write_file("bo.wav", waves([("n", 60), ("bz", 100), ("n", 144)]))
    scene()
  })
}

const lesson_labels = """
  0.15\t1.35\tann.wav
  1.35\t2.65\tbo.wav (0.90s late)
  3.25\t3.75\tann.wav (0.90s late)

  """

test "--labels saves a label for each remark, and changes nothing else" with scenarios {
  with_lesson(() => {
    stdout = """
      speaker  spoken           played            late  trimmed
      ann.wav  0:00.15-0:01.35  0:00.15-0:01.35  0.00s    0.00s
      bo.wav   0:00.45-0:01.75  0:01.35-0:02.65  0.90s    0.00s
      ann.wav  0:02.35-0:02.85  0:03.25-0:03.75  0.90s    0.00s

      """
    expect run_command("ann.wav bo.wav -o both.wav --labels") == CommandResult { stdout }
    expect read_file("both.txt") == lesson_labels

    expect run_command("ann.wav bo.wav -o plain.wav") == CommandResult { stdout }
    expect read_file("plain.txt") is none
    expect read_file_bytes("both.wav") == read_file_bytes("plain.wav")
    expect run_command("--help").stdout.contains("--labels")
  })
}

test "a lost row gets no label" with scenarios {
  with_lesson(() => {
    stdout = """
      speaker  spoken           played            late  trimmed
      ann.wav  0:00.15-0:01.35  0:00.15-0:01.35  0.00s    0.00s
      bo.wav   0:00.45-0:01.75  0:01.35-0:02.14  0.90s    0.00s
      bo.wav   0:00.84-0:01.35  lost
      ann.wav  0:02.35-0:02.85  0:02.52-0:03.02  0.17s    0.00s

      ann.wav: threshold -45
      bo.wav: threshold -45

      """
    stderr = "one-voice: bo.wav: 0.51s was lost, so try a larger --pool\n"
    expect run_command("ann.wav bo.wav -o take.2 --labels --pool 400ms --threshold auto")
      == CommandResult { stdout, stderr }
    expect read_file("take.2.txt") == """
      0.15\t1.35\tann.wav
      1.35\t2.14\tbo.wav (0.90s late)
      2.52\t3.02\tann.wav (0.17s late)

      """
  })
}

test "if nothing was played, the labels' file is empty" with scenarios {
  with_tool(() => {
    write_file("cy.wav", waves([("n", 24)]))
    expect run_command("cy.wav -o QUIET.WAV --labels") == CommandResult {
      stdout: "speaker  spoken  played  late  trimmed\n",
      stderr: "one-voice: cy.wav: no speech was found, so try a lower --threshold\n",
    }

    expect read_file("QUIET.txt") == ""
  })
}

test "a file with the labels' name is replaced only with --labels and --force" with scenarios {
  with_lesson(() => {
    notes = "My notes on the lesson. ".repeat(9)
    write_file("both.txt", notes)
    expect run_command("ann.wav bo.wav -o both.wav --labels") == refused_to_replace("both.txt")
    expect read_file_bytes("both.wav") is none
    expect run_command("ann.wav bo.wav -o both.wav --force").exit_code == 0
    expect read_file("both.txt") == notes

    expect run_command("ann.wav bo.wav -o both.wav --labels --force").exit_code == 0
    expect read_file("both.txt") == lesson_labels
  })
}

test "a refusal names both the old track and the notes that --force would replace" with scenarios {
  with_tool(() => {
    write_file("ann.wav", early_word())
    write_file("lesson.wav", late_word())
    write_file("lesson.txt", "My notes\n")
    advice = "choose another --out, or add --force to replace them (see --help)"
    stderr = "one-voice: lesson.wav and lesson.txt already exist, so {advice}\n"
    expect run_command("ann.wav -o lesson.wav --labels") == CommandResult { exit_code: 2, stderr }
    expect run_command("ann.wav -o lesson.wav") == refused_to_replace("lesson.wav")
    expect read_file_bytes("lesson.wav") == late_word() and read_file("lesson.txt") == "My notes\n"
  })
}

test "a track is never overwritten by the labels" with scenarios {
  with_tool(() => {
    write_file("cy.txt", track("AB"))
    problem = "the labels' file cy.txt is one of the tracks, so choose another --out"
    expect run_command("ann ./cy.txt -o cy.wav --labels {each("", "--force")}")
      == CommandResult { exit_code: 2, stderr: "one-voice: {problem} (see --help)\n" }
    expect read_file_bytes("cy.txt") == track("AB") and read_file_bytes("cy.wav") is none
  })
}

test "if the track can't be saved, no labels are" with scenarios {
  with_tool(() => {
    main_host().edit_disk(disk => { disk.free_bytes = 500 })
    expect run_command("{both} --labels") == failed_with("out: the disk is full")
    expect read_file("out.txt") is none
  })
}

test "if only the labels don't fit, their error comes after the list and warnings" with scenarios {
  with_tool(() => {
    plain = run_command("{both} --pool 210ms")
    expected = read_file_bytes("out") else panic("it was saved")
    main_host().edit_disk(disk => { disk.free_bytes = expected.size + 5 })
    expect run_command("ann bo -o new --lead-in 100ms --tail 100ms --pool 210ms --labels")
      == CommandResult {
        exit_code: 1,
        stdout: plain.stdout,
        stderr: "{plain.stderr}one-voice: new.txt: the disk is full\n",
      }

    expect read_file_bytes("new") == expected and read_file("new.txt") is none
  })
}

test "a reader that goes away doesn't lose the labels" with scenarios {
  with_lesson(() => {
    process = start_command("ann.wav bo.wav -o both.wav --labels")
    process.close_output()
    expect process.wait_for_exit(1m) == 141 and read_file("both.txt") == lesson_labels
  })
}

test "whatever fails, labels are saved whole, and only after their track" with scenarios {
  with_tool(() => {
    write_file("out", track("Z"))
    write_file("out.txt", "old")
    var exit_code = 1
    simulate(() => {
      exit_code = run_command("{both} --catch-up 300ms --force --labels").exit_code
    })

    has_new_track = read_file_bytes("out") == track(" .ABCDEFGH..UV..WX ")
    if read_file("out.txt") == "0.10\t1.10\tann\n1.10\t1.90\tbo (0.80s late)\n" {
      expect has_new_track
    } else {
      expect exit_code != 0 and read_file("out.txt") == "old"
      expect has_new_track or read_file_bytes("out") == track("Z")
    }
  })
}

test "whatever fails, a file with the labels' name is kept without --force" with scenarios {
  with_tool(() => {
    write_file("out.txt", "notes")
    simulate(() => { expect run_command("{both} --labels").exit_code != 0 })
    expect read_file("out.txt") == "notes"
  })
}

test "two forced runs that share a labels' file act as if one ran after the other" with scenarios {
  with_tool(() => check_concurrent("ann -o a --labels --force", "bo -o a.wav --labels --force"))
}

// The proofs start at the speakers' chunks, and stop at the output's chunks and the outcome. The
// test below covers what lies on each side: files, channels, options and the printed list.

// Returns the bytes of each sample, which are silent or random in turns.
fn noise_bursts(edit rng: random.Rng, encoding: Encoding, samples: Size) -> List<List<u8>> {
  var is_loud = false
  List.filled_by(samples, _ => {
    if rng.below(if is_loud { 30 } else { 60 }) == 0 { is_loud = not is_loud }
    List.filled_by(encoding.sample_bytes, _ => if is_loud {
      u8(rng.below(256))
    } else {
      encoding.silent_byte
    })
  })
}

fn play_in_memory(
  voices: [List<List<u8>>],
  format: Format,
  settings: Settings,
) -> (List<u8>, Outcome) {
  var talk = Conversation(voices.size, format, settings), written = List<List<u8>>()
  step = (format.rate + 99) / 100
  for at in 0..(voices.map(voice => voice.size).max() else 0) by step {
    chunks = voices.map(voice => voice[min(at, voice.size)..].first_items(step).join([]))
    talk.hear(chunks, chunk => written.push(chunk))
  }

  outcome = talk.finish(chunk => written.push(chunk))
  (wav_file(format, [written]), outcome)
}

// The rows that the list should have, with one space between their columns.
fn rows_for(outcome: Outcome, names: [Text], rate: Int) -> List<Text> {
  played = outcome.played.map(row => {
    late = seconds(row.played.from - row.spoken.from, rate)
    times = "{span(row.spoken, rate)} {span(row.played, rate)}"
    "{names[row.speaker]} {times} {late}s {seconds(row.trimmed, rate)}s"
  })

  played + outcome.lost.map(row => "{names[row.speaker]} {span(row.spoken, rate)} lost")
}

fn seconds(chunks: Int, rate: Int) -> Text {
  samples = chunks * ((rate + 99) / 100)
  ((F64(samples * 100) / F64(rate)).round() / 100.0).to_fixed(2)
}

// These conversations are over within ten seconds.
fn span(stretch: Stretch, rate: Int) -> Text {
  "0:0{seconds(stretch.from, rate)}-0:0{seconds(stretch.to, rate)}"
}

// Reads the labels off the list's rows, which have one space between their columns.
fn labels_for(rows: [Text]) -> Text {
  var labels = ""
  for row in rows {
    [speaker, _, played, late, _] = row.split(' ').list() else continue
    labels.add("{played.replace("0:0", "").replace("-", "\t")}\t{speaker}")
    labels.add(if late == "0.00s" { "\n" } else { " ({late} late)\n" })
  }

  labels
}

fn chunks_for(ms: Int, rate: Int) -> Size {
  var chunks = 0
  while chunks * ((rate + 99) / 100) * 1000 < ms * rate { chunks += 1 }
  chunks
}

type Channels = Int where 1 <= it <= 3
type ChannelCounts = List<Channels> where 1 <= it.size <= 3
type LowRate = Int where 1000 <= it <= 2205

test "the command plays any files as their channels play in memory" (
  files: ChannelCounts,
  rate: LowRate,
  encoding: Encoding,
  seed: u32,
) with scenarios {
  with_tool(() => {
    format = Format { rate, encoding }
    var rng = random.new(seed), command = "-o out"
    var voices = List<List<List<u8>>>(), names = List<Text>()
    for number, channels in files {
      samples = rng.below(500)
      added = List.filled_by(channels, _ => noise_bursts(edit rng, encoding, samples))
      write_file("in{number}", wav_file(format, added))
      command += " in{number}"
      voices.append(added)
      names += if channels == 1 {
        ["in{number}"]
      } else {
        List.filled_by(channels, i => "in{number}:{i + 1}")
      }
    }

    var chunks = Map<Text, Size>()
    for (option, most_ms) in [
      ("lead-in", 25),
      ("tail", 25),
      ("max-pause", 60),
      ("catch-up", 300),
      ("pool", 600),
    ] {
      ms = 1 + rng.below(most_ms)
      command += " --{option} {ms}ms"
      chunks[option] = chunks_for(ms, rate)
    }

    timing = Timing {
      lead_in: chunks["lead-in"],
      tail: chunks["tail"],
      max_pause: chunks["max-pause"],
    }

    settings = Settings {
      thresholds: voices.map(_ => Choice.fixed(-45)),
      timing,
      catch_up: chunks["catch-up"],
      pool_chunks: chunks["pool"],
    }

    (expected, outcome) = play_in_memory(voices, format, settings)

    finished = run_command(command)
    expect finished.exit_code == 0 and read_file_bytes("out") == expected
    rows = finished.stdout.lines()[1..].map(line => line.words().list().join(" "))
    expect rows.sorted() == rows_for(outcome, names, rate).sorted()

    remove_file("out")
    expect run_command("{command} --labels") == finished and read_file_bytes("out") == expected
    expect read_file("out.txt") == labels_for(rows)
  })
}
