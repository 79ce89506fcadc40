// one-voice TRACK... -o OUT
//
// Plays the remarks in the speakers' tracks one at a time, saves that as a track, and lists them.

import cli
import file_trees
import io
import sockets
import ./conversation { Conversation, Settings, Summary }
import ./detector { Timing }
import ./leaks { Margin }
import ./output
import ./player { Outcome }
import ./printable
import ./recording { Unusable }
import ./report
import ./sound { Format, Span }
import ./threshold { Choices, WrongCount }
import ./tracks { Mismatch, Tracks }

// Only the output and its labels are ever changed, and only by `run`, which checks them first.
claim never uses files except [files.read, output.save, output.save_labels]
claim never uses output.save except [run]
claim never uses output.save_labels except [run]

const program = "one-voice"
const usual = Choices { values: [:fixed(-45)] }

// Plays overlapping remarks one after another, and lists how late each was. Each TRACK is a WAV
// file, with one speaker on each of its channels.
data Options {
  tracks: Files,
  out: cli.File,               // the WAV file to write
  labels: Bool,                // save labels for an audio editor beside OUT, in a .txt file
  force: Bool,                 // replace OUT and its labels if they exist
  threshold: Choices = usual,  // the dBFS where speech starts, or auto, for all or each speaker
  leak: Margin?,               // sound this far below another's speech is a leak, in dB
  lead_in: Span = 150ms,       // how much to keep before speech
  tail: Span = 150ms,          // how much to keep after speech
  max_pause: Span = 700ms,     // more silence between a tail and a lead-in ends a remark
  catch_up: Span = 5s,         // the backlog at which pauses are trimmed to nothing
  pool: Span = 60s,            // how much sound can wait, up to 2 GiB
} where pool > 0s, "--pool must be more than 0s"

type Files = List<cli.File> where it.size > 0

Options is cli.Cli {
  tracks as "TRACK", out as "-o --out OUT", threshold as "--threshold DB,...", leak as "--leak DB"
}

fn Options.settings(self, speakers: Size, format: Format) -> Settings {
  Settings {
    thresholds: @threshold.for_speakers(speakers),
    leak: @leak,
    timing: Timing {
      lead_in: format.chunks_in(@lead_in),
      tail: format.chunks_in(@tail),
      max_pause: format.chunks_in(@max_pause),
    },
    catch_up: format.chunks_in(@catch_up),
    pool_chunks: format.chunks_in(@pool),
  }
}

fn Options.labels_path(self) -> Path? {
  if @labels { output.labels_path(@out.setting()) } else { none }
}

fn run(options: Options) {
  // Nothing is saved until every track has been found to be some other file.
  claim before output.save(out, _, _) {
    every file in options.tracks { io.is_same_file(file.path(), out) returned false }
  }

  // Without --force, nothing is saved until it has been found that no file is there.
  claim before output.save(out, _, _) {
    options.force
      or any io.stat(path) returned found { identical(path, out) and found?.kind != :file }
  }

  // The limits allow any file, so these say which two are meant.
  claim before output.save(out, _, _) { identical(out, options.out.path()) }
  claim before output.save_labels(saved, _) {
    options.labels and identical(saved, output.labels_path(options.out.setting()))
  }

  // The user's files are as safe from the labels as they are from the output.
  claim before output.save_labels(saved, _) {
    every file in options.tracks { io.is_same_file(file.path(), saved) returned false }
  }

  claim before output.save_labels(saved, _) {
    options.force
      or any io.stat(path) returned found { identical(path, saved) and found?.kind != :file }
  }

  // No labels are saved without their track, or over it.
  claim before output.save_labels(saved, _) {
    output.save returned _
      and after output.save(out, _, _) returned _ { io.is_same_file(saved, out) returned false }
  }

  // A run that's asked for labels doesn't succeed without them.
  claim if succeeds and options.labels { output.save_labels returned _ }

  check_output(options)
  var labels = check_labels(options)
  playback = play(options)

  // The labels come before the list, since a closed pipe would end the program.
  if labels is :checked(path) {
    labels = try_to_save_labels(path, playback, options.out.path())
  }

  print_report(playback)
  if labels is :failed(failure) { fail failure }
}

// Why a run is refused before it reads any track.
type Refusal =
  | out_is_a_track
  | labels_are_a_track(name: Text)
  | one_exists(name: Text)  // Either the output or the labels' file.
  | both_exist(out: Text, labels: Text)

fn Refusal.message(self) -> LogLine {
  advice: LogLine = "so choose another --out"
  match self {
    :out_is_a_track => "--out is one of the tracks"
    :labels_are_a_track(name) => {
      "the labels' file {printable.in_message(name)} is one of the tracks, {advice}"
    }
    :one_exists(name) => {
      "{printable.in_message(name)} already exists, {advice}, or add --force to replace it"
    }
    :both_exist(out, labels) => {
      names: LogLine = "{printable.in_message(out)} and {printable.in_message(labels)}"
      "{names} already exist, {advice}, or add --force to replace them"
    }
  }
}

// A file that the run mustn't save over.
type Obstacle = track | existing_file

fn obstacle_at(path: Path, options: Options) -> Obstacle? {
  // The proof of `run` takes ten times as long without this.
  claim if succeeds and result is none {
    every file in options.tracks { io.is_same_file(file.path(), path) returned false }
  }

  for file in options.tracks {
    if io.is_same_file(file.path(), path) { return :track }
  }

  // A folder, a pipe or a device is left for the save to refuse, since --force wouldn't help.
  if not options.force and io.stat(path)?.kind == :file { :existing_file } else { none }
}

fn check_output(options: Options) {
  match obstacle_at(options.out.path(), options) {
    some(:track) => fail Refusal.out_is_a_track
    some(:existing_file) => {
      if options.labels_path() is some(labels) and would_force_replace(labels, options) {
        fail Refusal.both_exist(options.out.text(), labels.display())
      }

      fail Refusal.one_exists(options.out.text())
    }
    none => {}
  }
}

// Whether the labels' file exists, and only the lack of --force keeps it from being replaced.
fn would_force_replace(labels: Path, options: Options) -> Bool {
  // No labels are saved under a name that can't be looked up.
  obstacle = obstacle_at(labels, options) catch io.Error(_) { return false }
  obstacle == :existing_file and redirection_to(labels) is none
}

// What has become of the labels' file. A failure waits here until the rest of the run is done.
type LabelsFile = unwanted | checked(Path) | saved | failed(LabelsNotSaved)

data LabelsNotSaved { name: Text, problem: Text }

fn not_saved(path: Path, problem: Str) -> LabelsFile {
  :failed(LabelsNotSaved { name: path.display(), problem })
}

fn check_labels(options: Options) -> LabelsFile {
  path = options.labels_path() else return :unwanted
  obstacle = obstacle_at(path, options) catch e { return not_saved(path, "{e.reason}") }
  match obstacle {
    some(:track) => fail Refusal.labels_are_a_track(path.display())
    some(:existing_file) => fail Refusal.one_exists(path.display())
    none => :checked(path)
  }
}

// The track has to be saved by now, since until then a link between its name and the labels' may
// lead to nothing.
fn try_to_save_labels(path: Path, playback: Playback, out: Path) -> LabelsFile {
  lines = report.label_lines(playback.outcome.played, playback.names, playback.format)
  {
    if io.is_same_file(path, out) { return not_saved(path, "it's the same file as --out") }
    if redirection_to(path) is some(problem) { return not_saved(path, problem) }
    output.save_labels(path, lines)
  } catch e {
    return not_saved(path, "{e.reason}")
  }

  :saved
}

// Says what this run prints to that file, if anything.
fn redirection_to(path: Path) -> Text? {
  if io.is_same_file(path, "/dev/stdout") { return "it's where the list goes" }
  if io.is_same_file(path, "/dev/stderr") { return "it's where the warnings go" }
  none
}

// Opens them all before it reads any, since a program that writes several pipes may do the same.
fn open_tracks(files: [cli.File]) -> Tracks {
  readers = files.map(open_track)
  var speakers = Tracks()
  for index, reader in take readers { speakers.add(take reader, files[index].text()) }
  speakers
}

data TemporaryTrack { name: Text }

fn open_track(file: cli.File) -> io.Reader {
  // Saving the output removes the temporary file that a killed run left.
  if file.path().name() is some(name) and file_trees.is_unfinished(name.bytes) {
    fail TemporaryTrack { name: file.text() }
  }

  io.reader(file.path())
}

// What the list, the warnings and the labels are made from.
data Playback {
  names: List<Text>,
  format: Format,
  settings: Settings,
  outcome: Outcome,
  summaries: List<Summary>,
}

// Reads the tracks, and saves the output.
fn play(options: Options) -> Playback {
  var speakers = open_tracks(options.tracks)
  format = speakers.format()
  settings = options.settings(speakers.names.size, format)
  var outcome = Outcome { played: [], lost: [] }, summaries = List<Summary>()

  // With `auto`, a batch is a whole stretch, since its threshold depends on all of its chunks.
  batch_size = if settings.has_auto() { threshold.stretch_chunks } else { 1 }
  output.save(options.out.path(), format, write => {
    var talk = Conversation(speakers.names.size, format, settings)
    while speakers.read(batch_size) {
      talk.follow_noise(speakers.batch)
      for chunks in speakers.batch { talk.hear(chunks, write) }
    }

    summaries = talk.summaries()
    outcome = talk.finish(write)
  })

  Playback { names: speakers.names, format, settings, outcome, summaries }
}

fn print_report(playback: Playback) {
  Playback { names, format, settings, outcome, summaries } = playback
  io.with_stdout(print => {
    print(report.listing(outcome, names, format))
    if settings.has_auto() or settings.leak is not none {
      print("\n{report.speaker_lines(summaries, names, format)}")
    }
  })

  for warning in report.warnings(outcome, summaries, names, format) {
    Log.line("one-voice: {printable.in_message(warning)}")
  }
}

fn report_error(message: Str) -> u8 { io.report(1, "one-voice: {printable.in_message(message)}") }

fn wrong_count(speakers: Size) -> LogLine {
  "--threshold needs one value, or one for each speaker ({speakers})"
}

fn run_command_line() -> u8 {
  options = cli.read<Options>(program) catch e { return cli.report(e) }
  run(options) catch failure {
    return match failure {
      Refusal(e) => cli.report(cli.invalid(program, e.message()))
      WrongCount(e) => cli.report(cli.invalid(program, wrong_count(e.speakers)))
      LabelsNotSaved(e) => report_error("{e.name}: {e.problem}")
      TemporaryTrack(e) => report_error("{e.name}: it's a temporary file, so rename it first")
      Unusable(e) => report_error("{e.name}: {e.problem.message}")
      Mismatch(e) => report_error("{e.name}: it's {e.found}, but the first track is {e.expected}")
      io.Error(e) => report_error(e.unquoted())
    }
  }

  0
}

fn main() -> u8 {
  // Catching Ctrl-C lets an unfinished save remove its temporary file, which may be large.
  (exit_code, received) = sockets.until_signal([:int, :term, :hup], 5s, run_command_line)
  if received is some(signal) { Signals.exit_with_signal(signal) }
  exit_code
}
