// Puts a run's outcome into words: the list of what was played and lost, the labels for an audio
// editor, the speakers' lines about their thresholds and leaks, and the warnings.

import unicode
import ./conversation { Summary }
import ./player { Outcome, Played, Interval }
import ./printable
import ./sound { Format }

// A remark that lasts longer than this may be a track's background noise.
const max_remark_hundredths = 6000

// Returns a table with a row for each remark and each loss, in the order they began.
pub fn listing(outcome: Outcome, names: [Text], format: Format) -> Text {
  var rows = List<(Size, List<Text>)>()
  for remark in outcome.played {
    rows.push(
      (
        remark.spoken.from,
        [
          names[remark.speaker],
          times(remark.spoken, format),
          times(remark.played, format),
          length(chunks_late(remark), format),
          length(remark.trimmed, format),
        ],
      )
    )
  }

  for lost in outcome.lost {
    rows.push((lost.spoken.from, [names[lost.speaker], times(lost.spoken, format), "lost"]))
  }

  rows.sort_by(row => row.0)
  var cells: List<List<Text>> = [["speaker", "spoken", "played", "late", "trimmed"]]
  cells.append(rows.map(row => row.1))
  unicode.format_table(cells, [:left, :left, :left, :right, :right])
}

// Returns a line for each played remark, with its start, its end and its title between tabs.
pub fn label_lines(remarks: [Played], names: [Text], format: Format) -> Text {
  shown_names = names.map(printable.as_listed)
  var lines = ""
  for label in labels_for(remarks, format) {
    lines.add("{seconds(label.from)}\t{seconds(label.to)}\t{shown_names[label.speaker]}")
    if label.late > 0 { lines.add(" ({seconds(label.late)}s late)") }
    lines.add("\n")
  }

  lines
}

// What one label says, in hundredths of a second.
data Label { speaker: Size, from: Int, to: Int, late: Int }

fn labels_for(remarks: [Played], format: Format) -> List<Label> {
  // Each remark has one, in the same order, with its speaker and its place in the output.
  claim result.size == remarks.size and every i, remark in remarks {
    result[i].speaker == remark.speaker
      and is_nearest(result[i].from, remark.played.from, format)
      and is_nearest(result[i].to, remark.played.to, format)
      and is_nearest(result[i].late, remark.played.from - remark.spoken.from, format)
  }

  // Rounding never makes two of them overlap, or leaves one with nothing to hear.
  claim if player.take_turns(remarks) {
    every j, later in result {
      every i in 0..j { result[i].to <= later.from }
    }
  }

  claim every i, remark in remarks {
    if remark.played.from < remark.played.to { result[i].from < result[i].to }
  }

  remarks.map(remark => Label {
    speaker: remark.speaker,
    from: format.hundredths(remark.played.from),
    to: format.hundredths(remark.played.to),
    late: format.hundredths(chunks_late(remark)),
  })
}

// The chunks last that many hundredths of a second, give or take half of one.
spec fn is_nearest(hundredths: Int, chunks: Int, format: Format) -> Bool {
  2 * (hundredths * format.rate - chunks * format.chunk_samples() * 100).abs() <= format.rate
}

// Returns a line for each speaker, with the thresholds that were used and how much was a leak.
pub fn speaker_lines(summaries: [Summary], names: [Text], format: Format) -> Text {
  var lines = ""
  for speaker, summary in summaries {
    threshold = summary.threshold
    lines.add("{printable.in_speaker_line(names[speaker])}: threshold {threshold.lowest}")
    if threshold.highest != threshold.lowest { lines.add(" to {threshold.highest}") }
    if summary.leaks is some(chunks) { lines.add(", leak {length(chunks, format)}") }
    lines.add("\n")
  }

  lines
}

// Returns advice for when a speaker may not have been heard, which is easy to miss in a long list.
pub fn warnings(
  outcome: Outcome,
  summaries: [Summary],
  names: [Text],
  format: Format,
) -> List<Text> {
  var found = List<Text>()

  // Noise comes first, since it may be why another speaker lost sound.
  for speaker, name in names {
    if suspected_noise(outcome.played, speaker, format) is some(chunks) {
      lasts = length(chunks, format)
      var advice = "try a higher --threshold"
      if summaries[speaker].threshold.choice is not :auto { advice.add(", or auto") }
      found.push("{name}: one remark lasts {lasts}, so if that is noise, {advice}")
    }
  }

  for speaker, name in names {
    losses = outcome.lost.filter(lost => lost.speaker == speaker)
    if not losses.is_empty() {
      total = length(losses.sum(lost => lost.spoken.to - lost.spoken.from), format)
      found.push("{name}: {total} was lost, so try a larger --pool")
    } else if not outcome.played.any(remark => remark.speaker == speaker) {
      if summaries[speaker].leaks is some(chunks) and chunks > 0 {
        found.push("{name}: only a leak was found, so try a higher --leak")
      } else {
        found.push("{name}: no speech was found, so try a lower --threshold")
      }
    }
  }

  found
}

// Returns how many chunks the speaker's longest remark took to say, if that's over a minute.
fn suspected_noise(remarks: [Played], speaker: Size, format: Format) -> Size? {
  // Nobody with a remark of over a minute is missed, and none is longer than the one reported.
  claim every remark in remarks {
    if remark.speaker == speaker and remark.spoken.from <= remark.spoken.to {
      spec chunks = remark.spoken.to - remark.spoken.from
      if result is some(longest) { chunks <= longest } else { not is_over_a_minute(chunks, format) }
    }
  }

  // Nobody else is blamed.
  claim if result is some(chunks) {
    is_over_a_minute(chunks, format) and any remark in remarks {
      remark.speaker == speaker and remark.spoken.to - remark.spoken.from == chunks
    }
  }

  own = remarks.filter(remark => remark.speaker == speaker)
  longest = try own.map(remark => remark.spoken.to - remark.spoken.from).max()
  if format.hundredths(longest) > max_remark_hundredths { longest } else { none }
}

// From 60.005s on, a length is rounded to more than 60.00s.
spec fn is_over_a_minute(chunks: Int, format: Format) -> Bool {
  chunks * format.chunk_samples() * 1000 >= 60_005 * format.rate
}

// This counts from the remark's start as it was spoken, even if that start was lost.
fn chunks_late(remark: Played) -> Size { remark.played.from - remark.spoken.from }

fn length(chunks: Size, format: Format) -> Text { "{seconds(format.hundredths(chunks))}s" }

fn seconds(hundredths: Int) -> Text { "{hundredths / 100}.{(hundredths % 100).zero_pad(2)}" }

fn times(interval: Interval, format: Format) -> Text {
  "{clock_time(format.hundredths(interval.from))}-{clock_time(format.hundredths(interval.to))}"
}

fn clock_time(hundredths: Int) -> Text {
  "{hundredths / 6000}:{(hundredths / 100 % 60).zero_pad(2)}.{(hundredths % 100).zero_pad(2)}"
}
