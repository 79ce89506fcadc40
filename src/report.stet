// The list of what was played, how late, and what was lost.

import unicode
import ./player { Outcome, Stretch }
import ./sound { Format }

// Returns a table with a row for each remark and each lost stretch, in the order they began.
pub fn listing(outcome: Outcome, names: [Text], format: Format) -> Text {
  var rows = List<(Size, List<Text>)>()
  for remark in outcome.played {
    rows.push(
      (
        remark.spoken.from,
        [
          names[remark.speaker],
          times(remark.spoken, format),
          times(remark.played, format),
          length(remark.played.from - remark.spoken.from, format),
          length(remark.trimmed, format),
        ],
      )
    )
  }

  for lost in outcome.lost {
    rows.push((lost.spoken.from, [names[lost.speaker], times(lost.spoken, format), "lost"]))
  }

  rows.sort_by(row => row.0)
  var cells: List<List<Text>> = [["speaker", "spoken", "played", "late", "trimmed"]]
  cells.append(rows.map(row => row.1))
  unicode.format_table(cells, [:left, :left, :left, :right, :right])
}

// Returns advice for when a speaker may not have been heard, which is easy to miss in a long list.
pub fn warnings(outcome: Outcome, names: [Text], format: Format) -> List<Text> {
  var found = List<Text>()
  for speaker, name in names {
    losses = outcome.lost.filter(lost => lost.speaker == speaker)
    if not losses.is_empty() {
      total = length(losses.sum(lost => lost.spoken.to - lost.spoken.from), format)
      found.push("{name}: {total} was lost, so try a larger --pool")
    } else if not outcome.played.any(remark => remark.speaker == speaker) {
      found.push("{name}: no speech was found, so try a lower --threshold")
    }
  }

  found
}

fn length(chunks: Size, format: Format) -> Text {
  hundredths = format.hundredths(chunks)
  "{hundredths / 100}.{(hundredths % 100).zero_pad(2)}s"
}

fn times(stretch: Stretch, format: Format) -> Text {
  "{clock_time(format.hundredths(stretch.from))}-{clock_time(format.hundredths(stretch.to))}"
}

fn clock_time(hundredths: Int) -> Text {
  "{hundredths / 6000}:{(hundredths / 100 % 60).zero_pad(2)}.{(hundredths % 100).zero_pad(2)}"
}
