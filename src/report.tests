import random
import ./player { Lost }
import ./sound { Rate }
import ./threshold { Choice, Threshold }

fn interval(from: Size, to: Size) -> Interval { Interval { from, to } }

fn summary_of(choice: Choice) -> Summary { Summary { threshold: Threshold(choice), leaks: none } }

test "remarks and losses are listed in the order they began" {
  outcome = Outcome {
    played: [
      Played { speaker: 1, spoken: interval(5, 6100), played: interval(5, 6100), trimmed: 0 },
      Played { speaker: 0, spoken: interval(5999, 6500), played: interval(6100, 6594), trimmed: 7 },
    ],
    lost: [Lost { speaker: 0, spoken: interval(300, 450) }],
  }

  expect listing(outcome, ["ann", "bo"], Format { rate: 8000, encoding: :signed16 }) == """
    speaker  spoken           played            late  trimmed
    bo       0:00.05-1:01.00  0:00.05-1:01.00  0.00s    0.00s
    ann      0:03.00-0:04.50  lost
    ann      0:59.99-1:05.00  1:01.00-1:05.94  1.01s    0.07s

    """
}

test "times don't drift where a chunk is a little over 10 ms" {
  expect times(interval(0, 360_000), Format { rate: 22_050, encoding: :signed16 })
    == "0:00.00-60:08.16"
}

test "a label has the played times in seconds, and says how late unless it's on time" {
  remarks = [
    Played { speaker: 1, spoken: interval(5, 6250), played: interval(5, 6250), trimmed: 0 },
    Played { speaker: 0, spoken: interval(7, 500), played: interval(6250, 6700), trimmed: 43 },
    Played { speaker: 1, spoken: interval(6699, 6704), played: interval(6700, 6705), trimmed: 0 },
  ]

  expect label_lines(remarks, ["ann", "bo"], Format { rate: 8000, encoding: :signed16 }) == """
    0.05\t62.50\tbo
    62.50\t67.00\tann (62.43s late)
    67.00\t67.05\tbo (0.01s late)

    """
}

test "a label is rounded as the list is, where a chunk is a little over 10 ms" {
  remark = Played {
    speaker: 0,
    spoken: interval(220, 360_000),
    played: interval(221, 360_000),
    trimmed: 1,
  }

  // The start is rounded up and the spoken start down, but it's still one chunk late.
  expect label_lines([remark], ["ann"], Format { rate: 22_050, encoding: :signed16 })
    == "2.22\t3608.16\tann (0.01s late)\n"
}

fn check_label_names(name: Text) {
  remark = Played { speaker: 0, spoken: interval(0, 1), played: interval(0, 1), trimmed: 0 }
  format = Format { rate: 8000, encoding: :signed16 }
  label = label_lines([remark], [name], format)
  expect label.count("\t") == 2 and label.count("\n") == 1 and not label.contains("\r")

  shown = label.trim_prefix("0.00\t0.01\t").trim_suffix("\n")
  row = listing(Outcome { played: [remark], lost: [] }, [name], format).lines()[1]
  expect row.strip_prefix(shown)?.trim_start() == "0:00.00-0:00.01  0:00.00-0:00.01  0.00s    0.00s"
}

test "an awkward name is labeled as the list shows it" {
  check_label_names(each("a\tb", "a\r\n", "a\u{200e}b", "\u{202e}a", " Zoë ", "call.wav:2"))
}

test "any name is labeled as the list shows it" (name: Text) { check_label_names(name) }

// Most of these remarks last within a chunk or two of a minute. Little of each is played.
fn draw_outcome(edit rng: random.Rng, speakers: Size, format: Format) -> Outcome {
  var outcome = Outcome { played: [], lost: [] }
  for _ in 0..rng.below(10) {
    (speaker, from) = (rng.below(speakers), rng.below(100_000))
    chunks = if rng.below(3) == 0 {
      2 + rng.below(12_000)
    } else {
      format.chunks_in(60s) - 2 + rng.below(4)
    }

    spoken = interval(from, from + chunks)
    if rng.below(4) == 0 {
      outcome.lost.push(Lost { speaker, spoken })
    } else {
      played = interval(from, from + 1)
      outcome.played.push(Played { speaker, spoken, played, trimmed: rng.below(chunks) })
    }
  }

  outcome
}

test "the first warnings name just the speakers with a played remark of over a minute" (
  rate: Rate,
  seed: u32,
) {
  names: List<Text> = ["cy", "ann", "bo"]
  summaries = [Choice.fixed(-45), :auto, :fixed(-30)].map(summary_of)
  format = Format { rate, encoding: :signed16 }
  var rng = random.new(seed), expected = List<Text>()
  outcome = draw_outcome(edit rng, names.size, format)
  for speaker, name in names {
    var hundredths = 0.0
    for row in outcome.played.filter(each => each.speaker == speaker) {
      samples = (row.spoken.to - row.spoken.from) * ((rate + 99) / 100)
      hundredths = max(hundredths, (F64(samples * 100) / F64(rate)).round())
    }

    if hundredths > 6000.0 {
      lasts = "{name}: one remark lasts {(hundredths / 100.0).to_fixed(2)}s"
      ending = if name == "ann" { "" } else { ", or auto" }
      expected.push("{lasts}, so if that is noise, try a higher --threshold{ending}")
    }
  }

  found = warnings(outcome, summaries, names, format)
  expect found == expected + found.filter(line => not line.contains("one remark"))
}

test "a remark's length is rounded before it's compared with a minute" {
  // At this rate, these are 60.0049s and 60.0158s.
  (chunks, count) = each((5515, 0), (5516, 1))
  spoken = interval(0, chunks)
  outcome = Outcome {
    played: [Played { speaker: 0, spoken, played: spoken, trimmed: 0 }],
    lost: [],
  }

  format = Format { rate: 1011, encoding: :signed16 }
  expect warnings(outcome, [summary_of(:auto)], ["ann"], format).size == count
}
