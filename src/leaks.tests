import random
import ./sound { Encoding }

// Each track has a digit for a loud chunk, in steps of 4 dB. The margin is two steps. Returns the
// tracks with "L" for each leak.
fn marked(tracks: [Str]) -> List<Text> {
  var finder = LeakFinder(tracks.size, 8), found = List.filled(tracks.size, Text())
  for time in 0..tracks[0].size {
    var verdicts = tracks.map(track => {
      digit = track[time].to_digit(10) else return Verdict.quiet
      Verdict.speech(sound.power_of(4 * Int(digit) - 40))
    })

    finder.mark(edit verdicts)
    for speaker, verdict in verdicts {
      found[speaker].push(if verdict is :leak(_) { 'L' } else { tracks[speaker][time] })
    }
  }

  for speaker, track in found { expect finder.counts[speaker] == track.count("L") }
  found
}

test "a leak is at least the margin quieter, and at most ten chunks later" {
  expect marked(["5", "4", "3"]) == ["5", "4", "L"]
  expect marked([".5...........", "3333333333333"]) == [".5...........", "3LLLLLLLLLLL3"]
}

test "a speaker's own speech makes no leak, and doesn't hide another's that does" {
  expect marked(["91", ".."]) == ["91", ".."]
  expect marked(["971", "8.."]) == ["97L", "8.."]
}

test "a leak makes no other leak, then or later" {
  expect marked(["911", ".5."]) == ["911", ".L."]
  expect marked([".5.", "911"]) == [".L.", "911"]
}

test "a wave of just a tenth the size is 20 dB quieter, however its power is rounded" {
  for samples in 2..40 {
    for size in u8(1)..=12 {
      var verdicts = [10 * size, size].map(height => {
        wave = List.filled_by(samples, i => 110 + height * u8(i % 2))
        Verdict.speech(Encoding.unsigned8.power(wave))
      })

      var finder = LeakFinder(2, 20)
      finder.mark(edit verdicts)
      expect finder.counts == [0, 1]
    }
  }
}

type Speakers = Int where 1 <= it <= 5

test "the leaks are those found by judging each chunk in turn, loudest first" (
  speakers: Speakers,
  seed: u32,
) {
  var rng = random.new(seed)
  sparseness = 1 + rng.below(12)
  tracks = List.filled_by(speakers, _ => {
    List
      .filled_by(60, _ => if rng.below(sparseness) == 0 { "{rng.below(10)}" } else { "." })
      .join("")
  })

  var expected = tracks.map(track => copy track.bytes), speech = List<(Int, Int, Int)>()
  for time in 0..60 {
    for level in reverse 0..10 {
      for speaker, track in tracks {
        if Int(track[time]) != '0' + level { continue }
        if speech.any(
          ((who, when, loud)) => who != speaker and when >= time - 10 and loud >= level + 2
        ) {
          expected[speaker][time] = 'L'
        } else {
          speech.push((speaker, time, level))
        }
      }
    }
  }

  expect marked(tracks.map(track => track[..])) == expected.map(track => track.utf8_lossy())
}
