// Tells a speaker's own voice from another's that has leaked into their microphone.

import ./sound

// How many decibels louder speech has to be than its leak.
pub type Margin = Int where 3 <= it <= 60

// A leak may come this many chunks after its speech.
const max_delay = 10

// Powers are rounded, which mustn't hide speech that's louder by exactly the margin.
const rounding_allowance = 1e-9

type Power = F64 where it > 0.0

// A quiet chunk is one below its speaker's threshold.
pub type Verdict = quiet | speech(Power) | leak(Power)

pub type LeakFinder {
  pub readonly ratio: F64?,  // The margin as a ratio of powers. With none, nothing is a leak.
  pub readonly counts: List<Size>,  // How many of each speaker's chunks were leaks.
  recent: Deque<List<Verdict>> = Deque(),  // Everyone's last few verdicts, oldest first.
}

pub fn LeakFinder.new(speakers: Size, margin: Margin?) -> LeakFinder {
  LeakFinder { ratio: margin.map(ratio_of), counts: List.filled(speakers, 0) }
}

fn ratio_of(margin: Margin) -> F64 { (1.0 - rounding_allowance) / sound.power_of(-margin) }

// Takes a verdict on each speaker's next chunk, and corrects those that only seem to be speech.
pub fn LeakFinder.mark(edit self, edit verdicts: [Verdict]) {
  require verdicts.size == @counts.size

  ratio = @ratio else return
  for earlier in @recent { mark_leaks(edit verdicts, earlier, ratio) }

  // This comes last, so that a leak of earlier speech can't make another. The loudest chunk that's
  // left is sure to be speech.
  mark_leaks(edit verdicts, copy verdicts, ratio)

  for speaker, verdict in verdicts {
    if verdict is :leak(_) { @counts[speaker] += 1 }
  }

  if @recent.size == max_delay { @recent.pop_front() }
  @recent.push_back(verdicts)
}

// Marks the leaks of the speech in `sources`, which has a verdict for each speaker.
fn mark_leaks(edit verdicts: [Verdict], sources: [Verdict], ratio: F64) {
  loudest = loudest_speaker(sources) else return
  for speaker, edit verdict in verdicts {
    :speech(power) = verdict else continue

    // Only the loudest has to be compared with everyone, so many channels aren't slow.
    is_leak = if speaker == loudest {
      any other, source in sources { other != speaker and source.drowns(power, ratio) }
    } else {
      sources[loudest].drowns(power, ratio)
    }

    if is_leak { verdict = :leak(power) }
  }
}

fn loudest_speaker(verdicts: [Verdict]) -> Size? {
  var loudest: Size? = none, peak = 0.0
  for speaker, verdict in verdicts {
    if verdict is :speech(power) and power > peak { (loudest, peak) = (speaker, power) }
  }

  loudest
}

// Whether this is speech that's louder than `power`, and by at least the ratio.
fn Verdict.drowns(self, power: Power, ratio: F64) -> Bool {
  self is :speech(own) and own > power and own >= power * ratio
}
