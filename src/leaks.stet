// Tells a speaker's own voice from another's that has leaked into their microphone.

import ./sound

// How many decibels louder speech has to be than its leak.
pub type Margin = Int where 3 <= it <= 60

// A leak may come this many chunks after its speech.
const max_delay = 10

// Powers are rounded, which mustn't hide speech that's louder by exactly the margin.
const rounding_allowance = 1e-9

type Power = F64 where it > 0.0

// A quiet chunk is one below its speaker's threshold.
pub type Verdict = quiet | speech(Power) | leak(Power)

pub type LeakFinder {
  pub readonly ratio: F64?,  // The margin as a ratio of powers. With none, nothing is a leak.
  pub readonly counts: List<Size>,  // How many of each speaker's chunks were leaks.
  recent: Deque<List<Verdict>> = Deque(),  // Everyone's last few verdicts, oldest first.
  pub readonly all_verdicts: ProofOnly<List<List<Verdict>>> = proof_only([]),
}
  claim every verdicts in @all_verdicts { verdicts.size == @counts.size }
  claim every speaker, count in @counts { count == count_leaks(@all_verdicts, speaker) }
  claim are_right(@all_verdicts, @ratio)

  claim @recent.size == if @ratio is none { 0 } else { min(@all_verdicts.size, max_delay) }
  claim every time in @all_verdicts.size - @recent.size..@all_verdicts.size {
    identical(@recent[time - (@all_verdicts.size - @recent.size)], @all_verdicts[time])
  }

pub spec fn count_leaks(all_verdicts: [List<Verdict>], speaker: Int) -> Int {
  all_verdicts.count(verdicts => verdicts.get(speaker) is some(:leak(_)))
}

// Whether another speaker has speech among these that's louder than `power` by the ratio.
pub spec fn has_source(verdicts: [Verdict], speaker: Int, power: F64, ratio: F64) -> Bool {
  any other, verdict in verdicts {
    other != speaker and verdict is :speech(source) and source > power and source >= power * ratio
  }
}

// Whether there's such speech in the same chunk, or in one of the 10 before it.
pub spec fn is_leak(
  all_verdicts: [List<Verdict>],
  time: Int,
  speaker: Int,
  power: F64,
  ratio: F64?,
) -> Bool {
  ratio is some(least) and any at, verdicts in all_verdicts {
    time - 10 <= at <= time and has_source(verdicts, speaker, power, least)
  }
}

pub spec fn are_right(all_verdicts: [List<Verdict>], ratio: F64?) -> Bool {
  every time, verdicts in all_verdicts {
    every speaker, verdict in verdicts {
      match verdict {
        :quiet => true
        :speech(power) => not is_leak(all_verdicts, time, speaker, power, ratio)
        :leak(power) => is_leak(all_verdicts, time, speaker, power, ratio)
      }
    }
  }
}

// The power of a chunk that reached its threshold.
pub spec fn Verdict.power(self) -> F64? {
  match self {
    :quiet => none
    :speech(power) | :leak(power) => power
  }
}

pub fn LeakFinder.new(speakers: Size, margin: Margin?) -> LeakFinder {
  claim result.all_verdicts.size == 0 and result.counts.size == speakers
  claim identical(result.ratio, margin.map(ratio_of))

  LeakFinder { ratio: margin.map(ratio_of), counts: List.filled(speakers, 0) }
}

fn ratio_of(margin: Margin) -> F64 { (1.0 - rounding_allowance) / sound.power_of(-margin) }

// Takes a verdict on each speaker's next chunk, and corrects those that only seem to be speech.
pub fn LeakFinder.mark(edit self, edit verdicts: [Verdict]) {
  require verdicts.size == @counts.size
  proved require every verdict in verdicts { verdict is not :leak(_) }

  claim identical(@all_verdicts, old @all_verdicts + [verdicts]) and identical(@ratio, old @ratio)
  claim @counts.size == old @counts.size
  claim every speaker, verdict in verdicts {
    identical(verdict.power(), (old verdicts)[speaker].power())
  }

  if @ratio is some(ratio) {
    mark_all_leaks(edit verdicts, @recent, ratio)
    for speaker, verdict in verdicts {
      invariant @counts.size == verdicts.size and every i, count in @counts {
        count == (old @counts)[i] + Int(i < speaker and verdicts[i] is :leak(_))
      }

      if verdict is :leak(_) { @counts[speaker] += 1 }
    }

    if @recent.size == max_delay { @recent.pop_front() }
    @recent.push_back(verdicts)
  }

  @all_verdicts = proof_only(@all_verdicts + [verdicts])
}

// Marks the leaks of recent speech, and of the speech that's among the verdicts themselves.
fn mark_all_leaks(edit verdicts: [Verdict], recent: Deque<List<Verdict>>, ratio: F64) {
  claim every speaker, verdict in verdicts {
    spec before = (old verdicts)[speaker]
    if before is :speech(power)
        and (has_source(verdicts, speaker, power, ratio)
          or any i in 0..recent.size { has_source(recent[i], speaker, power, ratio) }) {
      identical(verdict, :leak(power))
    } else {
      identical(verdict, before)
    }
  }

  for done, earlier in recent {
    invariant every speaker, verdict in verdicts {
      spec before = (old verdicts)[speaker]
      if before is :speech(power)
          and any i in 0..done { has_source(recent[i], speaker, power, ratio) } {
        identical(verdict, :leak(power))
      } else {
        identical(verdict, before)
      }
    }

    mark_leaks(edit verdicts, earlier, ratio)
  }

  // This comes last, so that a leak of earlier speech can't make another. The loudest chunk that's
  // left is sure to be speech.
  mark_leaks(edit verdicts, copy verdicts, ratio)
}

// Marks the leaks of the speech in `sources`, which has a verdict for each speaker.
fn mark_leaks(edit verdicts: [Verdict], sources: [Verdict], ratio: F64) {
  claim every speaker, verdict in verdicts {
    identical(verdict, corrected((old verdicts)[speaker], speaker, sources, ratio))
  }

  loudest = loudest_speaker(sources) else return
  for speaker, edit verdict in verdicts {
    invariant every i, each in verdicts {
      spec before = (old verdicts)[i]
      identical(each, if i < speaker { corrected(before, i, sources, ratio) } else { before })
    }

    :speech(power) = verdict else continue

    // Only the loudest has to be compared with everyone, so many channels aren't slow.
    is_leak = if speaker == loudest {
      any other, source in sources { other != speaker and source.drowns(power, ratio) }
    } else {
      sources[loudest].drowns(power, ratio)
    }

    if is_leak { verdict = :leak(power) }
  }
}

spec fn corrected(verdict: Verdict, speaker: Int, sources: [Verdict], ratio: F64) -> Verdict {
  :speech(power) = verdict else return verdict
  if has_source(sources, speaker, power, ratio) { :leak(power) } else { verdict }
}

fn loudest_speaker(verdicts: [Verdict]) -> Size? {
  claim if result is some(loudest) { loudest < verdicts.size }
  claim every verdict in verdicts {
    if verdict is :speech(power) {
      result is some(loudest) and verdicts.get(loudest) is some(:speech(peak)) and power <= peak
    }
  }

  var loudest: Size? = none, peak = 0.0
  for speaker, verdict in verdicts {
    invariant if loudest is some(at) {
      verdicts.get(at) is some(:speech(own)) and identical(own, peak)
    } else {
      peak == 0.0
    }

    invariant every i in 0..speaker {
      if verdicts[i] is :speech(power) { power <= peak }
    }

    if verdict is :speech(power) and power > peak { (loudest, peak) = (speaker, power) }
  }

  loudest
}

// Whether this is speech that's louder than `power`, and by at least the ratio.
fn Verdict.drowns(self, power: Power, ratio: F64) -> Bool {
  self is :speech(own) and own > power and own >= power * ratio
}
