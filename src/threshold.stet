// The level from which each speaker's sound is speech. It's either given, or follows their noise.

import ./sound { Decibels }

pub type Choice = fixed(Decibels) | auto

// What `--threshold` gives: one value for everyone, or one for each speaker.
pub data Choices { values: List<Choice> }

pub Choices is Shown {
  fn text(self) -> Text {
    @values.map(value => if value is :fixed(level) { "{level}" } else { "auto" }).join(",")
  }
}

pub Choices is FromText {
  misfit = "must be an integer from -120 to 0, or auto, or several with commas between"

  fn read(text: Str) -> Choices? {
    var values = List<Choice>()
    for word in text.split(',') {
      values.push(if word == "auto" { :auto } else { :fixed(try Decibels.of(try word.to_int())) })
    }

    Choices { values }
  }
}

pub data WrongCount { speakers: Size }

pub fn Choices.for_speakers(self, speakers: Size) -> List<Choice> {
  if @values is [only] { return List.filled(speakers, only) }
  if @values.size != speakers { fail WrongCount { speakers } }
  @values
}

// `auto` puts each stretch's threshold `margin` above its noise, within these limits.
pub const stretch_chunks = 1000
const margin = 10
const min_auto = -45
const max_auto = -25

// One speaker's threshold, and the range of those that they've had.
pub type Threshold {
  pub readonly choice: Choice,
  pub readonly level: Decibels,
  pub readonly power: F64,
  pub readonly lowest: Decibels,
  pub readonly highest: Decibels,
  has_followed: Bool = false,
}
  claim identical(@power, sound.power_of(@level))
  claim @lowest <= @level <= @highest

  // A given threshold never moves, and no noise can make `auto` miss a voice at -25.
  claim match @choice {
    :fixed(given) => @lowest == given and @highest == given
    :auto => -45 <= @lowest and @highest <= -25
  }

pub fn Threshold.new(choice: Choice) -> Threshold {
  level: Decibels = if choice is :fixed(given) { given } else { min_auto }
  Threshold { choice, level, power: sound.power_of(level), lowest: level, highest: level }
}

// Returns the threshold for the speaker's next stretch, given the power of each chunk in it.
pub fn Threshold.next(self, powers: [F64]) -> Threshold {
  proved require @choice is :auto

  claim result.choice is :auto and result.has_followed == (@has_followed or powers.size > 0)
  claim if powers.size == 0 or (@has_followed and powers.size < 1000) {
    identical(result, self)
  } else {
    result.level == level_above_noise(powers)
  }

  if powers.is_empty() or (@has_followed and powers.size < stretch_chunks) { return self }
  level = level_above_noise(powers)
  Threshold {
    choice: :auto,
    level,
    power: sound.power_of(level),
    lowest: if @has_followed { min(@lowest, level) } else { level },
    highest: if @has_followed { max(@highest, level) } else { level },
    has_followed: true,
  }
}

// The noise is the next chunk after the quietest tenth. So it's at or under a level just when over
// a tenth of the chunks are, and they needn't be sorted.
fn level_above_noise(powers: [F64]) -> Decibels {
  // It's the lowest level within the limits that's 10 dB above the noise, if any is.
  claim -45 <= result <= -25
  claim result == -25 or is_noise_at_most(powers, result - 10)
  claim every lower in -45..result { not is_noise_at_most(powers, lower - 10) }

  for level in min_auto..max_auto {
    max_noise = sound.power_of(level - margin)
    if powers.count(power => power <= max_noise) > powers.size / 10 { return level }
  }

  max_auto
}

spec fn is_noise_at_most(powers: [F64], level: Decibels) -> Bool {
  10 * powers.count(power => power <= sound.power_of(level)) > powers.size
}
