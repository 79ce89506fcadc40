// The level from which each speaker's sound is speech.

import ./sound { Decibels }

// What `--threshold` gives: one value for everyone, or one for each speaker.
pub data Choices { values: List<Decibels> }

pub Choices is Shown {
  fn text(self) -> Text { @values.map(value => "{value}").join(",") }
}

pub Choices is FromText {
  misfit = "must be an integer from -120 to 0, or several with commas between"

  fn read(text: Str) -> Choices? {
    var values = List<Decibels>()
    for word in text.split(',') { values.push(try Decibels.of(try word.to_int())) }
    Choices { values }
  }
}

pub data WrongCount { speakers: Size }

pub fn Choices.for_speakers(self, speakers: Size) -> List<Decibels> {
  if @values is [only] { return List.filled(speakers, only) }
  if @values.size != speakers { fail WrongCount { speakers } }
  @values
}

// One speaker's threshold.
pub type Threshold { pub readonly level: Decibels, pub readonly power: F64 }
  claim identical(@power, sound.power_of(@level))

pub fn Threshold.new(level: Decibels) -> Threshold {
  Threshold { level, power: sound.power_of(level) }
}
