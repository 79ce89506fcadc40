import math { tau }
import ./samples { sample }

fn square_wave(encoding: Encoding, low: F64, high: F64, samples: Int = 80) -> List<u8> {
  var bytes = List<u8>()
  for i in 0..samples {
    bytes.extend(sample(encoding, if i % 2 == 0 { low } else { high }))
  }

  bytes
}

test "a wave has the same power in every encoding" {
  encoding = each(Encoding.all)
  expect encoding.power(square_wave(encoding, -0.5, 0.5)) == 0.25
  expect encoding.power(square_wave(encoding, -1.0 / 128.0, 1.0 / 128.0)) == 1.0 / 16_384.0
  expect sample(encoding, 0.0).all(byte => byte == encoding.silent_byte)
}

test "a constant offset adds no power, even in the largest chunk" {
  encoding = each(Encoding.all)
  expect encoding.power(square_wave(encoding, -1.0, -1.0, max_chunk_samples)) == 0.0
  expect encoding.power(square_wave(encoding, -0.25, 0.75)) == 0.25
}

test "floats beyond full scale are loud, and a NaN doesn't hide the sound around it" {
  encoding = Encoding.float32
  infinities: List<u8> = [0, 0, 0x80, 0x7f, 0, 0, 0x80, 0xff]
  expect encoding.power(infinities) == 1.0
  expect encoding.power(square_wave(encoding, -0.5, 0.5) + [0, 0, 0xc0, 0x7f]) > 0.24
}

expect power_of(0) == 1.0 and (power_of(-40) - 0.0001).abs() < 1e-12

test "times are exact at a rate that 100 doesn't divide" {
  format = Format { rate: 22_050, encoding: :signed24 }
  expect format.chunk_samples() == 221 and format.chunk_bytes() == 663
  expect format.hundredths(22_050) == 22_100 and format.chunks_in(221s) == 22_050
  expect format.chunks_in(0s) == 0 and format.chunks_in(1us) == 1
}

type Loudness = Int where -100 <= it <= -4

test "a tone is measured at its own level" (format: Format, level: Loudness, phase: u8) {
  // Rounding to a sample's last bit would drown a tone that's much softer than this.
  softest = 36 - 48 * format.encoding.sample_bytes
  decibels = max(level, softest)
  peak = F64(2).sqrt() * F64(10).pow(F64(decibels) / 20.0)
  count = format.chunk_samples()
  tone = List.filled_by(count, i => {
    sample(format.encoding, 0.1 + peak * (2.0 * tau * F64(i) / F64(count) + F64(phase)).sin())
  })

  ratio = format.encoding.power(tone.join([])) / power_of(decibels)
  expect (10.0 * ratio.log10()).abs() < 0.15
}
