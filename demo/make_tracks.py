"""Makes the tracks for README.md's examples, in this folder. Each voice is a tone."""
import math
import struct
import wave
from pathlib import Path

RATE = 8000
SECONDS = 12


def tone(hertz, level, *intervals):
    """Returns samples that are at that level, in dBFS, during each interval of seconds."""
    peak = 32767 * math.sqrt(2) * 10 ** (level / 20)
    samples = [0] * (SECONDS * RATE)
    for start, end in intervals:
        for at in range(round(start * RATE), round(end * RATE)):
            samples[at] = round(peak * math.sin(math.tau * hertz * at / RATE))
    return samples


def ann(level):
    return tone(400, level, (0.5, 4.8), (9.5, 11.0))


def bo(level):
    return tone(200, level, (1.7, 3.0), (3.9, 6.1))


def save(name, *sounds):
    """Saves the sounds, mixed into one track."""
    with wave.open(str(Path(__file__).with_name(name)), "wb") as file:
        file.setparams((1, 2, RATE, 0, "NONE", ""))
        file.writeframes(b"".join(struct.pack("<h", sum(samples)) for samples in zip(*sounds)))


fan = tone(100, -42.5, (0, SECONDS))
save("ann.wav", ann(-12))
save("bo.wav", bo(-12))
save("noisy.wav", bo(-12), ann(-28), fan)
