"""What the scripts in this folder share. It has no #! line, so it isn't run as one of them."""
import struct

INTEGERS, FLOATS = 1, 3


def wav(samples, rate, bits=8, encoding=INTEGERS, data_size=None, riff_size=None):
    """Returns a file of one channel. The sizes in its header are the true ones, unless given."""
    if data_size is None:
        data_size = len(samples)
    layout = struct.pack("<IHHIIHH", 16, encoding, 1, rate, rate * bits // 8, bits // 8, bits)
    body = b"WAVEfmt " + layout + b"data" + struct.pack("<I", data_size) + samples
    return b"RIFF" + struct.pack("<I", len(body) if riff_size is None else riff_size) + body


def parse_interval(text, per_second):
    """Reads the list's 0:00.35-0:04.95 as a start and an end, in samples or chunks."""
    times = (time.split(":") for time in text.split("-"))
    return [round((int(minutes) * 60 + float(seconds)) * per_second) for minutes, seconds in times]
