// Runs the command on files that it should play whole, and on ones that it should refuse.

import server/scenarios { CommandResult, read_file_bytes, run_command, write_file }
import ../main { both, failed_with, with_tool }
import ../samples { early_word, from_hex, late_word, stereo_call, track }
import ../sound { Format }
import ../wav

const id3v1 = concat([
  "TAG",
  "Lesson".pad_end(30, '\0'),
  "Ann".pad_end(60, '\0'),
  "2027".pad_end(34, '\0'),
  "e",
])

const id3v2 = "ID3\u{3}\0\0\0\0\0\u{11}TIT2\0\0\0\u{7}\0\0\0Lesson"

// A thorough run also damages this file, to look for panics.
test "a file with every part of the format is played" with scenarios {
  call = concat([
    "RIFF\u{76}\0\0\0WAVEJUNK\u{1}\0\0\0\0\0fmt \u{28}\0\0\0",
    from_hex("feff 0200 e8030000 70170000 0600 1800 1600 1800 03000000"),
    from_hex("01000000 0000 1000 8000 00aa00389b71"),
    "fact\u{4}\0\0\0\u{2}\0\0\0data\u{c}\0\0\0AAAUUUaaauuu",
    "LIST\u{10}\0\0\0INFOINAM\u{4}\0\0\0Ann\0",
    id3v2,
    id3v1,
  ])

  with_tool(() => {
    write_file("call", call)
    expect run_command("call -o out").exit_code == 0
    header = wav.header(Format { rate: 1000, encoding: :signed24 }, 60)
    rest = "\0".repeat(24)
    expect read_file_bytes("out") == concat([header, "AAAaaa", rest, "UUUuuu", rest])
  })
}

test "tags, zeros and a line break may follow the samples" with scenarios {
  with_tool(() => {
    write_file("ann.wav", concat([early_word(), id3v2, "\0".repeat(5), id3v1, "\r\n"]))
    write_file("bo.wav", concat([late_word(), "\0".repeat(100), "\n"]))
    stdout = """
      speaker  spoken           played            late  trimmed
      ann.wav  0:00.05-0:00.75  0:00.05-0:00.75  0.00s    0.00s
      bo.wav   0:00.25-0:00.95  0:00.75-0:01.45  0.50s    0.00s

      """
    expect run_command("ann.wav bo.wav -o both.wav") == CommandResult { stdout }
  })
}

test "a track with an APE tag that has no header plays as it does without it" with scenarios {
  item = "\u{6}\0\0\0\0\0\0\0Title\0Lesson"
  version: u32 = each(1000, 2000)
  footer = concat(["APETAGEX", version.le_bytes(), "\u{34}\0\0\0\u{1}", "\0".repeat(15)])
  with_tool(() => {
    write_file("tagged.wav", early_word())
    plain = run_command("tagged.wav -o plain.wav")
    write_file("tagged.wav", concat([early_word(), item, footer]))
    expect run_command("tagged.wav -o out.wav") == plain and plain.exit_code == 0
    expect read_file_bytes("out.wav") == read_file_bytes("plain.wav")

    write_file("tagged.wav", concat([early_word(), "_}", item, footer]))
    expect run_command("tagged.wav -o new.wav")
      == failed_with("tagged.wav: it has more samples than its header says, or a damaged end")
  })
}

test "a track that can't be used is named, and the old output is kept" with scenarios {
  with_tool(() => {
    write_file("out", track("Z"))
    write_file("text", "This is not a sound.")
    write_file("short", track("ABC")[..300])
    write_file("other", wav.header(Format { rate: 8000, encoding: :signed16 }, 0))
    expect run_command("ann x -o out --force") == failed_with("x: no such file or folder")
    expect run_command("ann text -o out --force") == failed_with("text: it isn't a WAV file")
    expect run_command("ann short -o out --force") == failed_with("short: it has been cut short")
    expect run_command("ann other -o out --force")
      == failed_with("other: it's 8000 Hz, 16-bit, but the first track is 1000 Hz, 8-bit")
    expect read_file_bytes("out") == track("Z")
  })
}

test "a track at another sample rate is refused, and nothing is saved" with scenarios {
  with_tool(() => {
    write_file("ann.wav", early_word())
    write_file("call.wav", stereo_call())
    expect run_command("ann.wav call.wav -o both.wav")
      == failed_with("call.wav: it's 1300 Hz, 8-bit, but the first track is 1100 Hz, 8-bit")
    expect read_file_bytes("both.wav") is none and read_file_bytes("ann.wav") == early_word()
    expect read_file_bytes("call.wav") == stereo_call()
  })
}

test "a track with more samples than its header says is refused" with scenarios {
  var stale = track("....UV....WX")
  stale.store_le32(wav.header_size - 4, each(0, 700))
  with_tool(() => {
    write_file("bo", stale)
    expect run_command(both)
      == failed_with("bo: it has more samples than its header says, or a damaged end")
    expect read_file_bytes("out") is none
  })
}

test "speech after a tag, or after samples that spell one, is refused" with scenarios {
  joined = each(
    concat([early_word(), id3v1, late_word(), id3v1]),
    concat([early_word(), id3v2, late_word(), id3v2]),
    concat([early_word(), "TAG", late_word()[wav.header_size..]]),
  )

  with_tool(() => {
    write_file("joined.wav", joined)
    expect run_command("joined.wav -o both.wav")
      == failed_with("joined.wav: it has more samples than its header says, or a damaged end")
    expect read_file_bytes("both.wav") is none
  })
}
