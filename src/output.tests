import system { FakeDisk }

with Fs, Disk, FileInfo, FileControl = FakeDisk.new()

const format = Format { rate: 8000, encoding: :signed24 }

test "the header has the size of all that was written" {
  save("out.wav", format, write => for sample in ["abc", "def"] { write(sample) })
  expect io.read("out.wav") == concat([wav.header(format, 6), "abcdef"])
}

test "an odd size is padded" {
  save("out.wav", format, write => write("abc"))
  expect io.read("out.wav") == concat([wav.header(format, 3), "abc\0"])
}

data Broken {}

test "a failure partway leaves the old file" {
  io.save("out.wav", "old")
  expect save("out.wav", format, write => {
    write("abc")
    fail Broken {}
  }) fails Broken {}

  expect io.read_text("out.wav") == "old" and io.list_names(".") == ["out.wav"]
}
