import system { FakeDisk }

with Fs, Disk, FileInfo, FileControl = FakeDisk.new()

const format = Format { rate: 8000, encoding: :signed24 }

test "the header has the size of all that was written" {
  save("out.wav", format, write => for sample in ["abc", "def"] { write(sample) })
  expect io.read("out.wav") == concat([wav.header(format, 6), "abcdef"])
}

test "an odd size is padded" {
  save("out.wav", format, write => write("abc"))
  expect io.read("out.wav") == concat([wav.header(format, 3), "abc\0"])
}

data Broken {}

test "a failure partway leaves the old file" {
  io.save("out.wav", "old")
  expect save("out.wav", format, write => {
    write("abc")
    fail Broken {}
  }) fails Broken {}

  expect io.read_text("out.wav") == "old" and io.list_names(".") == ["out.wav"]
}

test "the labels are named after the output" {
  expect labels_path("both.wav").display() == "both.txt"
  expect labels_path("QUIET.WAV").display() == "QUIET.txt"
  expect labels_path("a.wav/b.wav.Wav").display() == "a.wav/b.wav.txt"
  expect labels_path("../é.wav").display() == "../é.txt"
  expect labels_path("take.2").display() == "take.2.txt"
  expect labels_path("a.txt").display() == "a.txt.txt"
  expect labels_path("/a.wav/wav").display() == "/a.wav/wav.txt"
}

test "the labels of a hidden output are hidden too" {
  expect labels_path(".wav").display() == "./.txt"
  expect labels_path("a/.WAV").display() == "a/.txt"
  expect labels_path("..wav").display() == "..txt"
  expect labels_path("...wav").display() == "...txt"
  expect labels_path(".a.wav").display() == ".a.txt"
}

test "labels replace all that was in their file" {
  labels = each("", "new\n")
  io.save("out.txt", "a longer text")
  save_labels("out.txt", labels)
  expect io.read_text("out.txt") == labels
}

test "a full disk leaves the old labels" {
  io.save("out.txt", "old")
  Fs.free_bytes = 2
  expect save_labels("out.txt", "new\n") fails io.Error { path: "out.txt", reason: :full, .. }
  expect io.read_text("out.txt") == "old" and io.list_names(".") == ["out.txt"]
}
