// Saves the output as a WAV file, without holding it in memory, and its labels beside it.

import file_changes { Writer }
import io
import system { Setting }
import ./sound { Format }
import ./wav

// Saves the samples that `fill` passes to its argument. If it fails, any old file is left alone.
pub fn save<E>(path: Path, format: Format, fill: fn(fn([u8]) fails io.Error) fails E | io.Error)
    fails E | io.Error {
  // The old file is touched only by the library's save, which replaces it whole or not at all.
  claim never uses files except [
    files.read,
    file_changes.save_by_writer,
    Writer.add,
    Writer.rewrite,
  ]
  claim before file_changes.save_by_writer(saved, _, _) { identical(saved, path) }
  claim file_changes.save_by_writer.calls.size == 1

  file_changes.save_by_writer(path, (edit file) => {
    // The header comes before the size is known, so it's written twice.
    file.add(wav.header(format, 0))
    fill(samples => file.add(samples))

    data_size = file.position() - wav.header_size
    file.add(List.filled(wav.padding(data_size), format.encoding.silent_byte))
    file.rewrite(0, wav.header(format, data_size))
  })
}

// Returns the output's name with .txt in place of a final .wav, or else with .txt added.
pub fn labels_path(out: Setting) -> Path {
  if not out.lower_ascii().ends_with(".wav") { return "{out}.txt" }

  // The library takes a name that's just .wav for a hidden file with no extension.
  if out.size == 4 or out[..out.size - 4].ends_with("/") { return "{out.parent_folder()}/.txt" }
  renamed = out.with_extension("txt") else panic("it ends in a name")
  "{renamed}"
}

// Saves them as the track is saved, so a pipe or a device is refused.
pub fn save_labels(path: Path, labels: Str) {
  claim never uses files except [files.read, file_changes.save_by_writer, Writer.add]
  claim before file_changes.save_by_writer(saved, _, _) { identical(saved, path) }
  claim file_changes.save_by_writer.calls.size == 1

  file_changes.save_by_writer(path, (edit file) => file.add(labels))
}
