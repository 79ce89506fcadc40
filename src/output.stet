// Saves the output as a WAV file, without holding it in memory.

import io
import ./sound { Format }
import ./wav

// Saves the samples that `fill` passes to its argument. If it fails, any old file is left alone.
//
// The header comes before the size is known. So the file is saved with an unknown size, which is
// already a whole track, and the size is filled in afterward.
pub fn save<E>(path: Path, format: Format, fill: fn(fn([u8]) fails io.Error) fails E | io.Error)
    fails E | io.Error {
  var data_size: Size = 0
  io.save_with(path, add => {
    add(wav.header(format, none))
    fill(samples => {
      add(samples)
      data_size += samples.size
    })
  })

  fill_in_size(path, format, data_size)
}

fn fill_in_size(path: Path, format: Format, data_size: Size) {
  // There's no file to finish if the output was thrown away, in /dev/null.
  if io.stat(path) is some(stat) and stat.kind != :file { return }
  file = io.open_to_write(path, create: false)

  // Another run may have replaced the file by now, and it will fill in its own size.
  is_ours = file.size() == wav.header_size + data_size
    and file.read_exact(0, wav.header_size) is some(start)
    and start == wav.header(format, none)
  if not is_ours { return }

  file.write_at(0, wav.header(format, data_size))
  if wav.padding(data_size) > 0 {
    file.write_at(wav.header_size + data_size, [format.encoding.silent_byte])
  }

  file.sync()
}
