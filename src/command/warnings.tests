// Runs the command on tracks with no speech, and on ones with a minute of noise.

import server/scenarios { CommandResult, read_file_bytes, run_command, write_file }
import ../main { with_tool }
import ../samples { track, waves }

test "a track that's too quiet, or empty, gets a warning" with scenarios {
  drawing = each("...", "")
  with_tool(() => {
    write_file("cy", track(drawing))
    expect run_command("cy -o out") == CommandResult {
      stdout: "speaker  spoken  played  late  trimmed\n",
      stderr: "one-voice: cy: no speech was found, so try a lower --threshold\n",
    }

    expect read_file_bytes("out") == track(" ".repeat(drawing.size))
  })
}

test "a speaker with no leaks and no speech is still told to lower the threshold" with scenarios {
  with_tool(() => {
    write_file("cy", track("..."))
    expect run_command("ann cy -o out --leak {each(3, 60)}").stderr
      == "one-voice: cy: no speech was found, so try a lower --threshold\n"
  })
}

fn with_hum(scene: fn()) {
  with_tool(() => {
    write_file("ann.wav", waves([("n", 50), ("bz", 120), ("n", 70)]))
    write_file("hum.wav", waves([("n", 20), ("mo", 5971), ("n", 61)]))
    scene()
  })
}

test "a track that hums for over a minute is named before the one that lost sound" with scenarios {
  with_hum(() => {
    stdout = """
      speaker  spoken           played             late  trimmed
      hum.wav  0:00.05-1:00.06  0:00.05-1:00.06   0.00s    0.00s
      ann.wav  0:00.35-0:01.85  1:00.06-1:01.05  59.71s    0.00s
      ann.wav  0:01.34-0:01.85  lost

      """
    advice = "try a higher --threshold, or auto"
    stderr = """
      one-voice: hum.wav: one remark lasts 60.01s, so if that is noise, {advice}
      one-voice: ann.wav: 0.51s was lost, so try a larger --pool

      """
    expect run_command("ann.wav hum.wav -o both.wav --pool 1s") == CommandResult { stdout, stderr }
  })
}

test "a remark of exactly a minute gets no warning" with scenarios {
  with_hum(() => {
    stdout = """
      speaker  spoken           played             late  trimmed
      hum.wav  0:00.05-1:00.05  0:00.05-1:00.05   0.00s    0.00s
      ann.wav  0:00.35-0:01.84  1:00.05-1:01.54  59.70s    0.00s

      """
    expect run_command("ann.wav hum.wav -o again.wav --tail 140ms") == CommandResult { stdout }
  })
}
