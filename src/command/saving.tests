// Runs the command to see when the output replaces a file, and what a failure leaves behind.

import server/scenarios {
  CommandResult, check_concurrent, read_file_bytes, run_command, start_command, write_file,
}
import ../main { both, refused_to_replace, with_tool }
import ../samples { track, waves }

test "a track is never overwritten" with scenarios {
  with_tool(() => {
    refusal = run_command(each("ann bo -o ./bo", "ann bo -o ./bo --force"))
    expect refusal.exit_code == 2 and refusal.stderr.contains("--out is one of the tracks")
    expect read_file_bytes("bo") == track("....UV....WX")
  })
}

test "forgetting the output's name doesn't destroy the first recording" with scenarios {
  with_tool(() => {
    refusal = run_command("-o ann bo")
    expect read_file_bytes("ann") == track("..ABCDEFGH......")
    expect refusal == refused_to_replace("ann")
  })
}

test "an earlier output is replaced only with --force" with scenarios {
  with_tool(() => {
    write_file("ann.wav", waves([("n", 50), ("bz", 120), ("n", 70)]))
    write_file("bo.wav", waves([("n", 100), ("fv", 60), ("n", 80)]))
    expect run_command("-o ann.wav bo.wav") == refused_to_replace("ann.wav")

    first = """
      speaker  spoken           played            late  trimmed
      ann.wav  0:00.35-0:01.85  0:00.35-0:01.85  0.00s    0.00s
      bo.wav   0:00.85-0:01.75  0:01.85-0:02.75  1.00s    0.00s

      """
    expect run_command("ann.wav bo.wav -o both.wav") == CommandResult { stdout: first }
    expect run_command("ann.wav missing.wav -o both.wav") == refused_to_replace("both.wav")

    second = """
      speaker  spoken           played            late  trimmed
      bo.wav   0:00.85-0:01.75  0:00.85-0:01.75  0.00s    0.00s

      """
    expect run_command("bo.wav -o both.wav --force") == CommandResult { stdout: second }

    read_back = """
      speaker   spoken           played            late  trimmed
      both.wav  0:00.85-0:01.75  0:00.85-0:01.75  0.00s    0.00s

      """
    expect run_command("both.wav -o again.wav --force") == CommandResult { stdout: read_back }
  })
}

test "a reader that goes away ends the tool with 141, after the track is saved" with scenarios {
  with_tool(() => {
    process = start_command(both)
    process.close_output()
    expect process.wait_for_exit(1m) == 141 and read_file_bytes("out") is not none
  })
}

test "whatever fails, the output is the old track or the whole new one" with scenarios {
  with_tool(() => {
    write_file("out", track("Z"))
    var exit_code = 1
    simulate(() => {
      exit_code = run_command("{both} --catch-up 300ms --force").exit_code
    })

    found = read_file_bytes("out")
    expect found == track(" .ABCDEFGH..UV..WX ") or (exit_code != 0 and found == track("Z"))
  })
}

test "whatever fails, a file is kept without --force" with scenarios {
  with_tool(() => {
    write_file("out", track("Z"))
    simulate(() => { expect run_command(both).exit_code != 0 })
    expect read_file_bytes("out") == track("Z")
  })
}

test "two forced runs that write one file act as if one ran after the other" with scenarios {
  other = each("bo -o out", "ann -o out --tail 0s")
  with_tool(() => check_concurrent("ann -o out --force", "{other} --force"))
}
