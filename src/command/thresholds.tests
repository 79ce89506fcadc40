// Runs the command with --threshold.

import server/scenarios { CommandResult, read_file_bytes, run_command, write_file }
import ../main { failed_with, with_tool }
import ../samples { track, wav_file, waves }
import ../sound { Format }

test "a quiet speaker and one with a fan each have their own threshold" with scenarios {
  // The silence that extends a short track isn't taken for its noise.
  (thresholds, last_noise, summary) =
    each(("-45,-30", 120, ""), ("auto", 20, "\nann.wav: threshold -45\nbo.wav: threshold -32\n"))

  with_tool(() => {
    write_file("ann.wav", waves([("n", 30), ("lp", 50), ("n", 160)]))
    write_file("bo.wav", waves([("mo", 60), ("dx", 60), ("mo", last_noise)]))
    stdout = """
      speaker  spoken           played            late  trimmed
      ann.wav  0:00.15-0:00.95  0:00.15-0:00.95  0.00s    0.00s
      bo.wav   0:00.45-0:01.35  0:00.95-0:01.85  0.50s    0.00s
      {summary}
      """
    expect run_command("ann.wav bo.wav -o out --threshold {thresholds}") == CommandResult { stdout }
  })
}

test "auto skips the quietest tenth, and leaves a given threshold alone" with scenarios {
  with_tool(() => {
    write_file("ann.wav", waves([("mo", 11), ("fv", 89)]))
    write_file("bo.wav", waves([("mo", 10), ("fv", 90)]))
    write_file("cy.wav", waves([("n", 40), ("mo", 10), ("n", 50)]))
    stdout = """
      speaker  spoken           played            late  trimmed
      bo.wav   0:00.00-0:01.00  0:00.00-0:01.00  0.00s    0.00s
      ann.wav  0:00.00-0:01.00  0:01.00-0:02.00  1.00s    0.00s
      cy.wav   0:00.25-0:00.65  0:02.00-0:02.40  1.75s    0.00s

      ann.wav: threshold -32
      bo.wav: threshold -25
      cy.wav: threshold -50

      """
    expect run_command("ann.wav bo.wav cy.wav -o out --threshold auto,auto,-50")
      == CommandResult { stdout }
  })
}

test "auto follows a fan that's switched on, from the first chunk of its stretch" with scenarios {
  with_tool(() => {
    quiet = [("n", 100), ("mo", 50), ("n", 850)]
    write_file("bo.wav", waves(quiet + [("mo", 500), ("dx", 50), ("mo", 450), ("jr", 100)]))
    stdout = """
      speaker  spoken           played            late  trimmed
      bo.wav   0:00.85-0:01.65  0:00.85-0:01.65  0.00s    0.00s
      bo.wav   0:14.85-0:15.65  0:14.85-0:15.65  0.00s    0.00s
      bo.wav   0:19.85-0:21.00  0:19.85-0:21.00  0.00s    0.00s

      bo.wav: threshold -45 to -32

      """
    expect run_command("bo.wav -o out --threshold auto") == CommandResult { stdout }
  })
}

test "an empty track has a threshold too, on one line whatever its name" with scenarios {
  with_tool(() => {
    write_file("a\nb", track(""))
    expect run_command("'a\nb' -o out --threshold auto").stdout
      == "speaker  spoken  played  late  trimmed\n\na\u{fffd}b: threshold -45\n"
  })
}

test "a wrong count of thresholds is refused, once the tracks are open" with scenarios {
  options = "-o out --force --threshold {each("-45,auto", "-1,-2,-3,-4")}"
  with_tool(() => {
    write_file("out", track("Z"))
    write_file("call", wav_file(Format { rate: 1000, encoding: :unsigned8 }, [[], []]))
    stderr = "one-voice: --threshold needs one value, or one for each speaker (3) (see --help)\n"
    for tracks in ["ann bo ann", "ann call"] {
      expect run_command("{tracks} {options}") == CommandResult { exit_code: 2, stderr }
    }

    expect run_command("ann bo x {options}") == failed_with("x: no such file or folder")
    expect read_file_bytes("out") == track("Z")
  })
}

test "an empty or bad threshold is refused" with scenarios {
  with_tool(() => {
    for value in ["", ",", "-45,", ",-45", "-45,,-45", "-45,1", "-121,-45", "-45,-4.5", "Auto"] {
      refusal = run_command("ann bo -o out --threshold={value}")
      expect refusal.exit_code == 2 and refusal.stderr.starts_with("one-voice: --threshold must be")
    }

    expect read_file_bytes("out") is none
  })
}
