// Runs the command to see what's played when, what's trimmed and what's lost.

import server/scenarios { CommandResult, read_file_bytes, run_command, write_file }
import ../main { both, with_tool }
import ../samples { stereo_call, track, waves }

test "Bo waits for Ann, and his pause is trimmed" with scenarios {
  with_tool(() => {
    stdout = """
      speaker  spoken           played            late  trimmed
      ann      0:00.10-0:01.10  0:00.10-0:01.10  0.00s    0.00s
      bo       0:00.30-0:01.30  0:01.10-0:01.90  0.80s    0.20s

      """
    expect run_command("{both} --catch-up 300ms") == CommandResult { stdout }
    expect read_file_bytes("out") == track(" .ABCDEFGH..UV..WX ")
  })
}

test "a backlog past --catch-up leaves just the tail and the lead-in of a pause" with scenarios {
  with_tool(() => {
    write_file("ann.wav", waves([("n", 20), ("_}", 200), ("n", 40)]))
    write_file("bo.wav", waves([("n", 40), ("_}", 40), ("n", 80), ("_}", 40), ("n", 60)]))
    stdout = """
      speaker  spoken           played            late  trimmed
      ann.wav  0:00.05-0:02.35  0:00.05-0:02.35  0.00s    0.00s
      bo.wav   0:00.25-0:02.15  0:02.35-0:03.75  2.10s    0.50s

      """
    expect run_command("ann.wav bo.wav -o both.wav --catch-up 500ms") == CommandResult { stdout }
  })
}

test "each channel is a speaker, and the one who began first is played first" with scenarios {
  with_tool(() => {
    write_file("call.wav", stereo_call())
    stdout = """
      speaker     spoken           played            late  trimmed
      call.wav:2  0:00.05-0:00.95  0:00.05-0:00.95  0.00s    0.00s
      call.wav:1  0:00.35-0:01.15  0:00.95-0:01.75  0.60s    0.00s

      """
    expect run_command("call.wav -o both.wav") == CommandResult { stdout }
  })
}

test "Bo follows Ann directly when they begin together" with scenarios {
  with_tool(() => {
    for name in ["ann.wav", "bo.wav"] {
      write_file(name, waves([("n", 200), ("_}", 50), ("n", 54)]))
    }

    stdout = """
      speaker  spoken           played            late  trimmed
      ann.wav  0:01.85-0:02.65  0:01.85-0:02.65  0.00s    0.00s
      bo.wav   0:01.85-0:02.65  0:02.65-0:03.45  0.80s    0.00s

      """
    expect run_command("ann.wav bo.wav -o both.wav") == CommandResult { stdout }
  })
}

test "when three begin together behind a backlog, only the first has a gap" with scenarios {
  with_tool(() => {
    write_file("ann.wav", waves([("n", 20), ("_}", 80), ("n", 160), ("_}", 30), ("n", 40)]))
    write_file("bo.wav", waves([("n", 30), ("_}", 80), ("n", 150), ("_}", 40), ("n", 30)]))
    write_file("cy.wav", waves([("n", 260), ("_}", 20), ("n", 50)]))
    stdout = """
      speaker  spoken           played            late  trimmed
      ann.wav  0:00.05-0:01.15  0:00.05-0:01.15  0.00s    0.00s
      bo.wav   0:00.15-0:01.25  0:01.15-0:02.25  1.00s    0.00s
      ann.wav  0:02.45-0:03.05  0:02.80-0:03.40  0.35s    0.00s
      bo.wav   0:02.45-0:03.15  0:03.40-0:04.10  0.95s    0.00s
      cy.wav   0:02.45-0:02.95  0:04.10-0:04.60  1.65s    0.00s

      """
    expect run_command("ann.wav bo.wav cy.wav -o both.wav") == CommandResult { stdout }
  })
}

test "each option changes what's kept" with scenarios {
  (options, expected) = each(
    ("--lead-in 200ms --tail 0s", " ..A...B  "),
    ("--lead-in 0s --tail 100ms", "   A...B. "),
    ("--lead-in 0s --tail 0s --max-pause 290ms", "   A   B  "),
    ("--lead-in 0s --tail 0s --threshold -50", "...A...B.."),
  )

  with_tool(() => {
    write_file("cy", track("...A...B.."))
    expect run_command("cy -o out {options}").exit_code == 0
    expect read_file_bytes("out") == track(expected)
  })
}

test "a lead-in is rounded up to chunks, and one more of silence ends a remark" with scenarios {
  with_tool(() => {
    words = [("n", 10), ("_}", 20), ("n", 25), ("_}", 15), ("n", 26), ("_}", 14), ("n", 30)]
    write_file("ann.wav", waves(words))
    stdout = """
      speaker  spoken           played            late  trimmed
      ann.wav  0:00.05-0:00.70  0:00.05-0:00.70  0.00s    0.00s
      ann.wav  0:00.91-0:01.10  0:00.91-0:01.10  0.00s    0.00s

      """
    expect run_command("ann.wav -o both.wav --lead-in 41ms --tail 0s --max-pause 200ms")
      == CommandResult { stdout }
  })
}

test "when the pool fills, the loss and its speaker are listed" with scenarios {
  with_tool(() => {
    stdout = """
      speaker  spoken           played            late  trimmed
      ann      0:00.10-0:01.10  0:00.10-0:01.10  0.00s    0.00s
      bo       0:00.30-0:01.30  0:01.10-0:01.50  0.80s    0.20s
      bo       0:00.50-0:00.70  lost
      bo       0:00.90-0:01.10  lost

      """
    stderr = "one-voice: bo: 0.40s was lost, so try a larger --pool\n"
    expect run_command("{both} --pool 210ms") == CommandResult { stdout, stderr }
    expect read_file_bytes("out") == track(" .ABCDEFGH..UX  ")
  })
}

test "a remark that lost all but its tail has a played row, late from its start" with scenarios {
  with_tool(() => {
    write_file("bo", track(".........UV..."))
    expect run_command("{both} --pool 10ms").stdout == """
      speaker  spoken           played            late  trimmed
      ann      0:00.10-0:01.10  0:00.10-0:01.10  0.00s    0.00s
      bo       0:00.80-0:01.20  0:01.10-0:01.20  0.30s    0.00s
      bo       0:00.80-0:01.10  lost

      """
  })
}

test "a remark that's lost entirely has only a lost row" with scenarios {
  with_tool(() => {
    write_file("ann.wav", waves([("n", 20), ("_}", 100), ("n", 20)]))
    write_file("bo.wav", waves([("n", 50), ("_}", 20), ("n", 70)]))
    stdout = """
      speaker  spoken           played            late  trimmed
      ann.wav  0:00.05-0:01.35  0:00.05-0:01.35  0.00s    0.00s
      bo.wav   0:00.35-0:00.85  lost

      """
    stderr = "one-voice: bo.wav: 0.50s was lost, so try a larger --pool\n"
    expect run_command("ann.wav bo.wav -o both.wav --pool 10ms") == CommandResult { stdout, stderr }
  })
}
