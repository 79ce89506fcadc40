// Runs the command with --leak.

import server/scenarios { CommandResult, read_file_bytes, run_command, write_file }
import ../main { with_tool }
import ../samples { waves }

test "a voice that leaks into another microphone is played once" with scenarios {
  with_tool(() => {
    write_file("ann.wav", waves([("n", 20), ("^~", 40), ("n", 180)]))
    write_file("bo.wav", waves([("n", 25), ("lp", 45), ("n", 170)]))
    stdout = """
      speaker  spoken           played            late  trimmed
      ann.wav  0:00.05-0:00.75  0:00.05-0:00.75  0.00s    0.00s

      ann.wav: threshold -45, leak 0.00s
      bo.wav: threshold -45, leak 0.45s

      """
    stderr = "one-voice: bo.wav: only a leak was found, so try a higher --leak\n"
    expect run_command("ann.wav bo.wav -o out --leak 12") == CommandResult { stdout, stderr }
  })
}

test "sound that's too late or too loud to be a leak is speech" with scenarios {
  with_tool(() => {
    write_file("ann.wav", waves([("n", 20), ("^~", 40), ("n", 160), ("^~", 40), ("n", 50)]))
    write_file("bo.wav", waves([("n", 25), ("lp", 46), ("n", 159), ("is", 20), ("n", 60)]))
    stdout = """
      speaker  spoken           played            late  trimmed
      ann.wav  0:00.05-0:00.75  0:00.05-0:00.75  0.00s    0.00s
      bo.wav   0:00.55-0:00.86  0:00.75-0:01.06  0.20s    0.00s
      ann.wav  0:02.05-0:02.75  0:02.05-0:02.75  0.00s    0.00s
      bo.wav   0:02.15-0:02.65  0:02.75-0:03.25  0.60s    0.00s

      ann.wav: threshold -45, leak 0.00s
      bo.wav: threshold -45, leak 0.45s

      """
    expect run_command("ann.wav bo.wav -o out --leak 12") == CommandResult { stdout }
  })
}

test "neither a leak nor sound below its threshold makes a leak" with scenarios {
  with_tool(() => {
    write_file("ann.wav", waves([("n", 20), ("^~", 40), ("n", 140), ("fv", 40), ("n", 70)]))
    write_file("bo.wav", waves([("n", 60), ("jr", 10), ("n", 240)]))
    write_file("cy.wav", waves([("n", 65), ("mo", 15), ("n", 120), ("mo", 40), ("n", 70)]))
    stdout = """
      speaker  spoken           played            late  trimmed
      ann.wav  0:00.05-0:00.75  0:00.05-0:00.75  0.00s    0.00s
      cy.wav   0:00.55-0:00.95  0:00.75-0:01.15  0.20s    0.00s
      cy.wav   0:01.85-0:02.55  0:01.85-0:02.55  0.00s    0.00s

      ann.wav: threshold -20, leak 0.00s
      bo.wav: threshold -45, leak 0.10s
      cy.wav: threshold -45, leak 0.05s

      """
    stderr = "one-voice: bo.wav: only a leak was found, so try a higher --leak\n"
    expect run_command("ann.wav bo.wav cy.wav -o out --threshold -20,auto,-45 --leak 9")
      == CommandResult { stdout, stderr }
  })
}

test "a margin that isn't a whole number from 3 to 60 is refused" with scenarios {
  with_tool(() => {
    for value in ["", "2", "61", "0", "-12", "12.5", "12,12", "auto"] {
      expect run_command("ann bo -o out --leak={value}").exit_code == 2
    }

    expect read_file_bytes("out") is none
  })
}
