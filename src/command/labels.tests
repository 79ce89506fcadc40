// Runs the command with --labels.

import server/scenarios {
  CommandResult, check_concurrent, main_host, read_file, read_file_bytes, run_command,
  start_command, write_file,
}
import ../main { both, failed_with, refused_to_replace, with_tool }
import ../samples { early_word, late_word, track, waves }

fn with_lesson(scene: fn()) {
  with_tool(() => {
    write_file("ann.wav", waves([("n", 30), ("bz", 90), ("n", 130), ("bz", 20), ("n", 34)]))
    write_file("bo.wav", waves([("n", 60), ("bz", 100), ("n", 144)]))
    scene()
  })
}

const lesson_labels = """
  0.15\t1.35\tann.wav
  1.35\t2.65\tbo.wav (0.90s late)
  3.25\t3.75\tann.wav (0.90s late)

  """

test "--labels saves a label for each remark, and changes nothing else" with scenarios {
  with_lesson(() => {
    stdout = """
      speaker  spoken           played            late  trimmed
      ann.wav  0:00.15-0:01.35  0:00.15-0:01.35  0.00s    0.00s
      bo.wav   0:00.45-0:01.75  0:01.35-0:02.65  0.90s    0.00s
      ann.wav  0:02.35-0:02.85  0:03.25-0:03.75  0.90s    0.00s

      """
    expect run_command("ann.wav bo.wav -o both.wav --labels") == CommandResult { stdout }
    expect read_file("both.txt") == lesson_labels

    expect run_command("ann.wav bo.wav -o plain.wav") == CommandResult { stdout }
    expect read_file("plain.txt") is none
    expect read_file_bytes("both.wav") == read_file_bytes("plain.wav")
    expect run_command("--help").stdout.contains("--labels")
  })
}

test "a lost row gets no label" with scenarios {
  with_lesson(() => {
    stdout = """
      speaker  spoken           played            late  trimmed
      ann.wav  0:00.15-0:01.35  0:00.15-0:01.35  0.00s    0.00s
      bo.wav   0:00.45-0:01.75  0:01.35-0:02.14  0.90s    0.00s
      bo.wav   0:00.84-0:01.35  lost
      ann.wav  0:02.35-0:02.85  0:02.52-0:03.02  0.17s    0.00s

      ann.wav: threshold -45
      bo.wav: threshold -45

      """
    stderr = "one-voice: bo.wav: 0.51s was lost, so try a larger --pool\n"
    expect run_command("ann.wav bo.wav -o take.2 --labels --pool 400ms --threshold auto")
      == CommandResult { stdout, stderr }
    expect read_file("take.2.txt") == """
      0.15\t1.35\tann.wav
      1.35\t2.14\tbo.wav (0.90s late)
      2.52\t3.02\tann.wav (0.17s late)

      """
  })
}

test "if nothing was played, the labels' file is empty" with scenarios {
  with_tool(() => {
    write_file("cy.wav", waves([("n", 24)]))
    expect run_command("cy.wav -o QUIET.WAV --labels") == CommandResult {
      stdout: "speaker  spoken  played  late  trimmed\n",
      stderr: "one-voice: cy.wav: no speech was found, so try a lower --threshold\n",
    }

    expect read_file("QUIET.txt") == ""
  })
}

test "a file with the labels' name is replaced only with --labels and --force" with scenarios {
  with_lesson(() => {
    notes = "My notes on the lesson. ".repeat(9)
    write_file("both.txt", notes)
    expect run_command("ann.wav bo.wav -o both.wav --labels") == refused_to_replace("both.txt")
    expect read_file_bytes("both.wav") is none
    expect run_command("ann.wav bo.wav -o both.wav --force").exit_code == 0
    expect read_file("both.txt") == notes

    expect run_command("ann.wav bo.wav -o both.wav --labels --force").exit_code == 0
    expect read_file("both.txt") == lesson_labels
  })
}

test "notes with the labels' name refuse the whole run" with scenarios {
  with_tool(() => {
    write_file("ann.wav", early_word())
    write_file("lesson.txt", "My notes\n")
    expect run_command("ann.wav -o lesson.wav --labels") == refused_to_replace("lesson.txt")
    expect read_file_bytes("lesson.wav") is none and read_file("lesson.txt") == "My notes\n"
  })
}

test "a refusal names both the old track and the notes that --force would replace" with scenarios {
  with_tool(() => {
    write_file("ann.wav", early_word())
    write_file("lesson.wav", late_word())
    write_file("lesson.txt", "My notes\n")
    advice = "choose another --out, or add --force to replace them (see --help)"
    stderr = "one-voice: lesson.wav and lesson.txt already exist, so {advice}\n"
    expect run_command("ann.wav -o lesson.wav --labels") == CommandResult { exit_code: 2, stderr }
    expect run_command("ann.wav -o lesson.wav") == refused_to_replace("lesson.wav")
    expect read_file_bytes("lesson.wav") == late_word() and read_file("lesson.txt") == "My notes\n"
  })
}

fn refused_as_a_track(labels: Str) -> CommandResult {
  problem = "the labels' file {labels} is one of the tracks, so choose another --out"
  CommandResult { exit_code: 2, stderr: "one-voice: {problem} (see --help)\n" }
}

test "a track is never overwritten by the labels" with scenarios {
  force = each("", "--force")
  with_tool(() => {
    write_file("cy.txt", track("AB"))
    expect run_command("ann ./cy.txt -o cy.wav --labels {force}") == refused_as_a_track("cy.txt")
    expect read_file_bytes("cy.txt") == track("AB") and read_file_bytes("cy.wav") is none

    write_file("lesson.txt", early_word())
    expect run_command("lesson.txt -o lesson.wav --labels {force}")
      == refused_as_a_track("lesson.txt")
    expect read_file_bytes("lesson.txt") == early_word() and read_file_bytes("lesson.wav") is none
  })
}

test "if the track can't be saved, no labels are" with scenarios {
  with_tool(() => {
    main_host().edit_disk(disk => { disk.free_bytes = 500 })
    expect run_command("{both} --labels") == failed_with("out: the disk is full")
    expect read_file("out.txt") is none
  })
}

test "if only the labels don't fit, their error comes after the list and warnings" with scenarios {
  with_tool(() => {
    plain = run_command("{both} --pool 210ms")
    expected = read_file_bytes("out") else panic("it was saved")
    main_host().edit_disk(disk => { disk.free_bytes = expected.size + 5 })
    expect run_command("ann bo -o new --lead-in 100ms --tail 100ms --pool 210ms --labels")
      == CommandResult {
        exit_code: 1,
        stdout: plain.stdout,
        stderr: "{plain.stderr}one-voice: new.txt: the disk is full\n",
      }

    expect read_file_bytes("new") == expected and read_file("new.txt") is none
  })
}

test "a folder with the labels' name is left alone, and the track is saved" with scenarios {
  with_tool(() => {
    write_file("ann.wav", early_word())
    write_file("lesson.txt/notes", "My notes\n")
    stdout = """
      speaker  spoken           played            late  trimmed
      ann.wav  0:00.05-0:00.75  0:00.05-0:00.75  0.00s    0.00s

      """
    expect run_command("ann.wav -o lesson.wav --labels")
      == CommandResult { ..failed_with("lesson.txt: it's a folder"), stdout }
    expect read_file("lesson.txt/notes") == "My notes\n"

    expect run_command("ann.wav -o plain.wav") == CommandResult { stdout }
    expect read_file_bytes("lesson.wav") == read_file_bytes("plain.wav")
  })
}

test "a reader that goes away doesn't lose the labels" with scenarios {
  with_lesson(() => {
    process = start_command("ann.wav bo.wav -o both.wav --labels")
    process.close_output()
    expect process.wait_for_exit(1m) == 141 and read_file("both.txt") == lesson_labels
  })
}

test "whatever fails, labels are saved whole, and only after their track" with scenarios {
  with_tool(() => {
    write_file("out", track("Z"))
    write_file("out.txt", "old")
    var exit_code = 1
    simulate(() => {
      exit_code = run_command("{both} --catch-up 300ms --force --labels").exit_code
    })

    has_new_track = read_file_bytes("out") == track(" .ABCDEFGH..UV..WX ")
    if read_file("out.txt") == "0.10\t1.10\tann\n1.10\t1.90\tbo (0.80s late)\n" {
      expect has_new_track
    } else {
      expect exit_code != 0 and read_file("out.txt") == "old"
      expect has_new_track or read_file_bytes("out") == track("Z")
    }
  })
}

test "whatever fails, a file with the labels' name is kept without --force" with scenarios {
  with_tool(() => {
    write_file("out.txt", "notes")
    simulate(() => { expect run_command("{both} --labels").exit_code != 0 })
    expect read_file("out.txt") == "notes"
  })
}

test "two forced runs that share a labels' file act as if one ran after the other" with scenarios {
  with_tool(() => check_concurrent("ann -o a --labels --force", "bo -o a.wav --labels --force"))
}
