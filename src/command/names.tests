// Runs the command on a track whose name can't be printed as it is.

import server/scenarios { read_file, run_command, write_file }
import ../main { with_tool }
import ../samples { track }

test "the list and labels, the speakers' lines and the warnings differ on a name" with scenarios {
  name = "b\t\n\u{200e}o"
  with_tool(() => {
    write_file(name, track("....UV"))
    finished = run_command("ann '{name}' -o out --labels --threshold -45,auto --pool 100ms")
    expect finished.stdout.contains("\nb\u{fffd}\u{fffd}o     0:00.")
    expect read_file("out.txt")?.contains("\tb\u{fffd}\u{fffd}o (") == true
    expect finished.stdout.contains("\nb\u{fffd}\u{fffd}\u{fffd}o: threshold")
    expect finished.stderr.starts_with("one-voice: b\t\\x0a\\xe2\\x80\\x8eo: ")
  })
}
