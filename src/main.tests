// Runs the real main on a simulated machine. The tests in src/command/, which has a file for each
// subject, share these helpers.

import server/scenarios { CommandResult, run_command, write_file }
import ./samples { track }

// Runs a test's commands on a machine where Bo talks over Ann.
pub fn with_tool(scene: fn()) {
  scenarios.run(main, autostart: false, () => {
    write_file("ann", track("..ABCDEFGH......"))
    write_file("bo", track("....UV....WX"))
    scene()
  })
}

pub const both = "ann bo -o out --lead-in 100ms --tail 100ms"

pub fn failed_with(message: Str) -> CommandResult {
  CommandResult { exit_code: 1, stderr: "one-voice: {message}\n" }
}

pub fn refused_to_replace(name: Str) -> CommandResult {
  advice = "choose another --out, or add --force to replace it (see --help)"
  CommandResult { exit_code: 2, stderr: "one-voice: {name} already exists, so {advice}\n" }
}

test "a wrong command line is refused" with scenarios {
  with_tool(() => {
    for options in ["--pool 0s", "--pool 25h", "--tail -1s", "--threshold 1", "--threshold -121"] {
      expect run_command("ann -o out {options}").exit_code == 2
    }

    expect run_command("ann").exit_code == 2 and run_command("-o out").exit_code == 2
    expect run_command("--help").stdout.contains("usage")
  })
}
