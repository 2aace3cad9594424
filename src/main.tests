import server/scenarios { CommandResult, run_command }
import ./helpers { mazoyer, pair_only }

// The tests of each part of the command run it with this.
pub fn with_tool(scene: fn()) {
  scenarios.run(main, autostart: false, files: [("mazoyer", mazoyer), ("pair", pair_only)], scene)
}

pub fn refusal(reason: Str) -> CommandResult {
  CommandResult { exit_code: 2, stderr: "lights: {reason} (see --help)\n" }
}

pub fn rejection(reason: Str) -> CommandResult {
  CommandResult { exit_code: 1, stdout: "Rejected: {reason}\n" }
}

test "bad input exits with 2" with scenarios {
  with_tool(() => {
    expect run_command("-s 3 -n 2 -e nothing")
      == CommandResult { exit_code: 2, stderr: "lights: \"nothing\": no such file or folder\n" }
    expect run_command("-s 3 -n 2 -e -", input: "\nG") == CommandResult {
      exit_code: 2,
      stderr: "lights: line 2: expected an entry such as |G. -> A\n",
    }

    for arguments in ["-s 2 -n 2", "-s 17 -n 2", "-s 4 -n 0", "-s 4 -n 2 -d soon", "-s 4", "-n 2"] {
      refused = run_command(arguments)
      expect refused.exit_code == 2 and refused.stdout == ""
    }
  })
}

test "a bad entry's line is counted through every kind of line ending" with scenarios {
  with_tool(() => {
    expect run_command("-s 4 -n 2 -e -", input: "# Mine\r|G. -> A, G.| -> A\r\n\n|G. -> G\n")
      == CommandResult {
        exit_code: 2,
        stderr: "lights: line 4: this entry already has a different state\n",
      }
  })
}
