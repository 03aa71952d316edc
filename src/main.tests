// Runs the real main on a simulated machine. The tests here are about how a run ends, and each
// feature has its own in features/.
import server/scenarios { CommandResult, read_file, run_command, start_command }
import ./helpers { room }

// The machine has a sheet that closes in the file "sound", and one that can't be read in "bad".
pub fn with_tool(scene: fn()) {
  sound = room("Hall", "400r 300r 400r 300r")
  files: [(Str, [u8])] = [("sound", sound.bytes), ("bad", "room Hall\nwall A")]
  scenarios.run(main, autostart: false, files: files, scene)
}

// Checks all that the command prints for a sheet. If `expected` has the quantities, it also checks
// that --quantities adds just that section, and that --svg changes nothing in the report.
pub fn check_report(sheet: Str, exit_code: u8, expected: Str) {
  (report, quantities) = expected.cut_text("\nQUANTITIES")
  with_tool(() => {
    expect run_command("-", input: sheet) == CommandResult { exit_code, stdout: report }
    if quantities is none { return }
    expect run_command("- --quantities --svg a.svg", input: sheet)
      == CommandResult { exit_code, stdout: expected }
    expect run_command("- --svg b.svg", input: sheet) == CommandResult { exit_code, stdout: report }
    expect read_file("a.svg") == read_file("b.svg")
  })
}

test "each exit code" with scenarios {
  with_tool(() => {
    expect run_command("sound").exit_code == 0
    expect run_command("-", input: room("Hall", "4r 3r 4r 3l")).exit_code == 1
    expect run_command("-", input: room("Hall", "?r 3r ?r 3r")).exit_code == 1
    expect run_command("x")
      == CommandResult { exit_code: 2, stderr: "roomsketch: \"x\": no such file or folder\n" }
    expect run_command("bad") == CommandResult {
      exit_code: 2,
      stderr: "roomsketch: bad:2: expected wall NAME LENGTH left|right\n",
    }

    expect run_command("--help").stdout.contains("usage")
  })
}

test "a reader that goes away ends the tool with 141" with scenarios {
  with_tool(() => {
    process = start_command("sound")
    process.close_output()
    expect process.wait_for_exit(1m) == 141
  })
}
