// The command line. The tests of what the command does are in command/, by subject.
import server/scenarios { CommandResult, run_command }
import ./command/tool { with_tool }

test "a missing file or a wrong command line exits with 2" with scenarios {
  with_tool(() => {
    expect run_command("x red")
      == CommandResult { exit_code: 2, stderr: "snookered: \"x\": no such file or folder\n" }
    for arguments in ["", "red --step 0", "red --within 5001", "red --count=-1"] {
      expect run_command("frame {arguments}".trim()).exit_code == 2
    }

    expect run_command("--help").stdout.contains("usage")
  })
}
