// These tests run the real main on a simulated machine.
import server/scenarios { CommandResult, run_command, start_command }

fn with_tool(scene: fn()) {
  scenarios.run(main, autostart: false, files: [("site", "a1  ./index.php\nb1  ./b.php\n")], scene)
}

fn refusal(message: Str) -> CommandResult {
  CommandResult { exit_code: 2, stderr: "sitefiles: {message}\n" }
}

test "the listing comes from a file or from standard input" with scenarios {
  with_tool(() => {
    expect run_command("site") == CommandResult { stdout: "2 files\n" }
    expect run_command("-", input: "# a note\r\n\r\na1  a\r\n").stdout == "1 file\n"
  })
}

test "a bad listing is refused, with its line" with scenarios {
  with_tool(() => {
    expect run_command("nowhere") == refusal("nowhere: no such file or folder")
    expect run_command("-", input: "a1  a\n\noops\n")
      == refusal("standard input:3: expected a hexadecimal fingerprint, a space and a path")
  })
}

test "a reader that goes away ends the tool with 141" with scenarios {
  with_tool(() => {
    process = start_command("site")
    process.close_output()
    expect process.wait_for_exit(1m) == 141
  })
}
