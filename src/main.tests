// These tests run the real main on a simulated machine.
import server/scenarios { CommandResult, run_command }

fn with_tool(scene: fn()) {
  scenarios.run(main, autostart: false, files: [("in", "1 R 10 8\n1 R 18 8\n")], scene)
}

test "a trace comes from a file or from standard input" with scenarios {
  with_tool(() => {
    from_file = run_command("in")
    expect from_file.stdout.starts_with("2 accesses")
    expect run_command(each("", "-"), input: "1 R 10 8\r\n1 R 18 8") == from_file
  })
}

test "a damaged or missing trace gives no report" with scenarios {
  with_tool(() => {
    expect run_command("", input: "1 R 10\n\n1 Q 18\n") == CommandResult {
      exit_code: 1,
      stderr: "strides: line 3: expected R, W or M after the instruction's address\n",
    }

    expect run_command("x")
      == CommandResult { exit_code: 2, stderr: "strides: \"x\": no such file or folder\n" }
  })
}
