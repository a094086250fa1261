// These tests run the real main on a simulated machine.
import server/scenarios { CommandResult, run_command, start_command }

fn with_tool(scene: fn()) {
  scenarios.run(main, autostart: false, files: [("dot.pbm", "P1 1 1 1")], scene)
}

test "pages come from files, or from standard input" with scenarios {
  with_tool(() => {
    expect run_command("dot.pbm -", input: "P1 3 1 101 P1 1 1 0").stdout
      == "dot.pbm: 1 mark\nstandard input: 2 marks\nstandard input: 0 marks\n"
    expect run_command("", input: "P1 2 1 10").stdout == "standard input: 1 mark\n"
  })
}

test "a damaged page is named, and nothing else is printed" with scenarios {
  with_tool(() => {
    expect run_command("dot.pbm -", input: "P1 1 1 1 P1 2 2 1") == CommandResult {
      exit_code: 1,
      stderr: "shapesort: standard input, page 2: it ends before its last row\n",
    }
  })
}

test "a missing file or a wrong option exits with 2" with scenarios {
  with_tool(() => {
    expect run_command("x")
      == CommandResult { exit_code: 2, stderr: "shapesort: x: no such file or folder\n" }
    expect run_command("--wrong").exit_code == 2
    expect run_command("--help").stdout.contains("usage")
  })
}

test "a reader that goes away ends the tool with 141" with scenarios {
  with_tool(() => {
    process = start_command("dot.pbm")
    process.close_output()
    expect process.wait_for_exit(1m) == 141
  })
}
