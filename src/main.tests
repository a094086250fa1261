// These tests run the real main on a simulated machine.
import server/scenarios { CommandResult, run_command, start_command }

fn with_tool(scene: fn()) {
  scenarios.run(main, autostart: false, files: [("dot.pbm", "P1 1 1 1")], scene)
}

test "pages come from files or standard input, and share their groups" with scenarios {
  with_tool(() => {
    expect run_command("dot.pbm -", input: "P1 3 1 101 P1 1 1 0").stdout
      .starts_with("3 marks on 3 pages, in 1 group, with a tolerance of 0 pixels.\n")
    expect run_command("-t 1", input: "P1 4 1 1011").stdout
      .starts_with("2 marks on 1 page, in 1 group, with a tolerance of 1 pixel.\n")
  })
}

test "--marks lists each mark with its group" with scenarios {
  with_tool(() => {
    expect run_command("--marks -t 1 dot.pbm -", input: "P1 6 3 110111 000101 000111").stdout
      == "page\tleft\ttop\twidth\theight\tholes\tink\tgroup\tdistance\n"
        + "1\t0\t0\t1\t1\t0\t1\t1\t0\n"
        + "2\t0\t0\t2\t1\t0\t2\t1\t1\n"
        + "2\t3\t0\t3\t3\t1\t8\t2\t0\n"
  })
}

test "--threshold says which grays are ink" with scenarios {
  with_tool(() => {
    faint = "P2 3 1 10 6 10 6"
    expect run_command("", input: faint).stdout.starts_with("0 marks")
    expect run_command("--threshold 70", input: faint).stdout.starts_with("2 marks")
  })
}

test "a damaged page is named, and nothing else is printed" with scenarios {
  with_tool(() => {
    expect run_command("dot.pbm -", input: "P1 1 1 1 P1 2 2 1") == CommandResult {
      exit_code: 1,
      stderr: "shapesort: standard input, page 2: it ends before its last row\n",
    }
  })
}

test "a missing file or a wrong option exits with 2" with scenarios {
  with_tool(() => {
    expect run_command("x")
      == CommandResult { exit_code: 2, stderr: "shapesort: x: no such file or folder\n" }
    expect run_command(each("--wrong", "-t -1", "--threshold 0")).exit_code == 2
    expect run_command("--help").stdout.contains("usage")
  })
}

test "a reader that goes away ends the tool with 141" with scenarios {
  with_tool(() => {
    process = start_command("dot.pbm")
    process.close_output()
    expect process.wait_for_exit(1m) == 141
  })
}
