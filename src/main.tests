// These tests run the real main on a simulated machine. Those here are about its input and its exit
// codes, and scenes/ has a file for each part of what it prints.
import server/scenarios { CommandResult, run_command, start_command, write_file }
import ./drawings { Bitmap, plain_pbm, typed_page }

pub fn with_tool(scene: fn()) {
  scenarios.run(
    main,
    autostart: false,
    files: [
      ("dot.pbm", "P1 1 1 1"),
      ("bar.pbm", "P1 4 1 1101"),
      ("short.pbm", "P1 2 1 1"),
      ("text", "x"),
    ],
    scene,
  )
}

// Runs the command with the pages on its standard input, and returns what it prints.
pub fn output_lines(options: Str, pages: [Bitmap]) -> List<Text> {
  result = run_command(options, input: pages.map(page => plain_pbm(page)).join(""))
  expect result.exit_code == 0
  result.stdout.lines().map(line => "{line}")
}

// Returns just the lines below the page's heading.
pub fn findings(page: Bitmap, options: Str = "") -> List<Text> {
  lines = output_lines(options, [page])
  heading = lines.find_where(line => line.starts_with("Page 1")) else panic("there's no page")
  lines[heading + 1..].map(line => "{line.trim()}")
}

test "pages come from files or standard input, and share their groups" with scenarios {
  with_tool(() => {
    expect run_command("dot.pbm -", input: "P1 3 1 101 P1 1 1 0").stdout
      .starts_with("3 marks on 3 pages, in 1 group, with a tolerance of 0 pixels.\n")
    expect run_command("-t 1", input: "P1 4 1 1011").stdout
      .starts_with("2 marks on 1 page, in 1 group, with a tolerance of 1 pixel.\n")
  })
}

test "files that are read at once keep their order, and the first damaged one is named"
    with scenarios {
  with_tool(() => {
    expect run_command("--marks -t 0 bar.pbm dot.pbm bar.pbm")
      == run_command("--marks -t 0", input: "P1 4 1 1101 P1 1 1 1 P1 4 1 1101")
    expect run_command("dot.pbm short.pbm text {each("bar.pbm", "missing")}") == CommandResult {
      exit_code: 1,
      stderr: "shapesort: short.pbm, page 1: it ends before its last row\n",
    }
  })
}

test "--threshold says which grays are ink" with scenarios {
  with_tool(() => {
    faint = "P2 3 1 10 6 10 6"
    expect run_command("", input: faint).stdout.starts_with("0 marks")
    expect run_command("--threshold 70", input: faint).stdout.starts_with("2 marks")
  })
}

test "a color is ink if it's dark enough, as red, blue and magenta are" with scenarios {
  colors = ["255 0 0", "0 255 0", "0 0 255", "0 255 255", "255 0 255", "255 255 0"]
  input = "P3 12 1 255" + colors.map(color => " {color} 255 255 255").join("")
  with_tool(() => {
    expect run_command("--marks", input) == CommandResult {
      stdout: "page\tleft\ttop\twidth\theight\tholes\tink\tgroup\tdistance\n"
        + "1\t0\t0\t1\t1\t0\t1\t1\t0\n"
        + "1\t4\t0\t1\t1\t0\t1\t1\t0\n"
        + "1\t8\t0\t1\t1\t0\t1\t1\t0\n",
    }
  })
}

test "a damaged page is named, and nothing else is printed" with scenarios {
  with_tool(() => {
    expect run_command("dot.pbm -", input: "P1 1 1 1 P1 2 2 1") == CommandResult {
      exit_code: 1,
      stderr: "shapesort: standard input, page 2: it ends before its last row\n",
    }
  })
}

test "a file whose second page is cut short gets no report, even on its first" with scenarios {
  page = plain_pbm(typed_page(27, 11, 2, 3, 1))
  with_tool(() => {
    write_file("good.pbm", page)
    write_file("cut.pbm", page + page[..page.size - 40])
    expect run_command("good.pbm cut.pbm") == CommandResult {
      exit_code: 1,
      stderr: "shapesort: cut.pbm, page 2: it ends before its last row\n",
    }
  })
}

test "a stream that isn't a scan is refused without waiting for its end" with scenarios {
  with_tool(() => {
    process = start_command("")
    process.type_text("II* and the rest of a TIFF file, which is still being scanned")
    expect process.wait_for_exit(1m) == 1
    expect process.stderr()
      == "shapesort: standard input, page 1: it isn't a PBM, PGM or PPM image\n"
  })
}

test "a missing file or a wrong option exits with 2" with scenarios {
  with_tool(() => {
    expect run_command("x")
      == CommandResult { exit_code: 2, stderr: "shapesort: x: no such file or folder\n" }
    expect run_command(each("--wrong", "-t -1", "--threshold 0")).exit_code == 2
    expect run_command("--help").stdout.contains("usage")
  })
}

test "a reader that goes away ends the tool with 141" with scenarios {
  with_tool(() => {
    process = start_command("dot.pbm")
    process.close_output()
    expect process.wait_for_exit(1m) == 141
  })
}
