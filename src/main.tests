// These tests run the real main on a simulated machine.
import random
import server/scenarios { CommandResult, run_command, start_command }
import ./bitmap { Bitmap }
import ./drawings {
  cropped, is_black, letter_e, padded, page_of, page_where, plain_pbm, typed_page, with_blank_row,
  with_extra_rows, with_ink, with_repeated_column, without_columns, without_rows,
}
import ./model

fn with_tool(scene: fn()) {
  scenarios.run(
    main,
    autostart: false,
    files: [
      ("dot.pbm", "P1 1 1 1"),
      ("bar.pbm", "P1 4 1 1101"),
      ("short.pbm", "P1 2 1 1"),
      ("text", "x"),
    ],
    scene,
  )
}

// Runs the command with the pages on its standard input, and returns what it prints.
fn output_lines(options: Str, pages: [Bitmap]) -> List<Text> {
  result = run_command(options, input: pages.map(page => plain_pbm(page)).join(""))
  expect result.exit_code == 0
  result.stdout.lines().map(line => "{line}")
}

// Returns just the lines below the page's heading.
fn findings(page: Bitmap, options: Str = "") -> List<Text> {
  lines = output_lines(options, [page])
  heading = lines.find_where(line => line.starts_with("Page 1")) else panic("there's no page")
  lines[heading + 1..].map(line => "{line.trim()}")
}

test "pages come from files or standard input, and share their groups" with scenarios {
  with_tool(() => {
    expect run_command("dot.pbm -", input: "P1 3 1 101 P1 1 1 0").stdout
      .starts_with("3 marks on 3 pages, in 1 group, with a tolerance of 0 pixels.\n")
    expect run_command("-t 1", input: "P1 4 1 1011").stdout
      .starts_with("2 marks on 1 page, in 1 group, with a tolerance of 1 pixel.\n")
  })
}

test "--marks lists each mark with its group" with scenarios {
  with_tool(() => {
    expect run_command("--marks -t 1 dot.pbm -", input: "P1 6 3 110111 000101 000111").stdout
      == "page\tleft\ttop\twidth\theight\tholes\tink\tgroup\tdistance\n"
        + "1\t0\t0\t1\t1\t0\t1\t1\t0\n"
        + "2\t0\t0\t2\t1\t0\t2\t1\t1\n"
        + "2\t3\t0\t3\t3\t1\t8\t2\t0\n"
  })
}

test "two marks with the same hash, size and holes keep their own pixels" with scenarios {
  page = page_of("""
    #######.#######
    ####..#.###.#..
    #######.#######
    ###..#..#....#.
    #######.#######
    ###.###.####.#.
    #######.#######
    """)
  with_tool(() => {
    expect run_command("--marks -t 7", input: plain_pbm(page)).stdout
      == "page\tleft\ttop\twidth\theight\tholes\tink\tgroup\tdistance\n"
        + "1\t0\t0\t7\t7\t3\t43\t1\t0\n"
        + "1\t8\t0\t7\t7\t3\t39\t2\t0\n"
  })
}

test "files that are read at once keep their order, and the first damaged one is named"
    with scenarios {
  with_tool(() => {
    expect run_command("--marks -t 0 bar.pbm dot.pbm bar.pbm")
      == run_command("--marks -t 0", input: "P1 4 1 1101 P1 1 1 1 P1 4 1 1101")
    expect run_command("dot.pbm short.pbm text {each("bar.pbm", "missing")}") == CommandResult {
      exit_code: 1,
      stderr: "shapesort: short.pbm, page 1: it ends before its last row\n",
    }
  })
}

test "--threshold says which grays are ink" with scenarios {
  with_tool(() => {
    faint = "P2 3 1 10 6 10 6"
    expect run_command("", input: faint).stdout.starts_with("0 marks")
    expect run_command("--threshold 70", input: faint).stdout.starts_with("2 marks")
  })
}

test "a damaged page is named, and nothing else is printed" with scenarios {
  with_tool(() => {
    expect run_command("dot.pbm -", input: "P1 1 1 1 P1 2 2 1") == CommandResult {
      exit_code: 1,
      stderr: "shapesort: standard input, page 2: it ends before its last row\n",
    }
  })
}

test "a stream that isn't a scan is refused without waiting for its end" with scenarios {
  with_tool(() => {
    process = start_command("")
    process.type_text("II* and the rest of a TIFF file, which is still being scanned")
    expect process.wait_for_exit(1m) == 1
    expect process.stderr()
      == "shapesort: standard input, page 1: it isn't a PBM, PGM or PPM image\n"
  })
}

test "a missing file or a wrong option exits with 2" with scenarios {
  with_tool(() => {
    expect run_command("x")
      == CommandResult { exit_code: 2, stderr: "shapesort: x: no such file or folder\n" }
    expect run_command(each("--wrong", "-t -1", "--threshold 0")).exit_code == 2
    expect run_command("--help").stdout.contains("usage")
  })
}

test "a reader that goes away ends the tool with 141" with scenarios {
  with_tool(() => {
    process = start_command("dot.pbm")
    process.close_output()
    expect process.wait_for_exit(1m) == 141
  })
}

test "each kind of fault is pointed out, and a good scan isn't blamed" with scenarios {
  with_tool(() => {
    page = typed_page()
    expect findings(page) == ["no cluster of unusual shapes"]
    expect findings(without_rows(page, 25)) == ["rows 23-28: 10 of 10 marks are unusual"]
    expect findings(with_blank_row(page, 27))
      == ["rows 23-29: 20 of 20 marks are unusual, with no ink in row 27"]
    expect findings(with_repeated_column(page, 45)) == ["columns 43-48: 8 of 8 marks are unusual"]
  })
}

test "a good page of dotted letters isn't blamed, and a fault in it is found" with scenarios {
  // Twelve lines of sixteen i's, whose stems have ragged sides.
  var rng = random.new(1)
  page = page_where(16 * 12, 12 * 40, (x, y) => match (x % 12, y % 40) {
    (1..=5, 0..=4 | 9..=34) => true
    (0 | 6, 9..=34) => rng.chance(0.2)
    else => false
  })

  with_tool(() => {
    expect findings(page) == ["no cluster of unusual shapes"]
    expect findings(with_blank_row(page, 102))
      == ["rows 89-114: 32 of 32 marks are unusual, with no ink in row 102"]
  })
}

test "--rare says how small a rare group is" with scenarios {
  with_tool(() => {
    page = without_rows(typed_page(), 25)
    expect findings(page, "--rare 10") == ["rows 23-28: 10 of 10 marks are unusual"]
    expect findings(page, "--rare 9") == ["no cluster of unusual shapes"]
  })
}

test "a black line through the letters is a streak, but a frame isn't" with scenarios {
  with_tool(() => {
    page = typed_page()
    expect findings(with_ink(page, (x, _) => x == 45))
      == ["columns 43-47: a streak, 83 pixels long"]
    expect findings(with_ink(page, (x, y) => y == 11 and x < 42))
      == ["row 11: a streak, 42 pixels long"]
    expect findings(with_ink(page, (x, y) => y == 11 and x < 41))
      == ["no cluster of unusual shapes"]
    expect findings(with_ink(page, (x, y) => x is 0 | 82 or y is 0 | 82))
      == ["no cluster of unusual shapes"]
  })
}

test "a streak that runs into a black edge is found" with scenarios {
  page = with_ink(typed_page(73, 69, 6, 8, 6), (x, y) => x == 32 or y >= 66)
  with_tool(() => {
    expect output_lines("--show 0", [page]) == [
      "43 marks on 1 page, in 2 groups, with a tolerance of 2 pixels.",
      "",
      "Page 1 (standard input), 73 x 69 pixels, 43 marks:",
      "  column 32: a streak, 69 pixels long",
    ]
  })
}

test "two streaks that cross are both found" with scenarios {
  page = with_ink(typed_page(73, 69, 6, 8, 6), (x, y) => x is 24 | 25 or y == 39)
  with_tool(() => {
    expect output_lines("--show 0", [page]) == [
      "36 marks on 1 page, in 2 groups, with a tolerance of 2 pixels.",
      "",
      "Page 1 (standard input), 73 x 69 pixels, 36 marks:",
      "  row 39: a streak, 73 pixels long",
      "  columns 24-25: a streak, 69 pixels long",
    ]
  })
}

test "a lost row and a streak are found beside an edge that isn't all black" with scenarios {
  page = with_ink(typed_page(73, 69, 6, 8, 6), (x, y) => {
    x == 12 or y >= 66 or (x >= 69 and (x, y) != (71, 20))
  })

  with_tool(() => {
    expect output_lines("--show 0", [without_rows(page, 19)]) == [
      "49 marks on 1 page, in 3 groups, with a tolerance of 2 pixels.",
      "",
      "Page 1 (standard input), 73 x 68 pixels, 49 marks:",
      "  rows 16-21: 8 of 8 marks are unusual",
      "  column 12: a streak, 68 pixels long",
    ]
  })
}

test "neither a black edge nor a printed table is a streak" with scenarios {
  edged = with_ink(typed_page(73, 69, 6, 8, 6), (_, y) => y >= 66)
  ruled = with_ink(typed_page(73, 69, 6, 8, 6), (x, y) => {
    x is 2..=70 and y is 2..=66 and (x is 2 | 36 | 70 or y is 2 | 34 | 66)
  })

  with_tool(() => {
    expect output_lines("--show 0", [each(edged, ruled)]) == [
      "49 marks on 1 page, in 2 groups, with a tolerance of 2 pixels.",
      "",
      "Page 1 (standard input), 73 x 69 pixels, 49 marks:",
      "  no cluster of unusual shapes",
    ]
  })
}

// Six lines of ten blocks with very ragged sides. The third line has lost four rows.
const noisy_scan: [u8] = embed "samples/noisy.pbm"

test "a very noisy scan is checked, with a higher tolerance" with scenarios {
  with_tool(() => {
    expect output_lines("--show 0", [model.read_page(noisy_scan).0]) == [
      "60 marks on 1 page, in 2 groups, with a tolerance of 59 pixels.",
      "",
      "Page 1 (standard input), 180 x 104 pixels, 60 marks:",
      "  rows 37-48: 10 of 10 marks are unusual",
    ]
  })
}

test "--marks gets the higher tolerance too, and --rare has no part in it" with scenarios {
  input = plain_pbm(model.read_page(noisy_scan).0)
  with_tool(() => {
    expect run_command("--marks", input) == run_command("--marks -t 59", input)
    expect run_command("--rare {each(0, 60)}", input).stdout
      .starts_with("60 marks on 1 page, in 2 groups, with a tolerance of 59 pixels.\n")
  })
}

test "the tolerance isn't raised for too few letters to compare" with scenarios {
  page = model.read_page(noisy_scan).0
  with_tool(() => {
    expect output_lines("--show 0", [cropped(page, 0, 0, 36, 18)]) == [
      "2 marks on 1 page, in 2 groups, with a tolerance of 2 pixels.",
      "",
      "Page 1 (standard input), 36 x 18 pixels, 2 marks:",
      "  not checked, since no group counts as rare. Try a higher --tolerance or --rare",
    ]
  })
}

test "the tolerance isn't lowered if that breaks up the typical letter's group" with scenarios {
  page = page_of("""
    ..........................................
    ...##..#...........#.#.##..........##.....
    ...##..#.........#.#.####......#..####....
    ..##########.....#########.....##########.
    ..###########....#########...###########..
    ..##########.....#########....##########..
    ..###########..############....#########..
    ..#########.....#########.....###########.
    ...##########...###########...#########...
    ...#########....#########......#########..
    ..#########....###########....##########..
    ...#####.........#.##.##.......#######....
    ...#...#............#.##...........#.#....
    ..........................................
    ..........................................
    ....#.##.##......#..##..#..........#......
    ....#.##.##......#.###.##......#.#.####...
    ...#########.....##########..############.
    ...##########..############..###########..
    .###########.....#########.....########...
    .###########...############..############.
    ..#########....##########.....###########.
    ..#########.....##########...###########..
    ..#########....###########...##########...
    .##########....############..############.
    ...#.######......#.######.......#.####....
    ...#..#.###........##.##..................
    ..........................................
    """)
  input = plain_pbm(page)
  with_tool(() => {
    expect output_lines("--show 0", [page]) == [
      "6 marks on 1 page, in 4 groups, with a tolerance of 20 pixels.",
      "",
      "Page 1 (standard input), 42 x 28 pixels, 6 marks:",
      "  no cluster of unusual shapes",
    ]

    expect run_command("--marks", input) == run_command("--marks -t 20", input)
    expect run_command("--rare {each(0, 6)}", input).stdout
      .starts_with("6 marks on 1 page, in 4 groups, with a tolerance of 20 pixels.\n")
  })
}

test "the whole report" with scenarios {
  with_tool(() => {
    report = """
      90 marks on 1 page, in 3 groups, with a tolerance of 2 pixels.

      Common shapes:

      ▄▀▀▀▄
      █▄▄▄█
      █   ▄
       ▀▀▀
      #1: 70 marks
      5x7, 1 hole

      Rare shapes, with at most 23 marks:

      ▄▀▀▀▄
      █▄▄▄█          ▀▄▄▄▀
      #2: 10 marks   #3: 10 marks
      5x4, 1 hole    5x2, 0 holes
      p.1 at 3,23    p.1 at 3,28

      Page 1 (standard input), 83 x 83 pixels, 90 marks:
        rows 23-29: 20 of 20 marks are unusual, with no ink in row 27

      """
    expect run_command("", input: plain_pbm(with_blank_row(typed_page(), 27)))
      == CommandResult { stdout: report }
  })
}

test "--show limits each sheet, and says how many groups there are" with scenarios {
  with_tool(() => {
    input = plain_pbm(with_blank_row(typed_page(), 27))
    one = run_command("--show 1", input).stdout
    expect one.contains("(the largest 1 of 2 groups)") and one.count("#") == 2
    expect not run_command("--show 0", input).stdout.contains("shapes")
  })
}

test "a page with nothing to compare isn't passed as good" with scenarios {
  with_tool(() => {
    expect findings(page_where(9, 9, (_, _) => false)) == ["blank, or too faint for --threshold"]
    expect findings(page_where(9, 9, (x, y) => x == y))
      == ["not checked, since no group counts as rare. Try a higher --tolerance or --rare"]
  })
}

test "a page that's damaged all over isn't passed as good" with scenarios {
  with_tool(() => {
    good = typed_page()
    squeezed =
      page_where(83, 83, (x, y) => y % 10 < 9 and is_black(good, x, y + Int(y % 10 is 5..=8)))
    lines = output_lines("--show 0", [good, padded(good, 1), padded(good, 2), squeezed])
    expect lines.last_items(3) == [
      "  no cluster of unusual shapes",
      "Page 4 (standard input), 83 x 83 pixels, 80 marks:",
      "  no cluster, but 80 of 80 marks are unusual, which could hide one",
    ]
  })
}

test "--causes says which of a streak's lines are black" with scenarios {
  page = typed_page(81, 79, 6, 9, 7)
  pages = [
    with_ink(page, (x, _) => x is 22 | 23 | 26),
    with_ink(page, (x, y) => x == 24 + Int(y >= 40)),
    with_ink(page, (x, y) => x == 32 or y >= 77),
  ]

  with_tool(() => {
    expect output_lines("--show 0 --causes", pages) == [
      "171 marks on 3 pages, in 4 groups, with a tolerance of 2 pixels.",
      "",
      "Page 1 (standard input), 81 x 79 pixels, 57 marks:",
      "  columns 22-26: a streak, 79 pixels long",
      "    cause: black in columns 22-23, column 26",
      "Page 2 (standard input), 81 x 79 pixels, 57 marks:",
      "  columns 22-26: a streak, 79 pixels long",
      "    cause: not found",
      "Page 3 (standard input), 81 x 79 pixels, 57 marks:",
      "  column 32: a streak, 79 pixels long",
      "    cause: black in column 32",
    ]
  })
}

test "--causes changes nothing with --marks" with scenarios {
  with_tool(() => {
    expect output_lines("--causes --marks", [without_rows(typed_page(25, 21, 2, 3, 2), 5)]) == [
      "page\tleft\ttop\twidth\theight\tholes\tink\tgroup\tdistance",
      "1\t2\t2\t5\t6\t0\t13\t1\t0",
      "1\t10\t2\t5\t6\t0\t13\t1\t0",
      "1\t18\t2\t5\t6\t0\t13\t1\t0",
      "1\t2\t11\t5\t7\t1\t18\t2\t0",
      "1\t10\t11\t5\t7\t1\t18\t2\t0",
      "1\t18\t11\t5\t7\t1\t18\t2\t0",
    ]
  })
}

test "--causes says which rows were lost or added, and how many" with scenarios {
  page = without_rows(with_extra_rows(typed_page(73, 91, 2, 9, 9), 55, 2), 15)
  with_tool(() => {
    expect output_lines("--show 0 --causes", [page]) == [
      "81 marks on 1 page, in 3 groups, with a tolerance of 2 pixels.",
      "",
      "Page 1 (standard input), 73 x 92 pixels, 81 marks:",
      "  rows 12-17: 9 of 9 marks are unusual",
      "    cause: 1 row lost before row 15 (explains 9 marks)",
      "  rows 51-59: 9 of 9 marks are unusual",
      "    cause: 2 extra rows from row 54 (explains 9 marks)",
    ]
  })
}

test "--causes does the same for columns, with representatives from any page" with scenarios {
  tall = typed_page(41, 91, 2, 5, 9)
  narrowed = without_columns(tall, 11, count: 2)
  pages = [typed_page(41, 51, 2, 5, 5), narrowed, with_repeated_column(tall, 22)]
  with_tool(() => {
    expect output_lines("--show 0 --causes", pages) == [
      "115 marks on 3 pages, in 3 groups, with a tolerance of 2 pixels.",
      "",
      "Page 1 (standard input), 41 x 51 pixels, 25 marks:",
      "  no cluster of unusual shapes",
      "Page 2 (standard input), 39 x 91 pixels, 45 marks:",
      "  columns 10-12: 9 of 9 marks are unusual",
      "    cause: 2 columns lost before column 11 (explains 9 marks)",
      "Page 3 (standard input), 42 x 91 pixels, 45 marks:",
      "  columns 18-23: 9 of 9 marks are unusual",
      "    cause: 1 extra column from column 22 (explains 9 marks)",
    ]
  })
}

test "one cause explains different letters, but not the black edge" with scenarios {
  s = ".#### #.... #.... .###. ....# ....# ####."
  a = ".###. ....# .#### #...# #...# #..## .##.#"
  page = with_ink(typed_page(100, 74, 4, 12, 7, [letter_e, s, a]), (x, _) => x < 2)
  with_tool(() => {
    expect output_lines("--show 0 --causes", [without_rows(page, 25, count: 2)]) == [
      "85 marks on 1 page, in 7 groups, with a tolerance of 2 pixels.",
      "",
      "Page 1 (standard input), 100 x 72 pixels, 85 marks:",
      "  rows 24-28: 12 of 12 marks are unusual",
      "    cause: 2 rows lost before row 25 (explains 12 marks)",
    ]
  })
}

test "a cause is at most half of a letter, and a band with no ink has none" with scenarios {
  blanked = with_blank_row(typed_page(73, 121, 2, 9, 12), 85)
  page = with_extra_rows(with_extra_rows(blanked, 45, 5), 15, 4)
  with_tool(() => {
    expect output_lines("--show 0 --causes", [page]) == [
      "117 marks on 1 page, in 5 groups, with a tolerance of 2 pixels.",
      "",
      "Page 1 (standard input), 73 x 130 pixels, 117 marks:",
      "  rows 12-22: 9 of 9 marks are unusual",
      "    cause: 4 extra rows from row 15 (explains 9 marks)",
      "  rows 46-57: 9 of 9 marks are unusual",
      "    cause: not found",
      "  rows 91-97: 18 of 18 marks are unusual, with no ink in row 94",
    ]
  })
}

test "a cause has to explain three marks, and a third of the unusual ones" with scenarios {
  // In the second line, all but the first three letters are blots.
  pages = [9, 10].map(across => {
    page = without_rows(typed_page(8 * across + 2, 83, 2, across, 8), 15)
    with_ink(page, (x, y) => y is 12..=17 and x >= 26 and (x - 2) % 8 < 5)
  })

  with_tool(() => {
    expect output_lines("--show 0 --causes", pages) == [
      "152 marks on 2 pages, in 3 groups, with a tolerance of 2 pixels.",
      "",
      "Page 1 (standard input), 74 x 82 pixels, 72 marks:",
      "  rows 12-17: 9 of 9 marks are unusual",
      "    cause: 1 row lost before row 15 (explains 3 marks)",
      "Page 2 (standard input), 82 x 82 pixels, 80 marks:",
      "  rows 12-17: 10 of 10 marks are unusual",
      "    cause: not found",
    ]
  })
}

test "--margin keeps letters that are cut off from being blamed" with scenarios {
  page = cropped(typed_page(89, 109, 6, 10, 10), 0, 9, 81, 100)
  with_tool(() => {
    expect findings(page, each("", "--margin 0"))
      == ["rows 0-3: 10 of 10 marks are unusual", "columns 78-80: 10 of 10 marks are unusual"]
    expect output_lines("--show 0 --margin 1 --causes", [page]) == [
      "100 marks on 1 page, in 4 groups, with a tolerance of 2 pixels.",
      "",
      "Page 1 (standard input), 81 x 100 pixels, 100 marks (19 in the margin):",
      "  no cluster of unusual shapes",
    ]
  })
}

test "the margin is just as wide as it's said to be, on each side" with scenarios {
  lines = typed_page(75, 83, 3, 9, 8)
  narrowed = without_columns(without_columns(typed_page(83, 93, 3, 10, 9), 76), 4)
  pages = [
    without_rows(lines, 6),
    cropped(without_rows(lines, 6), 0, 1, 75, 81),
    cropped(without_rows(lines, 76), 0, 0, 75, 81),
    cropped(narrowed, 1, 0, 80, 93),
    cropped(narrowed, 0, 0, 80, 93),
  ]

  with_tool(() => {
    expect output_lines("--show 0 --margin 3", pages) == [
      "396 marks on 5 pages, in 3 groups, with a tolerance of 2 pixels.",
      "",
      "Page 1 (standard input), 75 x 82 pixels, 72 marks:",
      "  rows 3-8: 9 of 9 marks are unusual",
      "Page 2 (standard input), 75 x 81 pixels, 72 marks (9 in the margin):",
      "  no cluster of unusual shapes",
      "Page 3 (standard input), 75 x 81 pixels, 72 marks (9 in the margin):",
      "  no cluster of unusual shapes",
      "Page 4 (standard input), 80 x 93 pixels, 90 marks (9 in the margin):",
      "  columns 73-76: 9 of 9 marks are unusual",
      "Page 5 (standard input), 80 x 93 pixels, 90 marks (9 in the margin):",
      "  columns 3-6: 9 of 9 marks are unusual",
    ]
  })
}

test "a mark in the margin isn't counted in a band or its cause" with scenarios {
  page = without_rows(cropped(typed_page(97, 99, 6, 11, 9), 8, 0, 81, 99), 39)
  with_tool(() => {
    expect output_lines("--show 0 --margin 1 --causes", [page]) == [
      "108 marks on 1 page, in 7 groups, with a tolerance of 2 pixels.",
      "",
      "Page 1 (standard input), 81 x 98 pixels, 108 marks (27 in the margin):",
      "  rows 36-41: 9 of 9 marks are unusual",
      "    cause: 1 row lost before row 39 (explains 9 marks)",
    ]

    // The cause would explain the two whole letters that this margin takes in, too.
    expect findings(page, "--margin 7 --causes") == [
      "rows 36-41: 7 of 7 marks are unusual",
      "cause: 1 row lost before row 39 (explains 7 marks)",
    ]
  })
}

test "a row has no ink if its only ink is a mark in the margin" with scenarios {
  page = with_ink(with_blank_row(typed_page(81, 99, 6, 9, 9), 38), (x, _) => x < 2)
  with_tool(() => {
    expect output_lines("--show 0 --margin 2 --causes", [page]) == [
      "91 marks on 1 page, in 4 groups, with a tolerance of 2 pixels.",
      "",
      "Page 1 (standard input), 81 x 99 pixels, 91 marks (1 in the margin):",
      "  rows 36-42: 18 of 18 marks are unusual, with no ink in row 38",
    ]
  })
}

test "a margin has to be a whole number, and not negative" with scenarios {
  with_tool(() => {
    result = run_command("--margin {each("-1", "1.5", "wide")} dot.pbm")
    expect result.exit_code == 2 and result.stdout == "" and result.stderr.contains("--margin")
    expect run_command("--help").stdout.contains("--margin PIXELS")
  })
}

test "a page with no fault is judged by the marks outside its margin" with scenarios {
  x = "#...# #...# .#.#. ..#.. .#.#. #...# #...#"
  dusty = with_ink(typed_page(43, 19, 6, 3, 1, [x, letter_e]), (column, row) => {
    column == 42 and row % 4 == 2 and row < 15
  })

  blank = page_where(9, 9, (_, _) => false)
  pages = [typed_page(57, 59, 6, 6, 5), dusty, typed_page(23, 9, 1, 3, 1), blank]
  with_tool(() => {
    expect output_lines("--show 0 --margin 5", pages) == [
      "40 marks on 4 pages, in 3 groups, with a tolerance of 2 pixels.",
      "",
      "Page 1 (standard input), 57 x 59 pixels, 30 marks:",
      "  no cluster of unusual shapes",
      "Page 2 (standard input), 43 x 19 pixels, 7 marks (4 in the margin):",
      "  no cluster, but 2 of 3 marks are unusual, which could hide one",
      "Page 3 (standard input), 23 x 9 pixels, 3 marks (3 in the margin):",
      "  not checked, since every mark is in the margin",
      "Page 4 (standard input), 9 x 9 pixels, 0 marks:",
      "  blank, or too faint for --threshold",
    ]
  })
}

test "a margin may be larger than the page, even if no group counts as rare" with scenarios {
  dots = page_where(80, 60, (x, y) => x % 2 == 0 and y % 2 == 0)
  margin = each(30, 1000, Int.max_value())
  with_tool(() => {
    expect output_lines("--show 0 --margin {margin} --rare 0", [dots])[2..] == [
      "Page 1 (standard input), 80 x 60 pixels, 1,200 marks (1,200 in the margin):",
      "  not checked, since every mark is in the margin",
    ]
  })
}

test "--margin changes nothing with --marks" with scenarios {
  page = cropped(typed_page(25, 21, 2, 3, 2), 0, 5, 25, 16)
  with_tool(() => {
    expect output_lines("--margin 1000 --marks", [page]) == [
      "page\tleft\ttop\twidth\theight\tholes\tink\tgroup\tdistance",
      "1\t2\t0\t5\t4\t0\t11\t1\t0",
      "1\t10\t0\t5\t4\t0\t11\t1\t0",
      "1\t18\t0\t5\t4\t0\t11\t1\t0",
      "1\t2\t7\t5\t7\t1\t18\t2\t0",
      "1\t10\t7\t5\t7\t1\t18\t2\t0",
      "1\t18\t7\t5\t7\t1\t18\t2\t0",
    ]
  })
}

test "the summary, the sheet and the groups are the same with any margin" with scenarios {
  page = each(model.read_page(noisy_scan).0, cropped(typed_page(), 5, 6, 72, 71))
  (input, margin) = (plain_pbm(page), "--margin {each(1, 30, 1000)}")
  with_tool(() => {
    expect run_command("{margin} --marks", input) == run_command("--marks", input)
    expect run_command(margin, input).stdout.cut_text("Page 1").0
      == run_command("", input).stdout.cut_text("Page 1").0
  })
}

test "a streak in the margin is left out" with scenarios {
  page = with_ink(typed_page(81, 69, 6, 9, 6), (x, y) => x is 2 | 44 and y is 10..=54)
  with_tool(() => {
    expect output_lines("--show 0 --margin 4 --causes", [page]) == [
      "56 marks on 1 page, in 2 groups, with a tolerance of 2 pixels.",
      "",
      "Page 1 (standard input), 81 x 69 pixels, 56 marks (1 in the margin):",
      "  column 44: a streak, 45 pixels long",
      "    cause: black in column 44",
    ]

    // It isn't enough for its end to be there.
    expect findings(page, "--margin {each(11, 36)}") == ["column 44: a streak, 45 pixels long"]
    expect findings(page, "--margin 37") == ["not checked, since every mark is in the margin"]
  })
}

test "no margin hides a streak that spans the page" with scenarios {
  page = typed_page(81, 79, 6, 9, 7)
  options = "--causes --margin {each(1, 4, 1000)}"
  with_tool(() => {
    expect findings(with_ink(page, (x, y) => x == 32 or y >= 77), options)
      == ["column 32: a streak, 79 pixels long", "cause: black in column 32"]
    expect findings(with_ink(page, (_, y) => y == 2), options)
      == ["row 2: a streak, 81 pixels long", "cause: black in row 2"]
    expect findings(with_ink(page, (x, y) => x == 24 + Int(y >= 40)), options)
      == ["columns 22-26: a streak, 79 pixels long", "cause: not found"]
  })
}

// Ten lines of ten rings with somewhat rough outlines. The fifth line has lost five rows.
const rings_scan: [u8] = embed "samples/rings.pbm"

test "lost rows are found on a scan whose noise splits its letters into small groups"
    with scenarios {
  with_tool(() => {
    expect output_lines("--show 0", [model.read_page(rings_scan).0]) == [
      "100 marks on 1 page, in 4 groups, with a tolerance of 74 pixels.",
      "",
      "Page 1 (standard input), 400 x 395 pixels, 100 marks:",
      "  rows 166-190: 10 of 10 marks are unusual",
    ]
  })
}

test "streaks and black edges don't get sound rows blamed" with scenarios {
  page = typed_page(125, 119, 16, 12, 9)
  pages = [
    with_ink(page, (x, _) => x is 38 | 62 | 86),
    with_ink(page, (x, y) => x < 3 or x >= 122 or (x, y) == (50, 4)),
  ]

  with_tool(() => {
    expect output_lines("--show 0", pages) == [
      "222 marks on 2 pages, in 4 groups, with a tolerance of 2 pixels.",
      "",
      "Page 1 (standard input), 125 x 119 pixels, 111 marks:",
      "  column 38: a streak, 119 pixels long",
      "  column 62: a streak, 119 pixels long",
      "  column 86: a streak, 119 pixels long",
      "Page 2 (standard input), 125 x 119 pixels, 111 marks:",
      "  no cluster of unusual shapes",
    ]
  })
}

test "a black edge doesn't turn a white row into lost rows" with scenarios {
  page = with_ink(with_blank_row(typed_page(81, 99, 6, 9, 9), 38), (x, _) => x < 2)
  with_tool(() => {
    expect output_lines("--show 0 --causes", [page]) == [
      "91 marks on 1 page, in 4 groups, with a tolerance of 2 pixels.",
      "",
      "Page 1 (standard input), 81 x 99 pixels, 91 marks:",
      "  rows 36-42: 18 of 18 marks are unusual, with no ink in row 38",
    ]
  })
}

test "letters that are stretched count in a band, but a streak beside them doesn't" with scenarios {
  page = with_ink(with_extra_rows(typed_page(105, 99, 6, 12, 9), 39, 20), (x, _) => x == 52)
  with_tool(() => {
    expect output_lines("--show 0", [page]) == [
      "109 marks on 1 page, in 3 groups, with a tolerance of 2 pixels.",
      "",
      "Page 1 (standard input), 105 x 119 pixels, 109 marks:",
      "  rows 36-62: 12 of 12 marks are unusual",
      "  column 52: a streak, 119 pixels long",
    ]
  })
}

test "a margin doesn't hide a streak that has a break, or stops just short of a side"
    with scenarios {
  page = typed_page(105, 99, 6, 12, 9)
  pages = [
    with_ink(page, (x, y) => x == 28 and y < 96),
    with_ink(page, (x, y) => y == 34 and x != 80),
    with_ink(page, (x, y) => x == 2 and y < 96),
  ]

  with_tool(() => {
    expect output_lines("--show 0 --margin 3 --causes", pages) == [
      "328 marks on 3 pages, in 4 groups, with a tolerance of 2 pixels.",
      "",
      "Page 1 (standard input), 105 x 99 pixels, 109 marks (1 in the margin):",
      "  column 28: a streak, 96 pixels long",
      "    cause: black in column 28",
      "Page 2 (standard input), 105 x 99 pixels, 110 marks (2 in the margin):",
      "  row 34: a streak, 80 pixels long",
      "    cause: black in row 34",
      "Page 3 (standard input), 105 x 99 pixels, 109 marks (1 in the margin):",
      "  no cluster of unusual shapes",
    ]
  })
}

test "a scan that's given again is called a copy, and its fault is still found" with scenarios {
  (page, blank) = (model.read_page(noisy_scan).0, page_where(9, 9, (_, _) => false))
  with_tool(() => {
    expect output_lines("--show 0", [page, blank, page, blank, page]) == [
      "60 marks on 3 pages, in 2 groups, with a tolerance of 59 pixels.",
      "",
      "Page 1 (standard input), 180 x 104 pixels, 60 marks:",
      "  rows 37-48: 10 of 10 marks are unusual",
      "Page 2 (standard input), 9 x 9 pixels, 0 marks:",
      "  blank, or too faint for --threshold",
      "Page 3 (standard input), 180 x 104 pixels, 60 marks:",
      "  a copy of page 1",
      "Page 4 (standard input), 9 x 9 pixels, 0 marks:",
      "  blank, or too faint for --threshold",
      "Page 5 (standard input), 180 x 104 pixels, 60 marks:",
      "  a copy of page 1",
    ]
  })
}

test "--marks lists a copy's marks, which have no say in the groups" with scenarios {
  whole = typed_page(15, 9, 1, 2, 1)
  short = page_of("""
    .......................
    ..###.....###.....###..
    .#.......#.......#.....
    .#...#...#...#...#...#.
    ..###.....###.....###..
    .......................
    """)
  with_tool(() => {
    expect output_lines("--marks", [whole, whole, short]) == [
      "page\tleft\ttop\twidth\theight\tholes\tink\tgroup\tdistance",
      "1\t1\t1\t5\t7\t1\t18\t2\t0",
      "1\t9\t1\t5\t7\t1\t18\t2\t0",
      "2\t1\t1\t5\t7\t1\t18\t2\t0",
      "2\t9\t1\t5\t7\t1\t18\t2\t0",
      "3\t1\t1\t5\t4\t0\t9\t1\t0",
      "3\t9\t1\t5\t4\t0\t9\t1\t0",
      "3\t17\t1\t5\t4\t0\t9\t1\t0",
    ]
  })
}

test "a copy may be in another file or format, and has its own heading" with scenarios {
  with_tool(() => {
    input = "P2 4 1 9 0 1 8 2  P4 4 1 P  P1 4 1 0101"
    expect run_command("--show 0 --margin 1 bar.pbm -", input).stdout.lines() == [
      "4 marks on 2 pages, in 2 groups, with a tolerance of 0 pixels.",
      "",
      "Page 1 (bar.pbm), 4 x 1 pixels, 2 marks (2 in the margin):",
      "  not checked, since every mark is in the margin",
      "Page 2 (standard input), 4 x 1 pixels, 2 marks (2 in the margin):",
      "  a copy of page 1",
      "Page 3 (standard input), 4 x 1 pixels, 2 marks (2 in the margin):",
      "  not checked, since every mark is in the margin",
      "Page 4 (standard input), 4 x 1 pixels, 2 marks (2 in the margin):",
      "  a copy of page 3",
    ]
  })
}

// Ten lines of ten o's, above sixteen lines of twenty dots that are half as wide and tall.
fn tinted_page() -> Bitmap {
  o = page_of("..####.. .##..##. ##....## ##....## ##....## ##....## .##..##. ..####..")
  page_where(132, 228, (x, y) => match (x, y) {
    (4..=123, 4..=123) => x % 12 >= 4 and y % 12 >= 4 and is_black(o, x % 12 - 4, y % 12 - 4)
    (4..=123, 128..=223) => (x - 4) % 6 < 4 and (y - 128) % 6 < 4
    else => x == 126
  })
}

test "a page whose dots outnumber its letters isn't checked, but its streaks are found"
    with scenarios {
  with_tool(() => {
    expect output_lines("--show 0", [tinted_page()]) == [
      "421 marks on 1 page, in 3 groups, with a tolerance of 2 pixels.",
      "",
      "Page 1 (standard input), 132 x 228 pixels, 421 marks:",
      "  not checked, since small marks outnumber its letters",
      "  column 126: a streak, 228 pixels long",
    ]
  })
}

test "such a page's streak has its cause, and its copy is only called a copy" with scenarios {
  with_tool(() => {
    expect output_lines("--show 0 --causes", [tinted_page(), tinted_page()])[3..] == [
      "  not checked, since small marks outnumber its letters",
      "  column 126: a streak, 228 pixels long",
      "    cause: black in column 126",
      "Page 2 (standard input), 132 x 228 pixels, 421 marks:",
      "  a copy of page 1",
    ]
  })
}
