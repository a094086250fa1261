// What --margin leaves out, and what it doesn't.
import server/scenarios { run_command }
import ../drawings {
  cropped, letter_e, noisy_page, page_where, plain_pbm, typed_page, with_blank_row, with_ink,
  without_columns, without_rows,
}
import ../main { findings, output_lines, with_tool }

test "a margin has to be a whole number, and not negative" with scenarios {
  with_tool(() => {
    result = run_command("--margin {each("-1", "1.5", "wide")} dot.pbm")
    expect result.exit_code == 2 and result.stdout == "" and result.stderr.contains("--margin")
    expect run_command("--help").stdout.contains("--margin PIXELS")
  })
}

test "--margin keeps letters that are cut off from being blamed" with scenarios {
  page = cropped(typed_page(89, 109, 6, 10, 10), 0, 9, 81, 100)
  with_tool(() => {
    expect findings(page, each("", "--margin 0"))
      == ["rows 0-3: 10 of 10 marks are unusual", "columns 78-80: 10 of 10 marks are unusual"]
    expect output_lines("--show 0 --margin 1 --causes", [page]) == [
      "100 marks on 1 page, in 4 groups, with a tolerance of 2 pixels.",
      "",
      "Page 1 (standard input), 81 x 100 pixels, 100 marks (19 in the margin):",
      "  no cluster of unusual shapes",
    ]
  })
}

test "the margin is just as wide as it's said to be, on each side" with scenarios {
  lines = typed_page(75, 83, 3, 9, 8)
  narrowed = without_columns(without_columns(typed_page(83, 93, 3, 10, 9), 76), 4)
  pages = [
    without_rows(lines, 6),
    cropped(without_rows(lines, 6), 0, 1, 75, 81),
    cropped(without_rows(lines, 76), 0, 0, 75, 81),
    cropped(narrowed, 1, 0, 80, 93),
    cropped(narrowed, 0, 0, 80, 93),
  ]

  with_tool(() => {
    expect output_lines("--show 0 --margin 3", pages) == [
      "396 marks on 5 pages, in 3 groups, with a tolerance of 2 pixels.",
      "",
      "Page 1 (standard input), 75 x 82 pixels, 72 marks:",
      "  rows 3-8: 9 of 9 marks are unusual",
      "Page 2 (standard input), 75 x 81 pixels, 72 marks (9 in the margin):",
      "  no cluster of unusual shapes",
      "Page 3 (standard input), 75 x 81 pixels, 72 marks (9 in the margin):",
      "  no cluster of unusual shapes",
      "Page 4 (standard input), 80 x 93 pixels, 90 marks (9 in the margin):",
      "  columns 73-76: 9 of 9 marks are unusual",
      "Page 5 (standard input), 80 x 93 pixels, 90 marks (9 in the margin):",
      "  columns 3-6: 9 of 9 marks are unusual",
    ]
  })
}

test "a mark in the margin isn't counted in a band or its cause" with scenarios {
  page = without_rows(cropped(typed_page(97, 99, 6, 11, 9), 8, 0, 81, 99), 39)
  with_tool(() => {
    expect output_lines("--show 0 --margin 1 --causes", [page]) == [
      "108 marks on 1 page, in 7 groups, with a tolerance of 2 pixels.",
      "",
      "Page 1 (standard input), 81 x 98 pixels, 108 marks (27 in the margin):",
      "  rows 36-41: 9 of 9 marks are unusual",
      "    cause: 1 row lost before row 39 (explains 9 marks)",
    ]

    // The cause would explain the two whole letters that this margin takes in, too.
    expect findings(page, "--margin 7 --causes") == [
      "rows 36-41: 7 of 7 marks are unusual",
      "cause: 1 row lost before row 39 (explains 7 marks)",
    ]
  })
}

test "a row has no ink if its only ink is a mark in the margin" with scenarios {
  page = with_ink(with_blank_row(typed_page(81, 99, 6, 9, 9), 38), (x, _) => x < 2)
  with_tool(() => {
    expect output_lines("--show 0 --margin 2 --causes", [page]) == [
      "91 marks on 1 page, in 4 groups, with a tolerance of 2 pixels.",
      "",
      "Page 1 (standard input), 81 x 99 pixels, 91 marks (1 in the margin):",
      "  rows 36-42: 18 of 18 marks are unusual, with no ink in row 38",
    ]
  })
}

test "a page with no fault is judged by the marks outside its margin" with scenarios {
  x = "#...# #...# .#.#. ..#.. .#.#. #...# #...#"
  dusty = with_ink(typed_page(43, 19, 6, 3, 1, [x, letter_e]), (column, row) => {
    column == 42 and row % 4 == 2 and row < 15
  })

  blank = page_where(9, 9, (_, _) => false)
  pages = [typed_page(57, 59, 6, 6, 5), dusty, typed_page(23, 9, 1, 3, 1), blank]
  with_tool(() => {
    expect output_lines("--show 0 --margin 5", pages) == [
      "40 marks on 4 pages, in 3 groups, with a tolerance of 2 pixels.",
      "",
      "Page 1 (standard input), 57 x 59 pixels, 30 marks:",
      "  no cluster of unusual shapes",
      "Page 2 (standard input), 43 x 19 pixels, 7 marks (4 in the margin):",
      "  no cluster, but 2 of 3 marks are unusual, which could hide one",
      "Page 3 (standard input), 23 x 9 pixels, 3 marks (3 in the margin):",
      "  not checked, since every mark is in the margin",
      "Page 4 (standard input), 9 x 9 pixels, 0 marks:",
      "  blank, or too faint for --threshold",
    ]
  })
}

test "a margin may be larger than the page, even if no group counts as rare" with scenarios {
  dots = page_where(80, 60, (x, y) => x % 2 == 0 and y % 2 == 0)
  margin = each(30, 1000, Int.max_value())
  with_tool(() => {
    expect output_lines("--show 0 --margin {margin} --rare 0", [dots])[2..] == [
      "Page 1 (standard input), 80 x 60 pixels, 1,200 marks (1,200 in the margin):",
      "  not checked, since every mark is in the margin",
    ]
  })
}

test "a streak in the margin is left out" with scenarios {
  page = with_ink(typed_page(81, 69, 6, 9, 6), (x, y) => x is 2 | 44 and y is 10..=54)
  with_tool(() => {
    expect output_lines("--show 0 --margin 4 --causes", [page]) == [
      "56 marks on 1 page, in 2 groups, with a tolerance of 2 pixels.",
      "",
      "Page 1 (standard input), 81 x 69 pixels, 56 marks (1 in the margin):",
      "  column 44: a streak, 45 pixels long",
      "    cause: black in column 44",
    ]

    // It isn't enough for its end to be there.
    expect findings(page, "--margin {each(11, 36)}") == ["column 44: a streak, 45 pixels long"]
    expect findings(page, "--margin 37") == ["not checked, since every mark is in the margin"]
  })
}

test "no margin hides a streak that spans the page" with scenarios {
  page = typed_page(81, 79, 6, 9, 7)
  options = "--causes --margin {each(1, 4, 1000)}"
  with_tool(() => {
    expect findings(with_ink(page, (x, y) => x == 32 or y >= 77), options)
      == ["column 32: a streak, 79 pixels long", "cause: black in column 32"]
    expect findings(with_ink(page, (_, y) => y == 2), options)
      == ["row 2: a streak, 81 pixels long", "cause: black in row 2"]
    expect findings(with_ink(page, (x, y) => x == 24 + Int(y >= 40)), options)
      == ["columns 22-26: a streak, 79 pixels long", "cause: not found"]
  })
}

test "a margin doesn't hide a streak that has a break, or stops just short of a side"
    with scenarios {
  page = typed_page(105, 99, 6, 12, 9)
  pages = [
    with_ink(page, (x, y) => x == 28 and y < 96),
    with_ink(page, (x, y) => y == 34 and x != 80),
    with_ink(page, (x, y) => x == 2 and y < 96),
  ]

  with_tool(() => {
    expect output_lines("--show 0 --margin 3 --causes", pages) == [
      "328 marks on 3 pages, in 4 groups, with a tolerance of 2 pixels.",
      "",
      "Page 1 (standard input), 105 x 99 pixels, 109 marks (1 in the margin):",
      "  column 28: a streak, 96 pixels long",
      "    cause: black in column 28",
      "Page 2 (standard input), 105 x 99 pixels, 110 marks (2 in the margin):",
      "  row 34: a streak, 80 pixels long",
      "    cause: black in row 34",
      "Page 3 (standard input), 105 x 99 pixels, 109 marks (1 in the margin):",
      "  no cluster of unusual shapes",
    ]
  })
}

test "--margin changes nothing with --marks" with scenarios {
  page = cropped(typed_page(25, 21, 2, 3, 2), 0, 5, 25, 16)
  with_tool(() => {
    expect output_lines("--margin 1000 --marks", [page]) == [
      "page\tleft\ttop\twidth\theight\tholes\tink\tgroup\tdistance",
      "1\t2\t0\t5\t4\t0\t11\t1\t0",
      "1\t10\t0\t5\t4\t0\t11\t1\t0",
      "1\t18\t0\t5\t4\t0\t11\t1\t0",
      "1\t2\t7\t5\t7\t1\t18\t2\t0",
      "1\t10\t7\t5\t7\t1\t18\t2\t0",
      "1\t18\t7\t5\t7\t1\t18\t2\t0",
    ]
  })
}

test "the summary, the sheet and the groups are the same with any margin" with scenarios {
  page = each(noisy_page(), cropped(typed_page(), 5, 6, 72, 71))
  (input, margin) = (plain_pbm(page), "--margin {each(1, 30, 1000)}")
  with_tool(() => {
    expect run_command("{margin} --marks", input) == run_command("--marks", input)
    expect run_command(margin, input).stdout.cut_text("Page 1").0
      == run_command("", input).stdout.cut_text("Page 1").0
  })
}
