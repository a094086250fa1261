// What --causes says that the scanner did.
import server/scenarios
import ../drawings {
  letter_e, typed_page, with_blank_row, with_extra_rows, with_ink, with_repeated_column,
  without_columns, without_rows,
}
import ../main { output_lines, with_tool }

test "--causes says which rows were lost or added, and how many" with scenarios {
  page = without_rows(with_extra_rows(typed_page(73, 91, 2, 9, 9), 55, 2), 15)
  with_tool(() => {
    expect output_lines("--show 0 --causes", [page]) == [
      "81 marks on 1 page, in 3 groups, with a tolerance of 2 pixels.",
      "",
      "Page 1 (standard input), 73 x 92 pixels, 81 marks:",
      "  rows 12-17: 9 of 9 marks are unusual",
      "    cause: 1 row lost before row 15 (explains 9 marks)",
      "  rows 51-59: 9 of 9 marks are unusual",
      "    cause: 2 extra rows from row 54 (explains 9 marks)",
    ]
  })
}

test "--causes does the same for columns, with representatives from any page" with scenarios {
  tall = typed_page(41, 91, 2, 5, 9)
  narrowed = without_columns(tall, 11, count: 2)
  pages = [typed_page(41, 51, 2, 5, 5), narrowed, with_repeated_column(tall, 22)]
  with_tool(() => {
    expect output_lines("--show 0 --causes", pages) == [
      "115 marks on 3 pages, in 3 groups, with a tolerance of 2 pixels.",
      "",
      "Page 1 (standard input), 41 x 51 pixels, 25 marks:",
      "  no cluster of unusual shapes",
      "Page 2 (standard input), 39 x 91 pixels, 45 marks:",
      "  columns 10-12: 9 of 9 marks are unusual",
      "    cause: 2 columns lost before column 11 (explains 9 marks)",
      "Page 3 (standard input), 42 x 91 pixels, 45 marks:",
      "  columns 18-23: 9 of 9 marks are unusual",
      "    cause: 1 extra column from column 22 (explains 9 marks)",
    ]
  })
}

test "one cause explains different letters, but not the black edge" with scenarios {
  s = ".#### #.... #.... .###. ....# ....# ####."
  a = ".###. ....# .#### #...# #...# #..## .##.#"
  page = with_ink(typed_page(100, 74, 4, 12, 7, [letter_e, s, a]), (x, _) => x < 2)
  with_tool(() => {
    expect output_lines("--show 0 --causes", [without_rows(page, 25, count: 2)]) == [
      "85 marks on 1 page, in 7 groups, with a tolerance of 2 pixels.",
      "",
      "Page 1 (standard input), 100 x 72 pixels, 85 marks:",
      "  rows 24-28: 12 of 12 marks are unusual",
      "    cause: 2 rows lost before row 25 (explains 12 marks)",
    ]
  })
}

test "a cause is at most half of a letter, and a band with no ink has none" with scenarios {
  blanked = with_blank_row(typed_page(73, 121, 2, 9, 12), 85)
  page = with_extra_rows(with_extra_rows(blanked, 45, 5), 15, 4)
  with_tool(() => {
    expect output_lines("--show 0 --causes", [page]) == [
      "117 marks on 1 page, in 5 groups, with a tolerance of 2 pixels.",
      "",
      "Page 1 (standard input), 73 x 130 pixels, 117 marks:",
      "  rows 12-22: 9 of 9 marks are unusual",
      "    cause: 4 extra rows from row 15 (explains 9 marks)",
      "  rows 46-57: 9 of 9 marks are unusual",
      "    cause: not found",
      "  rows 91-97: 18 of 18 marks are unusual, with no ink in row 94",
    ]
  })
}

test "a cause has to explain three marks, and a third of the unusual ones" with scenarios {
  // In the second line, all but the first three letters are blots.
  pages = [9, 10].map(across => {
    page = without_rows(typed_page(8 * across + 2, 83, 2, across, 8), 15)
    with_ink(page, (x, y) => y is 12..=17 and x >= 26 and (x - 2) % 8 < 5)
  })

  with_tool(() => {
    expect output_lines("--show 0 --causes", pages) == [
      "152 marks on 2 pages, in 3 groups, with a tolerance of 2 pixels.",
      "",
      "Page 1 (standard input), 74 x 82 pixels, 72 marks:",
      "  rows 12-17: 9 of 9 marks are unusual",
      "    cause: 1 row lost before row 15 (explains 3 marks)",
      "Page 2 (standard input), 82 x 82 pixels, 80 marks:",
      "  rows 12-17: 10 of 10 marks are unusual",
      "    cause: not found",
    ]
  })
}

test "a band that's only rare by --rare has its cause" with scenarios {
  page = without_rows(typed_page(99, 33, 3, 12, 3), 15, count: 2)
  with_tool(() => {
    expect output_lines("--rare 12 --causes --show 0", [page]) == [
      "36 marks on 1 page, in 2 groups, with a tolerance of 2 pixels.",
      "",
      "Page 1 (standard input), 99 x 31 pixels, 36 marks:",
      "  rows 13-17: 12 of 12 marks are unusual",
      "    cause: 2 rows lost before row 15 (explains 12 marks)",
    ]
  })
}

test "a cause is tried against a representative that's too tall for its own page" with scenarios {
  // Each comb is 24 rows tall, and the four on the second page have lost three of those.
  teeth = [5, 1, 3, 2, 4, 1, 3, 5, 2, 1, 4, 3, 6, 2, 4, 3, 5, 2, 4, 6, 3, 2, 5, 4]
  with_combs = [(typed_page(99, 44, 3, 12, 1), 15, 12), (typed_page(99, 99, 3, 12, 6), 68, 4)].map(
    ((letters, top, count)) => with_ink(letters, (x, y) => {
      0 <= y - top < teeth.size and 3 <= x < 3 + 8 * count and (x - 3) % 8 < teeth[y - top]
    })
  )

  pages = [with_combs[0], without_rows(with_combs[1], 78, count: 3)]
  with_tool(() => {
    expect output_lines("--rare 4 --causes --show 0", pages) == [
      "100 marks on 2 pages, in 3 groups, with a tolerance of 2 pixels.",
      "",
      "Page 1 (standard input), 99 x 44 pixels, 24 marks:",
      "  no cluster of unusual shapes",
      "Page 2 (standard input), 99 x 96 pixels, 76 marks:",
      "  rows 68-88: 4 of 4 marks are unusual",
      "    cause: 3 rows lost before row 78 (explains 4 marks)",
    ]
  })
}

test "--causes says which of a streak's lines are black" with scenarios {
  page = typed_page(81, 79, 6, 9, 7)
  pages = [
    with_ink(page, (x, _) => x is 22 | 23 | 26),
    with_ink(page, (x, y) => x == 24 + Int(y >= 40)),
    with_ink(page, (x, y) => x == 32 or y >= 77),
  ]

  with_tool(() => {
    expect output_lines("--show 0 --causes", pages) == [
      "171 marks on 3 pages, in 4 groups, with a tolerance of 2 pixels.",
      "",
      "Page 1 (standard input), 81 x 79 pixels, 57 marks:",
      "  columns 22-26: a streak, 79 pixels long",
      "    cause: black in columns 22-23, column 26",
      "Page 2 (standard input), 81 x 79 pixels, 57 marks:",
      "  columns 22-26: a streak, 79 pixels long",
      "    cause: not found",
      "Page 3 (standard input), 81 x 79 pixels, 57 marks:",
      "  column 32: a streak, 79 pixels long",
      "    cause: black in column 32",
    ]
  })
}

test "--causes changes nothing with --marks" with scenarios {
  with_tool(() => {
    expect output_lines("--causes --marks", [without_rows(typed_page(25, 21, 2, 3, 2), 5)]) == [
      "page\tleft\ttop\twidth\theight\tholes\tink\tgroup\tdistance",
      "1\t2\t2\t5\t6\t0\t13\t1\t0",
      "1\t10\t2\t5\t6\t0\t13\t1\t0",
      "1\t18\t2\t5\t6\t0\t13\t1\t0",
      "1\t2\t11\t5\t7\t1\t18\t2\t0",
      "1\t10\t11\t5\t7\t1\t18\t2\t0",
      "1\t18\t11\t5\t7\t1\t18\t2\t0",
    ]
  })
}
