// The bands of rows and columns that the command points out.
import random
import server/scenarios
import ../drawings {
  page_where, typed_page, with_blank_row, with_extra_rows, with_ink, with_repeated_column,
  without_rows,
}
import ../main { findings, output_lines, with_tool }

test "each kind of fault is pointed out, and a good scan isn't blamed" with scenarios {
  with_tool(() => {
    page = typed_page()
    expect findings(page) == ["no cluster of unusual shapes"]
    expect findings(without_rows(page, 25)) == ["rows 23-28: 10 of 10 marks are unusual"]
    expect findings(with_blank_row(page, 27))
      == ["rows 23-29: 20 of 20 marks are unusual, with no ink in row 27"]
    expect findings(with_repeated_column(page, 45)) == ["columns 43-48: 8 of 8 marks are unusual"]
  })
}

test "a good page of dotted letters isn't blamed, and a fault in it is found" with scenarios {
  // Twelve lines of sixteen i's, whose stems have ragged sides.
  var rng = random.new(1)
  page = page_where(16 * 12, 12 * 40, (x, y) => match (x % 12, y % 40) {
    (1..=5, 0..=4 | 9..=34) => true
    (0 | 6, 9..=34) => rng.chance(0.2)
    else => false
  })

  with_tool(() => {
    expect findings(page) == ["no cluster of unusual shapes"]
    expect findings(with_blank_row(page, 102))
      == ["rows 89-114: 32 of 32 marks are unusual, with no ink in row 102"]
  })
}

test "--rare says how small a rare group is" with scenarios {
  with_tool(() => {
    page = without_rows(typed_page(), 25)
    expect findings(page, "--rare 10") == ["rows 23-28: 10 of 10 marks are unusual"]
    expect findings(page, "--rare 9") == ["no cluster of unusual shapes"]
  })
}

test "streaks and black edges don't get sound rows blamed" with scenarios {
  page = typed_page(125, 119, 16, 12, 9)
  pages = [
    with_ink(page, (x, _) => x is 38 | 62 | 86),
    with_ink(page, (x, y) => x < 3 or x >= 122 or (x, y) == (50, 4)),
  ]

  with_tool(() => {
    expect output_lines("--show 0", pages) == [
      "222 marks on 2 pages, in 4 groups, with a tolerance of 2 pixels.",
      "",
      "Page 1 (standard input), 125 x 119 pixels, 111 marks:",
      "  column 38: a streak, 119 pixels long",
      "  column 62: a streak, 119 pixels long",
      "  column 86: a streak, 119 pixels long",
      "Page 2 (standard input), 125 x 119 pixels, 111 marks:",
      "  no cluster of unusual shapes",
    ]
  })
}

test "a black edge doesn't turn a white row into lost rows" with scenarios {
  page = with_ink(with_blank_row(typed_page(81, 99, 6, 9, 9), 38), (x, _) => x < 2)
  with_tool(() => {
    expect output_lines("--show 0 --causes", [page]) == [
      "91 marks on 1 page, in 4 groups, with a tolerance of 2 pixels.",
      "",
      "Page 1 (standard input), 81 x 99 pixels, 91 marks:",
      "  rows 36-42: 18 of 18 marks are unusual, with no ink in row 38",
    ]
  })
}

test "letters that are stretched count in a band, but a streak beside them doesn't" with scenarios {
  page = with_ink(with_extra_rows(typed_page(105, 99, 6, 12, 9), 39, 20), (x, _) => x == 52)
  with_tool(() => {
    expect output_lines("--show 0", [page]) == [
      "109 marks on 1 page, in 3 groups, with a tolerance of 2 pixels.",
      "",
      "Page 1 (standard input), 105 x 119 pixels, 109 marks:",
      "  rows 36-62: 12 of 12 marks are unusual",
      "  column 52: a streak, 119 pixels long",
    ]
  })
}
