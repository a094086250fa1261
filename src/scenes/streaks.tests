// Streaks, and the edges and frames that aren't streaks. Those near a side are in margins.tests.
import server/scenarios
import ../drawings { typed_page, with_ink, without_rows }
import ../main { findings, output_lines, with_tool }

test "a black line through the letters is a streak, but a frame isn't" with scenarios {
  with_tool(() => {
    page = typed_page()
    expect findings(with_ink(page, (x, _) => x == 45))
      == ["columns 43-47: a streak, 83 pixels long"]
    expect findings(with_ink(page, (x, y) => y == 11 and x < 42))
      == ["row 11: a streak, 42 pixels long"]
    expect findings(with_ink(page, (x, y) => y == 11 and x < 41))
      == ["no cluster of unusual shapes"]
    expect findings(with_ink(page, (x, y) => x is 0 | 82 or y is 0 | 82))
      == ["no cluster of unusual shapes"]
  })
}

test "a streak that runs into a black edge is found" with scenarios {
  page = with_ink(typed_page(73, 69, 6, 8, 6), (x, y) => x == 32 or y >= 66)
  with_tool(() => {
    expect output_lines("--show 0", [page]) == [
      "43 marks on 1 page, in 2 groups, with a tolerance of 2 pixels.",
      "",
      "Page 1 (standard input), 73 x 69 pixels, 43 marks:",
      "  column 32: a streak, 69 pixels long",
    ]
  })
}

test "two streaks that cross are both found" with scenarios {
  page = with_ink(typed_page(73, 69, 6, 8, 6), (x, y) => x is 24 | 25 or y == 39)
  with_tool(() => {
    expect output_lines("--show 0", [page]) == [
      "36 marks on 1 page, in 2 groups, with a tolerance of 2 pixels.",
      "",
      "Page 1 (standard input), 73 x 69 pixels, 36 marks:",
      "  row 39: a streak, 73 pixels long",
      "  columns 24-25: a streak, 69 pixels long",
    ]
  })
}

test "a lost row and a streak are found beside an edge that isn't all black" with scenarios {
  page = with_ink(typed_page(73, 69, 6, 8, 6), (x, y) => {
    x == 12 or y >= 66 or (x >= 69 and (x, y) != (71, 20))
  })

  with_tool(() => {
    expect output_lines("--show 0", [without_rows(page, 19)]) == [
      "49 marks on 1 page, in 3 groups, with a tolerance of 2 pixels.",
      "",
      "Page 1 (standard input), 73 x 68 pixels, 49 marks:",
      "  rows 16-21: 8 of 8 marks are unusual",
      "  column 12: a streak, 68 pixels long",
    ]
  })
}

test "neither a black edge nor a printed table is a streak" with scenarios {
  edged = with_ink(typed_page(73, 69, 6, 8, 6), (_, y) => y >= 66)
  ruled = with_ink(typed_page(73, 69, 6, 8, 6), (x, y) => {
    x is 2..=70 and y is 2..=66 and (x is 2 | 36 | 70 or y is 2 | 34 | 66)
  })

  with_tool(() => {
    expect output_lines("--show 0", [each(edged, ruled)]) == [
      "49 marks on 1 page, in 2 groups, with a tolerance of 2 pixels.",
      "",
      "Page 1 (standard input), 73 x 69 pixels, 49 marks:",
      "  no cluster of unusual shapes",
    ]
  })
}
