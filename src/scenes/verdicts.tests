// The pages that are neither passed nor blamed, such as copies and those that can't be checked.
import server/scenarios { run_command, write_file }
import ../drawings { Bitmap, is_black, noisy_page, padded, page_of, page_where, typed_page }
import ../main { findings, output_lines, with_tool }

test "a page with nothing to compare isn't passed as good" with scenarios {
  with_tool(() => {
    expect findings(page_where(9, 9, (_, _) => false)) == ["blank, or too faint for --threshold"]
    expect findings(page_where(9, 9, (x, y) => x == y))
      == ["not checked, since no group counts as rare. Try a higher --tolerance or --rare"]
  })
}

test "a page that's damaged all over isn't passed as good" with scenarios {
  with_tool(() => {
    good = typed_page()
    squeezed =
      page_where(83, 83, (x, y) => y % 10 < 9 and is_black(good, x, y + Int(y % 10 is 5..=8)))
    lines = output_lines("--show 0", [good, padded(good, 1), padded(good, 2), squeezed])
    expect lines.last_items(3) == [
      "  no cluster of unusual shapes",
      "Page 4 (standard input), 83 x 83 pixels, 80 marks:",
      "  no cluster, but 80 of 80 marks are unusual, which could hide one",
    ]
  })
}

test "a scan that's given again is called a copy, and its fault is still found" with scenarios {
  (page, blank) = (noisy_page(), page_where(9, 9, (_, _) => false))
  with_tool(() => {
    expect output_lines("--show 0", [page, blank, page, blank, page]) == [
      "60 marks on 3 pages, in 2 groups, with a tolerance of 59 pixels.",
      "",
      "Page 1 (standard input), 180 x 104 pixels, 60 marks:",
      "  rows 37-48: 10 of 10 marks are unusual",
      "Page 2 (standard input), 9 x 9 pixels, 0 marks:",
      "  blank, or too faint for --threshold",
      "Page 3 (standard input), 180 x 104 pixels, 60 marks:",
      "  a copy of page 1",
      "Page 4 (standard input), 9 x 9 pixels, 0 marks:",
      "  blank, or too faint for --threshold",
      "Page 5 (standard input), 180 x 104 pixels, 60 marks:",
      "  a copy of page 1",
    ]
  })
}

test "--marks lists a copy's marks, which have no say in the groups" with scenarios {
  whole = typed_page(15, 9, 1, 2, 1)
  short = page_of("""
    .......................
    ..###.....###.....###..
    .#.......#.......#.....
    .#...#...#...#...#...#.
    ..###.....###.....###..
    .......................
    """)
  with_tool(() => {
    expect output_lines("--marks", [whole, whole, short]) == [
      "page\tleft\ttop\twidth\theight\tholes\tink\tgroup\tdistance",
      "1\t1\t1\t5\t7\t1\t18\t2\t0",
      "1\t9\t1\t5\t7\t1\t18\t2\t0",
      "2\t1\t1\t5\t7\t1\t18\t2\t0",
      "2\t9\t1\t5\t7\t1\t18\t2\t0",
      "3\t1\t1\t5\t4\t0\t9\t1\t0",
      "3\t9\t1\t5\t4\t0\t9\t1\t0",
      "3\t17\t1\t5\t4\t0\t9\t1\t0",
    ]
  })
}

test "a copy may be in another file or format, and has its own heading" with scenarios {
  with_tool(() => {
    input = "P2 4 1 9 0 1 8 2  P4 4 1 P  P1 4 1 0101"
    expect run_command("--show 0 --margin 1 bar.pbm -", input).stdout.lines() == [
      "4 marks on 2 pages, in 2 groups, with a tolerance of 0 pixels.",
      "",
      "Page 1 (bar.pbm), 4 x 1 pixels, 2 marks (2 in the margin):",
      "  not checked, since every mark is in the margin",
      "Page 2 (standard input), 4 x 1 pixels, 2 marks (2 in the margin):",
      "  a copy of page 1",
      "Page 3 (standard input), 4 x 1 pixels, 2 marks (2 in the margin):",
      "  not checked, since every mark is in the margin",
      "Page 4 (standard input), 4 x 1 pixels, 2 marks (2 in the margin):",
      "  a copy of page 3",
    ]
  })
}

fn plain_pgm(page: Bitmap, ink: Int, paper: Int) -> Text {
  var text = "P2 {page.width} {page.height} 100"
  for y in 0..page.height {
    for x in 0..page.width {
      text.add(" {if is_black(page, x, y) { ink } else { paper }}")
    }
  }

  text
}

test "--threshold comes first, in saying which pages are blank or copies" with scenarios {
  page = typed_page(27, 11, 2, 3, 1)
  with_tool(() => {
    write_file("faint.pgm", plain_pgm(page, ink: 69, paper: 70))
    write_file("fainter.pgm", plain_pgm(page, ink: 70, paper: 100))
    expect output_lines("--threshold 70 --show 0 faint.pgm fainter.pgm -", [page]) == [
      "3 marks on 2 pages, in 1 group, with a tolerance of 2 pixels.",
      "",
      "Page 1 (faint.pgm), 27 x 11 pixels, 3 marks:",
      "  no cluster of unusual shapes",
      "Page 2 (fainter.pgm), 27 x 11 pixels, 0 marks:",
      "  blank, or too faint for --threshold",
      "Page 3 (standard input), 27 x 11 pixels, 3 marks:",
      "  a copy of page 1",
    ]
  })
}

// Ten lines of ten o's, above sixteen lines of twenty dots that are half as wide and tall.
fn tinted_page() -> Bitmap {
  o = page_of("..####.. .##..##. ##....## ##....## ##....## ##....## .##..##. ..####..")
  page_where(132, 228, (x, y) => match (x, y) {
    (4..=123, 4..=123) => x % 12 >= 4 and y % 12 >= 4 and is_black(o, x % 12 - 4, y % 12 - 4)
    (4..=123, 128..=223) => (x - 4) % 6 < 4 and (y - 128) % 6 < 4
    else => x == 126
  })
}

test "a page whose dots outnumber its letters isn't checked, but its streaks are found"
    with scenarios {
  with_tool(() => {
    expect output_lines("--show 0", [tinted_page()]) == [
      "421 marks on 1 page, in 3 groups, with a tolerance of 2 pixels.",
      "",
      "Page 1 (standard input), 132 x 228 pixels, 421 marks:",
      "  not checked, since small marks outnumber its letters",
      "  column 126: a streak, 228 pixels long",
    ]
  })
}

test "such a page's streak has its cause, and its copy is only called a copy" with scenarios {
  with_tool(() => {
    expect output_lines("--show 0 --causes", [tinted_page(), tinted_page()])[3..] == [
      "  not checked, since small marks outnumber its letters",
      "  column 126: a streak, 228 pixels long",
      "    cause: black in column 126",
      "Page 2 (standard input), 132 x 228 pixels, 421 marks:",
      "  a copy of page 1",
    ]
  })
}

test "a margin changes neither of those verdicts" with scenarios {
  with_tool(() => {
    expect output_lines("--margin 4 --causes --show 0", [tinted_page(), tinted_page()]) == [
      "421 marks on 1 page, in 3 groups, with a tolerance of 2 pixels.",
      "",
      "Page 1 (standard input), 132 x 228 pixels, 421 marks (1 in the margin):",
      "  not checked, since small marks outnumber its letters",
      "  column 126: a streak, 228 pixels long",
      "    cause: black in column 126",
      "Page 2 (standard input), 132 x 228 pixels, 421 marks (1 in the margin):",
      "  a copy of page 1",
    ]
  })
}
