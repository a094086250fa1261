// The default tolerance, on noisy scans.
import server/scenarios { run_command }
import ../drawings { cropped, noisy_page, page_of, plain_pbm, rings_page }
import ../main { output_lines, with_tool }

test "a very noisy scan is checked, with a higher tolerance" with scenarios {
  with_tool(() => {
    expect output_lines("--show 0", [noisy_page()]) == [
      "60 marks on 1 page, in 2 groups, with a tolerance of 59 pixels.",
      "",
      "Page 1 (standard input), 180 x 104 pixels, 60 marks:",
      "  rows 37-48: 10 of 10 marks are unusual",
    ]
  })
}

test "--marks gets the higher tolerance too, and --rare has no part in it" with scenarios {
  input = plain_pbm(noisy_page())
  with_tool(() => {
    expect run_command("--marks", input) == run_command("--marks -t 59", input)
    expect run_command("--rare {each(0, 60)}", input).stdout
      .starts_with("60 marks on 1 page, in 2 groups, with a tolerance of 59 pixels.\n")
  })
}

test "the tolerance isn't raised for too few letters to compare" with scenarios {
  page = noisy_page()
  with_tool(() => {
    expect output_lines("--show 0", [cropped(page, 0, 0, 36, 18)]) == [
      "2 marks on 1 page, in 2 groups, with a tolerance of 2 pixels.",
      "",
      "Page 1 (standard input), 36 x 18 pixels, 2 marks:",
      "  not checked, since no group counts as rare. Try a higher --tolerance or --rare",
    ]
  })
}

test "the tolerance isn't lowered if that breaks up the typical letter's group" with scenarios {
  page = page_of("""
    ..........................................
    ...##..#...........#.#.##..........##.....
    ...##..#.........#.#.####......#..####....
    ..##########.....#########.....##########.
    ..###########....#########...###########..
    ..##########.....#########....##########..
    ..###########..############....#########..
    ..#########.....#########.....###########.
    ...##########...###########...#########...
    ...#########....#########......#########..
    ..#########....###########....##########..
    ...#####.........#.##.##.......#######....
    ...#...#............#.##...........#.#....
    ..........................................
    ..........................................
    ....#.##.##......#..##..#..........#......
    ....#.##.##......#.###.##......#.#.####...
    ...#########.....##########..############.
    ...##########..############..###########..
    .###########.....#########.....########...
    .###########...############..############.
    ..#########....##########.....###########.
    ..#########.....##########...###########..
    ..#########....###########...##########...
    .##########....############..############.
    ...#.######......#.######.......#.####....
    ...#..#.###........##.##..................
    ..........................................
    """)
  input = plain_pbm(page)
  with_tool(() => {
    expect output_lines("--show 0", [page]) == [
      "6 marks on 1 page, in 4 groups, with a tolerance of 20 pixels.",
      "",
      "Page 1 (standard input), 42 x 28 pixels, 6 marks:",
      "  no cluster of unusual shapes",
    ]

    expect run_command("--marks", input) == run_command("--marks -t 20", input)
    expect run_command("--rare {each(0, 6)}", input).stdout
      .starts_with("6 marks on 1 page, in 4 groups, with a tolerance of 20 pixels.\n")
  })
}

test "lost rows are found on a scan whose noise splits its letters into small groups"
    with scenarios {
  with_tool(() => {
    expect output_lines("--show 0", [rings_page()]) == [
      "100 marks on 1 page, in 4 groups, with a tolerance of 74 pixels.",
      "",
      "Page 1 (standard input), 400 x 395 pixels, 100 marks:",
      "  rows 166-190: 10 of 10 marks are unusual",
    ]
  })
}
