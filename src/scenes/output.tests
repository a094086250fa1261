// The sheet of shapes, and the list of marks.
import server/scenarios { CommandResult, run_command, write_file }
import ../drawings {
  is_black, page_of, page_where, plain_pbm, typed_page, with_blank_row, with_ink, without_rows,
}
import ../main { with_tool }

test "the whole report" with scenarios {
  with_tool(() => {
    report = """
      90 marks on 1 page, in 3 groups, with a tolerance of 2 pixels.

      Common shapes:

      ▄▀▀▀▄
      █▄▄▄█
      █   ▄
       ▀▀▀
      #1: 70 marks
      5x7, 1 hole

      Rare shapes, with at most 23 marks:

      ▄▀▀▀▄
      █▄▄▄█          ▀▄▄▄▀
      #2: 10 marks   #3: 10 marks
      5x4, 1 hole    5x2, 0 holes
      p.1 at 3,23    p.1 at 3,28

      Page 1 (standard input), 83 x 83 pixels, 90 marks:
        rows 23-29: 20 of 20 marks are unusual, with no ink in row 27

      """
    expect run_command("", input: plain_pbm(with_blank_row(typed_page(), 27)))
      == CommandResult { stdout: report }
  })
}

test "--show limits each sheet, and says how many groups there are" with scenarios {
  with_tool(() => {
    input = plain_pbm(with_blank_row(typed_page(), 27))
    one = run_command("--show 1", input).stdout
    expect one.contains("(the largest 1 of 2 groups)") and one.count("#") == 2
    expect not run_command("--show 0", input).stdout.contains("shapes")
  })
}

test "a copy has no part in the sheet, but still has a page number" with scenarios {
  // The first letter is nicked, the third line has lost a row, and there's a speck below the last.
  lines = with_ink(without_rows(typed_page(51, 53, 3, 6, 5), 25), (x, y) => (x, y) == (1, 50))
  bad = page_where(51, 52, (x, y) => (x, y) != (3, 4) and is_black(lines, x, y))
  report = """
    55 marks on 2 pages, in 4 groups, with a tolerance of 2 pixels.

    Common shapes:

    ▄▀▀▀▄
    █▄▄▄█
    █   ▄
     ▀▀▀
    #1: 47 marks
    5x7, 1 hole

    Rare shapes, with at most 15 marks (the largest 2 of 3 groups):

                   ▀▀▀▄
    ▄▀▀▀▄         █▄▄▄█
    █▀▀▀▀         █   ▄
    ▀▄▄▄▀          ▀▀▀
    #2: 6 marks   #3: 1 mark
    5x6, 1 hole   5x7, 0 holes
    p.3 at 3,23   p.3 at 3,3

    Page 1 (good.pbm), 51 x 43 pixels, 24 marks:
      no cluster of unusual shapes
    Page 2 (good.pbm), 51 x 43 pixels, 24 marks:
      a copy of page 1
    Page 3 (bad.pbm), 51 x 52 pixels, 31 marks:
      rows 23-28: 6 of 6 marks are unusual

    """
  with_tool(() => {
    write_file("good.pbm", plain_pbm(typed_page(51, 43, 3, 6, 4)))
    write_file("bad.pbm", plain_pbm(bad))
    expect run_command("--show 2 good.pbm good.pbm bad.pbm") == CommandResult { stdout: report }
  })
}

test "large letters are drawn in dots, and a frame around them is drawn smaller" with scenarios {
  page = page_where(90, 58, (x, y) => {
    if not (x is 1..=88 and y is 1..=56) { return false }
    if x is 1 | 88 or y is 1 | 56 { return true }
    (across, down) = ((x + 16) % 21, (y + 21) % 26)
    is_corner = across is 0 | 15 and down is 0 | 21
    is_hole = across is 3..=12 and down is 3..=18
    across < 16 and down < 22 and not is_corner and not is_hole
  })

  report = """
    9 marks on 1 page, in 2 groups, with a tolerance of 2 pixels.

    Common shapes:

    ⣾⡿⠿⠿⠿⠿⢿⣷
    ⣿⡇    ⢸⣿
    ⣿⡇    ⢸⣿
    ⣿⡇    ⢸⣿
    ⣿⣇⣀⣀⣀⣀⣸⣿
    ⠙⠛⠛⠛⠛⠛⠛⠋
    #1: 8 marks
    16x22, 1 hole

    Rare shapes, with at most 2 marks:

    ⡏⠉⠉⠉⠉⠉⠉⠉⠉⠉⠉⠉⠉⠉⠉⠉⠉⠉⠉⠉⠉⢹
    ⡇                    ⢸
    ⡇                    ⢸
    ⡇                    ⢸
    ⡇                    ⢸
    ⡇                    ⢸
    ⣇⣀⣀⣀⣀⣀⣀⣀⣀⣀⣀⣀⣀⣀⣀⣀⣀⣀⣀⣀⣀⣸
    #2: 1 mark
    88x56, 1 hole
    p.1 at 1,1
    shown at 1/2

    Page 1 (standard input), 90 x 58 pixels, 9 marks:
      no cluster of unusual shapes

    """
  with_tool(() => {
    expect run_command("", input: plain_pbm(page)) == CommandResult { stdout: report }
  })
}

test "--marks lists each mark with its group" with scenarios {
  with_tool(() => {
    expect run_command("--marks -t 1 dot.pbm -", input: "P1 6 3 110111 000101 000111").stdout
      == "page\tleft\ttop\twidth\theight\tholes\tink\tgroup\tdistance\n"
        + "1\t0\t0\t1\t1\t0\t1\t1\t0\n"
        + "2\t0\t0\t2\t1\t0\t2\t1\t1\n"
        + "2\t3\t0\t3\t3\t1\t8\t2\t0\n"
  })
}

test "two marks with the same hash, size and holes keep their own pixels" with scenarios {
  page = page_of("""
    #######.#######
    ####..#.###.#..
    #######.#######
    ###..#..#....#.
    #######.#######
    ###.###.####.#.
    #######.#######
    """)
  with_tool(() => {
    expect run_command("--marks -t 7", input: plain_pbm(page)).stdout
      == "page\tleft\ttop\twidth\theight\tholes\tink\tgroup\tdistance\n"
        + "1\t0\t0\t7\t7\t3\t43\t1\t0\n"
        + "1\t8\t0\t7\t7\t3\t39\t2\t0\n"
  })
}
