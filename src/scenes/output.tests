// The sheet of shapes, and the list of marks.
import server/scenarios { CommandResult, run_command }
import ../drawings { page_of, plain_pbm, typed_page, with_blank_row }
import ../main { with_tool }

test "the whole report" with scenarios {
  with_tool(() => {
    report = """
      90 marks on 1 page, in 3 groups, with a tolerance of 2 pixels.

      Common shapes:

      ▄▀▀▀▄
      █▄▄▄█
      █   ▄
       ▀▀▀
      #1: 70 marks
      5x7, 1 hole

      Rare shapes, with at most 23 marks:

      ▄▀▀▀▄
      █▄▄▄█          ▀▄▄▄▀
      #2: 10 marks   #3: 10 marks
      5x4, 1 hole    5x2, 0 holes
      p.1 at 3,23    p.1 at 3,28

      Page 1 (standard input), 83 x 83 pixels, 90 marks:
        rows 23-29: 20 of 20 marks are unusual, with no ink in row 27

      """
    expect run_command("", input: plain_pbm(with_blank_row(typed_page(), 27)))
      == CommandResult { stdout: report }
  })
}

test "--show limits each sheet, and says how many groups there are" with scenarios {
  with_tool(() => {
    input = plain_pbm(with_blank_row(typed_page(), 27))
    one = run_command("--show 1", input).stdout
    expect one.contains("(the largest 1 of 2 groups)") and one.count("#") == 2
    expect not run_command("--show 0", input).stdout.contains("shapes")
  })
}

test "--marks lists each mark with its group" with scenarios {
  with_tool(() => {
    expect run_command("--marks -t 1 dot.pbm -", input: "P1 6 3 110111 000101 000111").stdout
      == "page\tleft\ttop\twidth\theight\tholes\tink\tgroup\tdistance\n"
        + "1\t0\t0\t1\t1\t0\t1\t1\t0\n"
        + "2\t0\t0\t2\t1\t0\t2\t1\t1\n"
        + "2\t3\t0\t3\t3\t1\t8\t2\t0\n"
  })
}

test "two marks with the same hash, size and holes keep their own pixels" with scenarios {
  page = page_of("""
    #######.#######
    ####..#.###.#..
    #######.#######
    ###..#..#....#.
    #######.#######
    ###.###.####.#.
    #######.#######
    """)
  with_tool(() => {
    expect run_command("--marks -t 7", input: plain_pbm(page)).stdout
      == "page\tleft\ttop\twidth\theight\tholes\tink\tgroup\tdistance\n"
        + "1\t0\t0\t7\t7\t3\t43\t1\t0\n"
        + "1\t8\t0\t7\t7\t3\t39\t2\t0\n"
  })
}
