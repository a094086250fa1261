# Reviews

## 2027-01-09, at e2f7054

### What was tried
- Over 5,000 random runs of one to three pages, in all six formats, against a plain flood fill. Sizes
  lay around 64 and 252 pixels, with the largest options too. Every mark's place, size, ink and holes
  matched, files and standard input gave the same report, and nothing panicked.
- Files cut short, with junk after them, or with huge headers. Links, pipes, odd names, one file twice,
  3,000 files, a full disk, and the report piped back in. All were read or refused rightly.
- Simulated A4 pages of DejaVu letters, from 100 to 600 dpi, with lost rows, streaks, black edges, dust,
  tints and static. No real scanner's output was available.

The cases below start from this page, of 900 identical o's in 400 x 400 pixels. It passes as good.

    O = "..####.. .##..##. ##....## ##....## ##....## ##....## .##..##. ..####..".split()
    page = [[0] * 400 for _ in range(400)]
    def fill(left, top, width, height):
        for row in page[top:top + height]: row[left:left + width] = [1] * width
    for top in range(20, 380, 12):
        for left in range(20, 380, 12):
            for y in range(8): page[top + y][left:left + 8] = [int(c == "#") for c in O[y]]
    # A case's changes go here.
    print("P1", 400, len(page), *(pixel for row in page for pixel in row))

### Bugs, worst first
**1. Streaks and black edges get sound rows blamed.** Likewise, streaks of rows get columns blamed.

| Input | Right answer | What it printed |
|-|-|-|
| Three streaks: `for x in 102, 198, 294: fill(x, 0, 1, 400)` | The three streaks | Those, and `rows 0-399: 3 of 903 marks are unusual` |
| Two black edges, `fill(0, 0, 3, 400); fill(397, 0, 3, 400)`, and a streak, `fill(198, 0, 1, 400)` | The streak | That, and `rows 0-399: 3 of 903 marks are unusual` |
| The same edges, and one speck, `fill(200, 10, 1, 1)` | `no cluster of unusual shapes` | `row 10: 3 of 3 marks are unusual` |

No row is damaged in any of these, and not one letter is unusual. The last is a good scan, which rule 5
says isn't blamed, and README.md has no exception for it. A4 pages at 300 dpi do the same. Three streaks
there gave `rows 0-3507: 3 of 2846 marks are unusual`. Four streaks and one real loss of rows gave three
bands of rows, two of them in the blank paper above and below the text. `--margin 1` gets around it,
unless the streaks stop short of the sides.

**2. A good page is blamed all over if it also has many small dots,** as a printed tint or heavy dust has.
- Input: add 3,000 dots below the letters, with `page += [[0] * 400 for _ in range(300)]`, and
  `fill(x, y, 4, 4)` for each x in `range(20, 380, 6)` and y in `range(400, 700, 6)`.
- Right answer: no band, or a warning that the page can't be judged. The 900 letters are exact copies.
  Rule 5 has no exception for this, and README.md says that the report warns of a very dusty page.
- It printed `rows 20-375: 900 of 900 marks are unusual, with no ink in rows 28-31`, and no warning.
  Those four rows are just the gap between two lines of text.
- On a good A4 page of e's at 300 dpi, 20,000 specks of 1 to 5 pixels a side took the tolerance from 43
  to 2, and gave 110 findings. A tint over the bottom quarter gave 96. With 5,000 specks it passed.

### For the owner to decide
Each of these follows a rule in README.md or NOTES.md, but could hurt a user.

A faulty scan gets `no cluster of unusual shapes`, with no warning:
- **Rows lost at regular steps.** The A4 page of e's passes with 2 of every 40 or 50 rows lost. So does
  the page above, with two rows out of every third line of letters. README.md names this limit, but
  it's the very fault that the tool is for.
- **A wide black stripe,** `fill(150, 0, 60, 400)`, which swallows 150 letters. It's too wide to be a
  streak, and README.md doesn't say so. An A4 page that's black from row 2,000 down passes too.
- **A streak that's a pixel short,** `fill(102, 0, 1, 399)`. It's found by default, but not with
  `--margin 1`, nor if it runs into a black edge, `fill(0, 0, 400, 3)`.
- **Three like streaks on a blank sheet,** or one on each of three sheets. They're then the typical
  shape. With one or two, the page is "not checked".

A good scan is blamed, or can't be judged:
- **A dark line in the margin,** such as a paper's shadow, `fill(1, 0, 5, 400)`, is still a streak with
  `--margin 10`. The ticket would leave it out. This is the first open question in NOTES.md.
- **A speckled border still spoils the run with `--margin`,** since its marks set what's typical. With
  one that's 20% black and up to 150 pixels wide, and `--margin 155`, a good A4 page got `no cluster, but
  2,940 of 2,940 marks are unusual`. One page of static among ten good ones made them "not checked".
- **Letters whose thin strokes break up,** as the simulated ones did at 100 and 150 dpi, gave a good
  page up to 61 bands.

Speed: `--causes` took 93 s on a 600 dpi A4 page of 27% black static, against 5 s without it, to say "not
found" twice. With `--rare 1` as well, a page of 22% was stopped after 200 s.
