# Reviews
Of the bugs below, only the second review's third is still open: a page of e's that lies askew can be
blamed. The streak that's a pixel short is also found now with `--margin 1`.

## 2027-01-09, at e2f7054

### What was tried
- Over 5,000 random runs of one to three pages, in all six formats, against a plain flood fill. Sizes
  lay around 64 and 252 pixels, with the largest options too. Every mark's place, size, ink and holes
  matched, files and standard input gave the same report, and nothing panicked.
- Files cut short, with junk after them, or with huge headers. Links, pipes, odd names, one file twice,
  3,000 files, a full disk, and the report piped back in. All were read or refused rightly.
- Simulated A4 pages of DejaVu letters, from 100 to 600 dpi, with lost rows, streaks, black edges, dust,
  tints and static. No real scanner's output was available.

The cases below start from this page, of 900 identical o's in 400 x 400 pixels. It passes as good.

    O = "..####.. .##..##. ##....## ##....## ##....## ##....## .##..##. ..####..".split()
    page = [[0] * 400 for _ in range(400)]
    def fill(left, top, width, height):
        for row in page[top:top + height]: row[left:left + width] = [1] * width
    for top in range(20, 380, 12):
        for left in range(20, 380, 12):
            for y in range(8): page[top + y][left:left + 8] = [int(c == "#") for c in O[y]]
    # A case's changes go here.
    print("P1", 400, len(page), *(pixel for row in page for pixel in row))

### Bugs, worst first
**1. Streaks and black edges get sound rows blamed.** Likewise, streaks of rows get columns blamed.

| Input | Right answer | What it printed |
|-|-|-|
| Three streaks: `for x in 102, 198, 294: fill(x, 0, 1, 400)` | The three streaks | Those, and `rows 0-399: 3 of 903 marks are unusual` |
| Two black edges, `fill(0, 0, 3, 400); fill(397, 0, 3, 400)`, and a streak, `fill(198, 0, 1, 400)` | The streak | That, and `rows 0-399: 3 of 903 marks are unusual` |
| The same edges, and one speck, `fill(200, 10, 1, 1)` | `no cluster of unusual shapes` | `row 10: 3 of 3 marks are unusual` |

No row is damaged in any of these, and not one letter is unusual. The last is a good scan, which rule 5
says isn't blamed, and README.md has no exception for it. A4 pages at 300 dpi do the same. Three streaks
there gave `rows 0-3507: 3 of 2846 marks are unusual`. Four streaks and one real loss of rows gave three
bands of rows, two of them in the blank paper above and below the text. `--margin 1` gets around it,
unless the streaks stop short of the sides.

**2. A good page is blamed all over if it also has many small dots,** as a printed tint or heavy dust has.
- Input: add 3,000 dots below the letters, with `page += [[0] * 400 for _ in range(300)]`, and
  `fill(x, y, 4, 4)` for each x in `range(20, 380, 6)` and y in `range(400, 700, 6)`.
- Right answer: no band, or a warning that the page can't be judged. The 900 letters are exact copies.
  Rule 5 has no exception for this, and README.md says that the report warns of a very dusty page.
- It printed `rows 20-375: 900 of 900 marks are unusual, with no ink in rows 28-31`, and no warning.
  Those four rows are just the gap between two lines of text.
- On a good A4 page of e's at 300 dpi, 20,000 specks of 1 to 5 pixels a side took the tolerance from 43
  to 2, and gave 110 findings. A tint over the bottom quarter gave 96. With 5,000 specks it passed.

### For the owner to decide
Each of these follows a rule in README.md or NOTES.md, but could hurt a user.

A faulty scan gets `no cluster of unusual shapes`, with no warning:
- **Rows lost at regular steps.** The A4 page of e's passes with 2 of every 40 or 50 rows lost. So does
  the page above, with two rows out of every third line of letters. README.md names this limit, but
  it's the very fault that the tool is for.
- **A wide black stripe,** `fill(150, 0, 60, 400)`, which swallows 150 letters. It's too wide to be a
  streak, and README.md doesn't say so. An A4 page that's black from row 2,000 down passes too.
- **A streak that's a pixel short,** `fill(102, 0, 1, 399)`. It's found by default, but not with
  `--margin 1`, nor if it runs into a black edge, `fill(0, 0, 400, 3)`.
- **Three like streaks on a blank sheet,** or one on each of three sheets. They're then the typical
  shape. With one or two, the page is "not checked".

A good scan is blamed, or can't be judged:
- **A dark line in the margin,** such as a paper's shadow, `fill(1, 0, 5, 400)`, is still a streak with
  `--margin 10`. The ticket would leave it out. This is the first open question in NOTES.md.
- **A speckled border still spoils the run with `--margin`,** since its marks set what's typical. With
  one that's 20% black and up to 150 pixels wide, and `--margin 155`, a good A4 page got `no cluster, but
  2,940 of 2,940 marks are unusual`. One page of static among ten good ones made them "not checked".
- **Letters whose thin strokes break up,** as the simulated ones did at 100 and 150 dpi, gave a good
  page up to 61 bands.

Speed: `--causes` took 93 s on a 600 dpi A4 page of 27% black static, against 5 s without it, to say "not
found" twice. With `--rare 1` as well, a page of 22% was stopped after 200 s.

## 2027-01-09, at d3dfebe

### What was tried
This review looked where the one above didn't, and doesn't repeat its findings, which still stand.
- About 470 good A4 pages of DejaVu letters, tilted by up to a degree, from 200 to 1,200 dpi. Then pages
  with lost, repeated, white and shifted rows, and broken streaks, at rising levels of noise. All were
  simulated. No real scanner's output was available.
- One scan given two and three times.
- Nothing was wrong with letters over 252 pixels tall, with one core against four, or with a file that
  was replaced or cut short while being read. On a clean page, the cause of 1 to 12 lost or extra rows
  had the right count, and was at most two rows out.

Bugs 1 and 3 start from this page of 900 rings, each about as large as an o at 300 dpi. It's tilted by
0.14 degrees, and `noise` is how many pixels a ring's outline may wander.

    import math, random
    random.seed(1)
    def scan(noise, bar=False):
        page = [[0] * 1240 for _ in range(1240)]
        for i in range(30):
            for j in range(30):
                cx, cy = 40 + 40 * j - i / 10, 40 + 40 * i + j / 10
                for y in range(int(cy) - 17, int(cy) + 18):
                    for x in range(int(cx) - 17, int(cx) + 18):
                        r = math.hypot(x - cx, y - cy)
                        off = min(12 - r, abs(y - cy)) if bar and r < 12 else abs(r - 12)
                        page[y][x] = int(off + random.uniform(-noise, noise) < 2.5)
        return page
    # A case goes here.
    print("P1", 1240, len(page), *(pixel for row in page for pixel in row))

### Bugs, worst first
**1. On a somewhat noisy scan, five lost rows pass as good,** though a cleaner or a noisier one shows them.
- Input: `page = scan(0.5); del page[638:643]`. That takes five rows out of all 30 rings in one line.
- Right answer: `rows 626-651: 30 of 30 marks are unusual`, as it prints with a noise of 0.4 or 0.6, or
  with `-t 75`. Failing that, "not checked". Rule 5 says that the rows are pointed out, and none of
  README.md's exceptions fits. The fault is in one letter of 30, and leaves it too short to share a
  group with a sound one at any tolerance.
- It printed `no cluster of unusual shapes`, with no warning.
- A noise of 0.55 does the same, and so do other seeds. Two white rows also pass, with
  `page = scan(0.5); page[640:642] = [[0] * 1240] * 2`. So did noisy A4 pages of e's at 300 dpi with five
  rows lost, alone and three together.

**2. Giving a noisy scan twice hides its fault.** Overlapping wildcards, or a copy in the folder, do that.
- Input: `shapesort src/samples/noisy.pbm src/samples/noisy.pbm`.
- Right answer: `rows 37-48: 10 of 10 marks are unusual` on both pages, as it prints for the file alone,
  or else "not checked". The copy has the same fault, in the same share of the letters (rule 5).
- It printed `no cluster of unusual shapes` for both, and the tolerance fell from 59 to 39.
- With three copies, the tolerance is 2 and each page passes. Even an A4 page with lost rows that's
  "not checked" by itself passed when it was given three times. sample.pbm, which is crisp, isn't affected.

**3. A good page of e's is blamed if it lies slightly askew,** as nearly any sheet does.
- Input: `page = scan(0.2, bar=True)`, which gives each ring a crossbar like an e's. Nothing is damaged.
- Right answer: `no cluster of unusual shapes`, by rule 5. README.md recommends a page of e's, and its
  exception is for straight-sided letters such as H and l.
- It printed six bands, such as `columns 225-252: 30 of 30 marks are unusual`. A noise of 0.1 or 0.3
  gives three.
- Real letters do it too. Of 20 good A4 pages of 12-point DejaVu Sans e's at 600 dpi, tilted by 0.1 to
  0.9 degrees, 11 were blamed when read one by one. Read together, 17 were, with 100 bands. NOTES.md
  allows for one page in twenty. Another page got `cause: 1 column lost before column 1646`.
- It was much rarer on cleaner pages and at 300 dpi, and no page of o's or s's was blamed.

### For the owner to decide
Each of these follows a rule in README.md or NOTES.md, but could hurt a user. `fill` and the page of o's
are those of the first review.
- **A long loss gets a confident cause that's far too small.** With `del page[203:216]`, 13 rows are lost,
  and it says `1 row lost before row 202 (explains 30 marks)`. On A4, 125 lost rows were given as 5, and
  20 as 14. Losing just one line's height, `del page[203:215]`, passes. README.md doesn't warn that whole
  lines of text go uncounted.
- **The gap between two letters is reported as "no ink",** which reads like a dead sensor, and takes away
  the cause. Deleting columns 215 and 203 gives `columns 200-217: 60 of 60 marks are unusual, with no ink
  in columns 207-210`. Column 203 alone gets its right cause.
- **A streak under half of the page's height passes,** as `fill(104, 0, 1, 195)` does, which joins 15
  letters. So does one of 1,700 pixels on A4 at 300 dpi, and so does a blot, `fill(100, 100, 150, 150)`.
- **A color scanner's dead red or blue sensor passes.** Its cyan or yellow line is lighter than the
  default threshold. A dead green one is found. README.md doesn't say that colors are judged by brightness.
- **A strip with two lines of text can't show a fault in columns,** since a cluster takes three marks. It
  gets `no cluster of unusual shapes`, and not "not checked".
