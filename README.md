# shapesort

Tests a scanner on pages of repeated printed letters. It separates the black marks, groups those that
are nearly identical, draws each group's representative, and points out the rows and columns where
unusual shapes cluster. That exposes dropped rows, stretched columns and streaks.

Build it with `stet build -o shapesort`. sample.pbm is a small page with three faults:

    $ ./shapesort --show 4 sample.pbm
    212 marks on 1 page, in 24 groups, with a tolerance of 2 pixels.

    Common shapes:

    ▄█▀▀▀▀█▄        ▄█▀▀█▄        ▀██  ██▀        ▄█▀▀█▄
    ▀█▄▄▄          ██▄▄▄▄██         ▀██▀           ▄▄▄██
       ▀▀▀█▄       ██               ▄██▄         ▄█▀  ██
    ▀█▄▄▄▄█▀        ▀█▄▄▄█▀       ▄██  ██▄       ▀█▄▄█▀█▄
    #2: 38 marks   #3: 38 marks   #1: 37 marks   #4: 37 marks
    8x8, 0 holes   8x8, 1 hole    8x8, 0 holes   8x8, 1 hole

    Rare shapes, with at most 12 marks (the largest 4 of 20 groups):

       ▀▀▀█▄        ▄█▀▀█▄        ██  ▄██         ▄█▀▀█▄
    ▀█▄▄▄▄█▀       ██▄▄▄▄██        ▀▀▀▀ ▀▀       ▀▀▀  ▀▀▀
    #5: 4 marks    #6: 4 marks    #7: 4 marks    #8: 4 marks
    8x4, 0 holes   8x4, 1 hole    8x3, 0 holes   8x3, 0 holes
    p.1 at 40,43   p.1 at 16,99   p.1 at 4,104   p.1 at 40,104

    Page 1 (sample.pbm), 197 x 147 pixels, 212 marks:
      rows 40-46: 20 of 20 marks are unusual
      rows 99-106: 32 of 32 marks are unusual, with no ink in row 103
      columns 124-132: 13 of 13 marks are unusual

With `--causes`, it also says what the scanner did:

    $ ./shapesort --causes --show 0 sample.pbm
    212 marks on 1 page, in 24 groups, with a tolerance of 2 pixels.

    Page 1 (sample.pbm), 197 x 147 pixels, 212 marks:
      rows 40-46: 20 of 20 marks are unusual
        cause: 1 row lost before row 43 (explains 11 marks)
      rows 99-106: 32 of 32 marks are unusual, with no ink in row 103
      columns 124-132: 13 of 13 marks are unusual
        cause: 1 extra column from column 127 (explains 10 marks)

## Using it

    shapesort [options] [FILE...]

It reads PBM, PGM and PPM files, as `scanimage` writes them, or standard input. A file may hold
several pages, and all pages share their groups. Rows and columns count from 0 at the top left.

| Option | What it does |
|-|-|
| `-t`, `--tolerance PIXELS` | How many pixels a mark may differ in from its representative. The default is set just above the scans' noise |
| `--rare MARKS` | A group is rare if it has at most this many marks. The default is a third of the typical mark's group |
| `--show SHAPES` | How many common shapes to draw, and how many rare ones (30) |
| `--margin PIXELS` | Leaves out of a page's findings the marks with a black pixel in its first or last PIXELS rows or columns (0) |
| `--causes` | Says what the scanner did, under each band and streak. It changes nothing with `--marks` |
| `--marks` | Lists every mark with its place, group and distance, separated by tabs, in place of the report |
| `--threshold PERCENT` | A gray or color pixel is black below this percentage of white (50) |

It exits with 0 whatever it finds, 1 for a damaged image, 2 for a wrong option or a file that can't
be read, and with another code if its output is lost.

For a good test page, fill it with one round letter, such as e, o or s, or mix the letters so that
each appears in many rows and columns. Scan all the pages of one run at the same resolution.
- A page of one straight-sided letter, such as H or l, is often blamed though the scan is good. A
  sentence that's repeated down the page can be too.
- A letter that's only printed in one row or column has no undamaged copies to be compared with, and
  its noise can look like a weak cluster.
- A fault has to change more pixels than the tolerance. On a noisy scan one lost row may only just do
  that, so try a lower one too.
- If the noise leaves most letters in groups of one or two, the default tolerance is raised until
  they're in groups of ten or more, if a third of their ink is enough for that. A raised tolerance can
  hide a single lost row. If a noisy scan still gets "not checked", give it a higher `-t`.
- While the typical letter's group has fewer than 100 marks, the default is also raised by half, if that
  makes the group five times as large. This is a guess. Heavy noise can still hide a fault, and so can
  light noise if there are only a hundred or so letters. So try a higher `-t` too.
- Many small dots, as in a tint or heavy dust, can become the typical letter. So a page gets no bands if
  100 or more of its unusual marks outside the margin are each at least twice as wide and twice as tall
  as the typical letter. It's "not checked, since small marks outnumber its letters", and any streaks
  follow. This is a guess. Dust that touches many letters can still get a page blamed, and so can dots
  that are over half of the letters' width or height, or that outnumber fewer than 100 letters.
- A fault isn't found if it changes over about a quarter of all the letters in the same way.
- The scan's black edge is never called a streak. The edge is the rows or columns from each side
  inward, for as long as each is at least nine tenths black.
- Bands of rows leave out a mark that covers half of the page's height and is over three times as tall
  as the typical letter, as a streak or an edge is. "No ink" overlooks it too. Likewise for columns.
- A printed frame or table isn't reported, unless one of its lines runs right across the scan.
- A streak in the edge isn't found. Nor is one that touches an edge or another streak without spanning
  the page, which means being black from its first row to its last, or its first column to its last.

If a page has no cluster but over half of its marks are unusual, the report says so. That page is
distorted all over, is very dusty, or has other letters than the rest and should be read by itself.

A page is a copy if it has marks, and has the same size and black pixels as an earlier page, in any file
or format. Its only finding names the earliest such page, as in "a copy of page 1". The summary, the
sheet, the tolerance, the groups and the other pages' findings are as if it weren't given, but all pages
keep their numbers. `--marks` lists its marks, with the same groups and distances as on that page.

If you scan only part of a sheet, the letters that are cut off along the sides get the scanner blamed.
`--margin 1` leaves out just the marks that touch a side, and a wider margin can take in punched holes.
The page's findings then come from its other marks, and its heading says how many are left out:

    Page 1 (standard input), 81 x 100 pixels, 100 marks (19 in the margin):

- The marks in the margin are still grouped. The summary, the tolerance, what's typical, rare or
  unusual, the sheet and `--marks` are the same with any margin. So are the numbers of rows and columns.
- Unless it's a streak, a fault that only damages marks in the margin isn't found. "No ink" overlooks
  their ink.
- A streak that's as long as the page is reported with any margin. A shorter streak of columns is only
  left out if all of its columns are among the first and last PIXELS. Likewise for rows.
- A page with no streak to report, and with all of its marks in the margin, is "not checked".

A band's cause is the loss or gain of rows that best turns common shapes into its unusual ones, and
likewise for columns. It's "not found" unless it explains three of those marks, and a third of them. A
band with "no ink" gets no cause. A streak's cause, such as "black in columns 22-23, column 26", lists
the lines in which its mark is black for at least nine tenths of its length.
- A cause is a best fit, and may be a row or so out.
- Rows lost beyond a letter's top or bottom aren't counted, and a cause is never more than half of the
  typical letter's height, rounded up.
- Two faults in one band get one cause at most.
- A wide white stripe can pass for lost rows.

## How it works

| File in src/ | Its job |
|-|-|
| netpbm, input, pages, raster | Read a file a row at a time, into 64-bit words |
| slabs, cells, flood | Cut out the marks that stand apart, by flooding many at once |
| separate | Joins the remaining runs of black pixels into marks |
| packed, catalog, scans | Keep each different shape once, as a string of bits, and notice a copy of a page |
| buckets | The hash table, keyed by width, height, holes and rough ink. A search probes at most 12 buckets |
| index, family, pivot, fingerprint | Rule out most of a bucket's members, sixteen at a time |
| probe, overlay | Compare packed rows in up to nine positions, for small shapes and for large ones |
| islands, matching, groups | Choose representatives, and give each shape to the closest |
| histogram, typical, unusual | Choose the defaults, and say which shapes stand out |
| margins, clusters, faults | Leave out the margin, and find the bands of rows and columns, and streaks |
| rows, cuts, causes | Find the rows that each mark may have lost or gained, and each fault's cause |
| sheet, report | Write the output |
| picture, judging, proofs/ | Say what a distance, a band's counts, a kept streak and a best cause are, and hold the lemmas. None is built |

On four cores with AVX-512, the 40 gray A4 pages that bench/stack.c writes take about 0.12 s and
100 MB once they're in the disk cache, or 0.2 s with only AVX2. A page of static, with up to two
million marks, takes 3 to 6 s. Marks over 252 pixels wide or tall are compared pair by pair, so a page
of 32,000 such lines that all differ by more than the tolerance takes four minutes. Each time that
a higher default tolerance is tried, the marks are grouped again, which can happen whenever the
typical letter's group has under 100 marks. On an A4 page with black edges and 34 bands,
`--causes` adds about 0.01 s. That grows with the unusual marks times the common groups of their width.

## What's proved, and what's tested

The proofs about marks start from each one as it's stored, with its place, its pixels and its count of
holes, and end before the report is written. They hold for every run that finishes. That a run doesn't
crash or hang after reading its rows, and that each step is given the options that you typed, are only
tested. The main claims are those of `group_shapes`, `find_faults` and `find_causes`, and their terms
are defined in src/picture.stet and src/judging.stet.

The distance between two marks is the fewest pixels that differ when they're overlaid, with each of
their four edges at most a pixel apart. A representative qualifies for a mark if it has as many holes,
and their distance is within the tolerance.

Proved, for any marks and any tolerance:
- Every mark has exactly one group. A group's size counts its marks on the pages that aren't copies.
- A page is a copy just if it has marks, and an earlier one has the same size and the same stored shapes
  in the same places and order. The earliest of those is recorded. That pages with the same pixels are
  always stored alike, and that a copy changes nothing else in the output, are only tested.
- A mark's representative qualifies for it, and the recorded distance between them is the true one.
- Of the representatives that qualify, the closest wins, and a tie goes to the lower number. No shortcut
  in the search can hide one.
- With the default tolerance, raised or not, the groups are those that `-t` gives for the same number.
- A representative is in its own group, and no earlier one qualifies for it.
- Shapes with more exact copies become representatives first. The order among those with as many is
  only tested.
- Looking for a mark's exact copy only finds a shape with the same pixels. That it always finds one
  that's there, and that the mark is stored with it, are only tested.
- Joining two files keeps the order of each one's pages, and each mark's place and pixels. That files
  are joined in the order that you name them is only tested.
- A shape is unusual just if its group is rare and it isn't near any common group's representative that
  has as many holes or fewer. "Near" is a limit between the tolerance and twice that. The exact limit,
  and what counts as rare, are only tested.
- A band counts just the marks that reach into it, whose boxes are clear of the margin, and that aren't
  too tall for a band of rows or too wide for one of columns. So neither it nor its cause counts such a
  mark, or one with a black pixel in the margin. That a box in the margin has such a pixel is only
  tested. So are the typical letter's size, where the bands are, and which have "no ink".
- Of the streaks that the search finds, which doesn't look at the margin, each that has a line outside
  the margin is kept. The search itself is only tested.
- A band's cause explains exactly as many of its unusual marks as it says, and no other cause fits them
  better, by the score in NOTES.md. It's "not found" just if the best one explains too few, and a band
  with "no ink" has none. The typical letter's size, which limits the causes tried, is only tested.
- No file can crash the reading of its headers and rows, however it's damaged. That doesn't cover
  running out of memory, or cutting marks out of the rows.

Checked on every run, and not proved: a mark's ink is inside its box. For a mark that's over 252 pixels
wide or tall, or that's tried for a cause in columns, its pixels' order and count are checked too. If a
check fails, the command stops.

Only tested:
- Cutting marks out, against joining runs alone. Joining runs into marks and counting holes, against
  flood filling, on every page of 4 by 3 pixels and on random ones. So that no ink is lost or counted
  twice, and that a mark's count of holes is right, aren't proved.
- What's printed. test/stack.py compares `--marks` with a plain grouping in Python, on six files in
  which each letter has its own noise.
- Reading each format, and refusing a damaged file as soon as the damage is met. A plain PGM or PPM
  that's cut inside its very last number is taken to be whole.
- Which tolerance is the default, against a plain version, and what counts as a speck or a dot.
- That a streak that spans the page is found whatever it touches, if its mark is unusual, and that the
  edge is never called one, against the pixels of random pages, with and without a margin.
- Where the bands of rows and columns are, against counting each line's marks one by one.
- That marks that are too tall or too wide have no part in where the bands are, or in "no ink".
- That a margin's marks have no part in where the bands are, in "no ink" or in the line for a page with
  no fault. That the groups, the summary and the sheet are the same with any margin.
- Which pages are refused since small marks outnumber their letters, and that they get no bands.
- A streak's cause, and that `--causes` only adds its own lines.
- That faults are found and good scans aren't blamed, on small pages and on noisy ones of full size.
  This is a statistical judgment, with the exceptions under "Using it" and in REVIEWS.md, and no real
  scanner's output has been tried.
