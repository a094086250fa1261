# shapesort

shapesort tells you whether a scanner drops rows, stretches columns or leaves streaks. You print a page
of repeated letters, scan it, and give the scan to this command.

On a good scan, each letter looks almost the same wherever it's printed. So shapesort separates the page
into black *marks*, and sorts those that are nearly identical into *groups*, each with one of its marks
as its *representative*. A mark is *unusual* if its group is rare, and it isn't near a common shape.
Where unusual marks cluster in a *band* of rows or columns, the scanner has probably damaged them.

## Testing a scanner

1. Build the command with `stet build -o shapesort`.
2. Print a page that's filled with o's or s's. Avoid e's, since a good page of them can be blamed if it
   lies askew. You can also mix letters, so long as each appears in many rows and columns.
3. Scan it to a PBM, PGM or PPM file, as `scanimage` writes. If you scan several pages for one run, use
   the same resolution for all of them.
4. Run `./shapesort` on the files, and read the lines at the end of its report.

You can try it without a scanner on sample.pbm, which is a small page with three faults:

    $ ./shapesort --show 4 sample.pbm
    212 marks on 1 page, in 24 groups, with a tolerance of 2 pixels.

    Common shapes:

    ▄█▀▀▀▀█▄        ▄█▀▀█▄        ▀██  ██▀        ▄█▀▀█▄
    ▀█▄▄▄          ██▄▄▄▄██         ▀██▀           ▄▄▄██
       ▀▀▀█▄       ██               ▄██▄         ▄█▀  ██
    ▀█▄▄▄▄█▀        ▀█▄▄▄█▀       ▄██  ██▄       ▀█▄▄█▀█▄
    #2: 38 marks   #3: 38 marks   #1: 37 marks   #4: 37 marks
    8x8, 0 holes   8x8, 1 hole    8x8, 0 holes   8x8, 1 hole

    Rare shapes, with at most 12 marks (the largest 4 of 20 groups):

       ▀▀▀█▄        ▄█▀▀█▄        ██  ▄██         ▄█▀▀█▄
    ▀█▄▄▄▄█▀       ██▄▄▄▄██        ▀▀▀▀ ▀▀       ▀▀▀  ▀▀▀
    #5: 4 marks    #6: 4 marks    #7: 4 marks    #8: 4 marks
    8x4, 0 holes   8x4, 1 hole    8x3, 0 holes   8x3, 0 holes
    p.1 at 40,43   p.1 at 16,99   p.1 at 4,104   p.1 at 40,104

    Page 1 (sample.pbm), 197 x 147 pixels, 212 marks:
      rows 40-46: 20 of 20 marks are unusual
      rows 99-106: 32 of 32 marks are unusual, with no ink in row 103
      columns 124-132: 13 of 13 marks are unusual

The drawings are the *sheet*, which shows the representatives of the largest common and rare groups.
Below it are the page's findings. With `--causes`, the command also says what the scanner did:

    $ ./shapesort --causes --show 0 sample.pbm
    212 marks on 1 page, in 24 groups, with a tolerance of 2 pixels.

    Page 1 (sample.pbm), 197 x 147 pixels, 212 marks:
      rows 40-46: 20 of 20 marks are unusual
        cause: 1 row lost before row 43 (explains 11 marks)
      rows 99-106: 32 of 32 marks are unusual, with no ink in row 103
      columns 124-132: 13 of 13 marks are unusual
        cause: 1 extra column from column 127 (explains 10 marks)

## Reading the report

Rows and columns count from 0 at the top left. A page can have two kinds of fault:
- A **band** is a stretch of rows or columns with more unusual marks than chance would put there. If it
  has lines that no mark crosses, the report says that they have "no ink".
- A **streak** is a long, thin black line, such as a dead or dusty sensor leaves. The scan's black edge
  is never called a streak. The edge is the rows or columns from each side inward, for as long as each
  is at least nine tenths black. A printed frame or table isn't reported either, unless one of its lines
  runs right across the scan.

Each page gets the first of these verdicts that fits it.

| The report says | What it means |
|-|-|
| a copy of page 1 | The page has marks, and has the same size and black pixels as an earlier one. |
| not checked, since small marks outnumber its letters | A tint or heavy dust has probably been taken for the typical letter. The page gets no bands, but any streaks follow. |
| (its bands and streaks) | The scanner probably has a fault there. |
| blank, or too faint for --threshold | The page has no black pixels. |
| not checked, since every mark is in the margin | `--margin` has left nothing to judge. |
| not checked, since no group counts as rare | The letters are too few or too noisy to compare. Try a higher `-t`. |
| no cluster, but 80 of 80 marks are unusual | Over half of the marks are unusual. The page is distorted all over, is very dusty, or has other letters than the rest and should be read by itself. |
| no cluster of unusual shapes | The page passes. |

A copy may be in any file or format, and its verdict names the earliest page that it repeats. The rest of
the report is as if the copy weren't given, except that all pages keep their numbers. `--marks` lists a
copy's marks, with the same groups and distances as on that earlier page.

Small marks are said to outnumber a page's letters if 100 or more of its unusual marks outside the margin
are each at least twice as wide and twice as tall as the typical letter.

## Options

    shapesort [options] [FILE...]

The command reads standard input if you name no file. A file may hold several pages, and all of the pages
share their groups.

| Option | What it does |
|-|-|
| `-t`, `--tolerance PIXELS` | Sets how many pixels a mark may differ in from its representative. The default is just above the scans' noise. |
| `--rare MARKS` | Makes a group rare if it has at most this many marks. The default is a third of the typical letter's group. |
| `--show SHAPES` | Sets how many common shapes to draw, and how many rare ones. The default is 30. |
| `--margin PIXELS` | Leaves out of a page's findings the marks with a black pixel in its first or last PIXELS rows or columns. The default is 0. |
| `--causes` | Says what the scanner did, under each band and streak. It changes nothing with `--marks`. |
| `--marks` | Lists every mark with its place, group and distance, separated by tabs, in place of the report. |
| `--threshold PERCENT` | Makes a gray or color pixel black if it's below this percentage of white. The default is 50. |

It exits with 0 whatever it finds, 1 for a damaged image, 2 for a wrong option or a file that can't
be read, and with another code if its output is lost.

### Choosing a tolerance

The default is a guess, so try others if you doubt a verdict. It's raised if the noise leaves most letters
in groups of one or two, or splits a letter into many small groups. NOTES.md has the exact steps.

A fault has to change more pixels than the tolerance. On a noisy scan one lost row may only just do that,
and a raised tolerance can hide it, so try a lower `-t`. Heavy noise can also hide a fault by making every
group small, and so can light noise if there are only a hundred or so letters. So try a higher `-t` too.

### Scanning part of a sheet

Letters that are cut off along the sides get the scanner blamed. `--margin 1` leaves out just the marks
that touch a side, and a wider margin can take in punched holes. The page's findings then come from its
other marks, and its heading says how many are left out, as in "100 marks (19 in the margin)".

The marks in the margin are still grouped. So the summary, the tolerance, what's typical, rare or unusual,
the sheet, `--marks` and the numbers of rows and columns are the same with any margin.

A streak that's as long as the page is reported with any margin. A shorter streak of columns is only left
out if all of its columns are among the first and last PIXELS, and the same goes for rows.

### Asking for causes

A band's cause is the loss or gain of rows or columns that best turns common shapes into its unusual ones.
It's "not found" unless it explains three of those marks, and a third of them. A band with "no ink" gets
no cause. A streak's cause, such as "black in columns 22-23, column 26", lists the lines in which its mark
is black for at least nine tenths of its length.

## Limits

shapesort takes the usual shapes to be the good ones, and has no good scan to compare them with. Its
verdict is a statistical judgment, and no real scanner's output has been tried.

### A good page can be blamed

- A page of e's can be blamed if it lies askew.
- A page of one straight-sided letter, such as H or l, is often blamed. A sentence that's repeated down
  the page can be too.
- Letters whose thin strokes break up can get a page blamed.
- A letter that's only printed in one row or column has no undamaged ones to be compared with, so its
  noise can look like a weak cluster.
- The refusal for small marks is a guess. Dust that touches many letters can still get a page blamed. So
  can dots that are over half of the letters' width or height, or that outnumber fewer than 100 letters.
- A speckled border or a page of static can set what's typical, even with `--margin`. That spoils the
  verdicts on the good letters that are read with it.

### A fault can pass

- A fault isn't found if it changes over about a quarter of all the letters in the same way.
- A fault can be lost in the noise, as "Choosing a tolerance" explains.
- A fault in columns can pass on a page with only two lines of text, since a band takes three marks.
- A streak that's under half of the page's length can pass, and so can a wide black stripe or a blot.
- Streaks that look alike can pass on a blank sheet, since they're then the typical shape.
- A streak in the black edge isn't found. Nor is one that touches an edge or another streak without
  spanning the page. To span it is to be black from its first row to its last, or from its first column
  to its last.
- A dead red or blue sensor can pass, since colors are judged by their brightness.
- Unless it's a streak, a fault that only damages marks in the margin isn't found.
- Bands of rows leave out a mark that's *too tall*, which means that it covers half of the page's height
  and is over three times as tall as the typical letter, as a streak or an edge does. Bands of columns
  likewise leave out one that's *too wide*.

### A finding can mislead

- A cause is a best fit, and may be a row or so out.
- A cause doesn't count whole lines of text that were lost, or rows lost beyond a letter's top or bottom.
  It's never more than half of the typical letter's height, rounded up.
- Two faults in one band get one cause at most.
- A wide white stripe can pass for lost rows.
- "No ink" may be the gap between two damaged letters. It also overlooks the ink of the marks that the
  band leaves out, which are those in the margin and those that are too tall or too wide.

### Some pages are slow

On four cores with AVX-512, the 40 gray A4 pages that bench/stack.c writes take about 0.12 s and 100 MB
once they're in the disk cache, or 0.2 s with only AVX2. These take longer:
- A page of static, with up to two million marks, takes 3 to 6 s.
- Marks over 252 pixels wide or tall are compared pair by pair. A page of 32,000 such lines that all differ
  by more than the tolerance takes four minutes.
- The marks are grouped again each time that a higher default tolerance is tried, which can happen
  whenever the typical letter's group has under 100 marks.
- `--causes` adds about 0.01 s on an A4 page with black edges and 34 bands. That grows with the unusual
  marks times the common groups of their width, so it can take minutes on a page of static.

## What's proved, and what's only tested

### The three main guarantees

These are proved for any marks and any tolerance:

1. **Every mark belongs to exactly one group, and is within the tolerance of its representative.**
2. **Marks with different numbers of holes never share a group.**
3. **When several representatives qualify, the closest one wins.** No shortcut in the search can hide one.

The *distance* between two marks is the fewest pixels that differ when they're overlaid, with each of
their four edges at most a pixel apart. A representative *qualifies* for a mark if it has as many holes,
and their distance is within the tolerance.

The proofs start from each mark as it's stored, with its place, its pixels and its count of holes. They
end before the report is written, and hold for every run that finishes. Cutting the marks out of the page
and counting their holes are only tested. **That faults are found, and that good scans aren't blamed, is
also only tested,** on simulated pages.

### Finer points that are proved

About groups:
- The recorded distance from a mark to its representative is the true one, and a tie between
  representatives goes to the lower group number.
- A representative is in its own group, and no earlier one qualifies for it.
- The shapes with the most marks become representatives first. The order among those with as many is
  only tested.
- A group's size counts its marks on the pages that aren't copies.
- With the default tolerance, the groups are those that `-t` gives for the same number.
- A shape is unusual just if its group is rare and it isn't near any common group's representative that
  has as many holes or fewer. "Near" is a limit between the tolerance and twice that. The exact limit,
  and what counts as rare, are only tested.

About findings:
- A band counts just the marks that reach into it, whose boxes are clear of the margin, and that aren't
  too tall for a band of rows or too wide for one of columns. So neither it nor its cause counts such a
  mark, or one with a black pixel in the margin. That a box in the margin has such a pixel is only tested.
- On a page that isn't a copy, each streak that the search finds is kept if it has a line outside the
  margin. The search itself, which doesn't look at the margin, is only tested.
- A band's cause explains exactly as many of its unusual marks as it says, and no other cause fits them
  better, by the score in NOTES.md. It's "not found" just if the best one explains too few, and a band
  with "no ink" has none. The typical letter's size, which limits the causes tried, is only tested.

About reading:
- No file can crash the reading of its headers and rows, however it's damaged. That doesn't cover
  running out of memory, or cutting marks out of the rows.
- Looking up a mark among the stored shapes only finds one with the same pixels. That it always finds one
  that's there, and that the mark is stored with it, are only tested.
- Joining two files keeps the order of each one's pages, and each mark's place and pixels. That files
  are joined in the order that you name them is only tested.
- A page is a copy just if it has marks, and an earlier one has the same size and the same stored shapes
  in the same places and order. The earliest of those is recorded. That pages with the same pixels are
  always stored alike, and that a copy changes nothing else in the output, are only tested.

### Checked on every run

The command checks that each mark's ink is inside its box, and stops if it isn't. For a mark that's over
252 pixels wide or tall, or that's tried for a cause in columns, it also checks the order and the count
of its pixels. These aren't proved.

### Only tested

- Marks and their holes are compared with flood filling, on every page of 4 by 3 pixels and on random
  ones, and the quick way of cutting marks out is compared with the slow way. So it isn't proved that no
  ink is lost or counted twice, or that a mark's count of holes is right.
- Tests check that each format is read, and that a damaged file is refused as soon as the damage is met.
  A plain PGM or PPM that's cut inside its very last number is taken to be whole.
- The default tolerance is compared with a plain version. Tests also cover the typical letter's size, and
  what counts as a speck or a dot.
- The places of the bands, and which have "no ink", are compared with counting each line's marks one by
  one. Tests check that marks that are in the margin, too tall or too wide have no part in either.
- Streaks are compared with the pixels of random pages, with and without a margin. One that spans the
  page has to be found whatever it touches, if its mark is unusual, and the edge must never be called one.
- Tests cover which verdict a page gets, including which pages are refused for their small marks, that
  those get no bands, and that a margin's marks have no part in the verdict on a page with no fault.
- Tests cover a streak's cause, that `--causes` only adds its own lines, and that the groups, the summary
  and the sheet are the same with any margin.
- Finding faults and passing good scans are tried on small pages, and on noisy ones of full size.
- Tests cover what's printed, that each step is given the options that you typed, and that a run doesn't
  crash or hang after reading its rows. test/stack.py compares `--marks` with a plain grouping in Python,
  on six files in which each letter has its own noise.

## For programmers

`stet prove --thorough` proves the claims, and `stet test --thorough --scripts` runs the tests. The main
claims are those of `group_shapes`, `verdicts.decide` and `Explainer`'s methods. NOTES.md has the rules
that must always hold, and the finer ones that this page leaves out.

| Files in src/ | Their job |
|-|-|
| netpbm, input, pages, raster | Read a file a row at a time, into 64-bit words |
| slabs, cells, flood | Cut out the marks that stand apart, by flooding many at once |
| separate | Join the remaining runs of black pixels into marks |
| shape, packed, catalog, scans | Keep each different shape once, as a string of bits, and notice a copy of a page |
| buckets | Hash shapes by width, height, holes and rough ink, so that a search probes at most 12 buckets |
| index, family, pivot, fingerprint | Rule out most of a bucket's members, sixteen at a time |
| probe, overlay | Compare packed rows in up to nine positions, for small shapes and for large ones |
| islands, matching, groups | Choose representatives, and give each shape to the closest |
| histogram, typical, unusual | Choose the defaults, and say which shapes stand out |
| views, axes, margins | Look at one page, by rows or by columns, and say what's in its margin |
| evidence, clusters | Choose the marks that count toward bands, and find the bands |
| edges, streaks | Find the scan's black edge, and the streaks |
| faults, verdicts | List a page's bands and streaks, and decide its verdict |
| rows, cuts, causes | Find the rows that each mark may have lost or gained, and each fault's cause |
| sheet, report | Write the output |
| picture, judging, proofs/ | Define the claims' terms, such as a distance or a best cause, and hold the lemmas. None of these is built |
| main.tests, scenes/ | Test the whole command on a simulated machine, with a file for each subject |
| drawings.tests, model.tests | Draw the tests' pages, and hold plain versions to compare the code with |
