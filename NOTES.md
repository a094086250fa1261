# Notes

## Open questions about the spec
- **May a cause compare marks with a representative that's too tall?** Such a mark has no part in a band's
  cause, but a representative stands for its group on every page, and only some may be short enough to
  make it too tall. So it may, as one in the margin may. It's never among the marks that a cause explains.

## Rules that must always hold
1. Every mark belongs to exactly one group. No ink is lost, and none is counted twice.
2. Every mark is within the printed tolerance of its group's representative.
3. Marks with different numbers of holes never share a group.
4. When several representatives qualify, the closest one wins. Looking only in neighboring buckets
   never hides one.
5. A row or column where unusual shapes cluster is pointed out, and a good scan isn't blamed, with the
   exceptions that README.md gives under "Using it".
6. A damaged file is refused with a message. It never crashes the command or gives half a report.
7. A streak that spans the page outside its edges is reported whatever it touches, if its mark is
   unusual. The scan's edge is never called a streak.
8. A scan whose typical letter has a group of 100 or more before the default tolerance's last step keeps
   its groups and its speed: that step isn't tried. If this group has three or more marks at the starting
   tolerance, no other step raises it, and it's never lowered so far that the group has fewer than three.
9. A band's printed cause explains exactly as many marks as it says, and no other cause scores higher.
10. `--causes` only adds its own lines. The tolerance, groups, bands and streaks are the same without it.
11. A mark in the margin is never counted in a band, or in a band's cause.
12. The margin never changes a mark's group.
13. A mark that's too tall is never counted in a band of rows or its cause, nor one that's too wide in a
    band of columns or its cause.
14. A streak of columns that's found without a margin is found with one, if any of its columns is outside
    it. Likewise for rows.
15. A copy of a page never changes the tolerance, a mark's group, or another page's findings.

## Other rules that a user would notice
- Black pixels that touch, even at a corner, are one mark. So the dot of an i is a mark of its own,
  and so is a speck inside an o, which doesn't change the o's holes.
- "Ink coverage" is a mark's number of black pixels, in steps of one more than the tolerance.
- A representative qualifies for a mark if it has as many holes, and the two can be overlaid, with each
  of the four edges at most one pixel apart, so that no more pixels differ than the tolerance. So shapes
  whose widths or heights differ by more than two never share a group.
- A representative is a real mark. Shapes with the most exact copies are chosen first, and then those
  met first. Groups are numbered in that order, and a tie in distance goes to the lower number.
- What's typical is the median over the letters. Specks of at most 3 by 3 pixels are left out of it,
  unless there's nothing else. Of the rest, so are dots and dust: marks with less than a third of the
  ink that over a quarter of them have.
- The default tolerance starts from the lesser of five sixths of the typical width plus height and a
  third of the typical ink. If the typical letter's group then has fewer than three marks, it's raised
  by half of itself, rounded up, again and again, but never past that third of the ink. The default is
  the first raised value at which the typical letter's group has at least ten marks.
- If there's no such value, or nothing was raised, the default is the lesser of the starting tolerance
  and 2 more than three times the typical distance under it. But the starting tolerance is kept if the
  lower one would take the typical letter's group from three or more marks to fewer than three.
- Either way, there's one last step. While the typical letter's group has fewer than 100 marks, the default
  is tried raised by half of itself, rounded up, but never past that third of the ink. That value is taken
  if it makes the group at least five times as large, and else the step ends.
- `--marks` has the same default, and `--rare` has no part in it. Straight-sided letters get no extra
  tolerance, since a thinner stroke looks like a lost line.
- A shape is unusual if its group is much smaller than the typical one, and a cluster is a band of rows
  or columns with more of those than chance would put there. The usual shapes are taken to be the good
  ones, and there's no comparison with a good scan.
- A mark in a rare group isn't unusual if it's within the tolerance of a common group's
  representative that has no more holes. A larger letter than the typical one is allowed up to twice
  the tolerance for this. It doesn't change the mark's group.
- A row or column is in a cluster if at least three unusual marks cross it, and chance would give so
  many on fewer than one page in twenty. Bands that are at most four pixels apart are joined.
- A mark is too tall if it covers at least half of the page's height, and is over three times as tall as
  the typical letter. It has no part in bands of rows: their counts, the rate on the rest of the page,
  "no ink" or their causes. It counts everywhere else. Likewise for too wide, and columns.
- An unusual mark is itself a streak of columns if it covers half of the page's height, is at least
  eight times as long as it's wide, and reaches neither the page's first or last column nor the scan's
  edge. A printed rule can be one. This rule and the next hold likewise for rows.
- In any other unusual mark, a column is solid if it's black from the page's first row to its last, and
  is outside the edge. Neighboring solid columns are one streak, if the page is at least eight times as
  tall as they're wide. It's printed with just those columns, after the other lines about columns, from
  left to right.
- `--causes` prints a line under each streak, and under each band but one with "no ink". With `--marks`
  it changes nothing. The rules below are for rows, and hold likewise for columns.
- A band's cause is K rows lost before row R, or K extra rows from row R. R is any row of the page, even
  outside the band. K runs from 1 to half of the typical letter's height, rounded up.
- A cause is tried on each unusual mark that the band counts, if R is one of the mark's rows but not its
  top one, against every common group's representative, from any page. Lost rows are cut out of the
  representative, and extra rows out of the mark. The cut begins as far below that shape's top as R is
  below the mark's, and has to leave a row below it. The shape closes up, and keeps its width.
- The cause explains the mark if the least distance between two such shapes, whatever their holes, is
  within the tolerance. It then scores the tolerance plus one, minus that distance.
- The highest total score wins. Ties go to the smaller K, then to lost rows, then to the lower R. If the
  winner explains fewer than three marks, or under a third of the band's unusual ones, the cause is "not
  found", even if a runner-up explains enough.
- A streak's cause lists those of its rows in which its own mark's black pixels number at least nine
  tenths of its length, with neighbors joined into ranges. If there are none, it's "not found".
- A page's margin is its first and last `--margin` rows and columns, and may be larger than the page. A
  mark is in it if any of its black pixels is. The heading counts those marks, if there are any.
- The margin leaves out a streak of columns just if all of its columns are among the page's first and last
  `--margin`, and it's shorter than the page. The marks in the margin still make up the scan's edge.
- Apart from streaks, a page's findings come from its other marks alone: their counts, the rate of unusual
  marks on the rest of the page, and "no ink". The page keeps its size, and its lines their numbers.
- A page with no streak to report, and whose marks are all in the margin, is "not checked, since every mark
  is in the margin", even if no group counts as rare. A page with no marks is still "blank".
- The marks in the margin count toward the summary, the tolerance, the sheet, `--marks` and what's
  typical, rare or unusual. So a cause may be tried against a representative that's in the margin.
- A mark that's too tall or too wide counts among the 100 that get a page refused for its small marks. That
  finding has no cause, and takes the place of the line for a page with no fault.
- A copy's bands and streaks are only printed under the page that it names, which is how rules 5 and 7
  hold for it. Black pixels are compared after `--threshold`. Blank pages are never copies.
- If any page is damaged or cut short, there's no report for the others.
