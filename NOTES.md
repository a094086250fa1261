# Notes

## Open questions about the spec
There are none.

## Rules that must always hold
1. Every mark belongs to exactly one group. No ink is lost, and none is counted twice.
2. Every mark is within the printed tolerance of its group's representative.
3. Marks with different numbers of holes never share a group.
4. When several representatives qualify, the closest one wins. Looking only in neighboring buckets
   never hides one.
5. A row or column where unusual shapes cluster is pointed out, and a good scan isn't blamed, within the
   limits that README.md gives.
6. A damaged file is refused with a message. It never crashes the command, and there's no report for the
   other pages.
7. A streak that spans the page outside its edges is reported whatever it touches, if its mark is
   unusual. The scan's edge is never called a streak.
8. If the typical letter's group has three or more marks at the starting tolerance, the default never
   leaves it with fewer, and is only raised to join splinters. That's never tried on a group of 100 or
   more, so it costs such a scan no time.
9. A band's printed cause explains exactly as many marks as it says, and no other cause scores higher.
10. `--causes` only adds its own lines.
11. A band of rows and its cause never count a mark that's in the margin or too tall. A band of columns
    and its cause never count one that's in the margin or too wide.
12. The margin never changes a mark's group, and never hides a streak that has a line outside it.
13. A copy of a page never changes the tolerance, a mark's group, or another page's findings. Rules 5
    and 7 hold for it through the page that it names.

## Other rules that a user would notice
A rule about rows holds likewise for columns, and the other way around.

### Marks and groups
- Black pixels that touch, even at a corner, are one mark. So the dot of an i is a mark of its own,
  and so is a speck inside an o, which doesn't change the o's holes.
- "Ink coverage" is a mark's number of black pixels, in steps of one more than the tolerance.
- A representative is a real mark. Of two shapes with as many marks, the one that's met first is chosen
  first. Groups are numbered in the order that their representatives are chosen.
- What's typical is the median over the letters. Specks of at most 3 by 3 pixels are left out of it,
  unless there's nothing else. Of the rest, so are dots and dust: marks with less than a third of the
  ink that over a quarter of them have.

### The default tolerance
It's found in the three steps below, whatever the other options are. To raise it is to add half of
itself, rounded up, but never to go past a third of the typical letter's ink.
- **Starting.** It starts from the lesser of five sixths of the typical width plus height, and that
  third of the ink.
- **Fitting it to the noise.** If the typical letter's group has fewer than three marks, it's raised
  again and again, to the first value at which that group has at least ten. If there's no such value, or
  the group had three or more, it's lowered to 2 more than three times the typical distance at the
  start, if that's lower and rule 8 allows it.
- **Joining splinters.** While the typical letter's group has fewer than 100 marks, it's raised for as
  long as each raise makes that group at least five times as large.

### Bands
- A mark in a rare group isn't unusual if it's within the tolerance of a common group's
  representative that has no more holes. A larger letter than the typical one is allowed up to twice
  the tolerance for this.
- A row is in a cluster if at least three unusual marks cross it, and chance would give so many on fewer
  than one page in twenty. Bands that are at most four pixels apart are joined.
- A mark that's in the margin or too tall has no part in the rate of unusual marks on the rest of the
  page. One that's too tall counts in everything but bands of rows and their causes, such as among the
  100 that get a page refused for its small marks.

### Streaks
- An unusual mark is itself a streak of columns if it covers half of the page's height, is at least
  eight times as long as it's wide, and reaches neither the page's first or last column nor the scan's
  edge. A printed rule can be one.
- In any other unusual mark, a column is solid if it's black from the page's first row to its last, and
  is outside the edge. Neighboring solid columns are one streak, if the page is at least eight times as
  tall as they're wide. It's printed with just those columns, after the other lines about columns, from
  left to right.
- The marks in the margin count toward the scan's edge.

### Causes
- A band's cause is K rows lost before row R, or K extra rows from row R. R is any row of the page, even
  outside the band.
- A cause is tried on each unusual mark that the band counts, if R is one of the mark's rows but not its
  top one. It's tried against every common group's representative, from any page, even one that's in the
  margin, too tall or too wide.
- Lost rows are cut out of the representative, and extra rows out of the mark. The cut begins as far
  below that shape's top as R is below the mark's, and has to leave a row below it. The shape closes up,
  and keeps its width.
- The cause explains the mark if the least distance between two such shapes, whatever their holes, is
  within the tolerance. It then scores the tolerance plus one, minus that distance.
- The highest total score wins. Ties go to the smaller K, then to lost rows, then to the lower R. If the
  winner explains too few marks, the cause is "not found", even if a runner-up explains enough.
- A streak's cause is "not found" if none of its lines is black enough.

### Options
- A margin may be larger than the page.
- Copies are found after `--threshold` has said which pixels are black.
