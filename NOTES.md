# Notes

## Open questions about the spec
- **Which representatives "qualify"?** The spec has a mark compared only with those in neighboring
  buckets, so the answer could depend on where a bucket happens to end. Here it never does. A
  representative qualifies if it has as many holes as the mark, and the two can be overlaid, with
  each of the four edges at most one pixel apart, so that no more pixels differ than the tolerance.
  So shapes whose widths or heights differ by more than two never share a group.
- **What's an "unusual" shape, and a "cluster"?** The spec doesn't say. A shape is unusual if its
  group is much smaller than the typical one, and a cluster is a band of rows or columns with more
  of those than chance would put there.

## Rules that must always hold
1. Every mark belongs to exactly one group. No ink is lost, and none is counted twice.
2. Every mark is within the pixel tolerance of its group's representative.
3. Marks with different numbers of holes never share a group.
4. When several representatives qualify, the closest one wins. Looking only in neighboring buckets
   never hides one.
5. A row or column where unusual shapes cluster is pointed out, and a good scan isn't blamed.
6. A damaged file is refused with a message. It never crashes the command or gives half a report.
