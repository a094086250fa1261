// What the command prints. Pages and groups are numbered from 1, and rows and columns from 0.
import printf
import ./clusters { Span }
import ./faults { Axis, Fault }
import ./groups { Grouping }
import ./scans { Scans }
import ./typical { Norms }
import ./unusual

pub fn full(scans: Scans, grouping: Grouping, norms: Norms) -> Text {
  is_unusual = unusual.unusual_shapes(scans, grouping, norms)
  var text = summary(scans, grouping)
  for index, page in scans.pages {
    text.add("\nPage {index + 1} ({printf.replace_control_chars(page.file)}), ")
    text.add("{page.width} x {page.height} pixels, {page.marks.size.with_noun("mark")}:\n")
    found = faults.find_faults(scans, page, is_unusual, norms)
    if found.is_empty() { text.add("  no cluster of unusual shapes\n") }
    for fault in found { text.add("  {describe(fault)}\n") }
  }

  text
}

fn describe(fault: Fault) -> Text {
  match fault {
    :cluster(axis, band) => {
      var text = "{lines(axis, band.span)}: {band.unusual} of {band.marks} marks are unusual"
      if band.blank is some(blank) { text.add(", with no ink in {lines(axis, blank)}") }
      text
    }
    :streak(axis, span, length) => "{lines(axis, span)}: a streak, {length} pixels long"
  }
}

fn lines(axis: Axis, span: Span) -> Text {
  last = span.end - 1
  if span.start == last { "{axis.noun} {last}" } else { "{axis.noun}s {span.start}-{last}" }
}

fn summary(scans: Scans, grouping: Grouping) -> Text {
  marks = scans.pages.sum(page => page.marks.size).with_noun("mark")
  pages = scans.pages.size.with_noun("page")
  groups = grouping.groups.size.with_noun("group")
  "{marks} on {pages}, in {groups}, with a tolerance of {grouping.tolerance.with_noun("pixel")}.\n"
}

pub fn mark_list(scans: Scans, grouping: Grouping) -> Text {
  var text = "page\tleft\ttop\twidth\theight\tholes\tink\tgroup\tdistance\n"
  for index, page in scans.pages {
    for mark in page.marks {
      shape = scans.shape(mark.shape)
      membership = grouping.memberships[mark.shape]
      text.add("{index + 1}\t{mark.left}\t{mark.top}\t{shape.width}\t{shape.height}\t")
      text.add("{shape.holes}\t{shape.ink}\t{membership.group + 1}\t{membership.distance}\n")
    }
  }

  text
}
