// What the command prints. Pages and groups are numbered from 1, and rows and columns from 0.
import ./groups { Grouping }
import ./scans { Scans }

pub fn summary(scans: Scans, grouping: Grouping) -> Text {
  marks = scans.pages.sum(page => page.marks.size).with_noun("mark")
  pages = scans.pages.size.with_noun("page")
  groups = grouping.groups.size.with_noun("group")
  "{marks} on {pages}, in {groups}, with a tolerance of {grouping.tolerance.with_noun("pixel")}.\n"
}

pub fn mark_list(scans: Scans, grouping: Grouping) -> Text {
  var text = "page\tleft\ttop\twidth\theight\tholes\tink\tgroup\tdistance\n"
  for index, page in scans.pages {
    for mark in page.marks {
      shape = scans.shape(mark.shape)
      membership = grouping.memberships[mark.shape]
      text.add("{index + 1}\t{mark.left}\t{mark.top}\t{shape.width}\t{shape.height}\t")
      text.add("{shape.holes}\t{shape.ink}\t{membership.group + 1}\t{membership.distance}\n")
    }
  }

  text
}
