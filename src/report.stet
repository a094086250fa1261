// What the command prints. Pages and groups are numbered from 1, and rows and columns from 0.
import parallel
import printf
import ./axes { Axis, Span }
import ./causes { Cause, Explainer, Finding }
import ./faults { Fault }
import ./groups { Grouping }
import ./margins { Margin }
import ./scans { Scans }
import ./sheet { Card, Style }
import ./slabs { Mark }
import ./typical { Norms }
import ./unusual
import ./verdicts { Verdict }
import ./views { PageView }

// Each page is a job of its own, unless there are this many or more. Then neighbors share one.
const max_jobs = 500

// The findings come last, so that they're still on the screen after a long sheet.
pub fn full(
  scans: Scans,
  grouping: Grouping,
  norms: Norms,
  margin: Margin,
  max_shown: Size,
  with_causes: Bool,
) -> Text {
  is_unusual = unusual.unusual_shapes(scans, grouping, norms)
  explainer: Explainer? = if with_causes { Explainer.new(scans, grouping, norms) } else { none }
  pages_per_job = 1 + scans.pages.size / max_jobs
  var parts = parallel.filled_by(scans.pages.size.ceil_div(pages_per_job), job => {
    var text = ""
    for index in job * pages_per_job..min((job + 1) * pages_per_job, scans.pages.size) {
      view = PageView { scans, page: scans.pages[index], is_unusual, norms, margin }
      add_heading(edit text, index, view)
      add_findings(edit text, view, explainer)
    }

    text
  })

  parts.insert(0, summary(scans, grouping) + "\n" + sheets(scans, grouping, norms, max_shown))
  parts.join("")
}

fn add_heading(edit text: Text, index: Int, view: PageView) {
  page = view.page
  text.add("Page {index + 1} ({printf.replace_control_chars(page.file)}), ")
  text.add("{page.width} x {page.height} pixels, {page.marks.size.with_noun("mark")}")
  left_out = page.marks.count(mark => view.is_in_margin(mark))
  if left_out > 0 { text.add(" ({left_out.with_commas()} in the margin)") }
  text.add(":\n")
}

fn add_findings(edit text: Text, view: PageView, explainer: Explainer?) {
  verdict = verdicts.decide(view)
  var findings = verdict.faults().map(fault => Finding { fault })
  if explainer is some(given) { given.add_causes(view, edit findings) }

  add_verdict(edit text, verdict)
  for finding in findings {
    text.add("  {describe_fault(finding.fault)}\n")
    if finding.cause is some(cause) {
      text.add("    cause: {describe_cause(finding.fault.axis(), cause)}\n")
    }
  }
}

fn add_verdict(edit text: Text, verdict: Verdict) {
  match verdict {
    :copied(first) => text.add("  a copy of page {first + 1}\n")
    :outnumbered(_) => text.add("  not checked, since small marks outnumber its letters\n")
    :faulty(_) => {}  // The faults say it all.
    :blank => text.add("  blank, or too faint for --threshold\n")
    :all_in_margin => text.add("  not checked, since every mark is in the margin\n")
    :nothing_rare =>
      text.add("  not checked, since no group counts as rare. Try a higher --tolerance or --rare\n")
    :mostly_unusual(odd, marks) => {
      share = "{odd.with_commas()} of {marks.with_commas()}"
      text.add("  no cluster, but {share} marks are unusual, which could hide one\n")
    }
    :passed => text.add("  no cluster of unusual shapes\n")
  }
}

fn sheets(scans: Scans, grouping: Grouping, norms: Norms, max_shown: Size) -> Text {
  var by_size = List.filled_by(grouping.groups.size, number => number)
  by_size.sort_by_int(number => -grouping.groups[number].size)
  first_rare = by_size.partition_point(number => not norms.is_rare(grouping.groups[number]))
  var text = ""
  for (title, numbers) in [
    ("Common shapes", by_size[..first_rare]),
    ("Rare shapes, with at most {norms.rare_size.with_noun("mark")}", by_size[first_rare..]),
  ] {
    shown = numbers.first_items(max_shown)
    if shown.is_empty() { continue }
    text.add(title)
    if shown.size < numbers.size {
      text.add(" (the largest {shown.size.with_commas()} of {numbers.size.with_commas()} groups)")
    }

    text.add(":\n\n{sheet.lay_out(cards(scans, grouping, norms, shown))}")
  }

  text
}

// A rare group's caption also says where its first mark is.
fn cards(scans: Scans, grouping: Grouping, norms: Norms, numbers: [Int]) -> List<Card> {
  first_marks = first_marks_of(scans, grouping, numbers)
  numbers.map(number => {
    group = grouping.groups[number]
    shape = scans.shape(group.representative)
    var caption: List<Text> = [
      "#{number + 1}: {group.size.with_noun("mark")}",
      "{shape.width}x{shape.height}, {shape.holes.with_noun("hole")}",
    ]

    if norms.is_rare(group) {
      (index, mark) = first_marks[number] else panic("a group has its representative in it")
      caption.push("p.{index + 1} at {mark.left},{mark.top}")
    }

    Card.new(shape, Style.for_letters(norms.height), caption)
  })
}

// Returns each group's first mark and its page, going only as far as it takes to find those wanted.
fn first_marks_of(scans: Scans, grouping: Grouping, wanted: [Int]) -> List<(Int, Mark)?> {
  var first_marks = List<(Int, Mark)?>.filled(grouping.groups.size, none), found = 0
  for index, page in scans.pages {
    for mark in page.marks {
      edit first = first_marks[grouping.memberships[mark.shape].group]
      if first is none { first = (index, mark) }
    }

    while found < wanted.size and first_marks[wanted[found]] is not none { found += 1 }
    if found == wanted.size { break }
  }

  first_marks
}

fn describe_fault(fault: Fault) -> Text {
  match fault {
    :cluster(axis, band) => {
      var text = "{lines(axis, band.span)}: {band.unusual} of {band.marks} marks are unusual"
      if band.blank is some(blank) { text.add(", with no ink in {lines(axis, blank)}") }
      text
    }
    :streak(streak) => "{lines(streak.axis, streak.span)}: a streak, {streak.length} pixels long"
  }
}

fn describe_cause(axis: Axis, cause: Cause) -> Text {
  match cause {
    :cut(cut, explained) => {
      noun = if cut.count == 1 { "{axis.noun}" } else { "{axis.noun}s" }
      what = match cut.change {
        :lost => "{noun} lost before"
        :extra => "extra {noun} from"
      }

      "{cut.count} {what} {axis.noun} {cut.line} (explains {explained} marks)"
    }
    :black(spans) => "black in {spans.map(span => lines(axis, span)).join(", ")}"
    :not_found => "not found"
  }
}

fn lines(axis: Axis, span: Span) -> Text {
  last = span.end - 1
  if span.start == last { "{axis.noun} {last}" } else { "{axis.noun}s {span.start}-{last}" }
}

fn summary(scans: Scans, grouping: Grouping) -> Text {
  sizes = scans.pages.filter_map(page => if page.copy_of is none { page.marks.size } else { none })
  (marks, pages) = (sizes.sum().with_noun("mark"), sizes.size.with_noun("page"))
  groups = grouping.groups.size.with_noun("group")
  "{marks} on {pages}, in {groups}, with a tolerance of {grouping.tolerance.with_noun("pixel")}.\n"
}

pub fn mark_list(scans: Scans, grouping: Grouping) -> Text {
  var text = "page\tleft\ttop\twidth\theight\tholes\tink\tgroup\tdistance\n"
  for index, page in scans.pages {
    for mark in page.marks {
      shape = scans.outline(mark.shape)
      membership = grouping.memberships[mark.shape]
      text.add("{index + 1}\t{mark.left}\t{mark.top}\t{shape.width}\t{shape.height}\t")
      text.add("{shape.holes}\t{shape.ink}\t{membership.group + 1}\t{membership.distance}\n")
    }
  }

  text
}
