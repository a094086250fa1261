// shapesort [FILE...]
//
// Reads scanned pages from the files, or from standard input if there are none.
import cli
import io
import system
import ./groups
import ./netpbm
import ./report
import ./scans { Scans }
import ./typical

// Groups the nearly identical marks on scanned pages, and points out the rows and columns where
// unusual shapes cluster.
data Options {
  files: List<cli.FileOrDash>,       // PBM, PGM or PPM scans, or else standard input
  tolerance: Size?,                  // pixels in which a mark may differ from its representative
  rare: Size?,                       // a group is rare if it has at most this many marks
  show: Size = 30,                   // how many common shapes to draw, and how many rare ones
  marks: Bool,                       // list every mark and its group, in place of the report
  threshold: netpbm.Threshold = 50,  // gray is black below this percentage of white
}

Options is cli.Cli {
  files as "FILE",
  tolerance as "-t --tolerance PIXELS",
  rare as "--rare MARKS",
  show as "--show SHAPES",
  threshold as "--threshold PERCENT"
}

type BadScan { name: Text, page_in_file: Int, problem: netpbm.Problem }

fn read_scan(name: Str, path: Path?, threshold: netpbm.Threshold, edit scans: Scans) {
  contents = io.reader_or_stdin(path).read_all()
  var rest = contents[..], page_in_file = 1
  loop {
    (page, after) = netpbm.read_page(rest, threshold) catch problem {
      fail BadScan { name, page_in_file, problem }
    }

    scans.add_page(name, page)
    if after.is_empty() { return }
    rest = after
    page_in_file += 1
  }
}

fn run(options: Options) -> Text {
  var scans = Scans.new()
  if options.files.is_empty() {
    read_scan("standard input", none, options.threshold, edit scans)
  }

  for file in options.files {
    name = if file.file() is none { "standard input" } else { file.text() }
    read_scan(name, file.path(), options.threshold, edit scans)
  }

  grouping = match options.tolerance {
    some(tolerance) => groups.group_shapes(scans, tolerance)
    none => typical.group_above_noise(scans)
  }

  if options.marks { return report.mark_list(scans, grouping) }
  report.full(scans, grouping, typical.Norms.of(scans, grouping, options.rare), options.show)
}

fn report_error(exit_code: u8, message: Str) -> u8 {
  io.report(exit_code, "shapesort: {system.unquoted_line(message)}")
}

fn main() -> u8 {
  options = cli.read<Options>("shapesort") catch e { return cli.report(e) }
  output = run(options) catch e {
    return match e {
      BadScan(bad) => report_error(1, "{bad.name}, page {bad.page_in_file}: {bad.problem.message}")
      io.Error(error) => report_error(2, error.unquoted())
    }
  }

  io.with_stdout(add => add(output)) catch e {
    return report_error(3, "the output is incomplete: {e.text()}")
  }

  0
}
