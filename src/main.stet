// shapesort [FILE...]
//
// Reads scanned pages from the files, or from standard input if there are none.
import cli
import cores
import io
import system
import ./groups
import ./margins { Margin }
import ./netpbm
import ./pages { BadScan }
import ./report
import ./scans { Scans }
import ./typical

// Groups the nearly identical marks on scanned pages, and points out the rows and columns where
// unusual shapes cluster.
data Options {
  files: List<cli.FileOrDash>,       // PBM, PGM or PPM scans, or else standard input
  tolerance: Size?,                  // pixels in which a mark may differ from its representative
  rare: Size?,                       // a group is rare if it has at most this many marks
  show: Size = 30,                   // how many common shapes to draw, and how many rare ones
  margin: Margin = 0,                // leave marks this near a side out of a page's findings
  causes: Bool,                      // say what the scanner did, under each band and streak
  marks: Bool,                       // list every mark and its group, in place of the report
  threshold: netpbm.Threshold = 50,  // gray is black below this percentage of white
}

Options is cli.Cli {
  files as "FILE",
  tolerance as "-t --tolerance PIXELS",
  rare as "--rare MARKS",
  show as "--show SHAPES",
  margin as "--margin PIXELS",
  threshold as "--threshold PERCENT"
}

fn read_scans(files: [cli.FileOrDash], threshold: netpbm.Threshold) -> Scans {
  if files.is_empty() { return pages.read_file("standard input", none, threshold) }

  // Streams are read in turn, since two of them may be the same one, or have the same writer.
  if files.size > 1 and files.all(is_regular) {
    return cores.fold(
      files,
      :in_order,
      Scans.new(),
      file => read_operand(file, threshold),
      (edit scans, take later) => scans.append(later),
    )
  }

  var scans = read_operand(files[0], threshold)
  for file in files[1..] { scans.append(read_operand(file, threshold)) }
  scans
}

fn read_operand(file: cli.FileOrDash, threshold: netpbm.Threshold) -> Scans {
  name = if file.file() is none { "standard input" } else { file.text() }
  pages.read_file(name, file.path(), threshold)
}

// If a file can't be looked at, the error is left for when it's read.
fn is_regular(file: cli.FileOrDash) -> Bool {
  path = file.path() else return false
  stat = io.stat(path) catch _ { return false }
  stat?.kind == :file
}

fn run(options: Options) -> Text {
  var scans = read_scans(options.files, options.threshold)
  scans.close()
  grouping = match options.tolerance {
    some(tolerance) => groups.group_shapes(scans, tolerance)
    none => typical.group_above_noise(scans)
  }

  if options.marks { return report.mark_list(scans, grouping) }
  norms = typical.Norms.of(scans, grouping, options.rare)
  report.full(scans, grouping, norms, options.margin, options.show, options.causes)
}

fn report_error(exit_code: u8, message: Str) -> u8 {
  io.report(exit_code, "shapesort: {system.unquoted_line(message)}")
}

fn main() -> u8 {
  options = cli.read<Options>("shapesort") catch e { return cli.report(e) }
  output = run(options) catch e {
    return match e {
      BadScan(bad) => report_error(1, "{bad.name}, page {bad.page_in_file}: {bad.problem.message}")
      io.Error(error) => report_error(2, error.unquoted())
    }
  }

  io.with_stdout(add => add(output)) catch e {
    return report_error(3, "the output is incomplete: {e.text()}")
  }

  0
}
