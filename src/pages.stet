// Reads a file's pages a row at a time, so that neither the file nor a page is ever held whole.
import io
import ./netpbm { Problem, Threshold }
import ./input as pieces { Input, Source }
import ./scans { Scans }

must only panic explicitly

pub data BadScan { name: Text, page_in_file: Int, problem: Problem }

pub fn read_file(name: Str, path: Path?, threshold: Threshold) -> Scans {
  read_pages(name, io.reader_or_stdin(path), threshold)
}

fn read_pages<S: Source>(name: Str, take source: S, threshold: Threshold) -> Scans {
  var input = Input.new(source), scans = Scans.new()
  loop {
    is_last = read_page(name, edit input, threshold, edit scans) catch Problem(problem) {
      fail BadScan { name, page_in_file: scans.pages.size + 1, problem }
    }

    if is_last { return scans }
  }
}

// Returns whether it was the file's last.
fn read_page<S: Source>(
  name: Str,
  edit input: Input<S>,
  threshold: Threshold,
  edit scans: Scans,
) -> Bool {
  header = input.read_header()
  scans.add_page(name, header.width, header.height, (edit words) => {
    input.read_row(header, threshold, edit words)
  })

  input.end_page()
}
