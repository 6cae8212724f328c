// Decides what -o may replace. Readings may be the only copy, so the chart is never saved over
// them, whichever fan's they are.
import cli
import io
import ./failure { Failure }

// The two checks overlap for an ordinary input file, but each stops something that the other lets
// by. Only the first protects an input that's a pipe, that a standard stream is sent to, or whose
// first heading begins as a chart does. Only the second protects readings that aren't among the
// `inputs`.
pub fn check_may_replace(out: cli.File, inputs: [cli.File]) {
  check_is_no_input(out, inputs)
  check_contents(out)
}

fn check_is_no_input(out: cli.File, inputs: [cli.File]) {
  for file in inputs {
    if io.is_same_file(file.path(), out.path()) {
      fail Failure.bad_input("--out would overwrite the readings in {file.text()}")
    }
  }
}

// These are only added to, even if the shell sends them to a file.
const standard_streams: List<Text> = ["/dev/stdout", "/dev/stderr", "/dev/fd/1", "/dev/fd/2"]

fn check_contents(out: cli.File) {
  if standard_streams.has(out.text()) or io.stat(out.path())?.kind != :file { return }
  may_replace = is_empty_or_chart(out.path()) catch e {
    fail Failure.bad_input("--out won't overwrite a file that it can't read: {e.unquoted()}")
  }

  if not may_replace {
    fail Failure.bad_input(
      "--out would overwrite {out.text()}, which doesn't begin with <svg or <?xml"
    )
  }
}

fn is_empty_or_chart(path: Path) -> Bool {
  var buffer: [u8; 5] = [0; 5]
  size = io.open(path).read_at(0, edit buffer)
  size == 0 or buffer[..size].starts_with("<svg") or buffer[..size].starts_with("<?xml")
}
