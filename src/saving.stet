// Saves the table, and decides which files it may replace: never an input, and otherwise only an
// empty file or an earlier table.
import cli
import io
import system
import ./group_table { Row }

pub data NotSaved { reason: LogLine }

pub fn save_table(file: cli.File, rows: [Row], inputs: [cli.File]) {
  {
    for at, input in inputs {
      invariant every done in inputs[..at] { is_known_apart(file.path(), done) }

      if io.is_same_file(file.path(), input.path()) {
        fail NotSaved { reason: "it would replace the input {input}" }
      }
    }

    text = group_table.text(rows)
    check_replaceable(file.path())
    io.save(file.path(), text)
  } catch io.Error(e) {
    fail NotSaved { reason: "{e.reason}" }
  }
}

// io.save adds to these, even if they've been sent to a file. Any other name under /dev that leads
// to a file, such as /dev/stdin, replaces it.
const own_outputs: List<Text> = ["/dev/stdout", "/dev/stderr", "/dev/fd/1", "/dev/fd/2"]

// Fails if saving would replace a file that's neither empty nor a table. What isn't a file is left
// to io.save, which writes to a device and refuses the rest.
fn check_replaceable(path: Path) {
  if own_outputs.has(path.display()) or io.stat(path)?.kind is not some(:file) { return }

  var start = List.filled(max_header_size, u8(0))
  size = io.open(path).read_at(0, edit start) catch e {
    fail NotSaved { reason: "the file that's there can't be read: {e.reason}" }
  }

  if size > 0 and not has_header(start[..size]) {
    header = system.unquoted_line(group_table.header)
    fail NotSaved { reason: "it would replace a file whose first line isn't {header}" }
  }
}

// The most bytes that a table's first line can take, with a byte-order mark and CR LF.
const max_header_size = 3 + group_table.header.size + 2

// Whether a file that starts with these bytes has a table's first line, which a spreadsheet may
// have saved again. That takes `max_header_size` bytes, or all of a shorter file.
fn has_header(start: [u8]) -> Bool {
  line = start.strip_prefix("\u{feff}") else start
  rest = line.strip_prefix(group_table.header) else return false
  rest.is_empty() or rest.starts_with("\n") or rest.starts_with("\r\n")
}

// The rest is for the claims on `run` in main.stet. It spells the rule out again, with no constant
// or helper from above, so that one slip can't change both the code and its check.

// Whether `path` has been compared with this input, and was found to be another file.
pub spec fn is_known_apart(path: Path, input: cli.File) -> Bool {
  io.is_same_file(path, input.path()) returned false
}

// Whether all that was seen at `path` shows that saving there loses nothing but an earlier table.
pub spec fn is_known_safe(path: Path) -> Bool {
  path.display() is "/dev/stdout" | "/dev/stderr" | "/dev/fd/1" | "/dev/fd/2"
    or any io.stat(looked_at) returned found {
      looked_at == path and found?.kind is not some(:file)
    }
    or every contents: List<u8> {
      if io.holds(path.display(), contents) { contents.is_empty() or begins_as_table(contents) }
    }
}

spec fn begins_as_table(contents: [u8]) -> Bool {
  text = contents.strip_prefix("\u{feff}") else contents
  text == "id,group,status".bytes
    or text.starts_with("id,group,status\n")
    or text.starts_with("id,group,status\r\n")
}
