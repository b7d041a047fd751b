// Collects the output, and indents its lines.

// A line's indentation is written along with its first character, so an empty line gets none.
pub type Writer {
  output: Text = "",
  indentation: Text = "",
  outer_sizes: List<Size> = [],  // The size of `indentation` before each open indent began.
}

pub fn Writer.new() -> Writer { Writer {} }

pub fn Writer.write(edit self, text: Str) {
  var rest = text
  while rest.find('\n') is some(end) {
    decreases rest.size

    @write_verbatim(rest[..end + 1])
    rest = rest[end + 1..]
  }

  @write_verbatim(rest)
}

// Writes text without indenting any line but its first.
pub fn Writer.write_verbatim(edit self, text: Str) {
  first = text.get(0) else return
  if @is_at_line_start() and first is not '\n' | '\r' { @output.add(@indentation) }
  @output.add(text)
}

pub fn Writer.begin_indent(edit self, step: Str) {
  @outer_sizes.push(@indentation.size)
  @indentation.add(step)
}

pub fn Writer.end_indent(edit self) {
  @indentation.truncate(@outer_sizes.pop() else panic("an indent ends only after it begins"))
}

pub fn Writer.finish(take self) -> Text { @output }

fn Writer.is_at_line_start(self) -> Bool { @output.is_empty() or @output.ends_with("\n") }
