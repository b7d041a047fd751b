// Collects the output, and indents its lines.

// A line's indentation is written along with its first character, so an empty line gets none.
pub type Writer {
  output: Text = "",
  indentation: Text = "",
  open_indents: List<OpenIndent> = [],
  owed_margins: Text = "",  // Margins that ended while their line was still empty.
}

// The sizes of the writer's fields when an indent or a margin began.
type OpenIndent { output_size: Size, indentation_size: Size }

pub fn Writer.new() -> Writer { Writer {} }

pub fn Writer.write(edit self, text: Str) {
  var rest = text
  while rest.find('\n') is some(end) {
    decreases rest.size

    @write_verbatim(rest[..end + 1])
    rest = rest[end + 1..]
  }

  @write_verbatim(rest)
}

// Writes text without indenting any line but its first.
pub fn Writer.write_verbatim(edit self, text: Str) {
  first = text.get(0) else return
  if @is_at_line_start() and first is not '\n' | '\r' {
    @output.add(@indentation)
    @output.add(@owed_margins)
  }

  @owed_margins.clear()
  @output.add(text)
}

pub fn Writer.end_line(edit self) {
  if not @is_at_line_start() { @write("\n") }
}

pub fn Writer.begin_indent(edit self, step: Str) {
  @open_indents.push(OpenIndent { output_size: @output.size, indentation_size: @indentation.size })
  @indentation.add(step)
}

pub fn Writer.end_indent(edit self) { @indentation.truncate(@pop_indent().indentation_size) }

// A margin is an indent at the start of a line, and plain text anywhere else.
pub fn Writer.begin_margin(edit self, margin: Str) {
  if @is_at_line_start() {
    @begin_indent(margin)
  } else {
    @write(margin)
    @begin_indent("")
  }
}

pub fn Writer.end_margin(edit self) {
  began = @pop_indent()
  if @output.size == began.output_size {
    @owed_margins.insert(0, @indentation[began.indentation_size..])
  }

  @indentation.truncate(began.indentation_size)
}

pub fn Writer.finish(take self) -> Text { @output }

fn Writer.pop_indent(edit self) -> OpenIndent {
  @open_indents.pop() else panic("an indent ends only after it begins")
}

fn Writer.is_at_line_start(self) -> Bool { @output.is_empty() or @output.ends_with("\n") }
