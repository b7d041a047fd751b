// Collects the output, and indents its lines.

part proofs/writer

import ./indentation { Indentation, is_spaces_or_tabs }

// A line's indentation is written along with its first character, so an empty line gets none.
//
// It holds bytes, since JavaScript copies a whole Text that's read after it grew.
pub type Writer {
  pub readonly output: List<u8> = [],
  indentation: Indentation,

  // Whether the last line break was in verbatim text, and only margins have been written since.
  is_after_verbatim_break: Bool = false,
}

pub spec fn starts_a_line(before: [u8]) -> Bool {
  before.size == 0 or before[before.size - 1] == '\n'
}

// The text without the spaces and tabs that its lines start with.
pub spec fn unindented(text: [u8]) -> [u8] { continued([], text) }

pub spec fn continued(kept: [u8], more: [u8]) -> [u8] {
  last = more.last() else return kept
  before = continued(kept, more[..more.size - 1])
  if last is ' ' | '\t' and starts_a_line(before) { before } else { before + [last] }
}

pub spec fn Writer.indents_with_spaces_or_tabs(self) -> Bool {
  @indentation.has_only_spaces_or_tabs()
}

// Whether this writer has added `text` since it was `before`, and otherwise only indentation.
pub spec fn Writer.has_added(self, before: Writer, text: [u8]) -> Bool {
  not before.indents_with_spaces_or_tabs()
    or (@indents_with_spaces_or_tabs()
      and unindented(@output) == continued(unindented(before.output), text))
}

// The text up to and including its first line break.
pub spec fn first_line(text: [u8]) -> [u8] {
  if text.find_where(byte => byte == '\n') is some(end) { text[..end + 1] } else { text }
}

// Whether the current line can get no more indentation.
pub spec fn Writer.is_past_indentation(self) -> Bool {
  @is_after_verbatim_break or not starts_a_line(@output)
}

// Whether this writer has only added to what it held `before`. If it was past its indentation then,
// it went on with `text` exactly. Unless that `ends_line`, it's added no more and is still past it.
pub spec fn Writer.has_gone_on(self, before: Writer, text: [u8], ends_line: Bool) -> Bool {
  appears_at(@output, before.output, 0)
    and (not before.is_past_indentation()
      or (appears_at(@output, text, before.output.size)
        and (ends_line
          or (@output.size == before.output.size + text.size and @is_past_indentation()))))
}

// Whether the output ends with `text`, and has only gained indentation before that.
pub spec fn Writer.has_ended_with(self, before: Writer, text: [u8]) -> Bool {
  at = @output.size - text.size
  at >= 0
    and appears_at(@output, text, at)
    and (not before.indents_with_spaces_or_tabs()
      or unindented(@output[..at]) == unindented(before.output))
}

pub fn Writer.new(step: Str) -> Writer {
  claim result.output == "" and result.indents_with_spaces_or_tabs() == is_spaces_or_tabs(step)

  Writer { indentation: Indentation(step) }
}

pub fn Writer.write(edit self, text: Str) {
  claim @has_added(old self, text)
  claim starts_a_line(@output) == starts_a_line(old @output + text)
  claim @has_gone_on(old self, first_line(text), text.bytes.has('\n'))

  var rest = text
  while rest.find('\n') is some(end) {
    decreases rest.size

    spec done = text.bytes[..text.size - rest.size]

    invariant rest.size <= text.size and text == done + rest and @has_added(old self, done)
    invariant starts_a_line(@output) == starts_a_line(old @output + done)

    // The first line is written whole by the first pass, and later passes only add to it.
    invariant if done.size == 0 {
      identical(self, old self)
    } else {
      text.bytes.has('\n') and @has_gone_on(old self, first_line(text), true)
    }

    @write_unsplit(rest[..end + 1])
    rest = rest[end + 1..]
  }

  proof continues_in_parts(unindented(old @output), text.bytes[..text.size - rest.size], rest)
  @write_unsplit(rest)
}

// Writes text without indenting any line that begins at one of its line breaks, even the last.
pub fn Writer.write_verbatim(edit self, text: Str) {
  claim @has_added(old self, text)
  claim starts_a_line(@output) == starts_a_line(old @output + text)
  claim @output.last_items(text.size) == text
  claim @has_ended_with(old self, text) and @has_gone_on(old self, text, false)
  claim text.is_empty() or @is_past_indentation()

  @write_unsplit(text)
  if text.ends_with("\n") { @is_after_verbatim_break = true }
}

// Writes text in one piece, after any indentation that's due.
fn Writer.write_unsplit(edit self, text: Str) {
  claim @has_added(old self, text)
  claim starts_a_line(@output) == starts_a_line(old @output + text)
  claim @has_ended_with(old self, text) and @has_gone_on(old self, text, text.ends_with("\n"))
  claim if (old self).is_past_indentation() { @output == old @output + text }

  first = text.get(0) else return
  if @is_at_line_start() and not @is_after_verbatim_break and first is not '\n' | '\r' {
    @indentation.write_due(edit @output)
    proof if @indents_with_spaces_or_tabs() {
      indentation_is_dropped(old @output, @output[(old @output).size..])
    }
  }

  @indentation.note_write()
  @is_after_verbatim_break = false
  @output.extend(text)
}

pub fn Writer.end_line(edit self) {
  claim @has_added(old self, if starts_a_line(old @output) { "" } else { "\n" })

  if not @is_at_line_start() { @write("\n") }
}

pub fn Writer.begin_indent(edit self) {
  claim @has_added(old self, "")
  claim @has_gone_on(old self, "", false)

  @indentation.begin_indent()
}

pub fn Writer.end_indent(edit self) {
  claim @has_added(old self, "")
  claim @has_gone_on(old self, "", false)

  @indentation.end_indent()
}

// A margin is an indent at the start of a line, and plain text anywhere else.
pub fn Writer.begin_margin(edit self, margin: Str) {
  claim if is_spaces_or_tabs(margin) { @has_added(old self, margin) }
  claim if is_spaces_or_tabs(margin) { @has_gone_on(old self, margin, false) }

  if not @is_at_line_start() and not @is_after_verbatim_break {
    @indentation.begin_margin("")  // This is for `end_margin` to end.
    @write_unsplit(margin)
    return
  }

  @indentation.begin_margin(margin)

  // This line won't be indented, but the margin is the caller's own spaces, so it stays.
  if @is_after_verbatim_break { @output.extend(margin) }
}

pub fn Writer.end_margin(edit self) {
  claim @has_added(old self, "")
  claim @has_gone_on(old self, "", false)

  @indentation.end_margin()
}

pub fn Writer.finish(take self) -> Text {
  @output.into_text() else panic("only whole texts are written")
}

fn Writer.is_at_line_start(self) -> Bool { @output.is_empty() or @output.ends_with("\n") }
