// Collects the output, and indents its lines.

part proofs/writer

// A line's indentation is written along with its first character, so an empty line gets none.
//
// It holds bytes, since JavaScript copies a whole Text that's read after it grew.
pub type Writer {
  step: Text,  // What each indent adds.
  pub readonly output: List<u8> = [],
  indentation: List<u8> = [],    // The indents and margins that are open.
  open_starts: List<Size> = [],  // Where each of those starts in `indentation`.

  // An empty line is due the part of `indentation` that began before it, and then what has begun
  // since. A margin is due even if it has ended, and an indent only while it's open.
  inherited_size: Size = 0,
  new_margins: List<u8> = [],
  new_indents: List<Size> = [],  // Where each goes in `new_margins`.

  // Whether the last line break was in verbatim text, and only margins have been written since.
  is_after_verbatim_break: Bool = false,
}

pub spec fn is_spaces_or_tabs(text: [u8]) -> Bool {
  every byte in text { byte is ' ' | '\t' }
}

pub spec fn starts_a_line(before: [u8]) -> Bool {
  before.size == 0 or before[before.size - 1] == '\n'
}

// The text without the spaces and tabs that its lines start with.
pub spec fn unindented(text: [u8]) -> [u8] { continued([], text) }

pub spec fn continued(kept: [u8], more: [u8]) -> [u8] {
  last = more.last() else return kept
  before = continued(kept, more[..more.size - 1])
  if last is ' ' | '\t' and starts_a_line(before) { before } else { before + [last] }
}

pub spec fn Writer.indents_with_spaces_or_tabs(self) -> Bool {
  is_spaces_or_tabs(@step) and is_spaces_or_tabs(@indentation) and is_spaces_or_tabs(@new_margins)
}

// Whether this writer has added `text` since it was `before`, and otherwise only indentation.
pub spec fn Writer.has_added(self, before: Writer, text: [u8]) -> Bool {
  not before.indents_with_spaces_or_tabs()
    or (@indents_with_spaces_or_tabs()
      and unindented(@output) == continued(unindented(before.output), text))
}

// The text up to and including its first line break.
pub spec fn first_line(text: [u8]) -> [u8] {
  if text.find_where(byte => byte == '\n') is some(end) { text[..end + 1] } else { text }
}

// Whether the current line can get no more indentation.
pub spec fn Writer.is_past_indentation(self) -> Bool {
  @is_after_verbatim_break or not starts_a_line(@output)
}

// Whether this writer has only added to what it held `before`. If it was past its indentation then,
// it went on with `text` exactly. Unless that `ends_line`, it's added no more and is still past it.
pub spec fn Writer.has_gone_on(self, before: Writer, text: [u8], ends_line: Bool) -> Bool {
  appears_at(@output, before.output, 0)
    and (not before.is_past_indentation()
      or (appears_at(@output, text, before.output.size)
        and (ends_line
          or (@output.size == before.output.size + text.size and @is_past_indentation()))))
}

// Whether the output ends with `text`, and has only gained indentation before that.
pub spec fn Writer.has_ended_with(self, before: Writer, text: [u8]) -> Bool {
  at = @output.size - text.size
  at >= 0
    and appears_at(@output, text, at)
    and (not before.indents_with_spaces_or_tabs()
      or unindented(@output[..at]) == unindented(before.output))
}

pub fn Writer.new(step: Str) -> Writer {
  claim result.output == "" and result.indents_with_spaces_or_tabs() == is_spaces_or_tabs(step)

  Writer { step }
}

pub fn Writer.write(edit self, text: Str) {
  claim @has_added(old self, text)
  claim starts_a_line(@output) == starts_a_line(old @output + text)
  claim @has_gone_on(old self, first_line(text), text.bytes.has('\n'))

  var rest = text
  while rest.find('\n') is some(end) {
    decreases rest.size

    spec done = text.bytes[..text.size - rest.size]

    invariant rest.size <= text.size and text == done + rest and @has_added(old self, done)
    invariant starts_a_line(@output) == starts_a_line(old @output + done)

    // The first line is written whole by the first pass, and later passes only add to it.
    invariant if done.size == 0 {
      identical(self, old self)
    } else {
      text.bytes.has('\n') and @has_gone_on(old self, first_line(text), true)
    }

    @write_unsplit(rest[..end + 1])
    rest = rest[end + 1..]
  }

  proof continues_in_parts(unindented(old @output), text.bytes[..text.size - rest.size], rest)
  @write_unsplit(rest)
}

// Writes text without indenting any line that begins at one of its line breaks, even the last.
pub fn Writer.write_verbatim(edit self, text: Str) {
  claim @has_added(old self, text)
  claim starts_a_line(@output) == starts_a_line(old @output + text)
  claim @output.last_items(text.size) == text
  claim @has_ended_with(old self, text) and @has_gone_on(old self, text, false)
  claim text.is_empty() or @is_past_indentation()

  @write_unsplit(text)
  if text.ends_with("\n") { @is_after_verbatim_break = true }
}

// Writes text in one piece, after any indentation that's due.
fn Writer.write_unsplit(edit self, text: Str) {
  claim @has_added(old self, text)
  claim starts_a_line(@output) == starts_a_line(old @output + text)
  claim @has_ended_with(old self, text) and @has_gone_on(old self, text, text.ends_with("\n"))
  claim if (old self).is_past_indentation() { @output == old @output + text }

  first = text.get(0) else return
  if @is_at_line_start() and not @is_after_verbatim_break and first is not '\n' | '\r' {
    @write_indentation()
    proof if @indents_with_spaces_or_tabs() {
      indentation_is_dropped(old @output, @output[(old @output).size..])
    }
  }

  @inherited_size = @indentation.size
  @new_margins.clear()
  @new_indents.clear()
  @is_after_verbatim_break = false
  @output.extend(text)
}

// Writes the line's margins and indents, in the order that they began.
fn Writer.write_indentation(edit self) {
  claim (old @output).is_prefix_of(@output)
  claim if @indents_with_spaces_or_tabs() { is_spaces_or_tabs(@output[(old @output).size..]) }

  @output.extend(@indentation[..@inherited_size])
  var done = 0
  for place in @new_indents {
    @output.extend(@new_margins[done..place])
    @output.extend(@step)
    done = place
  }

  @output.extend(@new_margins[done..])
}

pub fn Writer.end_line(edit self) {
  claim @has_added(old self, if starts_a_line(old @output) { "" } else { "\n" })

  if not @is_at_line_start() { @write("\n") }
}

pub fn Writer.begin_indent(edit self) {
  claim @has_added(old self, "")
  claim @has_gone_on(old self, "", false)

  @open_starts.push(@indentation.size)
  @indentation.extend(@step)
  @new_indents.push(@new_margins.size)
}

pub fn Writer.end_indent(edit self) {
  claim @has_added(old self, "")
  claim @has_gone_on(old self, "", false)

  @close_innermost()
  _ = @new_indents.pop()  // It's empty if this indent began before the last write.
}

// A margin is an indent at the start of a line, and plain text anywhere else.
pub fn Writer.begin_margin(edit self, margin: Str) {
  claim if is_spaces_or_tabs(margin) { @has_added(old self, margin) }
  claim if is_spaces_or_tabs(margin) { @has_gone_on(old self, margin, false) }

  @open_starts.push(@indentation.size)
  if @is_after_verbatim_break {
    // This line won't be indented, but the margin is the caller's own spaces, so it stays.
    @indentation.extend(margin)
    @output.extend(margin)
  } else if @is_at_line_start() {
    @indentation.extend(margin)
    @new_margins.extend(margin)
  } else {
    @write_unsplit(margin)
  }
}

pub fn Writer.end_margin(edit self) {
  claim @has_added(old self, "")
  claim @has_gone_on(old self, "", false)

  @close_innermost()
}

pub fn Writer.finish(take self) -> Text {
  @output.into_text() else panic("only whole texts are written")
}

fn Writer.close_innermost(edit self) {
  start = @open_starts.pop() else panic("an indent ends only after it begins")
  @indentation.truncate(start)
  @inherited_size = min(@inherited_size, start)
}

fn Writer.is_at_line_start(self) -> Bool { @output.is_empty() or @output.ends_with("\n") }
