// Keeps track of indents and margins, and of which of them an empty line is due. The writer decides
// when a line gets them.

// It holds bytes, since JavaScript copies a whole Text that's read after it grew.
pub type Indentation {
  step: Text,               // What each indent adds.
  open: List<u8> = [],      // The indents and margins that are open, outermost first.
  starts: List<Size> = [],  // Where each of those starts in `open`.
  due: Due = Due {},
}

// What goes before the next character, if that starts a line. It's the same as `open`, except that
// a margin that has begun since the last write is due even if it has ended. It's kept as the
// changes since that write, since copying `open` at each write would take quadratic time.
type Due {
  inherited_size: Size = 0,      // How much of `open` has been open since before the last write.
  new_margins: List<u8> = [],    // Those that have begun since, whether they've ended or not.
  new_indents: List<Size> = [],  // Where each that has begun since, and is open, goes among them.
}

pub spec fn is_spaces_or_tabs(text: [u8]) -> Bool {
  every byte in text { byte is ' ' | '\t' }
}

pub spec fn Indentation.has_only_spaces_or_tabs(self) -> Bool {
  is_spaces_or_tabs(@step) and is_spaces_or_tabs(@open) and is_spaces_or_tabs(@due.new_margins)
}

pub fn Indentation.new(step: Str) -> Indentation { Indentation { step } }

pub fn Indentation.begin_indent(edit self) {
  @starts.push(@open.size)
  @open.extend(@step)
  @due.new_indents.push(@due.new_margins.size)
}

pub fn Indentation.end_indent(edit self) {
  @end_innermost()
  _ = @due.new_indents.pop()  // It's empty if this indent began before the last write.
}

pub fn Indentation.begin_margin(edit self, margin: Str) {
  @starts.push(@open.size)
  @open.extend(margin)
  @due.new_margins.extend(margin)
}

pub fn Indentation.end_margin(edit self) { @end_innermost() }

// Adds the margins and indents that are due, in the order that they began.
pub fn Indentation.write_due(self, edit output: List<u8>) {
  claim (old output).is_prefix_of(output)
  claim if @has_only_spaces_or_tabs() { is_spaces_or_tabs(output[(old output).size..]) }

  output.extend(@open[..@due.inherited_size])
  var done = 0
  for place in @due.new_indents {
    output.extend(@due.new_margins[done..place])
    output.extend(@step)
    done = place
  }

  output.extend(@due.new_margins[done..])
}

// Once text has been written, only what's still open is due.
pub fn Indentation.note_write(edit self) {
  @due.inherited_size = @open.size
  @due.new_margins.clear()
  @due.new_indents.clear()
}

fn Indentation.end_innermost(edit self) {
  start = @starts.pop() else panic("an indent ends only after it begins")
  @open.truncate(start)
  @due.inherited_size = min(@due.inherited_size, start)
}
