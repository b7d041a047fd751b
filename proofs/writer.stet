// Why what a writer adds to the start of a line makes no difference to `unindented`.

part of writer

pub proof fn continues_in_parts(kept: [u8], first: [u8], second: [u8]) {
  claim continued(kept, first + second) == continued(continued(kept, first), second)

  if second.size > 0 { continues_in_parts(kept, first, second[..second.size - 1]) }
}

proof fn indentation_is_dropped(text: [u8], added: [u8]) {
  require starts_a_line(text), is_spaces_or_tabs(added)
  claim unindented(text + added) == unindented(text)
  claim continued(unindented(text), added) == unindented(text)

  if added.size > 0 { indentation_is_dropped(text, added[..added.size - 1]) }
}
