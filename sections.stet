// Sections, which hold a place in the output for a fragment that's written later.

part of emitter

// Interpolate a section where its contents belong. Use it only with the emitter that made it.
pub type Section { id: Id, label: Frozen<Text> }

pub Section is ToFragment {
  fn to_fragment(self) -> Fragment { Fragment.of([:section(self)]) }
}

// Reserves a new section. The label is for error messages, and needn't be unique.
pub fn Emitter.section(edit self, take label: Text) -> Section {
  Section { id: @next_id(), label: Frozen.of(label) }
}

// Gives a section its contents, which may be empty, and may hold other sections.
pub fn Emitter.fill(edit self, section: Section, take content: Fragment) fails Problem {
  claim fails == (old @contents).has(section)
  claim if fails { identical(self, old self) }
  claim if succeeds { identical(@contents.get(section), some(old content)) }
  claim every other: Section {
    other == section or identical(@contents.get(other), (old @contents).get(other))
  }

  if @contents.has(section) { fail :already_filled(section.label.value) }
  @contents[section] = content
}

// Adds to the end of a section, which then counts as filled.
pub fn Emitter.append(edit self, section: Section, take more: Fragment) {
  spec earlier = if (old @contents).get(section) is some(content) {
    unnested(content.pieces.value)
  } else {
    []
  }

  claim @contents.get(section) is some(content)
    and identical(unnested(content.pieces.value), earlier + unnested((old more).pieces.value))
  claim every other: Section {
    other == section or identical(@contents.get(other), (old @contents).get(other))
  }

  @contents.get_or_insert(section, Fragment()).add(more)
}

// Writing a section's contents in its place gives the same pieces, which are all that `render`
// reads.
pub proof fn section_reads_as_its_contents(
  out: Emitter,
  before: Fragment,
  section: Section,
  after: Fragment,
) {
  spec filled = SpecMap.of(out.contents)
  spec deferred = expanded(before.pieces.value + [:section(section)] + after.pieces.value, filled)

  claim if not has_section(deferred) {
    filled.get(section) is some(content)
      and identical(
        deferred,
        expanded(before.pieces.value + content.pieces.value + after.pieces.value, filled),
      )
  }

  expands_in_parts(before.pieces.value, [:section(section)], filled)
  expands_one(:section(section), filled)
  if filled.get(section) is some(content) {
    expands_in_parts(before.pieces.value, content.pieces.value, filled)
    more_contents_change_nothing(unnested(content.pieces.value), filled.without(section), filled)
  }
}

// The pieces of a fragment that are still to be read, and the section that it fills, if any.
type Unread { pieces: [Piece], section: read Section? = none }

// Returns a fragment's pieces in order, with nested fragments and sections replaced by theirs. All
// else works from this list, so nothing can tell what was written in a section. It keeps its own
// stack, since a fragment that's built up in a loop can be millions of levels deep.
fn flatten(fragment: Fragment, contents: Map<Section, Fragment>) -> List<read Piece> fails Problem {
  spec filled = SpecMap.of(contents)
  spec whole = expanded(fragment.pieces.value, filled)

  claim if succeeds { identical(result, whole) }
  claim fails == has_section(whole)

  var flat = List<read Piece>(), open_sections = Set<Section>()
  var stack: List<Unread> = [Unread { pieces: fragment.pieces.value[..] }]
  while stack.pop() is some(unread) {
    invariant identical(flat + unread_pieces(stack, filled), whole)
    invariant not has_section(flat)
    invariant every section: Section { open_sections.has(section) == is_open(stack, section) }
    invariant every i, a in stack {
      every j, b in stack {
        if i < j and a.section is not none { a.section != b.section }
      }
    }

    piece = unread.pieces.first() else {
      if unread.section is some(section) { open_sections.swap_remove(section) }
      continue
    }

    stack.push(Unread { ..unread, pieces: unread.pieces[1..] })
    proof expands_in_parts([piece], unread.pieces[1..], enterable(stack, filled))
    proof expands_one(piece, enterable(stack, filled))
    match piece {
      :nested(inner) => stack.push(Unread { pieces: inner.pieces.value[..] })
      :section(section) => {
        content = contents.get(section) else fail :unfilled_section(section.label.value)
        if not open_sections.add(section) { fail :section_inside_itself(section.label.value) }
        stack.push(Unread { pieces: content.pieces.value[..], section })
      }
      else => flat.push(piece)
    }
  }

  flat
}
