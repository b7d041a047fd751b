// Why `flatten`'s stack gives the same pieces as `expanded`'s recursion.

part of emitter

// The sections that can still be entered, which are those that aren't on the stack.
spec fn enterable(
  stack: [Unread],
  contents: SpecMap<Section, Fragment>,
) -> SpecMap<Section, Fragment> {
  claim every section: Section {
    identical(
      result.get(section),
      if is_open(stack, section) { none } else { contents.get(section) },
    )
  }

  top = stack.last() else return contents
  below = enterable(stack[..stack.size - 1], contents)
  if top.section is some(section) { below.without(section) } else { below }
}

spec fn is_open(stack: [Unread], section: Section) -> Bool {
  any unread in stack { unread.section == section }
}

// What the stack has yet to give.
spec fn unread_pieces(stack: [Unread], contents: SpecMap<Section, Fragment>) -> [Piece] {
  top = stack.last() else return []
  expanded(top.pieces, enterable(stack, contents))
    + unread_pieces(stack[..stack.size - 1], contents)
}

proof fn fills_in_parts(first: [Piece], rest: [Piece], contents: SpecMap<Section, Fragment>) {
  claim identical(
    filled_in(first + rest, contents),
    filled_in(first, contents) + filled_in(rest, contents),
  )

  if first.size > 0 { fills_in_parts(first[1..], rest, contents) }
}

proof fn expands_in_parts(first: [Piece], rest: [Piece], contents: SpecMap<Section, Fragment>) {
  claim identical(
    expanded(first + rest, contents),
    expanded(first, contents) + expanded(rest, contents),
  )

  fills_in_parts(unnested(first), unnested(rest), contents)
}

proof fn expands_one(piece: Piece, contents: SpecMap<Section, Fragment>) {
  claim identical(expanded([piece], contents), match piece {
    :nested(inner) => expanded(inner.pieces.value, contents)
    :section(section) if contents.get(section) is some(content) =>
      expanded(content.pieces.value, contents.without(section))
    else => [piece]
  })
}

proof fn more_contents_change_nothing(
  pieces: [Piece],
  fewer: SpecMap<Section, Fragment>,
  more: SpecMap<Section, Fragment>,
) {
  require every section: Section {
    not fewer.has(section) or identical(fewer.get(section), more.get(section))
  }

  decreases (fewer.size(), pieces.size)
  claim has_section(filled_in(pieces, fewer))
    or identical(filled_in(pieces, fewer), filled_in(pieces, more))

  if pieces.first() is some(first) {
    more_contents_change_nothing(pieces[1..], fewer, more)
    if first is :section(section) and fewer.get(section) is some(content) {
      more_contents_change_nothing(
        unnested(content.pieces.value),
        fewer.without(section),
        more.without(section),
      )
    }
  }
}
