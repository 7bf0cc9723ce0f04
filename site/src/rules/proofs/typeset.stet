// What the proofs about a whole paper are built from.
part of typeset

proof fn printed_in_turn(
  listed: Bibliography,
  first: [Piece],
  of_first: [Mention],
  second: [Piece],
  of_second: [Mention],
) {
  require prints_just(listed, first, of_first) and prints_just(listed, second, of_second)
  claim prints_just(listed, first + second, of_first + of_second)
}

// `before` and `after` are what the typesetter remembers of the notes, either side of `pieces`.
spec fn remembers(
  chosen: Style,
  before: [List<Cite>],
  pieces: [Piece],
  after: [List<Cite>],
) -> Bool {
  added = notes_among(pieces)
  after.size == before.size + added.size
    and after[..before.size] == before
    and (every at, note in added { note.number == before.size + at + 1 })
    and if chosen == :footnote {
      (every at, note in added { cites_among(note.pieces) == after[before.size + at] })
        and every piece in pieces { piece is not :citation(_) }
    }
}
