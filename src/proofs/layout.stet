part of layout

// Whoever finds all of a sound block's pieces has found the ones that were sent.
pub proof fn has_one_reading(convention: Convention, block: [u8], sent: [Piece], found: [Piece]) {
  require is_sound(convention, block, sent)
  require begins_with(convention, block, found), are_all(convention, block, found)
  claim found == sent

  is_unambiguous(convention, block, sent, found)
}

// If a sound block is cut short, whoever finds all that's left has found its complete pieces.
pub proof fn has_one_reading_if_cut(
  convention: Convention,
  whole: [u8],
  sent: [Piece],
  block: [u8],
  found: [Piece],
) {
  require is_sound(convention, whole, sent), whole.size <= convention.block_size
  require block.is_prefix_of(whole), convention.first_offset() <= block.size
  require begins_with(convention, block, found), are_all(convention, block, found)
  claim is_sound(convention, block, found) or breaks_off(convention, block, found)
  claim found.is_prefix_of(sent)
  claim found.size == sent.size or sent[found.size].end > block.size

  spec n = found.size
  is_unambiguous(convention, whole, found, sent)
  if n < sent.size {
    spec next = sent[n]
    prove is_next(convention, whole, end_of(convention, found), next)
  }
}

// A change to a block's prefix, or past the end of some pieces, leaves those pieces as they were.
pub proof fn keeps_pieces(convention: Convention, before: [u8], after: [u8], pieces: [Piece]) {
  spec end = end_of(convention, pieces)

  require begins_with(convention, before, pieces), end <= before.size, end <= after.size
  require every at in convention.framing.prefix_size()..end { after[at] == before[at] }

  claim begins_with(convention, after, pieces) and data_in(after, pieces) == data_in(before, pieces)
  claim end >= convention.framing.prefix_size()

  if pieces.last() is some(piece) {
    spec earlier = pieces[..pieces.size - 1]
    keeps_pieces(convention, before, after, earlier)
  }
}

// A change to the last piece's data leaves every piece where it was.
pub proof fn keeps_layout(convention: Convention, before: [u8], after: [u8], pieces: [Piece]) {
  spec start = if pieces.last() is some(piece) { piece.start } else { 0 }

  require begins_with(convention, before, pieces), after.size == before.size, start <= before.size
  require every at in 0..start { after[at] == before[at] }

  claim begins_with(convention, after, pieces)
  claim if pieces.last() is some(piece) {
    data_in(after, pieces)
      == data_in(before, pieces[..pieces.size - 1]) + after[piece.start..piece.end]
  }

  if pieces.last() is some(piece) {
    keeps_pieces(convention, before, after, pieces[..pieces.size - 1])
  }
}

proof fn is_unambiguous(convention: Convention, block: [u8], first: [Piece], all: [Piece]) {
  require begins_with(convention, block, first), begins_with(convention, block, all)
  require are_all(convention, block, all)
  claim first.is_prefix_of(all)

  if first.size > 0 {
    spec n = first.size - 1
    is_unambiguous(convention, block, first[..n], all)
  }
}
