part of layout

// Whoever finds all of a sound block's pieces has found the ones that were sent.
pub proof fn has_one_reading(convention: Convention, block: [u8], sent: [Piece], found: [Piece]) {
  require is_sound(convention, block, sent)
  require begins_with(convention, block, found), are_all(convention, block, found)
  claim found == sent

  filler_hides_no_piece(convention, block, sent)
  is_unambiguous(convention, block, sent, found)
  is_unambiguous(convention, block, found, sent)
}

// If a sound block is cut short, whoever finds all that's left has found its complete pieces.
pub proof fn has_one_reading_if_cut(
  convention: Convention,
  whole: [u8],
  sent: [Piece],
  block: [u8],
  found: [Piece],
) {
  require is_sound(convention, whole, sent), whole.size <= convention.block_size
  require block.is_prefix_of(whole), convention.first_offset() <= block.size
  require begins_with(convention, block, found), are_all(convention, block, found)
  claim is_sound(convention, block, found) or breaks_off(convention, block, found)
  claim found.is_prefix_of(sent)
  claim found.size == sent.size or sent[found.size].end > block.size

  spec n = found.size
  prove every i, piece in found {
    is_next(convention, whole, end_of(convention, found[..i]), piece)
  } by {
    prove is_next(convention, block, end_of(convention, found[..i]), piece)
    prove block[piece.offset..piece.start] == whole[piece.offset..piece.start]
  }

  filler_hides_no_piece(convention, whole, sent)
  is_unambiguous(convention, whole, found, sent)
  prove found == sent[..n]
  prove end_of(convention, found) <= block.size
  if n < sent.size {
    spec next = sent[n]
    prove is_next(convention, whole, end_of(convention, found), next)
    prove not is_next(convention, block, end_of(convention, found), next)
    prove if next.start <= block.size {
      block[next.offset..next.start] == whole[next.offset..next.start]
    }

    prove next.end > block.size
    prove breaks_off(convention, block, found)
  } else {
    prove is_sound(convention, block, found)
  }
}

// A change to a block's prefix, or past the end of some pieces, leaves those pieces as they were.
pub proof fn keeps_pieces(convention: Convention, before: [u8], after: [u8], pieces: [Piece]) {
  spec end = end_of(convention, pieces)

  require begins_with(convention, before, pieces), end <= before.size, end <= after.size
  require every at in convention.framing.prefix_size()..end { after[at] == before[at] }

  claim begins_with(convention, after, pieces) and data_in(after, pieces) == data_in(before, pieces)
  claim end >= convention.framing.prefix_size()

  if pieces.last() is some(piece) {
    spec earlier = pieces[..pieces.size - 1]
    splits_off_last(convention, before, pieces)
    keeps_pieces(convention, before, after, earlier)
    prove after[piece.offset..piece.start] == before[piece.offset..piece.start]
    prove after[piece.start..piece.end] == before[piece.start..piece.end]
    splits_off_last(convention, after, pieces)
  }
}

// A change to the last piece's data leaves every piece where it was.
pub proof fn keeps_layout(convention: Convention, before: [u8], after: [u8], pieces: [Piece]) {
  spec start = if pieces.last() is some(piece) { piece.start } else { 0 }

  require begins_with(convention, before, pieces), after.size == before.size, start <= before.size
  require every at in 0..start { after[at] == before[at] }

  claim begins_with(convention, after, pieces)
  claim if pieces.last() is some(piece) {
    data_in(after, pieces)
      == data_in(before, pieces[..pieces.size - 1]) + after[piece.start..piece.end]
  }

  if pieces.last() is some(piece) {
    splits_off_last(convention, before, pieces)
    keeps_pieces(convention, before, after, pieces[..pieces.size - 1])
    prove after[piece.offset..piece.start] == before[piece.offset..piece.start]
    splits_off_last(convention, after, pieces)
  }
}

pub proof fn splits_off_last(convention: Convention, block: [u8], pieces: [Piece]) {
  require pieces.size > 0

  spec earlier = pieces[..pieces.size - 1]
  claim begins_with(convention, block, pieces)
    == (begins_with(convention, block, earlier)
      and is_next(convention, block, end_of(convention, earlier), pieces[pieces.size - 1]))

  prove every i in 0..earlier.size { earlier[..i] == pieces[..i] }
}

proof fn is_unambiguous(convention: Convention, block: [u8], first: [Piece], all: [Piece]) {
  require begins_with(convention, block, first), begins_with(convention, block, all)
  require are_all(convention, block, all)
  claim first.is_prefix_of(all)

  if first.size > 0 {
    spec n = first.size - 1
    prove every i in 0..n { first[..n][..i] == first[..i] }
    is_unambiguous(convention, block, first[..n], all)
    prove first[..n] == all[..n]
    prove is_next(convention, block, end_of(convention, all[..n]), first[n])
    prove n < all.size
    prove is_next(convention, block, end_of(convention, all[..n]), all[n])
    prove all[n] == first[n]
  }
}

proof fn filler_hides_no_piece(convention: Convention, block: [u8], pieces: [Piece]) {
  require is_filler(convention, block, end_of(convention, pieces), block.size)
  claim are_all(convention, block, pieces)
}
