// Finds the pieces in a block that has been read.
//
// A block is checked to its end before any piece is used. A wrong length may only show at the next
// descriptor, and by then the piece that has it has taken in bytes of another record.
import ./convention { Convention, field_size }
import ./descriptor { Length }
import ./layout { Piece, are_all, begins_with, breaks_off, is_described, is_sound }
import ./numbering

must not panic

pub table Flaw | message: Str {
  empty        | "it has no pieces"
  stray_bytes  | "it has bytes that are neither a piece nor filler"
  overrun      | "a piece runs past its end"
  bad_number   | "its number isn't four digits"
  cut_short    | "the input ends inside it"
}

pub data Damage { flaw: Flaw, offset: Length }

// The size of the block that the bytes begin with, or none if its length is missing or impossible.
pub fn size_of_next(convention: Convention, bytes: [u8]) -> Length? {
  claim if result is some(size) { 0 < size <= convention.block_size }
  claim every size: Length { (result == size) == layout.has_size(convention, bytes, size) }

  if not convention.framing.is_sized { return convention.block_size }
  size = try convention.format.notation.read_length(try bytes.slice(0, field_size))
  if convention.first_offset() <= size <= convention.block_size { size } else { none }
}

// The number of the numbered block that the bytes begin with, if it can be read.
pub fn number_of(convention: Convention, bytes: [u8]) -> numbering.Number? {
  offset = convention.framing.number_offset()
  numbering.read(convention.format.notation, try bytes.slice(offset, offset + field_size))
}

// Replaces what's in `pieces`, which is passed in so that its memory can be used again. If
// the block is an unsized one that's been cut short, it finds the pieces that are complete.
pub fn find_pieces(convention: Convention, block: [u8], edit pieces: List<Piece>) fails Damage {
  require convention.first_offset() <= block.size <= convention.block_size

  // Each piece is just what its descriptor says, and no byte belongs to two of them.
  claim every piece in pieces { is_described(convention, block, piece) }
  claim every i in 1..pieces.size { pieces[i - 1].end <= pieces[i].offset }

  // No piece is skipped, neither between these nor after them.
  claim begins_with(convention, block, pieces) and are_all(convention, block, pieces)

  // Every sound block is accepted, with just the pieces that were sent.
  claim every sent: List<Piece> {
    if is_sound(convention, block, sent) { succeeds and pieces == sent }
  } by {
    layout.has_one_reading(convention, block, sent, pieces)
  }

  // So is what's left of an unsized one, with the pieces that are complete.
  spec is_partial = not convention.framing.is_sized and block.size < convention.block_size
  claim every whole: List<u8>, sent: List<Piece> {
    if is_partial
        and block.is_prefix_of(whole)
        and whole.size == convention.block_size
        and is_sound(convention, whole, sent) {
      succeeds
        and pieces.is_prefix_of(sent)
        and (pieces.size == sent.size or sent[pieces.size].end > block.size)
    }
  } by {
    layout.has_one_reading_if_cut(convention, whole, sent, block, pieces)
  }

  // Nothing else is accepted.
  claim succeeds
    == (is_sound(convention, block, pieces)
      or (is_partial and breaks_off(convention, block, pieces)))

  pieces.clear()
  format = convention.format
  is_cut = not convention.framing.is_sized and block.size < convention.block_size
  var offset = convention.first_offset()
  check_filler(convention, block[..offset], convention.framing.prefix_size())
  while format.read(block[offset..]) is some(found) {
    // The pieces so far are the block's first ones, and only filler has been passed since then.
    invariant begins_with(convention, block, pieces)
    invariant offset
      == min(layout.end_of(convention, pieces).round_up(convention.alignment), block.size)
    invariant layout.is_filler(convention, block, layout.end_of(convention, pieces), offset)

    start = offset + format.descriptor_size()
    end = start + found.size
    if is_cut and block.size < end <= convention.block_size { return }
    if end > block.size { fail Damage { flaw: :overrun, offset } }
    pieces.push(Piece { mark: found.mark, offset, start, end })

    // A sized block may end right after its last piece.
    offset = min(convention.align(end), block.size)
    check_filler(convention, block[..offset], end)
  }

  if is_cut and block.size - offset < format.descriptor_size() { return }
  check_filler(convention, block, offset)

  // No sender writes such a block, but a wiped one looks like it, and a chain mustn't cross that.
  if pieces.is_empty() { fail Damage { flaw: :empty, offset: 0 } }
}

fn check_filler(convention: Convention, bytes: [u8], from: Length) fails Damage {
  require from <= bytes.size <= convention.block_size

  filler = convention.format.filler
  if bytes[from..].find_where(byte => byte != filler) is some(index) {
    fail Damage { flaw: :stray_bytes, offset: from + index }
  }
}
