// What a sound block is, in the terms that the claims on reading and writing blocks share.
import ./convention { Convention, field_size }
import ./descriptor { Length, Mark }
import ./numbering

part proofs/layout

// Where in its block a piece's descriptor is, and where its data starts and ends.
pub data Piece { mark: Mark, offset: Length, start: Length, end: Length }

// The block that the bytes begin with has this size, going by its length or else the convention.
pub spec fn has_size(convention: Convention, bytes: [u8], size: Int) -> Bool {
  if not convention.framing.is_sized { return size == convention.block_size }
  convention.first_offset() <= size <= convention.block_size
    and bytes.size >= field_size
    and convention.format.notation.read_length(bytes[..field_size]) is some(length)
    and length == size
}

// If blocks are numbered, this one's number is its place in the file, counting from 1.
pub spec fn has_number(convention: Convention, block: [u8], ordinal: Int) -> Bool {
  if not convention.framing.is_numbered { return true }
  (notation, offset) = (convention.format.notation, convention.framing.number_offset())
  block.size >= offset + field_size
    and numbering.read(notation, block[offset..offset + field_size]) is some(number)
    and number == ordinal % numbering.modulus(notation)
}

// After its prefix, the block has just these pieces, and filler.
pub spec fn is_sound(convention: Convention, block: [u8], pieces: [Piece]) -> Bool {
  pieces.size > 0
    and begins_with(convention, block, pieces)
    and is_filler(convention, block, end_of(convention, pieces), block.size)
}

// These are the block's first pieces, with none left out between them.
pub spec fn begins_with(convention: Convention, block: [u8], pieces: [Piece]) -> Bool {
  every i, piece in pieces {
    is_next(convention, block, end_of(convention, pieces[..i]), piece)
  }
}

// There's no piece after these.
pub spec fn are_all(convention: Convention, block: [u8], pieces: [Piece]) -> Bool {
  every piece: Piece {
    not is_next(convention, block, end_of(convention, pieces), piece)
  }
}

// After these pieces, the bytes run out before the next descriptor's end, or else in its data.
pub spec fn breaks_off(convention: Convention, block: [u8], pieces: [Piece]) -> Bool {
  from = end_of(convention, pieces)
  offset = from.round_up(convention.alignment)
  start = offset + convention.format.notation.descriptor_size
  if not is_filler(convention, block, from, min(offset, block.size)) { return false }
  if block.size < start { return true }
  convention.format.read(block[offset..start]) is some(found)
    and block.size < start + found.size <= convention.block_size
}

// The pieces' data, joined.
pub spec fn data_in(block: [u8], pieces: [Piece]) -> [u8] {
  piece = pieces.last() else return []
  data = if piece.start <= piece.end <= block.size { block[piece.start..piece.end] } else { [] }
  data_in(block, pieces[..pieces.size - 1]) + data
}

// Where the last piece ends, or the prefix if there's none.
pub spec fn end_of(convention: Convention, pieces: [Piece]) -> Length {
  if pieces.size == 0 { convention.framing.prefix_size() } else { pieces[pieces.size - 1].end }
}

// The piece is at the first aligned offset after `from`, and there's only filler on the way.
pub spec fn is_next(convention: Convention, block: [u8], from: Length, piece: Piece) -> Bool {
  piece.offset == from.round_up(convention.alignment)
    and is_filler(convention, block, from, piece.offset)
    and is_described(convention, block, piece)
}

pub spec fn is_described(convention: Convention, block: [u8], piece: Piece) -> Bool {
  piece.offset + convention.format.notation.descriptor_size == piece.start
    and piece.start <= piece.end <= block.size
    and convention.format.read(block[piece.offset..piece.start]) is some(found)
    and found.mark == piece.mark
    and found.size == piece.end - piece.start
}

pub spec fn is_filler(convention: Convention, block: [u8], from: Int, to: Int) -> Bool {
  0 <= from <= to <= block.size and every at in from..to { block[at] == convention.format.filler }
}
