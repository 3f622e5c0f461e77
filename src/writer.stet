// Lays pieces out in blocks and counts the space that they take. It holds only the block that it's
// filling, and leaves it to the caller to say where a record is cut.
import ./convention { Convention, field_size }
import ./descriptor { Descriptor, Format, Length, Mark }
import ./layout { Piece, begins_with, data_in, end_of, has_number, has_size, is_sound }
import ./numbering
import ./summary { Space }

// The bytes of a block that was passed to `emit`, and the pieces that are in it.
pub spec data Written { bytes: List<u8>, pieces: List<Piece> }

// `used` includes the room for the prefix, which is written when the block is closed.
pub type Writer {
  pub readonly convention: Convention,
  first_offset: Length,  // This is kept because it takes a division.
  block: List<u8>,
  used: Length,
  pub readonly next_offset: Length,     // Where the next piece's descriptor would stand.
  pub readonly piece_left: Length = 0,  // The bytes of this piece that are still to be added.
  pub readonly space: Space = Space {},
  pub readonly written: ProofOnly<List<Written>> = proof_only([]),
  pub readonly pieces: ProofOnly<List<Piece>> = proof_only([]),  // Those in this block.
  pub readonly added: ProofOnly<List<u8>> = proof_only([]),      // All that `add` was given.
}
  // Every block that's written follows the convention.
  claim every i, block in @written { follows(@convention, block, i + 1) }

  // So does the one that's being filled, as far as it goes.
  claim begins_with(@convention, @block, @pieces)
  claim @used + @piece_left == end_of(@convention, @pieces)
  claim @used + @piece_left <= @convention.block_size and @block.size == @convention.block_size
  claim if @pieces.last() is some(piece) {
    @first_offset < piece.start <= @used
  } else {
    @piece_left == 0
  }
  claim @next_offset == (@used + @piece_left).round_up(@convention.alignment)
  claim @first_offset == @convention.first_offset()

  // The pieces hold just the bytes that were added, in order, and room for the rest of the last.
  claim data_of(@written) + data_in(@block, @pieces) == @added + @block[@used..@used + @piece_left]

  // The totals take in the block that's being filled, except for its prefix.
  claim counts(@space, @convention, @written, pieces_of(@written) + @pieces)
  claim @space.data_bytes == @added.size + @piece_left
  claim @space.data_bytes + @space.control_bytes + @space.filler_bytes
    == size_of(@written) + @used + @piece_left - @convention.framing.prefix_size()

// The totals are just those of the blocks. Filler is whatever is neither data nor control.
pub spec fn is_space_of(space: Space, convention: Convention, blocks: [Written]) -> Bool {
  counts(space, convention, blocks, pieces_of(blocks))
    and space.data_bytes == data_of(blocks).size
    and space.data_bytes + space.control_bytes + space.filler_bytes == size_of(blocks)
}

spec fn counts(space: Space, convention: Convention, blocks: [Written], pieces: [Piece]) -> Bool {
  space.blocks == blocks.size
    and space.records == pieces.count(piece => piece.mark is :whole | :first)
    and space.split_records == pieces.count(piece => piece.mark is :first)
    and space.control_bytes
      == pieces.size * convention.format.notation.descriptor_size
        + blocks.size * convention.framing.prefix_size()
}

spec fn size_of(blocks: [Written]) -> Int { blocks.sum(block => block.bytes.size) }

pub spec fn data_of(blocks: [Written]) -> [u8] {
  blocks.flat_map(block => data_in(block.bytes, block.pieces))
}

pub spec fn pieces_of(blocks: [Written]) -> [Piece] { blocks.flat_map(block => block.pieces) }

pub spec fn Writer.all_pieces(self) -> [Piece] { pieces_of(@written) + @pieces }

pub spec fn follows(convention: Convention, block: Written, ordinal: Int) -> Bool {
  block.bytes.size <= convention.block_size
    and block.bytes.size % convention.alignment == 0
    and has_size(convention, block.bytes, block.bytes.size)
    and has_number(convention, block.bytes, ordinal)
    and is_sound(convention, block.bytes, block.pieces)
}

pub fn Writer.new(convention: Convention) -> Writer {
  Writer {
    convention,
    first_offset: convention.first_offset(),
    block: List.filled(convention.block_size, u8(0)),
    used: convention.framing.prefix_size(),
    next_offset: convention.first_offset(),
  }
}

// The most data that the next piece could have. It's negative if even a descriptor won't fit.
pub fn Writer.room(self) -> Int {
  @convention.block_size - @next_offset - @convention.format.descriptor_size()
}

pub inline fn Writer.open_piece(edit self, mark: Mark, size: Length) {
  proved require @piece_left == 0, size <= @room()
  claim @convention == old @convention and @piece_left == size and @added == old @added
  spec data_start = old @next_offset + (old @convention).format.notation.descriptor_size
  claim @all_pieces()
    == (old self).all_pieces()
      + [Piece { mark, offset: old @next_offset, start: data_start, end: data_start + size }]

  spec before = @block
  format = @convention.format
  offset = @next_offset
  start = offset + format.descriptor_size()
  pad(format, edit @block[@used..offset])
  format.write(Descriptor { mark, size }, edit @block[offset..start])
  proof layout.keeps_pieces(@convention, before, @block, @pieces)
  @pieces = proof_only(@pieces + [Piece { mark, offset, start, end: start + size }])

  @space.records += Int(mark is :whole | :first)
  @space.split_records += Int(mark is :first)
  @space.data_bytes += size
  @space.control_bytes += format.descriptor_size()
  @space.filler_bytes += offset - @used
  @used = start
  @piece_left = size
  @next_offset = @convention.align(start + size)
}

pub inline fn Writer.add(edit self, bytes: [u8]) {
  proved require bytes.size <= @piece_left
  claim @convention == old @convention and @piece_left == old @piece_left - bytes.size
  claim @added == old @added + bytes and @all_pieces() == (old self).all_pieces()

  spec before = @block
  @block[@used..@used + bytes.size].copy_from(bytes)
  proof layout.keeps_layout(@convention, before, @block, @pieces)
  @added = proof_only(@added + bytes)
  @used += bytes.size
  @piece_left -= bytes.size
}

// Passes the block to `emit`, unless it has no pieces, and begins another.
pub fn Writer.close_block<E>(edit self, emit: fn([u8]) fails E) fails E {
  proved require @piece_left == 0
  claim @convention == old @convention and @piece_left == 0
  claim @added == old @added and @all_pieces() == (old self).all_pieces()
  claim if succeeds { @pieces == [] and @next_offset == @convention.first_offset() }

  spec before = @block
  to = @convention
  prefix_size = to.framing.prefix_size()
  if @used == prefix_size { return }

  end = if to.framing.is_sized { @next_offset } else { to.block_size }
  pad(to.format, edit @block[@used..end])
  write_prefix(to, @space.blocks + 1, edit @block[..end])
  proof layout.keeps_pieces(to, before, @block, @pieces)
  proof layout.keeps_pieces(to, before, @block[..end], @pieces)
  prove follows(to, Written { bytes: @block[..end], pieces: @pieces }, @written.size + 1)
  send(@block[..end], @pieces, edit @written, emit)

  // These steps only shorten the search for the proof.
  prove pieces_of(@written) == pieces_of(old @written) + @pieces
  prove data_of(@written) == @added
  prove size_of(@written) == size_of(old @written) + end
  prove @written.size * prefix_size == (old @written).size * prefix_size + prefix_size
  @pieces = proof_only([])

  @space.blocks += 1
  @space.control_bytes += prefix_size
  @space.filler_bytes += end - @used
  @used = prefix_size
  @next_offset = @first_offset
}

// Nothing else may call `emit`, since the claims only know of the blocks that are listed here.
inline fn send<E>(
  bytes: [u8],
  pieces: ProofOnly<List<Piece>>,
  edit written: ProofOnly<List<Written>>,
  emit: fn([u8]) fails E,
) fails E {
  emit(bytes)
  written = proof_only(written + [Written { bytes, pieces }])
}

// Most gaps are empty, and testing for that is quicker than the call.
inline fn pad(format: Format, edit gap: [u8]) {
  if not gap.is_empty() { gap.fill(format.filler) }
}

fn write_prefix(convention: Convention, ordinal: Size, edit block: [u8]) {
  proved require convention.first_offset() <= block.size <= convention.block_size
  claim has_number(convention, block, ordinal)
  claim if convention.framing.is_sized { has_size(convention, block, block.size) }
  claim every at in convention.framing.prefix_size()..block.size { block[at] == (old block)[at] }

  (framing, notation) = (convention.framing, convention.format.notation)
  if framing.is_sized { notation.write_length(block.size, edit block[..field_size]) }
  if framing.is_numbered {
    start = framing.number_offset()
    numbering.write(notation, ordinal, edit block[start..start + field_size])
  }
}
