// Cuts records into pieces for a receiver's blocks.
//
// Call `begin` with a record's size, and then `add` with its bytes, in as many parts as you like.
// Each finished block is passed to `emit`.
import ./layout { Piece }
import ./receiver { Receiver }
import ./writer { Writer, data_of, is_space_of, pieces_of }

pub type Packer {
  pub readonly receiver: Receiver,
  pub readonly writer: Writer,
  pub readonly record_left: Size = 0,  // The bytes of this record that are still to be added.
  pub readonly sizes: ProofOnly<List<Size>> = proof_only([]),  // All that `begin` was given.
}
  claim @writer.convention == @receiver.convention and @writer.piece_left <= @record_left
  claim are_cut_from(@receiver, @writer.all_pieces(), @sizes, @record_left - @writer.piece_left)

  // No record that's written is empty.
  claim every size in @sizes { size > 0 }

// The pieces make up records of these sizes, except for the final `uncut` bytes of the last. Each
// record is one whole piece, or else a first, any middles and a last.
pub spec fn are_cut_from(receiver: Receiver, pieces: [Piece], sizes: [Size], uncut: Int) -> Bool {
  piece = pieces.last() else return sizes.size == 0 and uncut == 0
  record_size = sizes.last() else return false
  (earlier, size) = (pieces[..pieces.size - 1], piece.end - piece.start)
  if uncut < 0 or (uncut == 0) != (piece.mark is :whole | :last) { return false }
  if piece.mark is :middle | :last {
    return size > 0 and are_cut_from(receiver, earlier, sizes, size + uncut)
  }

  size + uncut == record_size
    and (piece.mark is :whole or is_fair_split(receiver, piece, record_size))
    and are_cut_from(receiver, earlier, sizes[..sizes.size - 1], 0)
}

// The receiver allows the split, the record would run over the block's end, and the header is
// whole.
spec fn is_fair_split(receiver: Receiver, first: Piece, record_size: Int) -> Bool {
  receiver.allows_split(record_size)
    and first.start + record_size > receiver.convention.block_size
    and first.end - first.start >= receiver.header_size
}

pub fn Packer.new(receiver: Receiver) -> Packer {
  claim result.receiver == receiver and result.record_left == 0
  claim result.sizes == [] and result.writer.added == []

  Packer { receiver, writer: Writer(receiver.convention) }
}

pub fn Packer.begin<E>(edit self, record_size: Size, emit: fn([u8]) fails E) fails E {
  require @record_left == 0, @receiver.accepts(record_size)
  proved require record_size > 0
  claim if succeeds {
    @record_left == record_size and @sizes == old @sizes + [record_size]
  }

  claim @receiver == old @receiver and @writer.added == old @writer.added

  size = @receiver.first_cut(@writer.next_offset, record_size) else {
    @writer.close_block(emit)
    @receiver.first_cut(@writer.next_offset, record_size)
      else panic("an empty block takes any accepted record")
  }

  @writer.open_piece(if size == record_size { :whole } else { :first }, size)
  @record_left = record_size
  @sizes = proof_only(@sizes + [record_size])
}

pub inline fn Packer.add<E>(edit self, bytes: [u8], emit: fn([u8]) fails E) fails E {
  require bytes.size <= @record_left
  claim if succeeds { @record_left == old @record_left - bytes.size }
  claim if succeeds { @writer.added == old @writer.added + bytes }
  claim @receiver == old @receiver and @sizes == old @sizes

  var rest = bytes
  while rest.size > @writer.piece_left {
    // Each byte has either been added or is still in `rest`.
    invariant @writer.added + rest == old @writer.added + bytes
    invariant @record_left - rest.size == old @record_left - bytes.size

    size = @writer.piece_left
    @copy_in(rest[..size])
    rest = rest[size..]
    @next_piece(emit)
  }

  @copy_in(rest)
}

pub fn Packer.finish<E>(edit self, emit: fn([u8]) fails E) fails E {
  require @record_left == 0
  claim @receiver == old @receiver and @sizes == old @sizes and @writer.added == old @writer.added

  // Joining the pieces of the blocks that were written gives the records, byte for byte.
  claim if succeeds { data_of(@writer.written) == @writer.added }
  claim if succeeds {
    are_cut_from(@receiver, pieces_of(@writer.written), @sizes, 0)
  }

  // The totals are those of the blocks that were written.
  claim if succeeds {
    is_space_of(@writer.space, @receiver.convention, @writer.written)
  }

  @writer.close_block(emit)
}

inline fn Packer.copy_in(edit self, bytes: [u8]) {
  proved require bytes.size <= @writer.piece_left

  @writer.add(bytes)
  @record_left -= bytes.size
}

// Goes on with the record in a new block.
fn Packer.next_piece<E>(edit self, emit: fn([u8]) fails E) fails E {
  proved require @writer.piece_left == 0, @record_left > 0
  claim @record_left == old @record_left and @writer.added == old @writer.added
  claim @receiver == old @receiver and @sizes == old @sizes

  @writer.close_block(emit)
  size = min(@record_left, @writer.room())
  @writer.open_piece(if size == @record_left { :last } else { :middle }, size)
}
