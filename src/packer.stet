// Cuts records into pieces for a receiver's blocks.
//
// Call `begin` with a record's size, and then `add` with its bytes, in as many parts as you like.
// Each finished block is passed to `emit`.
import ./receiver { Receiver }
import ./writer { Writer }

pub type Packer {
  receiver: Receiver,
  pub readonly writer: Writer,
  pub readonly record_left: Size = 0,  // The bytes of this record that are still to be added.
}
  claim @writer.convention == @receiver.convention and @writer.piece_left <= @record_left

pub fn Packer.new(receiver: Receiver) -> Packer {
  Packer { receiver, writer: Writer(receiver.convention) }
}

pub fn Packer.begin<E>(edit self, record_size: Size, emit: fn([u8]) fails E) fails E {
  require @record_left == 0, @receiver.accepts(record_size)
  claim if succeeds { @record_left == record_size }

  size = @receiver.first_cut(@writer.next_offset, record_size) else {
    @writer.close_block(emit)
    @receiver.first_cut(@writer.next_offset, record_size)
      else panic("an empty block takes any accepted record")
  }

  @writer.open_piece(if size == record_size { :whole } else { :first }, size)
  @record_left = record_size
}

pub fn Packer.add<E>(edit self, bytes: [u8], emit: fn([u8]) fails E) fails E {
  require bytes.size <= @record_left
  claim if succeeds { @record_left == old @record_left - bytes.size }

  var rest = bytes
  while rest.size > @writer.piece_left {
    invariant @record_left - rest.size == old @record_left - bytes.size

    size = @writer.piece_left
    @copy_in(rest[..size])
    rest = rest[size..]
    @next_piece(emit)
  }

  @copy_in(rest)
}

pub fn Packer.finish<E>(edit self, emit: fn([u8]) fails E) fails E {
  require @record_left == 0
  claim if succeeds { @writer.pieces == [] }

  @writer.close_block(emit)
}

inline fn Packer.copy_in(edit self, bytes: [u8]) {
  proved require bytes.size <= @writer.piece_left

  @writer.add(bytes)
  @record_left -= bytes.size
}

// Goes on with the record in a new block.
fn Packer.next_piece<E>(edit self, emit: fn([u8]) fails E) fails E {
  proved require @writer.piece_left == 0, @record_left > 0
  claim @record_left == old @record_left

  @writer.close_block(emit)
  size = min(@record_left, @writer.room())
  @writer.open_piece(if size == @record_left { :last } else { :middle }, size)
}
