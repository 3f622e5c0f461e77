// Packs records into a receiver's blocks, and holds only the one that it's filling.
//
// Call `begin` with a record's size, and then `add` with its bytes, in as many parts as you like.
// Each finished block is passed to `emit`.
import ./convention { field_size }
import ./descriptor { Descriptor, Length, Mark }
import ./numbering
import ./receiver { Receiver }
import ./summary { Space }

pub type Packer {
  receiver: Receiver,
  block: List<u8>,
  used: Length = 0,
  pub readonly record_left: Size = 0,  // The bytes of this record that are still to be added,
  piece_left: Length = 0,              // and how many of them belong in this block.
  pub readonly space: Space = Space {},
}

pub fn Packer.new(receiver: Receiver) -> Packer {
  Packer { receiver, block: List.filled(receiver.convention.block_size, u8(0)) }
}

pub fn Packer.begin<E>(edit self, record_size: Size, emit: fn([u8]) fails E) fails E {
  require @record_left == 0, @receiver.accepts(record_size)

  if @space.records == 0 { @open_block() }
  @pad_to(@receiver.convention.align(@used))
  size = @receiver.first_cut(@used, record_size) else {
    @close_block(emit)
    @open_block()
    @receiver.first_cut(@used, record_size) else panic("an empty block takes any accepted record")
  }

  @record_left = record_size
  @space.records += 1
  @space.split_records += Int(size < record_size)
  @space.data_bytes += record_size
  @open_piece(if size == record_size { :whole } else { :first }, size)
}

pub fn Packer.add<E>(edit self, bytes: [u8], emit: fn([u8]) fails E) fails E {
  require bytes.size <= @record_left

  var rest = bytes
  while rest.size > @piece_left {
    size = @piece_left
    @copy_in(rest[..size])
    rest = rest[size..]
    @close_block(emit)
    @open_block()
    next_size = min(@record_left, @receiver.convention.capacity())
    @open_piece(if next_size == @record_left { :last } else { :middle }, next_size)
  }

  @copy_in(rest)
}

pub fn Packer.finish<E>(edit self, emit: fn([u8]) fails E) fails E {
  require @record_left == 0

  if @space.records > 0 { @close_block(emit) }
}

fn Packer.open_piece(edit self, mark: Mark, size: Length) {
  format = @receiver.convention.format
  end = @used + format.descriptor_size()
  format.write(Descriptor { mark, size }, edit @block[@used..end])
  @used = end
  @piece_left = size
  @space.control_bytes += format.descriptor_size()
}

fn Packer.copy_in(edit self, bytes: [u8]) {
  @block[@used..@used + bytes.size].copy_from(bytes)
  @used += bytes.size
  @piece_left -= bytes.size
  @record_left -= bytes.size
}

fn Packer.pad_to(edit self, end: Length) {
  @block[@used..end].fill(descriptor.filler(@receiver.convention.format))
  @space.filler_bytes += end - @used
  @used = end
}

// Leaves room for the prefix, which is written when the block is closed.
fn Packer.open_block(edit self) {
  @used = @receiver.convention.framing.prefix_size()
  @space.control_bytes += @used
  @pad_to(@receiver.convention.first_offset())
}

fn Packer.close_block<E>(edit self, emit: fn([u8]) fails E) fails E {
  to = @receiver.convention
  if to.framing.is_sized {
    @pad_to(to.align(@used))
    to.format.notation.write_length(@used, edit @block[..field_size])
  } else {
    @pad_to(to.block_size)
  }

  @space.blocks += 1
  if to.framing.is_numbered {
    start = to.framing.number_offset()
    numbering.write(to.format.notation, @space.blocks, edit @block[start..start + field_size])
  }

  emit(@block[..@used])
}
