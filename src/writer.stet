// Lays pieces out in blocks and counts the space that they take. It holds only the block that it's
// filling, and leaves it to the caller to say where a record is cut.
import ./convention { Convention, field_size }
import ./descriptor { Descriptor, Format, Length, Mark }
import ./numbering
import ./summary { Space }

// `used` includes the room for the prefix, which is written when the block is closed.
pub type Writer {
  pub readonly convention: Convention,
  first_offset: Length,  // This is kept because it takes a division.
  block: List<u8>,
  used: Length,
  pub readonly next_offset: Length,     // Where the next piece's descriptor would stand.
  pub readonly piece_left: Length = 0,  // The bytes of this piece that are still to be added.
  pub readonly space: Space = Space {},
}

pub fn Writer.new(convention: Convention) -> Writer {
  Writer {
    convention,
    first_offset: convention.first_offset(),
    block: List.filled(convention.block_size, u8(0)),
    used: convention.framing.prefix_size(),
    next_offset: convention.first_offset(),
  }
}

// The most data that the next piece could have. It's negative if even a descriptor won't fit.
pub fn Writer.room(self) -> Int {
  @convention.block_size - @next_offset - @convention.format.descriptor_size()
}

pub inline fn Writer.open_piece(edit self, mark: Mark, size: Length) {
  format = @convention.format
  offset = @next_offset
  start = offset + format.descriptor_size()
  pad(format, edit @block[@used..offset])
  format.write(Descriptor { mark, size }, edit @block[offset..start])

  @space.records += Int(mark is :whole | :first)
  @space.split_records += Int(mark is :first)
  @space.data_bytes += size
  @space.control_bytes += format.descriptor_size()
  @space.filler_bytes += offset - @used
  @used = start
  @piece_left = size
  @next_offset = @convention.align(start + size)
}

pub inline fn Writer.add(edit self, bytes: [u8]) {
  @block[@used..@used + bytes.size].copy_from(bytes)
  @used += bytes.size
  @piece_left -= bytes.size
}

// Passes the block to `emit`, unless it has no pieces, and begins another.
pub fn Writer.close_block<E>(edit self, emit: fn([u8]) fails E) fails E {
  to = @convention
  prefix_size = to.framing.prefix_size()
  if @used == prefix_size { return }

  end = if to.framing.is_sized { @next_offset } else { to.block_size }
  pad(to.format, edit @block[@used..end])
  write_prefix(to, @space.blocks + 1, edit @block[..end])
  emit(@block[..end])

  @space.blocks += 1
  @space.control_bytes += prefix_size
  @space.filler_bytes += end - @used
  @used = prefix_size
  @next_offset = @first_offset
}

// Most gaps are empty, and testing for that is quicker than the call.
inline fn pad(format: Format, edit gap: [u8]) {
  if not gap.is_empty() { gap.fill(descriptor.filler(format)) }
}

fn write_prefix(convention: Convention, ordinal: Size, edit block: [u8]) {
  (framing, notation) = (convention.framing, convention.format.notation)
  if framing.is_sized { notation.write_length(block.size, edit block[..field_size]) }
  if framing.is_numbered {
    start = framing.number_offset()
    numbering.write(notation, ordinal, edit block[start..start + field_size])
  }
}
