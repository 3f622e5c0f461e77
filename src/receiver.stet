// Where a record may be cut for the system that receives it.
import ./convention { Convention }
import ./descriptor { Length }

must not panic

// `header_size` is how many bytes at the start of a record identify it.
pub data Receiver { convention: Convention, header_size: Length }
  where header_size <= convention.capacity()

pub inline fn Receiver.accepts(self, record_size: Size) -> Bool {
  claim result == (@fits_empty_block(record_size) or @convention.split != :never)

  @convention.split is not :never or record_size <= @convention.capacity()
}

// How much of a record goes into the current block, of which `used` bytes are taken. It's none if
// the record has to begin in the next block.
pub fn Receiver.first_cut(self, used: Length, record_size: Size) -> Length? {
  // A record that fits is neither split nor put off.
  claim if @fits(used, record_size) { result == record_size }

  // No piece runs over the end of its block.
  claim if result is some(size) { size <= record_size and @fits(used, size) }

  // A record is split only if that's allowed. Its first piece has the whole header, and some data.
  claim if result is some(size) and size < record_size {
    @allows_split(record_size) and size >= @header_size and size > 0
  }

  // No room is wasted: a split fills the block, and it's made wherever it can be.
  claim if result is some(size) and size < record_size { not @fits(used, size + 1) }
  claim if @allows_split(record_size) and @fits(used, max(@header_size, 1)) { result is not none }

  room = @convention.block_size - used - @convention.format.descriptor_size()
  if record_size <= room { return record_size }
  may_split = match @convention.split {
    :any => true
    :long => record_size > @convention.capacity()
    :never => false
  }

  if may_split and room >= max(@header_size, 1) { room } else { none }
}

spec fn Receiver.fits(self, used: Int, size: Int) -> Bool {
  used + @convention.format.notation.descriptor_size + size <= @convention.block_size
}

spec fn Receiver.fits_empty_block(self, size: Int) -> Bool {
  @fits(@convention.first_offset(), size)
}

pub spec fn Receiver.allows_split(self, record_size: Int) -> Bool {
  @convention.split == :any or (@convention.split == :long and not @fits_empty_block(record_size))
}

// No record is put off forever.
pub proof fn an_empty_block_takes_any_accepted_record(receiver: Receiver, record_size: Size) {
  spec start = receiver.convention.first_offset()
  claim receiver.accepts(record_size) == (receiver.first_cut(start, record_size) is not none)
}
