// How one system wants its blocks, and how that's said on the command line.
import ./descriptor { Counts, Format, Length, Notation }

must not panic

pub type BlockSize = Int where 1 <= it <= 65_535

// Which records a receiver accepts in pieces. A `long` one is too long even for an empty block.
pub type Split = any | long | never

// The size of each field in a block's prefix.
pub const field_size = 4

// What a block has besides its pieces. If it's sized, it begins with its own length and ends after
// its last piece. Otherwise it's filled up to the block size. If it's numbered, that comes next.
pub data Framing { is_sized: Bool, is_numbered: Bool }

pub data Convention {
  block_size: BlockSize,
  format: Format,
  alignment: BlockSize,  // A descriptor's offset in its block is a multiple of this.
  split: Split,
  framing: Framing,
}
  where block_size <= format.notation.max_length,
    block_size % alignment == 0,
    block_size > framing.first_offset(alignment) + format.notation.descriptor_size,
    format.has_distinct_filler(
      block_size - framing.first_offset(alignment) - format.notation.descriptor_size
    )

pub fn Framing.number_offset(self) -> Length {
  if @is_sized { field_size } else { 0 }
}

pub fn Framing.prefix_size(self) -> Length {
  @number_offset() + if @is_numbered { field_size } else { 0 }
}

fn Framing.first_offset(self, alignment: BlockSize) -> Length { @prefix_size().round_up(alignment) }

// Where a block's first descriptor stands.
pub fn Convention.first_offset(self) -> Length { @framing.first_offset(@alignment) }

// The first offset at or after this one where a descriptor may stand.
pub fn Convention.align(self, offset: Int) -> Int {
  require 0 <= offset <= @block_size
  claim offset <= result <= @block_size and result < offset + @alignment
  claim result % @alignment == 0 and result == offset.round_up(@alignment)

  if @alignment == 1 { offset } else { offset.round_up(@alignment) }
}

// The most data that one piece can have.
pub fn Convention.capacity(self) -> BlockSize {
  @block_size - @first_offset() - @format.descriptor_size()
}

// Choosing a filler makes no new descriptor, and hides none that fits a block but an empty
// record's.
pub proof fn filler_hides_no_piece(convention: Convention, bytes: [u8]) {
  spec format = convention.format
  spec usual = Format(format.notation, format.counts)
  claim if format.read(bytes) is some(found) { usual.read(bytes) == found }
  claim if usual.read(bytes) is some(found) and found.size <= convention.capacity() {
    format.read(bytes) == found or (found.mark == :whole and found.size == 0)
  }
}

pub type Invalid { pub readonly message: Text }

// Reads settings such as "block=2048,length=decimal,align=4".
pub fn parse(text: Str) -> Convention fails Invalid {
  var block_size: BlockSize? = none, alignment: BlockSize = 1
  var notation = Notation.be16, counts = Counts.all, split = Split.any, filler: u8? = none
  var framing = Framing { is_sized: false, is_numbered: false }
  var seen = List<Str>()
  for setting in text.split(',') {
    (name, given) = setting.cut('=')
    if seen.has(name) { fail Invalid { message: "{name} is given twice" } }
    seen.push(name)
    value = given else ""
    match name {
      "block" => block_size = parse_size(name, value)
      "align" => alignment = parse_size(name, value)
      "length" =>
        notation = Notation.from_name(value) else fail must_be(name, "be16, le16 or decimal")
      "counts" => counts = Counts.from_name(value) else fail must_be(name, "all or data")
      "split" => split = Split.from_name(value) else fail must_be(name, "any, long or never")
      "sized" => framing.is_sized = parse_flag(name, value)
      "numbered" => framing.is_numbered = parse_flag(name, value)
      "fill" => filler = parse_byte(name, value)
      else => fail Invalid { message: "there's no setting called \"{name}\"" }
    }
  }

  size = block_size else fail Invalid { message: "block=SIZE is missing" }

  // In a larger block, a record could fit and yet have to be split, for want of a longer length.
  if size > notation.max_length {
    fail must_be("block", "at most {notation.max_length} with length={notation.name}")
  }

  if size % alignment != 0 { fail must_be("block", "a multiple of align") }
  overhead = framing.first_offset(alignment) + notation.descriptor_size
  if size <= overhead {
    fail must_be("block", "more than {overhead}, to have room for data")
  }

  format = Format(notation, counts, filler)
  if not format.has_distinct_filler(size - overhead) {
    fail must_be("fill", "another byte, since in blocks this large it could be read as a piece")
  }

  Convention { block_size: size, format, alignment, split, framing }
}

fn parse_size(name: Str, value: Str) -> BlockSize fails Invalid {
  if value.parse_digits(10) is some(number) and BlockSize.of(number) is some(size) { return size }
  fail must_be(name, "a number from 1 to 65535")
}

fn parse_byte(name: Str, value: Str) -> u8 fails Invalid {
  if value.size == 2 and value.parse_digits(16) is some(number) and u8.of(number) is some(byte) {
    return byte
  }

  fail must_be(name, "two hexadecimal digits")
}

fn parse_flag(name: Str, value: Str) -> Bool fails Invalid {
  match value {
    "yes" => true
    "no" => false
    else => fail must_be(name, "yes or no")
  }
}

fn must_be(name: Str, allowed: Str) -> Invalid { Invalid { message: "{name} must be {allowed}" } }
