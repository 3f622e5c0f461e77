// The descriptor that stands before each piece of a record, and gives its mark and its length.
//
//   binary    2 bytes of length, a byte for the mark (0 whole, 1 first, 2 last, 3 middle), and a 0
//   decimal   a digit for the mark (0 whole, 1 first, 2 middle, 3 last), and 4 digits of length
//
// The two really do number their marks differently, as IBM's and ANSI's formats do.

must not panic

pub table Mark | binary_code: u8 | decimal_code: u8 {
  whole        | 0               | '0'
  first        | 1               | '1'
  middle       | 3               | '2'
  last         | 2               | '3'
}

pub type Length = Int where 0 <= it <= 65_535
type DescriptorSize = Int where 4 <= it <= 5

// How a length is written.
pub table Notation | descriptor_size: DescriptorSize | max_length: Length {
  be16             | 4                               | 65_535
  le16             | 4                               | 65_535
  decimal          | 5                               | 9_999
}

// What a length counts: the descriptor and the data, or the data alone.
pub type Counts = all | data

// `filler` is the byte for a block's unused space.
pub data Format { notation: Notation, counts: Counts, filler: u8 }

// `size` is that of the piece's data, whatever its written length counts.
pub data Descriptor { mark: Mark, size: Length }

pub fn Format.new(notation: Notation, counts: Counts, filler: u8? = none) -> Format {
  Format { notation, counts, filler: filler else usual_filler(notation, counts) }
}

pub fn Format.descriptor_size(self) -> DescriptorSize { @notation.descriptor_size }

table usual_filler(notation: Notation, counts: Counts) -> u8 {
  :decimal | _     => '^'
  _        | :all  => 0x00
  _        | :data => 0xff
}

// How much more than its data a piece's written length is.
fn Format.length_bias(self) -> Length {
  if @counts is :all { @descriptor_size() } else { 0 }
}

// Whether filler can be told from every piece of a record, if none has more data than this. It
// can't if it's the digit 2, say, and `22222` with its data would fit. Zeros only spell an empty
// record, and no other byte spells anything.
pub fn Format.has_distinct_filler(self, capacity: Length) -> Bool {
  spec spelled = Format(@notation, @counts).read([@filler; 5])
  claim result == not (spelled is some(found) and 0 < found.size <= capacity)

  if @notation is not :decimal or @filler is not '1'..='3' { return true }
  capacity + @length_bias() < 1111 * (Int(@filler) - '0')
}

pub fn Format.write(self, descriptor: Descriptor, edit into: [u8]) {
  require into.size == @descriptor_size()
  require descriptor.size + @descriptor_size() <= @notation.max_length
  require descriptor.size > 0 or descriptor.mark != :whole
  proved require @has_distinct_filler(descriptor.size)
  claim @read(into) == descriptor

  length = descriptor.size + @length_bias()
  if @notation is :decimal {
    into[0] = descriptor.mark.decimal_code
    @notation.write_length(length, edit into[1..])
  } else {
    @notation.write_length(length, edit into[..4])
    into[2] = descriptor.mark.binary_code
  }
}

// Reads the descriptor that the bytes begin with, if they begin with one.
pub fn Format.read(self, bytes: [u8]) -> Descriptor? {
  claim if result is not none { bytes.size >= @descriptor_size() }

  // Unused space is never taken for a piece.
  claim if bytes.all(byte => byte == @filler) { result is none }

  // Nor are bytes that were wiped, in any format.
  claim if bytes.first_items(4).all(byte => byte == 0) { result is none }

  if bytes.size < @descriptor_size() { return none }
  (mark, length) = if @notation is :decimal {
    if bytes[..5].all(byte => byte == @filler) { return none }
    (try decimal_mark(bytes[0]), try read_digits(bytes[1..5]))
  } else {
    if bytes[3] != 0 or bytes.load_le32(0) == 0 { return none }
    (try binary_mark(bytes[2]), @notation.read_binary(bytes))
  }

  Descriptor { mark, size: try Length.of(length - @length_bias()) }
}

table binary_mark(code: u8) -> Mark? {
  0    => :whole
  1    => :first
  2    => :last
  3    => :middle
  else => none
}

table decimal_mark(code: u8) -> Mark? {
  '0'  => :whole
  '1'  => :first
  '2'  => :middle
  '3'  => :last
  else => none
}

// Writes four digits, or else two bytes and two zeros. A block's own length is written this way.
pub fn Notation.write_length(self, length: Length, edit into: [u8]) {
  require into.size == 4, length <= @max_length
  claim @read_length(into) == length

  match self {
    :be16 => into.store_be32(0, u32(length * 65_536))
    :le16 => into.store_le32(0, u32(length))
    :decimal => {
      into[0] = u8('0' + length / 1000)
      into[1] = u8('0' + length / 100 % 10)
      into[2] = u8('0' + length / 10 % 10)
      into[3] = u8('0' + length % 10)
    }
  }
}

pub fn Notation.read_length(self, bytes: [u8]) -> Length? {
  require bytes.size == 4

  if self is :decimal { return read_digits(bytes) }
  if bytes[2] == 0 and bytes[3] == 0 { @read_binary(bytes) } else { none }
}

fn Notation.read_binary(self, bytes: [u8]) -> Length {
  require bytes.size >= 2

  if self is :le16 { bytes.load_le16(0) } else { bytes.load_be16(0) }
}

fn read_digits(digits: [u8]) -> Length? {
  require digits.size == 4

  1000 * (try digit(digits[0]))
    + 100 * (try digit(digits[1]))
    + 10 * (try digit(digits[2]))
    + (try digit(digits[3]))
}

fn digit(byte: u8) -> Int? {
  if byte is '0'..='9' { Int(byte) - '0' } else { none }
}
