// Block numbers, which show a block that was lost, repeated or moved. The marks alone may not.
//
// The first block is number 1. A number is 4 digits or 4 bytes, and wraps around to 0.
import ./descriptor { Notation }

pub type Number = Int where 0 <= it < 1 << 32

table modulus(notation: Notation) -> Int {
  :be16 or :le16 => 1 << 32
  :decimal       => 10_000
}

// Writes the number of the block that's at this place in the file, counting from 1.
pub fn write(notation: Notation, ordinal: Size, edit into: [u8]) {
  require into.size == 4
  claim read(notation, into) == ordinal % modulus(notation)

  number = ordinal % modulus(notation)
  match notation {
    :be16 => into.store_be32(0, u32(number))
    :le16 => into.store_le32(0, u32(number))
    :decimal => notation.write_length(number, edit into)
  }
}

pub fn read(notation: Notation, bytes: [u8]) -> Number? {
  require bytes.size == 4

  match notation {
    :be16 => Int(bytes.load_be32(0))
    :le16 => Int(bytes.load_le32(0))
    :decimal => Int(try notation.read_length(bytes))
  }
}

pub type Order =
  | next
  | jumped  // Blocks may be missing before this one.
  | stray   // It isn't to be used, since records could come out twice or out of order.

pub type Sequence {
  notation: Notation,
  pub readonly last: Number = 0,  // The number of the last block that was used.
  unread: Size = 0,               // How many blocks since then were too damaged to have a number.
}

pub fn Sequence.new(notation: Notation) -> Sequence { Sequence { notation } }

pub fn Sequence.expected(self) -> Number { (@last + 1) % modulus(@notation) }

pub fn Sequence.skip_damaged(edit self) { @unread += 1 }

// `following` is the number of the block after this one, if there's one to read.
pub fn Sequence.admit(edit self, number: Number, following: Number?) -> Order {
  // Unless there's been damage, which breaks chains anyway, only the very next number will do.
  claim if old @unread == 0 {
    (result == :next) == (number % modulus(@notation) == (old @last + 1) % modulus(@notation))
  }

  // The blocks that are used only ever count up.
  claim @last == if result == :stray { old @last } else { number }
  claim result == :stray
    or 0 < (number - old @last).floor_mod(modulus(@notation)) < modulus(@notation) / 2

  distance = @distance_to(number)
  if distance == 0 or distance >= modulus(@notation) / 2 { return :stray }

  // One garbled number may be far ahead, and mustn't make strays of all the blocks after it.
  if following is some(after) and 0 < @distance_to(after) < distance { return :stray }

  is_next = distance - 1 <= @unread
  @last = number
  @unread = 0
  if is_next { :next } else { :jumped }
}

fn Sequence.distance_to(self, number: Number) -> Int {
  (number - @last).floor_mod(modulus(@notation))
}
