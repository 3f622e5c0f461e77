// Block numbers, which show a block that was lost, repeated or moved. The marks alone may not.
//
// The first block is number 1. A number is 4 digits or 4 bytes, and wraps around to 0.
import ./descriptor { Notation }

pub type Number = Int where 0 <= it < 1 << 32

table modulus(notation: Notation) -> Int {
  :be16 or :le16 => 1 << 32
  :decimal       => 10_000
}

// Writes the number of the block that's at this place in the file, counting from 1.
pub fn write(notation: Notation, ordinal: Size, edit into: [u8]) {
  require into.size == 4
  claim read(notation, into) == ordinal % modulus(notation)

  number = ordinal % modulus(notation)
  match notation {
    :be16 => into.store_be32(0, u32(number))
    :le16 => into.store_le32(0, u32(number))
    :decimal => notation.write_length(number, edit into)
  }
}

pub fn read(notation: Notation, bytes: [u8]) -> Number? {
  require bytes.size == 4

  match notation {
    :be16 => Int(bytes.load_be32(0))
    :le16 => Int(bytes.load_le32(0))
    :decimal => Int(try notation.read_length(bytes))
  }
}

pub type Order =
  | next
  | jumped  // Blocks may be missing before this one.
  | stale   // Its records would come out twice or out of order, so it's not to be used.

pub type Sequence {
  notation: Notation,
  pub readonly last: Number = 0,  // The number of the last block that was used.
  unread: Size = 0,               // How many blocks since then were too damaged to have a number.
  before_jump: Number? = none,    // What `last` was before that block, if it jumped.
}

pub fn Sequence.new(notation: Notation) -> Sequence { Sequence { notation } }

pub fn Sequence.skip_damaged(edit self) { @unread += 1 }

pub fn Sequence.admit(edit self, number: Number) -> Order {
  // Unless there's been damage, which breaks chains anyway, only the very next number will do.
  claim if old @unread == 0 {
    (result == :next) == (number % modulus(@notation) == (old @last + 1) % modulus(@notation))
  }

  claim if number == old @last { result == :stale }
  claim @last == if result == :stale { old @last } else { number }

  distance = @distance(@last, number)
  is_ahead = 0 < distance < modulus(@notation) / 2

  // One garbled number may be far ahead, and mustn't make all the blocks after it look stale.
  undoes_jump = distance != 0 and @before_jump is some(before) and @distance(before, number) == 2
  if not is_ahead and not undoes_jump { return :stale }

  is_next = is_ahead and distance - 1 <= @unread
  @before_jump = if is_next { none } else { @last }
  @last = number
  @unread = 0
  if is_next { :next } else { :jumped }
}

fn Sequence.distance(self, from: Number, to: Number) -> Int {
  (to - from).floor_mod(modulus(@notation))
}
