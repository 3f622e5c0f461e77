// Block numbers, which show a block that was lost, repeated or moved. The marks alone may not.
//
// The first block is number 1. A number is 4 digits or 4 bytes, and wraps around to 0.
import ./descriptor { Notation }

pub type Number = Int where 0 <= it < 1 << 32

pub table modulus(notation: Notation) -> Int {
  :be16 or :le16 => 1 << 32
  :decimal       => 10_000
}

// Writes the number of the block that's at this place in the file, counting from 1.
pub fn write(notation: Notation, ordinal: Size, edit into: [u8]) {
  require into.size == 4
  claim read(notation, into) == ordinal % modulus(notation)

  number = ordinal % modulus(notation)
  match notation {
    :be16 => into.store_be32(0, u32(number))
    :le16 => into.store_le32(0, u32(number))
    :decimal => notation.write_length(number, edit into)
  }
}

pub fn read(notation: Notation, bytes: [u8]) -> Number? {
  require bytes.size == 4
  claim if result is some(number) { number < modulus(notation) }

  match notation {
    :be16 => Int(bytes.load_be32(0))
    :le16 => Int(bytes.load_le32(0))
    :decimal => Int(try notation.read_length(bytes))
  }
}
