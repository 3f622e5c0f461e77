// Follows the numbers on the blocks, and says which blocks may be used.
import ./descriptor { Notation }
import ./numbering { Number, modulus }

pub type Order =
  | next
  | jumped  // Blocks may be missing before this one.
  | stray   // It isn't to be used, since records could come out twice or out of order.

pub type Sequence {
  pub readonly notation: Notation,
  pub readonly last: Number = 0,  // The number of the last block that was used.
  pub readonly unread: Size = 0,  // How many blocks since then were too damaged to have a number.
}

pub fn Sequence.new(notation: Notation) -> Sequence { Sequence { notation } }

pub fn Sequence.expected(self) -> Number { (@last + 1) % modulus(@notation) }

pub fn Sequence.skip_damaged(edit self) { @unread += 1 }

// `following` is the number of the block after this one, if there's one to read.
pub fn Sequence.admit(edit self, number: Number, following: Number?) -> Order {
  // Unless there's been damage, which breaks chains anyway, only the very next number will do.
  claim if old @unread == 0 {
    (result == :next) == (number % modulus(@notation) == (old @last + 1) % modulus(@notation))
  }

  // The blocks that are used only ever count up.
  claim @last == if result == :stray { old @last } else { number }
  claim result == :stray
    or 0 < (number - old @last).floor_mod(modulus(@notation)) < modulus(@notation) / 2

  if @is_behind(number) { return :stray }

  // One garbled number may be far ahead, and mustn't make strays of all the blocks after it.
  distance = @distance_to(number)
  if following is some(after) and 0 < @distance_to(after) < distance { return :stray }

  is_next = distance - 1 <= @unread
  @last = number
  @unread = 0
  if is_next { :next } else { :jumped }
}

// Whether the number is no later than the last one used.
pub fn Sequence.is_behind(self, number: Number) -> Bool {
  distance = @distance_to(number)
  distance == 0 or distance >= modulus(@notation) / 2
}

fn Sequence.distance_to(self, number: Number) -> Int {
  (number - @last).floor_mod(modulus(@notation))
}
