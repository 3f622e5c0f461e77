// Chooses which of the input's blocks to use, and says what's wrong with the others. It knows
// nothing of records.
import ./block { Damage }
import ./convention { Convention }
import ./cutter { Window }
import ./fault { Fault }
import ./layout { Piece }
import ./numbering { Number }
import ./sequence { Sequence }

// A readable block has a number if the sender gives it one, and may have been cut short.
pub type Reading = readable(Number?) | damaged(Damage)

pub spec fn Reading.has_number_of(self, sender: Convention, bytes: [u8]) -> Bool {
  match self {
    :readable(some(number)) => sender.framing.is_numbered
      and number < numbering.modulus(sender.format.notation)
      and layout.has_number(sender, bytes, number)
    :readable(none) => not sender.framing.is_numbered
    :damaged(_) => true
  }
}

// What to do with a block.
pub type Choice =
  | use
  | use_after_gap(Fault)  // Blocks may be missing before it.
  | drop(Fault)
  | drop_retry(Fault)  // It's a copy of the block before, so no piece is missing.

pub type Chooser {
  pub readonly sender: Convention,
  pub readonly sequence: Sequence,
  pub readonly follows_damage: Bool = false,
}
  claim @sequence.notation == @sender.format.notation

pub fn Chooser.new(sender: Convention) -> Chooser {
  Chooser { sender, sequence: Sequence(sender.format.notation) }
}

// Finds the current block's pieces and its number. It's none if there are no more blocks.
pub inline fn Chooser.read(self, window: Window, edit pieces: List<Piece>) -> Reading? {
  claim (result is not none) == window.has_block()
  claim if result is some(:readable(_)) {
    layout.begins_with(@sender, window.current.bytes, pieces)
      and layout.are_all(@sender, window.current.bytes, pieces)
  }

  claim if result is some(reading) { reading.has_number_of(@sender, window.current.bytes) }
  claim if @follows_damage and window.is_cut { result is none | some(:damaged(_)) }

  if not window.has_block() { return none }
  bytes = window.current.bytes

  // A sized block that seems cut short may have a wrong length instead. It would then take in the
  // blocks after it, and each of those can look just like a whole record. After damage, a block may
  // be short because bytes were lost before it, and then it doesn't begin where it seems to.
  if window.is_cut
      and (@sender.framing.is_sized or @follows_damage or bytes.size < @sender.first_offset()) {
    return :damaged(Damage { flaw: :cut_short, offset: bytes.size })
  }

  block.find_pieces(@sender, bytes, edit pieces) catch damage { return :damaged(damage) }
  if not @sender.framing.is_numbered { return :readable(none) }
  number = block.number_of(@sender, bytes)
    else return :damaged(Damage { flaw: :bad_number, offset: @sender.framing.number_offset() })

  :readable(number)
}

// Whether what was found suggests that the previous block lost bytes. That one would have taken in
// the start of this one, and may still look sound. Ask before this one is chosen or dropped.
pub inline fn Chooser.casts_doubt(self, window: Window, found: Reading?, pieces: [Piece]) -> Bool {
  match found {
    none => not window.after.is_empty()
    some(:damaged(_)) => true
    some(:readable(given)) => window.is_cut
      and (pieces.is_empty() or (given is some(number) and @sequence.is_behind(number)))
  }
}

pub inline fn Chooser.choose(edit self, window: Window, reading: Reading) -> Choice {
  offset = window.current.offset
  @follows_damage = reading is :damaged(_)
  if reading is :damaged(damage) {
    @sequence.skip_damaged()
    return :drop(:damaged_block(offset, damage.flaw, offset + damage.offset))
  }

  :readable(some(number)) = reading else return :use

  expected = @sequence.expected()
  order = @sequence.admit(number, block.number_of(@sender, window.after))
  if order is :next { return :use }

  fault = Fault.out_of_sequence(offset, number, expected, order is :stray)
  if order is :jumped { return :use_after_gap(fault) }

  // A drive that retries a write leaves an exact copy. Any other repeat could be the start of
  // another file, whose numbers would seem to go on with this chain.
  if window.current.bytes == window.previous.bytes { :drop_retry(fault) } else { :drop(fault) }
}
