// Streams records from a sender's blocks into a receiver's.
import file_changes { Spool }
import io
import ./assembler { Assembler, InputPiece }
import ./block { Damage }
import ./chain { is_open }
import ./checks { Checks }
import ./convention { Convention }
import ./cutter { Cutter, Span, Window }
import ./fault { Fault }
import ./layout { Piece }
import ./numbering { Number }
import ./receiver { Receiver }
import ./sequence { Sequence }
import ./summary { Summary }

// Two blocks of the largest size.
const spool_memory = 128 * 1024

// Passes each block of the output to `emit`, and each fault to `report` as soon as it's found.
pub fn reblock(
  edit input: io.Reader,
  sender: Convention,
  receiver: Receiver,
  checks: Checks?,
  spool_folder: Path,
  emit: fn([u8]) fails io.Error,
  report: fn(Fault),
) -> Summary {
  file_changes.spool_with(spool_folder, spool_memory, (edit spool) => {
    var job = Job {
      sender,
      cutter: Cutter(sender),
      sequence: Sequence(sender.format.notation),
      assembler: Assembler(receiver, checks),
    }

    job.take_input(edit input, edit spool, emit, report)
    job.assembler.finish(emit, report)
    Summary {
      ..job.assembler.summary,
      input_blocks: job.cutter.blocks,
      input_bytes: input.position(),
    }
  })
}

type Job { sender: Convention, cutter: Cutter, sequence: Sequence, assembler: Assembler }
  claim @sequence.notation == @sender.format.notation

  // The sequence allows for a damaged block's number, so no chain may be open after one.
  claim @sequence.unread == 0 or @assembler.chain.marks == [] or not @sender.framing.is_numbered

fn Job.take_input(
  edit self,
  edit input: io.Reader,
  edit spool: Spool,
  emit: fn([u8]) fails io.Error,
  report: fn(Fault),
) {
  proved require @assembler.is_held_in(spool)
  claim if succeeds { @assembler.chain.pending_bytes() == 0 }

  // A block's last piece waits until the next block shows whether it can be trusted.
  var pieces = List<Piece>(), waiting: Piece? = none, follows_damage = false
  loop {
    invariant @assembler.is_held_in(spool)

    @cutter.advance(edit input)
    window = @cutter.window(input)
    found = read_block(@sender, window, follows_damage, edit pieces)
    if waiting.take() is some(piece) {
      is_suspect = @casts_doubt(window, found, pieces)
      @assembler.add(piece_of(window.previous, piece, is_suspect), edit spool, emit, report)
    }

    reading = found else break
    follows_damage = reading is :damaged(_)
    if not @admit_block(window, reading, report) { continue }

    if not window.is_cut { waiting = pieces.pop() }
    for piece in pieces {
      @assembler.add(piece_of(window.current, piece), edit spool, emit, report)
    }

    if window.is_cut {
      @assembler.interrupt(:unfinished_block(window.current.offset, pieces.size), report)
    }
  }

  if @cutter.skip_rest(edit input) is some(fault) { @assembler.interrupt(fault, report) }
  @assembler.end_input(report)
}

inline fn piece_of(span: Span, piece: Piece, is_suspect: Bool = false) -> InputPiece {
  data = span.bytes[piece.start..piece.end]
  InputPiece { mark: piece.mark, offset: span.offset + piece.offset, data, is_suspect }
}

// Whether what was found suggests that the previous block lost bytes. That one would have taken in
// the start of this one, and may still look sound.
inline fn Job.casts_doubt(self, window: Window, found: Reading?, pieces: [Piece]) -> Bool {
  match found {
    none => not window.after.is_empty()
    some(:damaged(_)) => true
    some(:readable(given)) => window.is_cut
      and (pieces.is_empty() or (given is some(number) and @sequence.is_behind(number)))
  }
}

// Returns whether the current block's pieces may be used.
fn Job.admit_block(edit self, window: Window, reading: Reading, report: fn(Fault)) -> Bool {
  spec bytes = window.current.bytes
  proved require reading.has_number_of(@sender, bytes)
  claim identical(@assembler.packer, old @assembler.packer) and @sender == old @sender

  // None of a block's pieces is lost, unless the block is dropped and that's counted as a fault.
  claim if result {
    reading is :readable(_)
  } else {
    @assembler.summary.fault_count() > (old @assembler.summary).fault_count()
  }

  // No chain crosses a fault, unless that's a dropped copy of the sound block before. Otherwise the
  // chain is left as it was.
  spec is_copy = reading is :readable(some(_)) and bytes == window.previous.bytes
  claim if @assembler.summary.fault_count() > (old @assembler.summary).fault_count()
      and (result or not is_copy) {
    @assembler.chain.marks == []
  } else {
    identical(@assembler.chain, old @assembler.chain)
  }

  // A chain that a fault breaks is counted too.
  claim @assembler.summary.broken_chains
    == old @assembler.summary.broken_chains
      + Int(is_open(old @assembler.chain.marks) and @assembler.chain.marks == [])

  // With numbers, a chain goes on only into the very next block.
  claim if @sender.framing.is_numbered and @assembler.chain.marks != [] {
    if result {
      layout.has_number(@sender, bytes, old @sequence.last + 1)
    } else {
      @sequence.last == old @sequence.last
    }
  }

  claim if @sender.framing.is_numbered and result {
    layout.has_number(@sender, bytes, @sequence.last) and @sequence.unread == 0
  }

  offset = window.current.offset
  if reading is :damaged(damage) {
    @assembler.interrupt(:damaged_block(offset, damage.flaw, offset + damage.offset), report)
    @sequence.skip_damaged()
    return false
  }

  :readable(some(number)) = reading else return true

  expected = @sequence.expected()
  order = @sequence.admit(number, block.number_of(@sender, window.after))
  if order is :next { return true }

  // A drive that retries a write leaves an exact copy, and then no piece is missing. Any other
  // repeat could be the start of another file, whose numbers would seem to go on with this chain.
  fault = Fault.out_of_sequence(offset, number, expected, order is :stray)
  is_retry = order is :stray and window.current.bytes == window.previous.bytes
  if is_retry { @assembler.note(fault, report) } else { @assembler.interrupt(fault, report) }

  order is not :stray
}

// A readable block has a number if the sender gives it one, and may have been cut short.
type Reading = readable(Number?) | damaged(Damage)

spec fn Reading.has_number_of(self, sender: Convention, bytes: [u8]) -> Bool {
  match self {
    :readable(some(number)) => sender.framing.is_numbered
      and number < numbering.modulus(sender.format.notation)
      and layout.has_number(sender, bytes, number)
    :readable(none) => not sender.framing.is_numbered
    :damaged(_) => true
  }
}

// Finds the current block's pieces and its number. It's none if there are no more blocks.
inline fn read_block(
  sender: Convention,
  window: Window,
  follows_damage: Bool,
  edit pieces: List<Piece>,
) -> Reading? {
  claim (result is not none) == window.has_block()
  claim if result is some(:readable(_)) {
    layout.begins_with(sender, window.current.bytes, pieces)
      and layout.are_all(sender, window.current.bytes, pieces)
  }

  claim if result is some(reading) { reading.has_number_of(sender, window.current.bytes) }
  claim if follows_damage and window.is_cut { result is none | some(:damaged(_)) }

  if not window.has_block() { return none }
  bytes = window.current.bytes

  // A sized block that seems cut short may have a wrong length instead. It would then take in the
  // blocks after it, and each of those can look just like a whole record. After damage, a block may
  // be short because bytes were lost before it, and then it doesn't begin where it seems to.
  if window.is_cut
      and (sender.framing.is_sized or follows_damage or bytes.size < sender.first_offset()) {
    return :damaged(Damage { flaw: :cut_short, offset: bytes.size })
  }

  block.find_pieces(sender, bytes, edit pieces) catch damage { return :damaged(damage) }
  if not sender.framing.is_numbered { return :readable(none) }
  number = block.number_of(sender, bytes)
    else return :damaged(Damage { flaw: :bad_number, offset: sender.framing.number_offset() })

  :readable(number)
}
