// Streams records from a sender's blocks into a receiver's.
//
// A chain isn't known to be sound until its last piece arrives, and what's been written can't be
// taken back. So its data waits in a spool, which moves to a temporary file if it grows large.
import file_changes { Spool }
import io
import ./block { Damage }
import ./chain { Broken, Chain, awaits_last, is_open, shows_break }
import ./checks { Checks, Width }
import ./convention { Convention }
import ./fault { Fault }
import ./layout { Piece }
import ./numbering { Number }
import ./packer { Packer }
import ./receiver { Receiver }
import ./sequence { Sequence }
import ./serials { Run, Serial }
import ./summary { Summary }

// Two blocks of the largest size.
const spool_memory = 128 * 1024

// Passes each block of the output to `emit`, and each fault to `report` as soon as it's found.
pub fn reblock(
  edit input: io.Reader,
  sender: Convention,
  receiver: Receiver,
  checks: Checks?,
  spool_folder: Path,
  emit: fn([u8]) fails io.Error,
  report: fn(Fault),
) -> Summary {
  file_changes.spool_with(spool_folder, spool_memory, (edit spool) => {
    var job = Job {
      sender,
      receiver,
      checks,
      sequence: Sequence(sender.format.notation),
      chain: Chain(),
      packer: Packer(receiver),
    }

    job.take_input(edit input, edit spool, emit, report)
    job.packer.finish(emit)
    if job.checks?.serials is some(serials) {
      job.report_missing(serials.roll.rest(), serials.field.width, report)
    }

    Summary { ..job.summary, input_bytes: input.position(), output: job.packer.writer.space }
  })
}

// Returns how many bytes were left.
fn skip_rest(edit input: io.Reader) -> Size {
  start = input.position()
  while input.fill(1) > 0 { input.skip(input.buffered().size) }
  input.position() - start
}

// `record_offset` and `header` are those of the record in the spool, and `held` is its data.
type Job {
  sender: Convention,
  receiver: Receiver,
  checks: Checks?,
  sequence: Sequence,
  chain: Chain,
  packer: Packer,
  record_offset: Size = 0,
  header: List<u8> = [],
  held: ProofOnly<List<u8>> = proof_only([]),
  summary: Summary = Summary {},
}
  claim @sequence.notation == @sender.format.notation and @packer.receiver == @receiver

  // The header is the same wherever the record was cut.
  claim @header == @held.first_items(@receiver.header_size)

  // The sequence allows for a damaged block's number, so no chain may be open after one.
  claim @sequence.unread == 0 or @chain.marks == [] or not @sender.framing.is_numbered

// While a chain is open, the spool has as many bytes as its pieces had.
spec fn Job.is_held_in(self, spool: Spool) -> Bool {
  not awaits_last(@chain.marks)
    or (spool.size == @chain.pending_bytes() and spool.size == @held.size)
}

fn Job.take_input(
  edit self,
  edit input: io.Reader,
  edit spool: Spool,
  emit: fn([u8]) fails io.Error,
  report: fn(Fault),
) {
  proved require @is_held_in(spool)
  claim if succeeds { @chain.pending_bytes() == 0 }

  var pieces = List<Piece>(), follows_damage = false

  // A block stays at the front of the buffer, and its last piece waits, until the next is read.
  var previous_size: Size = 0, waiting: Piece? = none

  // This reads as far as the number of the block after.
  reach = @sender.block_size + @sender.framing.prefix_size()
  while input.fill(previous_size + reach) > previous_size {
    invariant @is_held_in(spool)

    (previous, bytes) = (input.buffered()[..previous_size], input.buffered()[previous_size..])
    offset = Size(input.position() + previous_size)
    @summary.input_blocks += 1

    // Searching for the next block could mistake a record's data for one.
    size = block.size_of_next(@sender, bytes) else break
    is_cut = bytes.size < size
    reading = read_block(@sender, size, bytes, follows_damage, edit pieces)
    if waiting.take() is some(piece) {
      is_suspect = @casts_doubt(reading, is_cut, pieces)
      @take_piece(piece, input.position(), previous, is_suspect, edit spool, emit, report)
    }

    if @admit_block(offset, size, bytes, previous, reading, report) {
      if not is_cut { waiting = pieces.pop() }
      for piece in pieces {
        @take_piece(piece, offset, bytes, false, edit spool, emit, report)
      }

      if is_cut { @interrupt(:unfinished_block(offset, pieces.size), report) }
    }

    follows_damage = reading is :damaged(_)
    input.skip(replace(edit previous_size, min(size, bytes.size)))
  }

  has_bad_length = input.buffered().size > previous_size
  if waiting is some(piece) {
    @take_piece(piece, input.position(), input.buffered(), has_bad_length, edit spool, emit, report)
  }

  input.skip(previous_size)
  if has_bad_length {
    offset = Size(input.position())
    @interrupt(:bad_block_length(offset, skip_rest(edit input)), report)
  }

  @report_broken(@chain.interrupt(:end_of_input), report)
}

// Whether this block suggests that the one before it lost bytes. That one would have taken in the
// start of this one, and may still look sound.
inline fn Job.casts_doubt(self, reading: Reading, is_cut: Bool, pieces: [Piece]) -> Bool {
  :readable(found) = reading else return true
  is_cut and (pieces.is_empty() or (found is some(number) and @sequence.is_behind(number)))
}

// Returns whether a block's pieces may be used. `bytes` may go on past the block, and `previous` is
// the block directly before it.
fn Job.admit_block(
  edit self,
  offset: Size,
  size: Size,
  bytes: [u8],
  previous: [u8],
  reading: Reading,
  report: fn(Fault),
) -> Bool {
  proved require reading.has_number_of(@sender, bytes)
  claim identical(@packer, old @packer) and @sender == old @sender

  // None of a block's pieces is lost, unless the block is dropped and that's counted as a fault.
  claim if result {
    reading is :readable(_)
  } else {
    @summary.fault_count() > (old @summary).fault_count()
  }

  // No chain crosses a fault, unless that's a dropped copy of the sound block before. Otherwise the
  // chain is left as it was.
  spec is_copy = reading is :readable(some(_)) and bytes.first_items(size) == previous
  claim if @summary.fault_count() > (old @summary).fault_count() and (result or not is_copy) {
    @chain.marks == []
  } else {
    identical(@chain, old @chain)
  }

  // A chain that a fault breaks is counted too.
  claim @summary.broken_chains
    == old @summary.broken_chains + Int(is_open(old @chain.marks) and @chain.marks == [])

  // With numbers, a chain goes on only into the very next block.
  claim if @sender.framing.is_numbered and @chain.marks != [] {
    if result {
      layout.has_number(@sender, bytes, old @sequence.last + 1)
    } else {
      @sequence.last == old @sequence.last
    }
  }

  claim if @sender.framing.is_numbered and result {
    layout.has_number(@sender, bytes, @sequence.last) and @sequence.unread == 0
  }

  if reading is :damaged(damage) {
    @interrupt(:damaged_block(offset, damage.flaw, offset + damage.offset), report)
    @sequence.skip_damaged()
    return false
  }

  :readable(some(number)) = reading else return true

  expected = @sequence.expected()
  following = if bytes.size > size { block.number_of(@sender, bytes[size..]) } else { none }
  order = @sequence.admit(number, following)
  if order is :next { return true }

  // A drive that retries a write leaves an exact copy, and then no piece is missing. Any other
  // repeat could be the start of another file, whose numbers would seem to go on with this chain.
  fault = Fault.out_of_sequence(offset, number, expected, order is :stray)
  is_retry = order is :stray and bytes.first_items(size) == previous
  if is_retry { @note(fault, report) } else { @interrupt(fault, report) }

  order is not :stray
}

// A readable block has a number if the sender gives it one, and may have been cut short.
type Reading = readable(Number?) | damaged(Damage)

spec fn Reading.has_number_of(self, sender: Convention, bytes: [u8]) -> Bool {
  match self {
    :readable(some(number)) => sender.framing.is_numbered
      and number < numbering.modulus(sender.format.notation)
      and layout.has_number(sender, bytes, number)
    :readable(none) => not sender.framing.is_numbered
    :damaged(_) => true
  }
}

// Finds a block's pieces and its number. `bytes` may go on past the block.
inline fn read_block(
  sender: Convention,
  size: Size,
  bytes: [u8],
  follows_damage: Bool,
  edit pieces: List<Piece>,
) -> Reading {
  claim if result is :readable(_) {
    layout.begins_with(sender, bytes.first_items(size), pieces)
      and layout.are_all(sender, bytes.first_items(size), pieces)
  }

  claim result.has_number_of(sender, bytes)
  claim if follows_damage and bytes.size < size { result is :damaged(_) }

  // A sized block that seems cut short may have a wrong length instead. It would then take in the
  // blocks after it, and each of those can look just like a whole record. After damage, a block may
  // be short because bytes were lost before it, and then it doesn't begin where it seems to.
  if bytes.size < size
      and (sender.framing.is_sized or follows_damage or bytes.size < sender.first_offset()) {
    return :damaged(Damage { flaw: :cut_short, offset: bytes.size })
  }

  block.find_pieces(sender, bytes.first_items(size), edit pieces) catch damage {
    return :damaged(damage)
  }

  if not sender.framing.is_numbered { return :readable(none) }
  number = block.number_of(sender, bytes)
    else return :damaged(Damage { flaw: :bad_number, offset: sender.framing.number_offset() })

  :readable(number)
}

// `bytes` begin with the piece's block. If the piece is suspect, a record that it ends is held
// back.
fn Job.take_piece(
  edit self,
  piece: Piece,
  block_offset: Size,
  bytes: [u8],
  is_suspect: Bool,
  edit spool: Spool,
  emit: fn([u8]) fails io.Error,
  report: fn(Fault),
) {
  proved require @is_held_in(spool), @sequence.unread == 0 or not @sender.framing.is_numbered
  require piece.start <= piece.end <= bytes.size

  spec ends_chain = piece.mark == :last and awaits_last(old @chain.marks)
  spec ends_record = piece.mark == :whole or ends_chain
  spec record_size = piece.end
    - piece.start
    + if ends_chain { (old @chain).pending_bytes() } else { 0 }
  spec is_trusted = ends_record and record_size > 0 and not is_suspect
  spec piece_data = bytes[piece.start..piece.end]
  spec record = if ends_chain { old @held + piece_data } else { piece_data }
  spec passes = if old @checks is some(checks) {
    checks.admits(record.first_items(old @receiver.header_size), record_size)
  }

  spec is_written = is_trusted and passes and (old @receiver).accepts(record_size)

  // Nothing is written but a whole piece, or a chain that this piece completes, and not even those
  // if they're empty or the piece is suspect.
  claim if not is_trusted {
    identical(@packer, old @packer) and @summary.too_long == old @summary.too_long
  }

  // One that the checks reject is counted as that, and as nothing else.
  claim if succeeds {
    @summary.rejected == old @summary.rejected + Int(is_trusted and not passes)
  }

  claim if succeeds and is_trusted and not passes {
    identical(@packer, old @packer) and @summary.too_long == old @summary.too_long
  }

  // Each of the others is written once, unless the receiver can't take it, and then it's counted.
  claim if succeeds and is_trusted and passes {
    if @receiver.accepts(record_size) {
      @packer.sizes == old @packer.sizes + [record_size]
    } else {
      identical(@packer, old @packer) and @summary.too_long == old @summary.too_long + 1
    }
  }

  claim if succeeds and is_written and piece.mark == :whole {
    @packer.writer.added == old @packer.writer.added + bytes[piece.start..piece.end]
  }

  // The data that's held is that of the open chain's pieces, joined.
  claim if succeeds and awaits_last(@chain.marks) {
    @held == if piece.mark == :first { piece_data } else { old @held + piece_data }
  }

  // Whatever is written is as long as it states.
  claim if succeeds and is_written and @checks?.length is some(field) {
    field.stated_in(record) == record.size and record.size == record_size
  }

  // A serial is ticked off just when the record that states it is written.
  claim @checks?.length == (old @checks)?.length
  claim if succeeds and (old @checks)?.serials is some(before) {
    @checks?.serials is some(after)
      and if is_written {
        before.field.stated_in(record) is some(serial) and after.is_after(before, serial)
      } else {
        identical(after, before)
      }
  }

  // Each chain that turns out to be broken, empty or held back is counted, and no other.
  claim @summary.broken_chains
    == old @summary.broken_chains
      + Int(shows_break(old @chain.marks, piece.mark))
      + Int(succeeds and ends_record and not is_trusted)

  claim @chain.marks == old @chain.marks + [piece.mark]
  claim @sender == old @sender and @sequence == old @sequence
  claim if succeeds { @is_held_in(spool) }

  proof checks.a_header_speaks_for_its_record(record, @receiver.header_size)
  offset = block_offset + piece.offset
  data = bytes[piece.start..piece.end]
  step = @chain.follow(piece.mark, offset, data.size)
  @report_broken(step.broken, report)
  match step.action {
    :pass => if refusal(@receiver, @checks, offset, data.size, data, is_suspect) is some(fault) {
      @note(fault, report)
    } else {
      @packer.begin(data.size, emit)
      @packer.add(data, emit)
      if @checks?.serials is some(serials) { @tick_off(serials.serial_of(data), report) }
    }
    :start => {
      spool.clear()
      @header.clear()
      @held = proof_only([])
      @record_offset = offset
      @hold(data, edit spool)
    }
    :append => @hold(data, edit spool)
    :finish => {
      @hold(data, edit spool)
      if refusal(@receiver, @checks, @record_offset, spool.size, @header, is_suspect)
          is some(fault) {
        @note(fault, report)
      } else {
        @release(edit spool, emit)
        if @checks?.serials is some(serials) { @tick_off(serials.serial_of(@header), report) }
      }
    }
    :drop => {}
  }
}

// Why a complete record has to be left out, if it does. `start` has at least its header.
inline fn refusal(
  receiver: Receiver,
  checks: Checks?,
  offset: Size,
  size: Size,
  start: [u8],
  is_suspect: Bool,
) -> Fault? {
  spec is_trusted = size > 0 and not is_suspect
  spec passes = if checks is some(given) {
    given.admits(start.first_items(receiver.header_size), size)
  }

  claim match result {
    some(:rejected(_, _, _)) => is_trusted and not passes
    some(:too_long(_, _, _)) => is_trusted and passes and not receiver.accepts(size)
    some(fault) => not is_trusted and fault.is_broken_chain()
    none => is_trusted and passes and receiver.accepts(size)
  }

  header = start.first_items(receiver.header_size)
  if size == 0 { return :empty_record(offset) }
  if is_suspect { return :held_back(offset, size, header) }
  if checks is some(given) and given.rejection(header, size) is some(why) {
    return :rejected(offset, why, header)
  }

  if not receiver.accepts(size) { return :too_long(offset, size, header) }
  none
}

fn Job.hold(edit self, data: [u8], edit spool: Spool) {
  proved require spool.size + data.size <= 1 << 56  // A spool counts no further.
  claim identical(self, Job { ..old self, header: @header, held: @held })
  claim @held == old @held + data
  claim if succeeds { spool.size == old spool.size + data.size }

  @header.extend(data.first_items(@receiver.header_size - @header.size))
  @held = proof_only(@held + data)
  spool.add(data)
}

fn Job.release(edit self, edit spool: Spool, emit: fn([u8]) fails io.Error) {
  proved require spool.size > 0
  claim if succeeds { @packer.sizes == old @packer.sizes + [old spool.size] }
  claim identical(self, Job { ..old self, packer: @packer })

  @packer.begin(spool.size, emit)
  var at: Size = 0
  while spool.next(edit at) is some(part) { @packer.add(part, emit) }
}

// Notes that a record is written, and reports the serials that can't be any more.
fn Job.tick_off(edit self, serial: Serial, report: fn(Fault)) {
  proved require @checks?.serials is some(given)
    and given.roll.expects(serial)
    and serial >= given.roll.next()

  claim identical(self, Job { ..old self, checks: @checks, summary: @summary })
  claim @summary == Summary { ..old @summary, missing: @summary.missing }
  claim @checks?.length == (old @checks)?.length
  claim (old @checks)?.serials is some(before)
    and @checks?.serials is some(after)
    and after.is_after(before, serial)

  edit checks = @checks else return
  edit serials = checks.serials else return
  @report_missing(serials.roll.tick_off(serial), serials.field.width, report)
}

fn Job.report_missing(edit self, runs: [Run], width: Width, report: fn(Fault)) {
  claim identical(self, Job { ..old self, summary: @summary })
  claim @summary == Summary { ..old @summary, missing: @summary.missing }
  claim @summary.missing == old @summary.missing + runs.sum(run => run.size())

  for run in runs { @note(:missing(run, width), report) }
}

// Reports a fault in the blocks, and breaks any chain that would reach across it.
fn Job.interrupt(edit self, fault: Fault, report: fn(Fault)) {
  claim @chain.marks == [] and @summary.fault_count() > (old @summary).fault_count()
  claim if not fault.is_broken_chain() {
    @summary.broken_chains == old @summary.broken_chains + Int(is_open(old @chain.marks))
  }

  claim identical(self, Job { ..old self, chain: @chain, summary: @summary })

  @report_broken(@chain.interrupt(:damage), report)
  @note(fault, report)
}

fn Job.report_broken(edit self, found: Broken?, report: fn(Fault)) {
  claim @summary.broken_chains == old @summary.broken_chains + Int(found is not none)
  claim @summary.too_long == old @summary.too_long and @summary.rejected == old @summary.rejected
  claim identical(self, Job { ..old self, summary: @summary })

  broken = found else return
  @note(:broken_chain(broken, if broken.run.has_first { @header } else { [] }), report)
}

fn Job.note(edit self, fault: Fault, report: fn(Fault)) {
  @summary.count(fault)
  report(fault)
}
