// Streams records from a sender's blocks into a receiver's.
//
// A chain isn't known to be sound until its last piece arrives, and what's been written can't be
// taken back. So its data waits in a spool, which moves to a temporary file if it grows large.
import file_changes { Spool }
import io
import ./block { Damage }
import ./chain { Broken, Chain, awaits_last, is_open, shows_break }
import ./convention { Convention }
import ./fault { Fault }
import ./layout { Piece }
import ./numbering { Number }
import ./packer { Packer }
import ./receiver { Receiver }
import ./sequence { Sequence }
import ./summary { Summary }

// Two blocks of the largest size.
const spool_memory = 128 * 1024

// Passes each block of the output to `emit`, and each fault to `report` as soon as it's found.
pub fn reblock(
  edit input: io.Reader,
  sender: Convention,
  receiver: Receiver,
  spool_folder: Path,
  emit: fn([u8]) fails io.Error,
  report: fn(Fault),
) -> Summary {
  file_changes.spool_with(spool_folder, spool_memory, (edit spool) => {
    var job = Job {
      sender,
      receiver,
      sequence: Sequence(sender.format.notation),
      chain: Chain(),
      packer: Packer(receiver),
    }

    job.take_input(edit input, edit spool, emit, report)
    job.packer.finish(emit)
    Summary { ..job.summary, input_bytes: input.position(), output: job.packer.writer.space }
  })
}

// Returns how many bytes were left.
fn skip_rest(edit input: io.Reader) -> Size {
  start = input.position()
  while input.fill(1) > 0 { input.skip(input.buffered().size) }
  input.position() - start
}

// `record_offset` and `header` are those of the record in the spool.
type Job {
  sender: Convention,
  receiver: Receiver,
  sequence: Sequence,
  chain: Chain,
  packer: Packer,
  record_offset: Size = 0,
  header: List<u8> = [],
  summary: Summary = Summary {},
}
  claim @sequence.notation == @sender.format.notation and @packer.receiver == @receiver

  // The sequence allows for a damaged block's number, so no chain may be open after one.
  claim @sequence.unread == 0 or @chain.marks == [] or not @sender.framing.is_numbered

// While a chain is open, the spool has as many bytes as its pieces had.
spec fn Job.is_held_in(self, spool: Spool) -> Bool {
  not awaits_last(@chain.marks) or spool.size == @chain.pending_bytes()
}

fn Job.take_input(
  edit self,
  edit input: io.Reader,
  edit spool: Spool,
  emit: fn([u8]) fails io.Error,
  report: fn(Fault),
) {
  proved require @is_held_in(spool)
  claim if succeeds { @chain.pending_bytes() == 0 }

  var pieces = List<Piece>()

  // This reads as far as the number of the block after.
  while input.fill(@sender.block_size + @sender.framing.prefix_size()) > 0 {
    offset = Size(input.position())
    @summary.input_blocks += 1

    // Searching for the next block could mistake a record's data for one.
    size = block.size_of_next(@sender, input.buffered()) else {
      @interrupt(:bad_block_length(offset, skip_rest(edit input)), report)
      break
    }

    bytes = input.buffered().first_items(size)
    if @admit_block(offset, size, input.buffered(), edit pieces, report) {
      for piece in pieces {
        @take_piece(piece, offset, bytes[piece.start..piece.end], edit spool, emit, report)
      }

      if bytes.size < size { @interrupt(:unfinished_block(offset, pieces.size), report) }
    }

    input.skip(bytes.size)
  }

  @report_broken(@chain.interrupt(:end_of_input), report)
}

// Finds a block's pieces, and returns whether they may be used. `bytes` may go on past the block.
fn Job.admit_block(
  edit self,
  offset: Size,
  size: Size,
  bytes: [u8],
  edit pieces: List<Piece>,
  report: fn(Fault),
) -> Bool {
  claim identical(@packer, old @packer) and @sender == old @sender

  // None of a block's pieces is lost, unless the block is dropped and that's counted as a fault.
  claim if result {
    layout.begins_with(@sender, bytes.first_items(size), pieces)
      and layout.are_all(@sender, bytes.first_items(size), pieces)
  } else {
    @summary.fault_count() > (old @summary).fault_count()
  }

  // No chain crosses a fault, and without a fault, the chain is left as it was.
  claim if @summary.fault_count() > (old @summary).fault_count() {
    @chain.marks == []
  } else {
    identical(@chain, old @chain)
  }

  // A chain that a fault breaks is counted too.
  claim @summary.broken_chains
    == old @summary.broken_chains + Int(is_open(old @chain.marks) and @chain.marks == [])

  // With numbers, a chain goes on only into the very next block.
  claim if @sender.framing.is_numbered and @chain.marks != [] {
    layout.has_number(@sender, bytes, old @sequence.last + 1)
  }

  claim if @sender.framing.is_numbered and result {
    layout.has_number(@sender, bytes, @sequence.last) and @sequence.unread == 0
  }

  found = read_block(@sender, size, bytes, edit pieces) catch damage {
    @interrupt(:damaged_block(offset, damage.flaw, offset + damage.offset), report)
    @sequence.skip_damaged()
    return false
  }

  number = found else return true

  expected = @sequence.expected()
  following = if bytes.size > size { block.number_of(@sender, bytes[size..]) } else { none }
  order = @sequence.admit(number, following)
  if order is not :next {
    @interrupt(:out_of_sequence(offset, number, expected, order is :stray), report)
  }

  order is not :stray
}

// Returns the block's number, if the sender gives it one.
fn read_block(sender: Convention, size: Size, bytes: [u8], edit pieces: List<Piece>) -> Number? {
  claim if succeeds {
    layout.begins_with(sender, bytes.first_items(size), pieces)
      and layout.are_all(sender, bytes.first_items(size), pieces)
  }

  claim if succeeds { (result is not none) == sender.framing.is_numbered }
  claim if succeeds and result is some(number) {
    number < numbering.modulus(sender.format.notation) and layout.has_number(sender, bytes, number)
  }

  // A sized block that seems cut short may have a wrong length instead. It would then take in the
  // blocks after it, and each of those can look just like a whole record.
  needed = if sender.framing.is_sized { size } else { sender.first_offset() }
  if bytes.size < needed { fail Damage { flaw: :cut_short, offset: bytes.size } }
  block.find_pieces(sender, bytes.first_items(size), edit pieces)
  if not sender.framing.is_numbered { return none }
  number = block.number_of(sender, bytes)
  if number is none {
    fail Damage { flaw: :bad_number, offset: sender.framing.number_offset() }
  }

  number
}

fn Job.take_piece(
  edit self,
  piece: Piece,
  block_offset: Size,
  data: [u8],
  edit spool: Spool,
  emit: fn([u8]) fails io.Error,
  report: fn(Fault),
) {
  proved require @is_held_in(spool), @sequence.unread == 0 or not @sender.framing.is_numbered
  spec ends_chain = piece.mark == :last and awaits_last(old @chain.marks)
  spec record_size = data.size + if ends_chain { (old @chain).pending_bytes() } else { 0 }

  // Nothing is written but a whole piece, or a chain that this piece completes.
  claim if piece.mark != :whole and not ends_chain { identical(@packer, old @packer) }

  // Each of those is written once, unless the receiver can't take it, and then it's counted.
  claim if succeeds and (piece.mark == :whole or ends_chain) {
    if @receiver.accepts(record_size) {
      @packer.sizes == old @packer.sizes + [record_size]
    } else {
      identical(@packer, old @packer) and @summary.too_long == old @summary.too_long + 1
    }
  }

  claim if succeeds and piece.mark == :whole and @receiver.accepts(data.size) {
    @packer.writer.added == old @packer.writer.added + data
  }

  // Each chain that turns out to be broken is counted, and no other.
  claim @summary.broken_chains
    == old @summary.broken_chains + Int(shows_break(old @chain.marks, piece.mark))

  claim @chain.marks == old @chain.marks + [piece.mark]
  claim @sender == old @sender and @sequence == old @sequence
  claim if succeeds { @is_held_in(spool) }

  offset = block_offset + piece.offset
  step = @chain.follow(piece.mark, offset, data.size)
  @report_broken(step.broken, report)
  match step.action {
    :pass => if @receiver.accepts(data.size) {
      @packer.begin(data.size, emit)
      @packer.add(data, emit)
    } else {
      @note(:too_long(offset, data.size, data.first_items(@receiver.header_size)), report)
    }
    :start => {
      spool.clear()
      @header.clear()
      @record_offset = offset
      @hold(data, edit spool)
    }
    :append => @hold(data, edit spool)
    :finish => {
      @hold(data, edit spool)
      @release(edit spool, emit, report)
    }
    :drop => {}
  }
}

fn Job.hold(edit self, data: [u8], edit spool: Spool) {
  @header.extend(data.first_items(@receiver.header_size - @header.size))
  spool.add(data)
}

fn Job.release(edit self, edit spool: Spool, emit: fn([u8]) fails io.Error, report: fn(Fault)) {
  claim @summary.broken_chains == old @summary.broken_chains
  claim if succeeds and @receiver.accepts(old spool.size) {
    @packer.sizes == old @packer.sizes + [old spool.size]
  }

  claim if not @receiver.accepts(old spool.size) {
    identical(@packer, old @packer) and @summary.too_long == old @summary.too_long + 1
  }

  if not @receiver.accepts(spool.size) {
    @note(:too_long(@record_offset, spool.size, @header), report)
    return
  }

  @packer.begin(spool.size, emit)
  var at: Size = 0
  while spool.next(edit at) is some(part) { @packer.add(part, emit) }
}

// Reports a fault in the blocks, and breaks any chain that would reach across it.
fn Job.interrupt(edit self, fault: Fault, report: fn(Fault)) {
  claim @chain.marks == [] and @summary.fault_count() > (old @summary).fault_count()
  claim if not fault.is_broken_chain() {
    @summary.broken_chains == old @summary.broken_chains + Int(is_open(old @chain.marks))
  }

  claim identical(self, Job { ..old self, chain: @chain, summary: @summary })

  @report_broken(@chain.interrupt(:damage), report)
  @note(fault, report)
}

fn Job.report_broken(edit self, found: Broken?, report: fn(Fault)) {
  claim @summary.broken_chains == old @summary.broken_chains + Int(found is not none)

  broken = found else return
  @note(:broken_chain(broken, if broken.run.has_first { @header } else { [] }), report)
}

fn Job.note(edit self, fault: Fault, report: fn(Fault)) {
  @summary.count(fault)
  report(fault)
}
