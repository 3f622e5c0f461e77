// Gathers pieces into records, judges each record, and writes those that pass. It keeps the totals,
// and doesn't know which blocks the pieces came from.
//
// A chain isn't known to be sound until its last piece arrives, and what's been written can't be
// taken back. So its data waits in a spool, which moves to a temporary file if it grows large.
import file_changes { Spool }
import io
import ./chain { Broken, Chain, awaits_last, is_open, shows_break }
import ./checks { Checks, Width }
import ./descriptor { Length, Mark }
import ./fault { Fault }
import ./packer { Packer }
import ./receiver { Receiver }
import ./serials { Run, Serial }
import ./summary { Summary }

// `offset` is where the piece's descriptor is in the input. If the piece is suspect, a record that
// it ends is held back.
pub data InputPiece { mark: Mark, offset: Size, data: [u8], is_suspect: Bool }

// `record_offset` and `header` are those of the record in the spool, and `held` is its data.
pub type Assembler {
  pub readonly receiver: Receiver,
  pub readonly checks: Checks?,
  pub readonly chain: Chain,
  pub readonly packer: Packer,
  pub readonly summary: Summary = Summary {},
  pub readonly held: ProofOnly<List<u8>> = proof_only([]),
  record_offset: Size = 0,
  header: List<u8> = [],
}
  claim @packer.receiver == @receiver

  // The header is the same wherever the record was cut.
  claim @header == @held.first_items(@receiver.header_size)

pub fn Assembler.new(receiver: Receiver, checks: Checks?) -> Assembler {
  Assembler { receiver, checks, chain: Chain(), packer: Packer(receiver) }
}

// While a chain is open, the spool has as many bytes as its pieces had.
pub spec fn Assembler.is_held_in(self, spool: Spool) -> Bool {
  not awaits_last(@chain.marks)
    or (spool.size == @chain.pending_bytes() and spool.size == @held.size)
}

// This runs for every piece. Without `inline` here and on its helpers, short records are slower.
pub inline fn Assembler.add(
  edit self,
  piece: InputPiece,
  edit spool: Spool,
  emit: fn([u8]) fails io.Error,
  report: fn(Fault),
) {
  proved require @is_held_in(spool)

  spec ends_chain = piece.mark == :last and awaits_last(old @chain.marks)
  spec ends_record = piece.mark == :whole or ends_chain
  spec record_size = piece.data.size + if ends_chain { (old @chain).pending_bytes() } else { 0 }
  spec is_trusted = ends_record and record_size > 0 and not piece.is_suspect
  spec record = if ends_chain { old @held + piece.data } else { piece.data }
  spec passes = if old @checks is some(checks) {
    checks.admits(record.first_items(old @receiver.header_size), record_size)
  }

  spec is_written = is_trusted and passes and (old @receiver).accepts(record_size)

  // Nothing is written but a whole piece, or a chain that this piece completes, and not even those
  // if they're empty or the piece is suspect.
  claim if not is_trusted {
    identical(@packer, old @packer) and @summary.too_long == old @summary.too_long
  }

  // One that the checks reject is counted as that, and as nothing else.
  claim if succeeds {
    @summary.rejected == old @summary.rejected + Int(is_trusted and not passes)
  }

  claim if succeeds and is_trusted and not passes {
    identical(@packer, old @packer) and @summary.too_long == old @summary.too_long
  }

  // Each of the others is written once, unless the receiver can't take it, and then it's counted.
  claim if succeeds and is_trusted and passes {
    if @receiver.accepts(record_size) {
      @packer.sizes == old @packer.sizes + [record_size]
    } else {
      identical(@packer, old @packer) and @summary.too_long == old @summary.too_long + 1
    }
  }

  claim if succeeds and is_written and piece.mark == :whole {
    @packer.writer.added == old @packer.writer.added + piece.data
  }

  // The data that's held is that of the open chain's pieces, joined.
  claim if succeeds and awaits_last(@chain.marks) {
    @held == if piece.mark == :first { piece.data } else { old @held + piece.data }
  }

  // Whatever is written is as long as it states.
  claim if succeeds and is_written and @checks?.length is some(field) {
    field.stated_in(record) == record.size and record.size == record_size
  }

  // A serial is ticked off just when the record that states it is written.
  claim @checks?.length == (old @checks)?.length
  claim if succeeds and (old @checks)?.serials is some(before) {
    @checks?.serials is some(after)
      and if is_written {
        before.field.stated_in(record) is some(serial) and after.is_after(before, serial)
      } else {
        identical(after, before)
      }
  }

  // Each chain that turns out to be broken, empty or held back is counted, and no other.
  claim @summary.broken_chains
    == old @summary.broken_chains
      + Int(shows_break(old @chain.marks, piece.mark))
      + Int(succeeds and ends_record and not is_trusted)

  claim @chain.marks == old @chain.marks + [piece.mark]
  claim if succeeds { @is_held_in(spool) }

  proof checks.a_header_speaks_for_its_record(record, @receiver.header_size)
  step = @chain.follow(piece.mark, piece.offset, piece.data.size)
  @report_broken(step.broken, report)
  if step.action is :start { @begin_holding(piece.offset, edit spool) }
  if step.action is :start | :append | :finish { @hold(piece.data, edit spool) }
  if step.action is :pass | :finish { @deliver(piece, edit spool, emit, report) }
}

// Writes the last block, and reports the serials that never came.
pub fn Assembler.finish(edit self, emit: fn([u8]) fails io.Error, report: fn(Fault)) {
  @packer.finish(emit)
  @summary.output = @packer.writer.space
  if @checks?.serials is some(serials) {
    @report_missing(serials.roll.rest(), serials.field.width, report)
  }
}

// Refuses the record that this piece ends, or else writes it and ticks it off. Unless the piece is
// a whole one, all of the record is in the spool.
inline fn Assembler.deliver(
  edit self,
  last: InputPiece,
  edit spool: Spool,
  emit: fn([u8]) fails io.Error,
  report: fn(Fault),
) {
  (offset, size, start) = if last.mark is :whole {
    (last.offset, last.data.size, last.data)
  } else {
    (@record_offset, spool.size, @header[..])
  }

  if refusal(@receiver, @checks, offset, size, start, last.is_suspect) is some(fault) {
    @note(fault, report)
    return
  }

  if last.mark is :whole {
    @packer.begin(size, emit)
    @packer.add(last.data, emit)
  } else {
    release(edit spool, edit @packer, emit)
  }

  if @checks?.serials is some(serials) { @tick_off(serials.serial_of(start), report) }
}

// Why a complete record has to be left out, if it does. `start` has at least its header.
inline fn refusal(
  receiver: Receiver,
  checks: Checks?,
  offset: Size,
  size: Size,
  start: [u8],
  is_suspect: Bool,
) -> Fault? {
  spec is_trusted = size > 0 and not is_suspect
  spec passes = if checks is some(given) {
    given.admits(start.first_items(receiver.header_size), size)
  }

  claim match result {
    some(:rejected(_, _, _)) => is_trusted and not passes
    some(:too_long(_, _, _)) => is_trusted and passes and not receiver.accepts(size)
    some(fault) => not is_trusted and fault.is_broken_chain()
    none => is_trusted and passes and receiver.accepts(size)
  }

  header = start.first_items(receiver.header_size)
  if size == 0 { return :empty_record(offset) }
  if is_suspect { return :held_back(offset, size, header) }
  if checks is some(given) and given.rejection(header, size) is some(why) {
    return :rejected(offset, why, header)
  }

  if not receiver.accepts(size) { return :too_long(offset, size, header) }
  none
}

fn Assembler.begin_holding(edit self, offset: Size, edit spool: Spool) {
  spool.clear()
  @header.clear()
  @held = proof_only([])
  @record_offset = offset
}

fn Assembler.hold(edit self, data: [u8], edit spool: Spool) {
  proved require spool.size + data.size <= 1 << 56  // A spool counts no further.
  claim identical(self, Assembler { ..old self, header: @header, held: @held })
  claim @held == old @held + data
  claim if succeeds { spool.size == old spool.size + data.size }

  @header.extend(data.first_items(@receiver.header_size - @header.size))
  @held = proof_only(@held + data)
  spool.add(data)
}

fn release(edit spool: Spool, edit packer: Packer, emit: fn([u8]) fails io.Error) {
  proved require spool.size > 0
  claim if succeeds { packer.sizes == old packer.sizes + [old spool.size] }
  claim packer.receiver == old packer.receiver

  packer.begin(spool.size, emit)
  var at: Size = 0
  while spool.next(edit at) is some(part) { packer.add(part, emit) }
}

// Notes that a record is written, and reports the serials that can't be any more.
inline fn Assembler.tick_off(edit self, serial: Serial, report: fn(Fault)) {
  proved require @checks?.serials is some(given)
    and given.roll.expects(serial)
    and serial >= given.roll.next()

  claim identical(self, Assembler { ..old self, checks: @checks, summary: @summary })
  claim @summary == Summary { ..old @summary, missing: @summary.missing }
  claim @checks?.length == (old @checks)?.length
  claim (old @checks)?.serials is some(before)
    and @checks?.serials is some(after)
    and after.is_after(before, serial)

  edit checks = @checks else return
  edit serials = checks.serials else return
  @report_missing(serials.roll.tick_off(serial), serials.field.width, report)
}

fn Assembler.report_missing(edit self, runs: [Run], width: Width, report: fn(Fault)) {
  claim identical(self, Assembler { ..old self, summary: @summary })
  claim @summary == Summary { ..old @summary, missing: @summary.missing }
  claim @summary.missing == old @summary.missing + runs.sum(run => run.size())

  for run in runs { @note(:missing(run, width), report) }
}

// Reports a fault in the blocks, and breaks any chain that would reach across it.
pub fn Assembler.interrupt(edit self, fault: Fault, report: fn(Fault)) {
  claim @chain.marks == [] and @summary.fault_count() > (old @summary).fault_count()
  claim if not fault.is_broken_chain() {
    @summary.broken_chains == old @summary.broken_chains + Int(is_open(old @chain.marks))
  }

  claim identical(self, Assembler { ..old self, chain: @chain, summary: @summary })

  @report_broken(@chain.interrupt(:damage), report)
  @note(fault, report)
}

// A chain that's still open at the end of the input is broken.
pub fn Assembler.end_input(edit self, report: fn(Fault)) {
  @report_broken(@chain.interrupt(:end_of_input), report)
}

inline fn Assembler.report_broken(edit self, found: Broken?, report: fn(Fault)) {
  claim @summary.broken_chains == old @summary.broken_chains + Int(found is not none)
  claim @summary.too_long == old @summary.too_long and @summary.rejected == old @summary.rejected
  claim identical(self, Assembler { ..old self, summary: @summary })

  broken = found else return
  @note(:broken_chain(broken, if broken.stretch.has_first { @header } else { [] }), report)
}

// Counts a fault and reports it, and leaves the chain as it is.
pub fn Assembler.note(edit self, fault: Fault, report: fn(Fault)) {
  @summary.count(fault)
  report(fault)
}
