// Streams records from a sender's blocks into a receiver's.
//
// A chain isn't known to be sound until its last piece arrives, and what's been written can't be
// taken back. So its data waits in a spool, which moves to a temporary file if it grows large.
import file_changes { Spool }
import io
import ./block { Damage }
import ./chain { Broken, Chain }
import ./convention { Convention }
import ./fault { Fault }
import ./layout { Piece }
import ./numbering { Number }
import ./packer { Packer }
import ./receiver { Receiver }
import ./sequence { Sequence }
import ./summary { Summary }

// Two blocks of the largest size.
const spool_memory = 128 * 1024

// Passes each block of the output to `emit`, and each fault to `report` as soon as it's found.
pub fn reblock(
  edit input: io.Reader,
  sender: Convention,
  receiver: Receiver,
  spool_folder: Path,
  emit: fn([u8]) fails io.Error,
  report: fn(Fault),
) -> Summary {
  var job = Job {
    sender,
    receiver,
    sequence: Sequence(sender.format.notation),
    chain: Chain(),
    packer: Packer(receiver),
  }

  var pieces = List<Piece>()
  file_changes.spool_with(spool_folder, spool_memory, (edit spool) => {
    // This reads as far as the number of the block after.
    while input.fill(sender.block_size + sender.framing.prefix_size()) > 0 {
      offset = Size(input.position())
      job.summary.input_blocks += 1

      // Searching for the next block could mistake a record's data for one.
      size = block.size_of_next(sender, input.buffered()) else {
        job.interrupt(:bad_block_length(offset, skip_rest(edit input)), report)
        break
      }

      bytes = input.buffered().first_items(size)
      if job.admit_block(offset, size, input.buffered(), edit pieces, report) {
        for piece in pieces {
          job.take_piece(piece, offset, bytes[piece.start..piece.end], edit spool, emit, report)
        }

        if bytes.size < size {
          job.interrupt(:unfinished_block(offset, pieces.size), report)
        }
      }

      input.skip(bytes.size)
    }
  })

  job.report_broken(job.chain.interrupt(:end_of_input), report)
  job.packer.finish(emit)
  Summary { ..job.summary, input_bytes: input.position(), output: job.packer.writer.space }
}

// Returns how many bytes were left.
fn skip_rest(edit input: io.Reader) -> Size {
  start = input.position()
  while input.fill(1) > 0 { input.skip(input.buffered().size) }
  input.position() - start
}

// `record_offset` and `header` are those of the record in the spool.
type Job {
  sender: Convention,
  receiver: Receiver,
  sequence: Sequence,
  chain: Chain,
  packer: Packer,
  record_offset: Size = 0,
  header: List<u8> = [],
  summary: Summary = Summary {},
}

// Finds a block's pieces, and returns whether they may be used. `bytes` may go on past the block.
fn Job.admit_block(
  edit self,
  offset: Size,
  size: Size,
  bytes: [u8],
  edit pieces: List<Piece>,
  report: fn(Fault),
) -> Bool {
  found = read_block(@sender, size, bytes, edit pieces) catch damage {
    @sequence.skip_damaged()
    @interrupt(:damaged_block(offset, damage.flaw, offset + damage.offset), report)
    return false
  }

  number = found else return true

  expected = @sequence.expected()
  following = if bytes.size > size { block.number_of(@sender, bytes[size..]) } else { none }
  order = @sequence.admit(number, following)
  if order is not :next {
    @interrupt(:out_of_sequence(offset, number, expected, order is :stray), report)
  }

  order is not :stray
}

// Returns the block's number, if the sender gives it one.
fn read_block(sender: Convention, size: Size, bytes: [u8], edit pieces: List<Piece>) -> Number? {
  // A sized block that seems cut short may have a wrong length instead. It would then take in the
  // blocks after it, and each of those can look just like a whole record.
  needed = if sender.framing.is_sized { size } else { sender.first_offset() }
  if bytes.size < needed { fail Damage { flaw: :cut_short, offset: bytes.size } }
  block.find_pieces(sender, bytes.first_items(size), edit pieces)
  if not sender.framing.is_numbered { return none }
  number = block.number_of(sender, bytes)
  if number is none {
    fail Damage { flaw: :bad_number, offset: sender.framing.number_offset() }
  }

  number
}

fn Job.take_piece(
  edit self,
  piece: Piece,
  block_offset: Size,
  data: [u8],
  edit spool: Spool,
  emit: fn([u8]) fails io.Error,
  report: fn(Fault),
) {
  offset = block_offset + piece.offset
  step = @chain.follow(piece.mark, offset, data.size)
  @report_broken(step.broken, report)
  match step.action {
    :pass => if @receiver.accepts(data.size) {
      @packer.begin(data.size, emit)
      @packer.add(data, emit)
    } else {
      @note(:too_long(offset, data.size, data.first_items(@receiver.header_size)), report)
    }
    :start => {
      spool.clear()
      @header.clear()
      @record_offset = offset
      @hold(data, edit spool)
    }
    :append => @hold(data, edit spool)
    :finish => {
      @hold(data, edit spool)
      @release(edit spool, emit, report)
    }
    :drop => {}
  }
}

fn Job.hold(edit self, data: [u8], edit spool: Spool) {
  @header.extend(data.first_items(@receiver.header_size - @header.size))
  spool.add(data)
}

fn Job.release(edit self, edit spool: Spool, emit: fn([u8]) fails io.Error, report: fn(Fault)) {
  if not @receiver.accepts(spool.size) {
    @note(:too_long(@record_offset, spool.size, @header), report)
    return
  }

  @packer.begin(spool.size, emit)
  var at: Size = 0
  while spool.next(edit at) is some(part) { @packer.add(part, emit) }
}

// Reports a fault in the blocks, and breaks any chain that would reach across it.
fn Job.interrupt(edit self, fault: Fault, report: fn(Fault)) {
  @report_broken(@chain.interrupt(:damage), report)
  @note(fault, report)
}

fn Job.report_broken(edit self, found: Broken?, report: fn(Fault)) {
  broken = found else return
  @note(:broken_chain(broken, if broken.run.has_first { @header } else { [] }), report)
}

fn Job.note(edit self, fault: Fault, report: fn(Fault)) {
  @summary.count(fault)
  report(fault)
}
