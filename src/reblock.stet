// Streams records from a sender's blocks into a receiver's.
//
// Each tax return is one record. The code says "record", since it knows nothing of tax and `return`
// is a keyword. The documents, and the tests that follow them, often say "return", as users do.
//
// The cutter finds each block, the chooser says whether to use it, and the assembler makes records
// of its pieces and writes them. This module only passes things between the three.
import file_changes { Spool }
import io
import ./assembler { Assembler, InputPiece }
import ./chain { is_open }
import ./checks { Checks }
import ./chooser { Chooser, Reading }
import ./convention { Convention }
import ./cutter { Cutter, Span, Window }
import ./fault { Fault }
import ./layout { Piece }
import ./receiver { Receiver }
import ./summary { Summary }

// Two blocks of the largest size.
const spool_memory = 128 * 1024

// Passes each block of the output to `emit`, and each fault to `report` as soon as it's found.
pub fn reblock(
  edit input: io.Reader,
  sender: Convention,
  receiver: Receiver,
  checks: Checks?,
  spool_folder: Path,
  emit: fn([u8]) fails io.Error,
  report: fn(Fault),
) -> Summary {
  file_changes.spool_with(spool_folder, spool_memory, (edit spool) => {
    var job = Job {
      cutter: Cutter(sender),
      chooser: Chooser(sender),
      assembler: Assembler(receiver, checks),
    }

    job.take_input(edit input, edit spool, emit, report)
    job.assembler.finish(emit, report)
    Summary {
      ..job.assembler.summary,
      input_blocks: job.cutter.blocks,
      input_bytes: input.position(),
    }
  })
}

type Job { cutter: Cutter, chooser: Chooser, assembler: Assembler }
  // The sequence allows for a damaged block's number, so no chain may be open after one.
  claim @chooser.sequence.unread == 0
    or @assembler.chain.marks == []
    or not @chooser.sender.framing.is_numbered

fn Job.take_input(
  edit self,
  edit input: io.Reader,
  edit spool: Spool,
  emit: fn([u8]) fails io.Error,
  report: fn(Fault),
) {
  proved require @assembler.is_held_in(spool)
  claim if succeeds { @assembler.chain.pending_bytes() == 0 }

  // A block's last piece waits until the next block shows whether it can be trusted.
  var pieces = List<Piece>(), waiting: Piece? = none
  loop {
    invariant @assembler.is_held_in(spool)

    // No piece is handed on between a damaged numbered block and the next one that's used.
    invariant if waiting is not none and @chooser.sender.framing.is_numbered {
      @chooser.sequence.unread == 0
    }

    @cutter.advance(edit input)
    window = @cutter.window(input)
    found = @chooser.read(window, edit pieces)
    if waiting.take() is some(piece) {
      is_suspect = @chooser.casts_doubt(window, found, pieces)
      @assembler.add(piece_of(window.previous, piece, is_suspect), edit spool, emit, report)
    }

    reading = found else break
    if not @admit_block(window, reading, report) { continue }

    if not window.is_cut { waiting = pieces.pop() }
    for piece in pieces {
      @assembler.add(piece_of(window.current, piece), edit spool, emit, report)
    }

    if window.is_cut {
      @assembler.interrupt(:unfinished_block(window.current.offset, pieces.size), report)
    }
  }

  if @cutter.skip_rest(edit input) is some(fault) { @assembler.interrupt(fault, report) }
  @assembler.end_input(report)
}

inline fn piece_of(span: Span, piece: Piece, is_suspect: Bool = false) -> InputPiece {
  claim result.data == span.bytes[piece.start..piece.end]
  claim result.mark == piece.mark and result.is_suspect == is_suspect

  data = span.bytes[piece.start..piece.end]
  InputPiece { mark: piece.mark, offset: span.offset + piece.offset, data, is_suspect }
}

// Returns whether the current block's pieces may be used.
inline fn Job.admit_block(edit self, window: Window, reading: Reading, report: fn(Fault)) -> Bool {
  spec bytes = window.current.bytes
  proved require reading.has_number_of(@chooser.sender, bytes)
  claim identical(@assembler.packer, old @assembler.packer)
    and @chooser.sender == old @chooser.sender

  // None of a block's pieces is lost, unless the block is dropped and that's counted as a fault.
  claim if result {
    reading is :readable(_)
  } else {
    @assembler.summary.fault_count() > (old @assembler.summary).fault_count()
  }

  // No chain crosses a fault, unless that's a dropped copy of the sound block before. Otherwise the
  // chain is left as it was.
  spec is_copy = reading is :readable(some(_)) and bytes == window.previous.bytes
  claim if @assembler.summary.fault_count() > (old @assembler.summary).fault_count()
      and (result or not is_copy) {
    @assembler.chain.marks == []
  } else {
    identical(@assembler.chain, old @assembler.chain)
  }

  // A chain that a fault breaks is counted too.
  claim @assembler.summary.broken_chains
    == old @assembler.summary.broken_chains
      + Int(is_open(old @assembler.chain.marks) and @assembler.chain.marks == [])

  // With numbers, a chain goes on only into the very next block.
  claim if @chooser.sender.framing.is_numbered and @assembler.chain.marks != [] {
    if result {
      layout.has_number(@chooser.sender, bytes, old @chooser.sequence.last + 1)
    } else {
      @chooser.sequence.last == old @chooser.sequence.last
    }
  }

  claim if @chooser.sender.framing.is_numbered and result {
    layout.has_number(@chooser.sender, bytes, @chooser.sequence.last)
      and @chooser.sequence.unread == 0
  }

  choice = @chooser.choose(window, reading)
  match choice {
    :use => {}
    :use_after_gap(fault) | :drop(fault) => @assembler.interrupt(fault, report)
    :drop_retry(fault) => @assembler.note(fault, report)
  }

  choice is :use | :use_after_gap(_)
}
