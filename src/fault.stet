// What had to be left out of the output, and how that's put to the user.
import codec
import ./block { Flaw }
import ./chain { Broken, Ending }
import ./checks { Rejection, Width }
import ./numbering { Number }
import ./serials

// `offset` is a place in the input, and `header` is as much of the record's header as arrived.
pub type Fault =
  | broken_chain(Broken, header: List<u8>)
  | held_back(offset: Size, size: Size, header: List<u8>)  // It may have another record's bytes.
  | empty_record(offset: Size)
  | too_long(offset: Size, size: Size, header: List<u8>)
  | rejected(offset: Size, rejection: Rejection, header: List<u8>)
  | damaged_block(offset: Size, flaw: Flaw, flaw_offset: Size)
  | unfinished_block(offset: Size, pieces: Size)
  | bad_block_length(offset: Size, bytes_left: Size)
  | out_of_sequence(offset: Size, number: Number, expected: Number, is_dropped: Bool)
  | missing(run: serials.Run, width: Width)

// Whether it counts as a broken chain in the totals.
pub spec fn Fault.is_broken_chain(self) -> Bool {
  self is :broken_chain(_, _) | :held_back(_, _, _) | :empty_record(_)
}

pub fn Fault.message(self) -> Text {
  match self {
    :broken_chain(Broken { stretch, ending }, header) => {
      lack = if stretch.has_first {
        "no last piece before {following(ending)}"
      } else if ending is :last_piece {
        "no first piece"
      } else {
        "no first piece, and no last piece before {following(ending)}"
      }

      "byte {stretch.offset}: broken chain{named(header)}: {lack}; dropped "
        + "{stretch.pieces.with_noun("piece")} with {stretch.bytes.with_noun("byte")}"
    }
    :held_back(offset, size, header) => {
      "byte {offset}: broken chain{named(header)}: held back, since it ends its block and the "
        + "next is damaged or cut short; dropped {size.with_noun("byte")}"
    }
    :empty_record(offset) => "byte {offset}: broken chain: the record is empty; dropped it"
    :too_long(offset, size, header) => {
      "byte {offset}: record too long{named(header)}: its {size.with_commas()} bytes don't fit a block, and "
        + "can't be split; dropped it"
    }
    :rejected(offset, rejection, header) => {
      "byte {offset}: rejected{named(header)}: {reason(rejection)}; dropped it"
    }
    :damaged_block(offset, flaw, flaw_offset) => {
      "byte {offset}: damaged block: {flaw.message}, at byte {flaw_offset}; dropped it"
    }
    :unfinished_block(offset, pieces) => {
      "byte {offset}: damaged block: the input ends inside it, after "
        + "{pieces.with_noun("complete piece")}; dropped the rest"
    }
    :bad_block_length(offset, bytes_left) => {
      "byte {offset}: damaged block: its length is impossible, so no later block can be found; "
        + "dropped the last {bytes_left.with_noun("byte")}"
    }
    :out_of_sequence(offset, number, expected, is_dropped) => {
      "byte {offset}: block out of sequence: it's number {number}, and not {expected}; "
        + if is_dropped { "dropped it" } else { "went on from it" }
    }
    :missing(run, width) => "missing {run.text(width)}"
  }
}

fn reason(rejection: Rejection) -> Text {
  match rejection {
    :unreadable => "unreadable"
    :wrong_length(stated, actual) => {
      "wrong length: it states {stated.with_noun("byte")}, and has {actual.with_commas()}"
    }
    :not_expected => "not expected"
    :out_of_order => "out of order"
  }
}

table following(ending: Ending) -> Str {
  :last_piece   => "a last piece"
  :next_record  => "the next record"
  :damage       => "damage"
  :end_of_input => "the end of the input"
}

fn named(header: [u8]) -> Text {
  if header.is_empty() { "" } else { " \"{codec.escape_bytes(header)}\"" }
}
