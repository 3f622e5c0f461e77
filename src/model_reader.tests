// A slow and plain reader, which says what should come of some blocks and what should be reported.
// It follows NOTES.md, has the whole input before it, and calls none of the program's code.
import ./model { Block, Piece, Style }

// A block with no pieces is a damaged one. The number is ignored unless the blocks are numbered.
pub data Arrival { number: Int, block: Block }

// An offset is a place in the input.
pub type Finding =
  | record(offset: Int, data: List<u8>)
  | broken(offset: Int, pieces: List<Piece>, ending: Text)
  | damaged(offset: Int)
  | misplaced(offset: Int, number: Int, expected: Int, is_dropped: Bool)

type Item = piece(offset: Int, Piece) | fault(Finding)

pub fn encode(style: Style, arrivals: [Arrival]) -> List<u8> {
  arrivals.flat_map(arrival => style.encode_block(arrival.number, arrival.block))
}

pub fn read(style: Style, arrivals: [Arrival]) -> List<Finding> {
  items = usable_items(style, arrivals)
  var findings = List<Finding>(), at = 0
  while at < items.size {
    match items[at] {
      :fault(finding) => {
        findings.push(finding)
        at += 1
      }
      :piece(offset, first) => {
        pieces = chain_from(first, items[at + 1..])
        at += pieces.size
        findings.push(judge(offset, pieces, items[at..]))
      }
    }
  }

  findings
}

// The pieces of the blocks that may be used, with each fault in the blocks at its place among them.
// The numbers in tests are too small to wrap.
fn usable_items(style: Style, arrivals: [Arrival]) -> List<Item> {
  var items = List<Item>(), end = 0, last = 0, damaged = 0
  for i, Arrival { number, block } in arrivals {
    offset = end
    end += style.encode_block(number, block).size
    if block.is_empty() {
      items.push(:fault(:damaged(offset)))
      damaged += 1
      continue
    }

    if style.is_numbered {
      is_dropped =
        number <= last or (arrivals.get(i + 1) is some(after) and last < after.number < number)
      if is_dropped or number > last + damaged + 1 {
        items.push(:fault(:misplaced(offset, number, last + 1, is_dropped)))
      }

      if is_dropped { continue }
      last = number
      damaged = 0
    }

    var at = offset + style.first_offset()
    for piece in block {
      items.push(:piece(at, piece))
      at += (style.descriptor_size() + piece.data.size).round_up(style.alignment)
    }
  }

  items
}

fn chain_from(first: Piece, rest: [Item]) -> List<Piece> {
  var pieces: List<Piece> = [first]
  for item in rest {
    if pieces[pieces.size - 1].mark is :whole | :last { break }
    :piece(_, next) = item else break
    if next.mark is :whole | :first { break }
    pieces.push(next)
  }

  pieces
}

fn judge(offset: Int, pieces: [Piece], rest: [Item]) -> Finding {
  is_ended = pieces[pieces.size - 1].mark is :whole | :last
  if is_ended and pieces[0].mark is :whole | :first {
    return :record(offset, pieces.flat_map(piece => piece.data))
  }

  if is_ended { return :broken(offset, pieces, "last_piece") }
  ending = match rest.first() {
    some(:piece(_, _)) => "next_record"
    some(:fault(_)) => "damage"
    none => "end_of_input"
  }

  :broken(offset, pieces, ending)
}
