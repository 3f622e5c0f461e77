// A slow and plain reader, which says what should come of some blocks and what should be reported.
// It follows README.md and NOTES.md, has the whole input before it, and calls none of the program's
// code.
import ./model { Block, Piece, Style }

// A block with no pieces is a damaged one. The number is ignored unless the blocks are numbered.
pub data Arrival { number: Int, block: Block }

// An offset is a place in the input.
pub type Finding =
  | record(offset: Int, data: List<u8>)
  | held_back(offset: Int, data: List<u8>)
  | empty(offset: Int)
  | broken(offset: Int, pieces: List<Piece>, ending: Text)
  | damaged(offset: Int, flaw: Text, flaw_offset: Int)
  | unfinished(offset: Int, pieces: Int)
  | no_length(offset: Int, bytes_left: Int)
  | misplaced(offset: Int, number: Int, expected: Int, is_dropped: Bool)

// `doubt` stands where a block begins that's damaged or cut short, and gives no piece. A `retry` is
// the one fault that a chain may cross.
type Item = piece(offset: Int, Piece) | fault(Finding) | retry(Finding) | doubt

pub fn encode(style: Style, arrivals: [Arrival]) -> List<u8> {
  arrivals.flat_map(arrival => style.encode_block(arrival.number, arrival.block))
}

// The input ends after `size` bytes, which may be inside its last block, if that has pieces.
pub fn read(style: Style, arrivals: [Arrival], size: Int) -> List<Finding> {
  items = usable_items(style, arrivals, size)
  var findings = List<Finding>(), at = 0
  while at < items.size {
    match items[at] {
      :doubt => at += 1
      :fault(finding) | :retry(finding) => {
        findings.push(finding)
        at += 1
      }
      :piece(offset, first) => {
        (pieces, retries) = chain_from(first, items[at + 1..])
        at += pieces.size + retries.size
        findings.append(retries)
        findings.push(judge(offset, pieces, items[at..]))
      }
    }
  }

  findings
}

// The pieces of the blocks that may be used, with each fault in the blocks at its place among them.
// The numbers in tests are too small to wrap.
fn usable_items(style: Style, arrivals: [Arrival], size: Int) -> List<Item> {
  var items = List<Item>(), end = 0, last = 0, damaged = 0, follows_damage = false
  for i, Arrival { number, block } in arrivals {
    offset = end
    end += style.encode_block(number, block).size
    is_cut = size < end
    if damage_in(style, block, offset, size, is_cut, follows_damage) is some(finding) {
      items.append([:doubt, :fault(finding)])
      damaged += 1
      follows_damage = true
      continue
    }

    follows_damage = false
    pieces = complete_pieces(style, block, offset, size)
      .filter(((_, piece)) => not is_filler(style, piece))
    following: Int? = if size >= end + style.prefix_size() {
      arrivals.get(i + 1)?.number
    } else {
      none
    }

    is_dropped =
      style.is_numbered and (number <= last or (following is some(after) and last < after < number))
    if is_cut and (is_dropped or pieces.is_empty()) { items.push(:doubt) }
    if is_dropped or (style.is_numbered and number > last + damaged + 1) {
      finding = Finding.misplaced(offset, number, last + 1, is_dropped)
      is_copy = not is_cut
        and i > 0
        and encode(style, arrivals[i - 1..i]) == encode(style, arrivals[i..i + 1])
      items.push(if is_copy { :retry(finding) } else { :fault(finding) })
    }

    if is_dropped { continue }
    last = number
    damaged = 0
    for (at, piece) in pieces { items.push(:piece(at, piece)) }
    if is_cut { items.push(:fault(:unfinished(offset, pieces.size))) }
  }

  items
}

// Why the block at this offset is dropped whole as damaged, if it is.
fn damage_in(
  style: Style,
  block: [Piece],
  offset: Int,
  size: Int,
  is_cut: Bool,
  follows_damage: Bool,
) -> Finding? {
  if style.is_sized and size < offset + 4 { return :no_length(offset, size - offset) }
  if is_cut and (style.is_sized or follows_damage or size < offset + style.first_offset()) {
    return :damaged(offset, "cut_short", size)
  }

  if block.is_empty() { return :damaged(offset, "empty", offset) }

  bytes = style.encode_block(1, block)
  for i, (at, piece) in complete_pieces(style, block, offset, size) {
    if is_filler(style, piece) {
      for place in at..min(offset + bytes.size, size) {
        if bytes[place - offset] != style.filler() { return :damaged(offset, "stray_bytes", place) }
      }

      return if i == 0 { :damaged(offset, "empty", offset) } else { none }
    }

    if style.descriptor(piece) == [0, 0, 0, 0] { return :damaged(offset, "stray_bytes", at) }
  }

  none
}

// An empty record's descriptor may be nothing but filler, and then the block's pieces end there.
fn is_filler(style: Style, piece: Piece) -> Bool {
  style.descriptor(piece).all(byte => byte == style.filler())
}

// The block's pieces that are within the input's size, each with its offset.
fn complete_pieces(style: Style, block: [Piece], offset: Int, size: Int) -> List<(Int, Piece)> {
  var pieces = List<(Int, Piece)>(), at = offset + style.first_offset()
  for piece in block {
    length = style.descriptor_size() + piece.data.size
    if at + length <= size { pieces.push((at, piece)) }
    at += length.round_up(style.alignment)
  }

  pieces
}

// Returns the chain's pieces, and the retries that came while it was open.
fn chain_from(first: Piece, rest: [Item]) -> (List<Piece>, List<Finding>) {
  var pieces: List<Piece> = [first], retries = List<Finding>()
  for item in rest {
    if pieces[pieces.size - 1].mark is :whole | :last { break }
    if item is :retry(finding) {
      retries.push(finding)
      continue
    }

    :piece(_, next) = item else break
    if next.mark is :whole | :first { break }
    pieces.push(next)
  }

  (pieces, retries)
}

fn judge(offset: Int, pieces: [Piece], rest: [Item]) -> Finding {
  is_ended = pieces[pieces.size - 1].mark is :whole | :last
  if is_ended and pieces[0].mark is :whole | :first {
    data = pieces.flat_map(piece => piece.data)
    if data.is_empty() { return :empty(offset) }
    return if rest.first() is some(:doubt) {
      :held_back(offset, data)
    } else {
      :record(offset, data)
    }
  }

  if is_ended { return :broken(offset, pieces, "last_piece") }
  ending = match rest.first() {
    some(:piece(_, _)) => "next_record"
    some(:fault(_) | :doubt) => "damage"
    some(:retry(_)) => panic("an open chain takes in the retries after it")
    none => "end_of_input"
  }

  :broken(offset, pieces, ending)
}
