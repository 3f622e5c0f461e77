// A slow and plain writer of blocks, for tests to compare with. It follows the description of the
// formats, and calls none of the program's code.

pub type Notation = be16 | le16 | decimal
pub type Split = any | long | never
pub type Mark = whole | first | middle | last
type Alignment = Int where 1 <= it <= 8
type Spare = Int where 0 <= it <= 40

// The bytes that descriptors begin with have cases of their own, so that they're often drawn.
pub type Fill = usual | zero | digit_of(Mark) | byte(u8)

// A convention with small blocks, which still have room for a header of `max_header_size`.
pub data Style {
  notation: Notation,
  counts_descriptor: Bool,
  alignment: Alignment,
  spare: Spare,
  split: Split,
  is_sized: Bool,
  is_numbered: Bool,
  fill: Fill = :usual,
}

pub const max_header_size = 6
pub type HeaderSize = Int where 0 <= it <= max_header_size
pub type RecordSize = Int where 1 <= it <= 150

pub data Piece { mark: Mark, data: List<u8> }
pub type Block = List<Piece>

// No two records are alike, and among them they have every byte, including those that fill blocks.
pub fn records(sizes: [RecordSize]) -> List<List<u8>> {
  List.filled_by(sizes.size, n => List.filled_by(sizes[n], i => u8((n * 47 + i * (n + 1)) % 256)))
}

pub fn Style.descriptor_size(self) -> Int {
  if @notation is :decimal { 5 } else { 4 }
}

pub fn Style.prefix_size(self) -> Int { 4 * Int(@is_sized) + 4 * Int(@is_numbered) }

pub fn Style.first_offset(self) -> Int { @prefix_size().round_up(@alignment) }

pub fn Style.block_size(self) -> Int {
  (@first_offset() + @descriptor_size() + max_header_size + @spare).round_up(@alignment)
}

pub fn Style.filler(self) -> u8 {
  match @fill {
    :usual => if @notation is :decimal { '^' } else if @counts_descriptor { 0 } else { 255 }
    :zero => 0
    :digit_of(mark) => u8('0' + Int(mark))
    :byte(byte) => byte
  }
}

// The convention as it's written on the command line.
pub fn Style.settings(self) -> Text {
  counts = if @counts_descriptor { "all" } else { "data" }
  "block={@block_size()},length={@notation.name},counts={counts},align={@alignment}"
    + ",split={@split.name},sized={yes_or_no(@is_sized)},numbered={yes_or_no(@is_numbered)}"
    + if @fill is :usual { "" } else { ",fill={Int(@filler()).hex(2)}" }
}

fn yes_or_no(flag: Bool) -> Str {
  if flag { "yes" } else { "no" }
}

pub fn Style.fits(self, block: [Piece], size: Int) -> Bool {
  used = block.sum(piece => (@descriptor_size() + piece.data.size).round_up(@alignment))
  @first_offset() + used + @descriptor_size() + size <= @block_size()
}

pub fn Style.accepts(self, record: [u8]) -> Bool { @split is not :never or @fits([], record.size) }

// Cuts the records into pieces, and deals those into blocks.
pub fn Style.lay_out(self, header_size: Int, all_records: [List<u8>]) -> List<Block> {
  var blocks = List<Block>(), block = List<Piece>()
  for record in all_records {
    may_split = @split is :any or (@split is :long and not @fits([], record.size))
    if not @fits(block, record.size) and not (may_split and @fits(block, max(header_size, 1))) {
      blocks.push(block.take())
    }

    var data = List<u8>(), is_first = true
    for byte in record {
      if not @fits(block, data.size + 1) {
        block.push(Piece { mark: if is_first { :first } else { :middle }, data: data.take() })
        blocks.push(block.take())
        is_first = false
      }

      data.push(byte)
    }

    block.push(Piece { mark: if is_first { :whole } else { :last }, data })
  }

  if not block.is_empty() { blocks.push(block) }
  blocks
}

type CutSize = Int where 0 <= it <= 12

// A sender's choice for one piece: the most data that it has, whether it begins a block, and
// whether another piece follows even if there's no data left.
pub data Cut { size: CutSize, begins_block: Bool, goes_on: Bool }

// Deals the records into blocks as a sender may, which is to split them anywhere. It goes through
// the cuts ten times, and then fills its blocks.
pub fn Style.scatter(self, cuts: [Cut], all_records: [List<u8>]) -> List<Block> {
  var blocks = List<Block>(), block = List<Piece>(), turn = 0
  for record in all_records {
    var at = 0, is_first = true
    loop {
      cut: Cut? = if turn < 10 * cuts.size { cuts[turn % cuts.size] } else { none }
      turn += 1
      if not block.is_empty() and (cut?.begins_block == true or not @fits(block, 0)) {
        blocks.push(block.take())
      }

      var size = min(record.size - at, cut?.size else record.size)
      while not @fits(block, size) { size -= 1 }
      is_last = at + size == record.size and cut?.goes_on != true
      block.push(Piece { mark: mark_of(is_first, is_last), data: record[at..at + size] })
      if is_last { break }
      at += size
      is_first = false
    }
  }

  if not block.is_empty() { blocks.push(block) }
  blocks
}

table mark_of(is_first: Bool, is_last: Bool) -> Mark {
  true  | true  => :whole
  true  | false => :first
  false | false => :middle
  false | true  => :last
}

test "a scattered record may have empty pieces, and several in one block" {
  style = Style {
    notation: :decimal,
    counts_descriptor: false,
    alignment: 1,
    spare: 7,
    split: :any,
    is_sized: false,
    is_numbered: false,
  }

  empty = Cut { size: 0, begins_block: false, goes_on: false }
  cuts = [
    empty,
    empty,
    Cut { ..empty, size: 2, goes_on: true },
    Cut { ..empty, begins_block: true },
  ]
  expect style.encode(style.scatter(cuts, ["ab".bytes]))
    == "100002000020002ab^30000^^^^^^^^^^^^^".bytes
}

pub fn Style.encode(self, blocks: [Block]) -> List<u8> {
  List.filled_by(blocks.size, index => @encode_block(index + 1, blocks[index])).join([])
}

pub fn Style.encode_block(self, number: Int, block: [Piece]) -> List<u8> {
  filler = @filler()
  var bytes = List.filled(@first_offset(), filler)
  for piece in block {
    bytes.append(@descriptor(piece))
    bytes.extend(piece.data)
    while bytes.size % @alignment != 0 { bytes.push(filler) }
  }

  while not @is_sized and bytes.size < @block_size() { bytes.push(filler) }
  var prefix = List<u8>()
  if @is_sized { prefix.append(@block_length(bytes.size)) }
  if @is_numbered { prefix.append(@block_number(number)) }
  concat([prefix, bytes[prefix.size..]])
}

fn Style.block_length(self, length: Int) -> List<u8> {
  match @notation {
    :be16 => [u8(length / 256), u8(length % 256), 0, 0]
    :le16 => [u8(length % 256), u8(length / 256), 0, 0]
    :decimal => length.zero_pad(4).into_bytes()
  }
}

fn Style.block_number(self, number: Int) -> List<u8> {
  match @notation {
    :be16 => [0, 0, u8(number / 256), u8(number % 256)]
    :le16 => [u8(number % 256), u8(number / 256), 0, 0]
    :decimal => (number % 10_000).zero_pad(4).into_bytes()
  }
}

pub fn Style.descriptor(self, piece: Piece) -> List<u8> {
  length = piece.data.size + if @counts_descriptor { @descriptor_size() } else { 0 }
  code: u8 = match piece.mark {
    :whole => 0
    :first => 1
    :last => 2
    :middle => 3
  }

  match @notation {
    :be16 => [u8(length / 256), u8(length % 256), code, 0]
    :le16 => [u8(length % 256), u8(length / 256), code, 0]
    :decimal => "{Int(piece.mark)}{length.zero_pad(4)}".into_bytes()
  }
}
