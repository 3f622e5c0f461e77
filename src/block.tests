import ./convention
import ./model

fn pieces_of(settings: Str, block: [u8]) -> List<Piece> {
  var pieces = List<Piece>()
  find_pieces(convention.parse(settings), block, edit pieces)
  pieces
}

const aligned = "block=20,length=decimal,align=4"

test "a block, worked by hand" {
  expect pieces_of(aligned, "30007ab^10008cde^^^^") == [
    Piece { mark: :last, offset: 0, start: 5, end: 7 },
    Piece { mark: :first, offset: 8, start: 13, end: 16 },
  ]
}

test "damage is found, with its place" {
  expect pieces_of(aligned, "^^^^^^^^^^^^^^^^^^^^") fails Damage { flaw: :empty, offset: 0 }
  expect pieces_of(aligned, "30007ab^10013cdefghi") fails Damage { flaw: :overrun, offset: 8 }
  expect pieces_of(aligned, "30007abx10008cde^^^^") fails Damage { flaw: :stray_bytes, offset: 7 }
  expect pieces_of(aligned, "30007ab^70008cde^^^^") fails Damage { flaw: :stray_bytes, offset: 8 }
  expect pieces_of(aligned, "30007ab^10008cde^^^x") fails Damage { flaw: :stray_bytes, offset: 19 }
}

test "zeros are never a piece, and are filler only where a length counts its descriptor" {
  zeros = [u8(0); 8]
  expect pieces_of("block=8", zeros) fails Damage { flaw: :empty, offset: 0 }
  expect pieces_of("block=8,counts=data", zeros) fails Damage { flaw: :stray_bytes, offset: 0 }

  after_piece: List<u8> = [0, 1, 0, 0, 'a', 0, 0, 0, 0]
  expect pieces_of("block={each(9, 20)},counts=data", after_piece) fails Damage {
    flaw: :stray_bytes,
    offset: 5,
  }
}

test "only the chosen byte is filler, before, between and after the pieces" {
  settings = "block=32,length=decimal,align=8,numbered=yes,fill=20"
  var block = copy "0001    00007a  00006           ".bytes
  expect pieces_of(settings, block).map(piece => (piece.start, piece.end)) == [(13, 15), (21, 22)]

  at = each(4, 7, 15, 22, 24, 31)
  block[at] = '^'
  expect pieces_of(settings, block) fails Damage { flaw: :stray_bytes, offset } and offset == at
}

test "filler that spells a descriptor is still filler" {
  digit = each("0", "1", "2", "3")
  settings = "block=18,length=decimal,counts=data,fill=3{digit}"
  expect pieces_of(settings, "00002" + digit.repeat(each(2..=13)))
    == [Piece { mark: :whole, offset: 0, start: 5, end: 7 }]
  expect pieces_of(settings, digit.repeat(18)) fails Damage { flaw: :empty, offset: 0 }
  expect pieces_of(settings, "00002ab{digit.repeat(5)}00001c") fails Damage {
    flaw: :stray_bytes,
    ..,
  }
}

test "it finds the pieces that the plain writer wrote" (
  style: model.Style,
  sizes: List<model.RecordSize>,
  cuts: List<model.Cut>,
) {
  records = model.records(sizes).filter(record => style.accepts(record))
  for written in style.lay_out(0, records) + style.scatter(cuts, records) {
    bytes = style.encode_block(1, written)
    found = pieces_of(style.settings(), bytes)
    expect found.map(piece => piece.mark.name) == written.map(piece => piece.mark.name)
    expect found.map(piece => copy bytes[piece.start..piece.end])
      == written.map(piece => piece.data)
  }
}

test "a sized block says where it ends" {
  sized = convention.parse("block=20,length=decimal,sized=yes")
  expect size_of_next(sized, "0011") == 11 and size_of_next(sized, "0020") == 20
  expect size_of_next(sized, each("0021", "0003", "0000", "00x1", "001")) is none

  binary = convention.parse("block=20,sized=yes")
  expect size_of_next(binary, [0, 11, 0, 0]) == 11 and size_of_next(binary, [0, 11, 1, 0]) is none
}

test "a sized block needn't be filled up to its alignment" {
  expect pieces_of("{aligned},sized=yes", each("001100007ab", "001200007ab^"))
    == [Piece { mark: :whole, offset: 4, start: 9, end: 11 }]
}

test "a block's number follows its length" {
  numbered = convention.parse("{aligned},sized=yes,numbered=yes")
  expect number_of(numbered, "0016004200007ab^") == 42
  expect number_of(numbered, each("0016004?00007ab^", "0016004")) is none
}
