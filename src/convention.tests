test "only the block size has no default" {
  expect parse("block=80") == Convention {
    block_size: 80,
    format: Format { notation: :be16, counts: :all, filler: 0 },
    alignment: 1,
    split: :any,
    framing: Framing { is_sized: false, is_numbered: false },
  }
}

test "settings come in any order" {
  expect parse("split=long,align=6,counts=data,length=decimal,block=9996,sized=yes,numbered=yes")
    == Convention {
      block_size: 9996,
      format: Format { notation: :decimal, counts: :data, filler: '^' },
      alignment: 6,
      split: :long,
      framing: Framing { is_sized: true, is_numbered: true },
    }
}

fn complaint(text: Str) -> Text {
  _ = parse(text) catch invalid { return invalid.message }
  "accepted"
}

test complaint {
  "block=5"                    => "accepted"
  "block=65535"                => "accepted"
  "block=9999,length=decimal"  => "accepted"
  ""                           => "there's no setting called \"\""
  "block=80,size=3"            => "there's no setting called \"size\""
  "align=4"                    => "block=SIZE is missing"
  "block=80,block=90"          => "block is given twice"
  "block"                      => "block must be a number from 1 to 65535"
  "block=65536"                => "block must be a number from 1 to 65535"
  "block=80,align=0"           => "align must be a number from 1 to 65535"
  "block=80,length=hex"        => "length must be be16, le16 or decimal"
  "block=80,counts=some"       => "counts must be all or data"
  "block=80,split=yes"         => "split must be any, long or never"
  "block=10000,length=decimal" => "block must be at most 9999 with length=decimal"
  "block=82,align=4"           => "block must be a multiple of align"
  "block=80,sized"             => "sized must be yes or no"
  "block=8,align=8,sized=yes"  => "block must be more than 12, to have room for data"
  "block=4"                    => "block must be more than 4, to have room for data"
}

test "fill is two hexadecimal digits in either case, wherever it stands" {
  byte = each(0..256)
  digits = each(byte.hex(2), byte.hex(2).upper_ascii())
  expect parse("fill={digits},block=80,length={each(Notation.all).name}").format.filler == byte
}

test "any other fill is refused" {
  given = each("", "=", "=2", "=020", "=0x20", "=2g", "=+2", "=-0", "= 2", "=2_", "=^", "=é")
  expect complaint("block=80,fill{given}") == "fill must be two hexadecimal digits"
  expect complaint("block=80,fill=20,fill=20") == "fill is given twice"
}

test "naming the usual filler changes nothing" {
  (settings, usual) = each(
    ("length=be16", "00"),
    ("length=le16,counts=data", "ff"),
    ("length=decimal", "5e"),
    ("length=decimal,counts=data", "5e"),
  )

  expect parse("block=80,{settings},fill={usual}") == parse("block=80,{settings}")
}

test "a digit is refused as filler just where a piece of nothing else would fit" {
  digit = each(1..=3)
  (others, extra) = each(("counts=all", 0), ("counts=data", 5), ("sized=yes,numbered=yes", 8))
  (settings, size) = ("length=decimal,{others},fill=3{digit}", 1111 * digit + extra)
  expect complaint("block={size - 1},{settings}") == "accepted"
  expect complaint("block={each(size, 9999)},{settings}")
    == "fill must be another byte, since in blocks this large it could be read as a piece"
}

test "every other filler goes with the largest blocks" {
  byte = each(0..256)
  settings = "counts={each("all", "data")},fill={byte.hex(2)}"
  expect complaint("block=65535,{settings}") == "accepted"
  expect (complaint("block=9999,length=decimal,{settings}") == "accepted")
    == (byte is not 0x31..=0x33)
}
