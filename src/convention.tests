test "only the block size has no default" {
  expect parse("block=80") == Convention {
    block_size: 80,
    format: Format { notation: :be16, counts: :all, filler: 0 },
    alignment: 1,
    split: :any,
    framing: Framing { is_sized: false, is_numbered: false },
  }
}

test "settings come in any order" {
  expect parse("split=long,align=6,counts=data,length=decimal,block=9996,sized=yes,numbered=yes")
    == Convention {
      block_size: 9996,
      format: Format { notation: :decimal, counts: :data, filler: '^' },
      alignment: 6,
      split: :long,
      framing: Framing { is_sized: true, is_numbered: true },
    }
}

fn complaint(text: Str) -> Text {
  _ = parse(text) catch invalid { return invalid.message }
  "accepted"
}

test complaint {
  "block=5"                    => "accepted"
  "block=65535"                => "accepted"
  "block=9999,length=decimal"  => "accepted"
  ""                           => "there's no setting called \"\""
  "block=80,size=3"            => "there's no setting called \"size\""
  "align=4"                    => "block=SIZE is missing"
  "block=80,block=90"          => "block is given twice"
  "block"                      => "block must be a number from 1 to 65535"
  "block=65536"                => "block must be a number from 1 to 65535"
  "block=80,align=0"           => "align must be a number from 1 to 65535"
  "block=80,length=hex"        => "length must be be16, le16 or decimal"
  "block=80,counts=some"       => "counts must be all or data"
  "block=80,split=yes"         => "split must be any, long or never"
  "block=10000,length=decimal" => "block must be at most 9999 with length=decimal"
  "block=82,align=4"           => "block must be a multiple of align"
  "block=80,sized"             => "sized must be yes or no"
  "block=8,align=8,sized=yes"  => "block must be more than 12, to have room for data"
  "block=4"                    => "block must be more than 4, to have room for data"
}
