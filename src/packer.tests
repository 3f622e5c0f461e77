import ./convention
import ./descriptor { Length }
import ./model

type PartSize = Int where 1 <= it <= 200

fn pack(settings: Str, header_size: Length, records: [List<u8>], part_size: PartSize) -> List<u8> {
  var packer = Packer(Receiver { convention: convention.parse(settings), header_size })
  var output = List<u8>()
  for record in records {
    packer.begin(record.size, block => output.extend(block))
    for part in record.chunks(part_size) { packer.add(part, block => output.extend(block)) }
  }

  packer.finish(block => output.extend(block))
  output
}

// Packs the words as records with a header of 3 bytes.
fn pack_words(settings: Str, words: Str) -> Text {
  records = words.words().map(word => copy word.bytes)
  pack("length=decimal,{settings}", 3, records, 200).into_text_lossy()
}

test pack_words {
  "block=16", ""                            => ""
  "block=16", "abcdefghijk"                 => "00016abcdefghijk"
  "block=16", "abc defgh"                   => "00008abc10008def30007gh^^^^^^^^^"
  "block=16", "abcd efghi"                  => "00009abcd^^^^^^^00010efghi^^^^^^"
  "block=16,split=never", "abc defgh"       => "00008abc^^^^^^^^00010defgh^^^^^^"
  "block=16,align=4", "a b"                 => "00006a^^00006b^^"
  "block=16,sized=yes", "abcdefghi j"       => "001610012abcdefg001130007hi001000006j"
  "block=18,sized=yes,align=6", "ab"        => "0018^^00007ab^^^^^"
  "block=16,sized=yes,numbered=yes", "abcd" => "0016000110008abc0014000230006d"
  "block=9,counts=data", "abcdefghi"        => "10004abcd20004efgh30001i^^^"
}

test "the blocks are the plain writer's, whatever parts a record comes in" (
  style: model.Style,
  header_size: model.HeaderSize,
  sizes: List<model.RecordSize>,
  part_size: PartSize,
) {
  records = model.records(sizes).filter(record => style.accepts(record))
  expect pack(style.settings(), header_size, records, part_size)
    == style.encode(style.lay_out(header_size, records))
}
