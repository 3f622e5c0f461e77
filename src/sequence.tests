// An x is a damaged block.
fn orders(numbers: Str) -> Text {
  var sequence = Sequence(:decimal), names = List<Text>()
  blocks = numbers.words().map(word => word.to_int())
  for i, block in blocks {
    if block is some(number) {
      names.push(
        sequence.admit(
          number,
          if i + 1 < blocks.size and blocks[i + 1] is some(n) { n } else { none },
        ).name
      )
    } else {
      sequence.skip_damaged()
    }
  }

  names.join(" ")
}

test orders {
  "1 2 3"              => "next next next"
  "2 3"                => "jumped next"
  "1 4 5"              => "next jumped next"
  "1 2 2 3"            => "next next stray next"
  "1 2 3 2 3 4"        => "next next next stray stray next"
  "1 3 2 4"            => "next stray next jumped"
  "1 7 3 4"            => "next stray jumped next"
  "1 3 3 4"            => "next jumped stray next"
  "1 x 3"              => "next next"
  "1 x 2"              => "next next"
  "1 x 4"              => "next jumped"
  "1 4002 3 4"         => "next stray jumped next"
  "1 9002 3 4"         => "next stray jumped next"
  "4000 8000 9999 0 1" => "jumped jumped jumped next next"
}
