fn written(notation: Notation, ordinal: Size) -> List<u8> {
  var bytes = List.filled(4, u8(0xaa))
  write(notation, ordinal, edit bytes)
  bytes
}

test "numbers, worked by hand" {
  expect written(:be16, 65_538) == [0, 1, 0, 2] and written(:le16, 65_538) == [2, 0, 1, 0]
  expect written(:be16, (1 << 32) + 1) == [0, 0, 0, 1]
  expect written(:decimal, 10_042) == "0042".bytes
  expect read(:decimal, "00^2") is none
}
