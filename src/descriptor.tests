fn written(notation: Notation, counts: Counts, mark: Mark, size: Length) -> List<u8> {
  var bytes = List.filled(notation.descriptor_size, u8(0xaa))
  Format(notation, counts).write(Descriptor { mark, size }, edit bytes)
  bytes
}

test "descriptors, worked by hand" {
  expect written(:be16, :all, :whole, 300) == [1, 48, 0, 0]
  expect written(:be16, :data, :first, 300) == [1, 44, 1, 0]
  expect written(:le16, :all, :middle, 300) == [48, 1, 3, 0]
  expect written(:le16, :data, :last, 0) == [0, 0, 2, 0]
  expect written(:be16, :all, :whole, 65_531) == [255, 255, 0, 0]
  expect written(:decimal, :all, :whole, 300) == "00305".bytes
  expect written(:decimal, :data, :first, 300) == "10300".bytes
  expect written(:decimal, :all, :middle, 0) == "20005".bytes
  expect written(:decimal, :all, :last, 9_994) == "39999".bytes
}

test "what isn't a descriptor is refused" {
  binary = Format(:be16, :all)
  expect binary.read([0, 4, 0, 0]) == Descriptor { mark: :whole, size: 0 }
  expect binary.read([0, 3, 0, 0]) is none
  expect binary.read([0, 9, 4, 0]) is none
  expect binary.read([0, 9, 0, 1]) is none
  expect binary.read([0, 9, 0]) is none

  data_only = Format(each(Notation.be16, :le16), :data)
  expect data_only.read([0, 0, 0, 0]) is none
  expect data_only.read([0, 0, 1, 0]) == Descriptor { mark: :first, size: 0 }

  decimal = Format(:decimal, :all)
  expect decimal.read("20012") == Descriptor { mark: :middle, size: 7 }
  expect decimal.read(each("00004", "40012", "0 012", "0+012", "0001:", "0001", "^^^^^")) is none
}
