import ./convention

// A block of 20 bytes has room for 16 of data, and the header is 6.
fn cut(split: Str, used: Length, record_size: Size) -> Length? {
  receiver = Receiver { convention: convention.parse("block=20,split={split}"), header_size: 6 }
  receiver.first_cut(used, record_size)
}

test cut {
  "any", 10, 6   => 6
  "any", 10, 7   => 6
  "any", 11, 7   => none
  "any", 11, 5   => 5
  "any", 16, 0   => 0
  "any", 17, 0   => none
  "long", 10, 16 => none
  "long", 10, 17 => 6
  "never", 10, 7 => none
  "never", 0, 16 => 16
  "never", 0, 17 => none
}

test "without a header, a first piece still isn't empty" {
  receiver = Receiver { convention: convention.parse("block=20"), header_size: 0 }
  expect receiver.first_cut(15, 9) == 1
  expect receiver.first_cut(16, 9) is none
}
