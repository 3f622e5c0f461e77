import ./chain { Stretch }

fn broken(has_first: Bool, ending: Ending, header: [u8]) -> Text {
  stretch = Stretch { offset: 80, has_first, pieces: 1, bytes: 75 }
  Fault.broken_chain(Broken { stretch, ending }, header).message()
}

test "a broken chain says what it lacks" {
  expect broken(true, :next_record, "A17")
    == `byte 80: broken chain "A17": no last piece before the next record; dropped 1 piece with 75 bytes`
  expect broken(false, :last_piece, "")
    == "byte 80: broken chain: no first piece; dropped 1 piece with 75 bytes"
  expect broken(false, :end_of_input, "")
    .contains(": no first piece, and no last piece before the end of the input;")
}

test "a header can't add a line or act on the terminal" {
  expect broken(true, :damage, [0xc1, '\n', 0x1b, '"']).contains(`chain "\xc1\n\x1b\"":`)
}

test "the other faults" {
  expect Fault.held_back(8, 99, "B2".bytes).message()
    == `byte 8: broken chain "B2": held back, since it ends its block and the next is damaged or cut short; dropped 99 bytes`
  expect Fault.empty_record(8).message() == "byte 8: broken chain: the record is empty; dropped it"
  expect Fault.too_long(8, 99, "B2".bytes).message()
    == `byte 8: record too long "B2": its 99 bytes don't fit a block, and can't be split; dropped it`
  expect Fault.rejected(8, :unreadable, "B2".bytes).message()
    == `byte 8: rejected "B2": unreadable; dropped it`
  expect Fault.rejected(8, :wrong_length(1500, 1100), "B2".bytes).message()
    == `byte 8: rejected "B2": wrong length: it states 1,500 bytes, and has 1,100; dropped it`
  expect Fault.rejected(8, :not_expected, "B2".bytes).message().contains(": not expected;")
  expect Fault.rejected(8, :out_of_order, "B2".bytes).message().contains(": out of order;")
  expect Fault.missing(serials.Run { first: 4, last: 7 }, 4).message() == "missing 0004-0007"
  expect Fault.damaged_block(80, :overrun, 92).message()
    == "byte 80: damaged block: a piece runs past its end, at byte 92; dropped it"
  expect Fault.unfinished_block(80, 2).message()
    == "byte 80: damaged block: the input ends inside it, after 2 complete pieces; dropped the rest"
  expect Fault.bad_block_length(80, 1200).message().ends_with("; dropped the last 1,200 bytes")
  expect Fault.out_of_sequence(80, 5, 2, false).message()
    == "byte 80: block out of sequence: it's number 5, and not 2; went on from it"
  expect Fault.out_of_sequence(80, 1, 2, true).message().ends_with("; dropped it")
}
