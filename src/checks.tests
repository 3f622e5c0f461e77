test parse_field {
  "2:3"                    => Field { at: 2, width: 3 }
  "0:1"                    => Field { at: 0, width: 1 }
  "007:18"                 => Field { at: 7, width: 18 }
  "0:0"                    => none
  "0:19"                   => none
  "2"                      => none
  ":3"                     => none
  "2:"                     => none
  "2:3:4"                  => none
  "+2:3"                   => none
  "99999999999999999999:1" => none
}

test "a field is read only if it's all there, and all digits" {
  field = Field { at: 1, width: 3 }
  expect field.read("x012") == 12 and field.read("90129") == 12
  expect field.read(each("", "x01", "x 12", "x+12", "x-12", "x1_2", "x12 ", "x/12", "x12:")) is none
  expect Field { at: 0, width: 18 }.read("9".repeat(19)) == 999_999_999_999_999_999
}

test "a return has to be just as long as it states" {
  checks = Checks { length: Field { at: 0, width: 2 } }
  expect checks.rejection("07a", 7) is none
  expect checks.rejection("07a", 6) == :wrong_length(7, 6)
  expect checks.rejection("07a", 8) == :wrong_length(7, 8)
  expect checks.rejection("07a", 107) == :wrong_length(7, 107)
  expect checks.rejection("1", 1) == :unreadable
  expect Checks {}.rejection("1", 1) is none
}

test "a return is rejected for the first reason that applies" {
  var account = Serials { field: Field { at: 1, width: 1 }, roll: serials.parse("2-6", 1) }
  expect account.roll.tick_off(account.serial_of("24")) == [serials.Run { first: 2, last: 3 }]
  checks = Checks { length: Field { at: 0, width: 1 }, serials: account }
  expect checks.rejection(each("9", "9x", "x1"), 2) == :unreadable
  expect checks.rejection(each("91", "93", "95"), 2) == :wrong_length(9, 2)
  expect checks.rejection(each("21", "27"), 2) == :not_expected
  expect checks.rejection(each("22", "24"), 2) == :out_of_order
  expect checks.rejection(each("25", "26"), 2) is none
}
