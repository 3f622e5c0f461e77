// Checks a complete record against what its own header states.
import ./descriptor { Length }
import ./serials { Roll, Serial, covers }

must only panic explicitly

pub type Width = Int where 1 <= it <= 18

// A number in ASCII digits, which begins `at` bytes into a record.
pub data Field { at: Length, width: Width }

// Reads a field's place, such as "2:3".
pub fn parse_field(text: Str) -> Field? {
  (at, width) = text.cut(':')
  Field {
    at: try Length.of(try at.parse_digits(10)),
    width: try Width.of(try (try width).parse_digits(10)),
  }
}

pub fn Field.end(self) -> Int { @at + @width }

pub spec fn Field.stated_in(self, bytes: [u8]) -> Int? {
  opaque
  if bytes.size < @at + @width { return none }
  digits = bytes[@at..@at + @width]
  if every digit in digits { '0' <= digit <= '9' } { digits.parse_digits(10) } else { none }
}

// The number that a record states, unless it's too short for the field or that isn't all digits.
pub fn Field.read(self, header: [u8]) -> Int? {
  claim result == @stated_in(header)

  (try header.slice(@at, @end())).parse_digits(10)
}

pub type Rejection =
  | unreadable
  | wrong_length(stated: Int, actual: Size)
  | not_expected
  | out_of_order

// Where records state their serials, and the account of those that should arrive.
pub data Serials { field: Field, roll: Roll }

pub data Checks { length: Field? = none, serials: Serials? = none }

// Why a record of this size has to be left out, if it does.
pub fn Checks.rejection(self, header: [u8], size: Size) -> Rejection? {
  // It's the first reason that applies.
  claim (result is none) == @admits(header, size)
  claim match result {
    some(:unreadable) => not @can_read(header)
    some(:wrong_length(length, actual)) => @can_read(header)
      and @length?.stated_in(header) == length
      and length != size
      and actual == size
    some(:not_expected) => @can_read(header) and @is_as_long(header, size) and not @expects(header)
    some(:out_of_order) => @can_read(header) and @is_as_long(header, size) and @expects(header)
    none => true
  }

  var stated: Int = size, serial = 0
  if @length is some(field) { stated = field.read(header) else return :unreadable }
  if @serials is some(serials) { serial = serials.field.read(header) else return :unreadable }
  if stated != size { return :wrong_length(stated, size) }

  roll = (try @serials).roll
  if not roll.expects(serial) { return :not_expected }
  if serial < roll.next() { return :out_of_order }
  none
}

pub spec fn Checks.admits(self, header: [u8], size: Int) -> Bool {
  @can_read(header) and @is_as_long(header, size) and @expects(header) and @is_in_order(header)
}

spec fn Checks.can_read(self, header: [u8]) -> Bool {
  (if @length is some(field) { field.stated_in(header) is not none })
    and (if @serials is some(given) { given.field.stated_in(header) is not none })
}

spec fn Checks.is_as_long(self, header: [u8], size: Int) -> Bool {
  if @length is some(field) { field.stated_in(header) is some(length) and length == size }
}

spec fn Checks.expects(self, header: [u8]) -> Bool {
  if @serials is some(given) and given.field.stated_in(header) is some(serial) {
    covers(given.roll.expected, serial)
  }
}

spec fn Checks.is_in_order(self, header: [u8]) -> Bool {
  if @serials is some(given) and given.field.stated_in(header) is some(serial) {
    every earlier in given.roll.written { earlier < serial }
  }
}

// Nothing has changed but that this serial is written.
pub spec fn Serials.is_after(self, before: Serials, serial: Int) -> Bool {
  @field == before.field
    and @roll.expected == before.roll.expected
    and @roll.written == before.roll.written + [serial]
}

pub fn Serials.serial_of(self, header: [u8]) -> Serial {
  proved require @field.stated_in(header) is some(serial) and covers(@roll.expected, serial)
  claim @field.stated_in(header) == result

  @field.read(header) else panic("the record passed the checks")
}

// What the start of a record states, the whole of it states.
pub proof fn a_header_speaks_for_its_record(record: [u8], header_size: Size) {
  spec header = record.first_items(header_size)
  claim every field: Field {
    if field.stated_in(header) is not none { field.stated_in(record) == field.stated_in(header) }
  }
}
