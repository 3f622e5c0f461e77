// Checks a complete return against what its own header states.
import ./descriptor { Length }
import ./serials { Roll, Serial }

must only panic explicitly

pub type Width = Int where 1 <= it <= 18

// A number in ASCII digits, which begins `at` bytes into a return.
pub data Field { at: Length, width: Width }

// Reads a field's place, such as "2:3".
pub fn parse_field(text: Str) -> Field? {
  (at, width) = text.cut(':')
  Field {
    at: try Length.of(try at.parse_digits(10)),
    width: try Width.of(try (try width).parse_digits(10)),
  }
}

pub fn Field.end(self) -> Int { @at + @width }

// The number that a return states, unless it's too short for the field or that isn't all digits.
pub fn Field.read(self, header: [u8]) -> Int? { (try header.slice(@at, @end())).parse_digits(10) }

pub type Rejection =
  | unreadable
  | wrong_length(stated: Int, actual: Size)
  | not_expected
  | out_of_order

// Where returns state their serials, and the account of those that should arrive.
pub data Serials { field: Field, roll: Roll }

pub data Checks { length: Field? = none, serials: Serials? = none }

// Why a return of this size has to be left out, if it does.
pub fn Checks.rejection(self, header: [u8], size: Size) -> Rejection? {
  var stated: Int = size, serial = 0
  if @length is some(field) { stated = field.read(header) else return :unreadable }
  if @serials is some(serials) { serial = serials.field.read(header) else return :unreadable }
  if stated != size { return :wrong_length(stated, size) }

  roll = (try @serials).roll
  if not roll.expects(serial) { return :not_expected }
  if serial < roll.next() { return :out_of_order }
  none
}

pub fn Serials.serial_of(self, header: [u8]) -> Serial {
  @field.read(header) else panic("the return passed the checks")
}
