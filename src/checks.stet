// Checks a complete return against what its own header states.
import ./descriptor { Length }

must not panic

pub type Width = Int where 1 <= it <= 18

// A number in ASCII digits, which begins `at` bytes into a return.
pub data Field { at: Length, width: Width }

// Reads a field's place, such as "2:3".
pub fn parse_field(text: Str) -> Field? {
  (at, width) = text.cut(':')
  Field {
    at: try Length.of(try at.parse_digits(10)),
    width: try Width.of(try (try width).parse_digits(10)),
  }
}

pub fn Field.end(self) -> Int { @at + @width }

// The number that a return states, unless it's too short for the field or that isn't all digits.
pub fn Field.read(self, header: [u8]) -> Int? { (try header.slice(@at, @end())).parse_digits(10) }

pub type Rejection = unreadable | wrong_length(stated: Int, actual: Size)

pub data Checks { length: Field? = none }

pub fn Checks.has_field(self) -> Bool { @length is not none }

// Why a return of this size has to be left out, if it does.
pub fn Checks.rejection(self, header: [u8], size: Size) -> Rejection? {
  var stated: Int = size
  if @length is some(field) { stated = field.read(header) else return :unreadable }
  if stated != size { return :wrong_length(stated, size) }
  none
}
