// Slow and plain checks on records. They follow "Checking returns by their headers" in README.md,
// keep every serial in a list, and call none of the program's code.

pub data Place { at: Int, width: Int }

// `expected` is every serial that should arrive, in rising order, if there's a serial's field.
pub data Rules { length: Place?, serial: Place?, expected: List<Int> }

pub fn number_at(record: [u8], place: Place) -> Int? {
  var number = 0
  for at in place.at..place.at + place.width {
    byte = try record.get(at)
    if byte < '0' or byte > '9' { return none }
    number = 10 * number + Int(byte) - '0'
  }

  number
}

// Why the record is rejected, in the report's words, after these have been written.
pub fn Rules.objection(self, record: [u8], written: [List<u8>]) -> Text? {
  for field in [@length, @serial] {
    if field is some(place) and number_at(record, place) is none { return "unreadable" }
  }

  if @length is some(place) and number_at(record, place) is some(stated) and stated != record.size {
    return "wrong length: it states {stated.with_noun("byte")}, and has {record.size}"
  }

  place = try @serial
  serial = try number_at(record, place)
  if not @expected.has(serial) { return "not expected" }
  if serial <= (try number_at(try written.last(), place)) { return "out of order" }
  none
}

// The expected serials that none of these records has.
pub fn Rules.missing(self, written: [List<u8>]) -> List<Int> {
  place = @serial else return []
  @expected.filter(serial => not written.any(record => number_at(record, place) == serial))
}

// Rising serials, as the list has them.
pub fn runs(serials: [Int], width: Int) -> List<Text> {
  firsts = serials.filter(serial => not serials.has(serial - 1))
  lasts = serials.filter(serial => not serials.has(serial + 1))
  List.filled_by(firsts.size, i => {
    (first, last) = (firsts[i].zero_pad(width), lasts[i].zero_pad(width))
    if first == last { first } else { "{first}-{last}" }
  })
}

expect runs([0, 2, 3, 4, 9, 10], 2) == ["00", "02-04", "09-10"]
