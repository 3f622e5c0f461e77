// Keeps account of the serials that should arrive, and finds those that are missing.
//
// Returns are written in rising order, so a serial is missing as soon as a later one is written.
// Only the expected runs and the last serial have to be kept.

pub type Serial = Int where 0 <= it <= 999_999_999_999_999_999

// Consecutive serials, including both ends.
pub data Run { first: Serial, last: Serial } where first <= last

pub fn Run.size(self) -> Int { @last - @first + 1 }

pub fn Run.text(self, width: Int) -> Text {
  first = @first.zero_pad(width)
  if @first == @last { first } else { "{first}-{@last.zero_pad(width)}" }
}

pub type Roll { pub readonly expected: List<Run>, pub readonly last_written: Serial? = none }

pub table Invalid | message: Str {
  malformed       | "must be serials or runs of them, such as 0004-0007,0009"
  too_wide        | "has a serial that doesn't fit the field"
  not_rising      | "must have runs that rise without overlapping"
}

// Reads runs such as "0004-0007,0009", for a field of `width` digits. Runs that touch become one.
pub fn parse(text: Str, width: Int) -> Roll fails Invalid {
  var expected = List<Run>()
  for part in text.split(',') {
    (from, to) = part.cut('-')
    (first, last) = (parse_serial(from, width), parse_serial(to else from, width))
    if first > last { fail Invalid.not_rising }
    match expected.last() {
      some(before) if first <= before.last => fail Invalid.not_rising
      some(before) if first == before.last + 1 => expected[expected.size - 1] = Run {
        first: before.first,
        last,
      }
      else => expected.push(Run { first, last })
    }
  }

  Roll { expected }
}

fn parse_serial(digits: Str, width: Int) -> Serial fails Invalid {
  if digits.is_empty() or not digits.bytes.all(byte => byte.is_digit()) { fail Invalid.malformed }
  if digits.size - digits.bytes.skip(0, "0") > width { fail Invalid.too_wide }
  Serial.of(digits.parse_digits(10) else fail Invalid.too_wide) else fail Invalid.too_wide
}

pub fn Roll.expects(self, serial: Int) -> Bool {
  @expected.get(@first_run_from(serial)) is some(run) and run.first <= serial
}

// The lowest serial that may still be written.
pub fn Roll.next(self) -> Int {
  if @last_written is some(serial) { serial + 1 } else { 0 }
}

// Notes that a return is written, and returns the runs that are missing because of that.
pub fn Roll.tick_off(edit self, serial: Serial) -> List<Run> {
  proved require @expects(serial), serial >= @next()

  skipped = @awaited_below(serial)
  @last_written = serial
  skipped
}

// The runs that are missing too, if no more returns are written.
pub fn Roll.rest(self) -> List<Run> { @awaited_below(Int.max_value()) }

fn Roll.awaited_below(self, limit: Int) -> List<Run> {
  var runs = List<Run>()
  for run in @expected[@first_run_from(@next())..] {
    first = max(run.first, @next())
    if first >= limit { break }
    runs.push(Run { first, last: min(run.last, limit - 1) })
  }

  runs
}

// The index of the first run that has this serial or a higher one.
fn Roll.first_run_from(self, serial: Int) -> Size {
  @expected.partition_point(run => run.last < serial)
}
