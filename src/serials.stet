// Keeps account of the serials that should arrive, and finds those that are missing.
//
// Records are written in rising order, so a serial is missing as soon as a later one is written.
// Only the expected runs and the last serial have to be kept.

pub type Serial = Int where 0 <= it <= 999_999_999_999_999_999

// Consecutive serials, including both ends.
pub data Run { first: Serial, last: Serial } where first <= last

pub fn Run.size(self) -> Int { @last - @first + 1 }

pub fn Run.text(self, width: Int) -> Text {
  first = @first.zero_pad(width)
  if @first == @last { first } else { "{first}-{@last.zero_pad(width)}" }
}

pub type Roll {
  pub readonly expected: List<Run>,
  last_written: Serial? = none,
  pub readonly written: ProofOnly<List<Serial>> = proof_only([]),  // All that `tick_off` was given.
  pub readonly listed: ProofOnly<List<Run>> = proof_only([]),      // All that it returned.
}
  claim are_apart(@expected) and are_apart(@listed)

  // No serial is written twice, or without being expected.
  claim every i in 0..@written.size, j in 0..i { @written[j] < @written[i] }
  claim every serial in @written { covers(@expected, serial) and serial < @next() }
  claim @last_written == @written.last()

  // Up to the last one written, the list has just the expected serials that weren't.
  claim every run in @listed { run.last + 1 < @next() }
  claim every serial: Int {
    covers(@listed, serial) == (serial < @next() and @lacks(serial))
  }

pub spec fn Roll.lacks(self, serial: Int) -> Bool {
  covers(@expected, serial) and every other in @written { other != serial }
}

pub spec fn covers(runs: [Run], serial: Int) -> Bool {
  any run in runs { run.first <= serial <= run.last }
}

// The runs rise, and no two of them overlap or could be joined.
pub spec fn are_apart(runs: [Run]) -> Bool {
  every i in 0..runs.size, j in 0..i { runs[j].last + 1 < runs[i].first }
}

pub table Invalid | message: Str {
  malformed       | "must be serials or runs of them, such as 0004-0007,0009"
  too_wide        | "has a serial that doesn't fit the field"
  not_rising      | "must have runs that rise without overlapping"
}

// Reads runs such as "0004-0007,0009", for a field of `width` digits. Runs that touch become one.
pub fn parse(text: Str, width: Int) -> Roll fails Invalid {
  var expected = List<Run>()
  for part in text.split(',') {
    (from, to) = part.cut('-')
    (first, last) = (parse_serial(from, width), parse_serial(to else from, width))
    if first > last { fail Invalid.not_rising }
    match expected.last() {
      some(before) if first <= before.last => fail Invalid.not_rising
      some(before) if first == before.last + 1 => expected[expected.size - 1] = Run {
        first: before.first,
        last,
      }
      else => expected.push(Run { first, last })
    }
  }

  Roll { expected }
}

fn parse_serial(digits: Str, width: Int) -> Serial fails Invalid {
  if digits.is_empty() or not digits.bytes.all(byte => byte.is_digit()) { fail Invalid.malformed }
  if digits.size - digits.bytes.skip(0, "0") > width { fail Invalid.too_wide }
  Serial.of(digits.parse_digits(10) else fail Invalid.too_wide) else fail Invalid.too_wide
}

pub fn Roll.expects(self, serial: Int) -> Bool {
  claim result == covers(@expected, serial)

  @expected.get(@first_run_from(serial)) is some(run) and run.first <= serial
}

// The lowest serial that may still be written.
pub fn Roll.next(self) -> Int {
  if @last_written is some(serial) { serial + 1 } else { 0 }
}

// Notes that a record is written, and returns the runs that are missing because of that.
pub fn Roll.tick_off(edit self, serial: Serial) -> List<Run> {
  proved require @expects(serial), serial >= @next()
  claim @expected == old @expected
  claim @written == old @written + [serial] and @listed == old @listed + result

  skipped = @awaited_below(serial)
  @last_written = serial
  @written = proof_only(@written + [serial])
  @listed = proof_only(@listed + skipped)
  skipped
}

// The runs that are missing too, if no more records are written.
pub fn Roll.rest(self) -> List<Run> {
  // Each expected serial is either written or in the whole list, never both, and no other is in it.
  claim every serial: Int { covers(@listed + result, serial) == @lacks(serial) }
  claim are_apart(@listed + result)

  @awaited_below(Int.max_value())
}

fn Roll.awaited_below(self, limit: Int) -> List<Run> {
  claim are_apart(result) and every run in result { @next() <= run.first and run.last < limit }
  claim every serial: Int {
    covers(result, serial) == (covers(@expected, serial) and @next() <= serial < limit)
  }

  var runs = List<Run>()
  for run in @expected[@first_run_from(@next())..] {
    first = max(run.first, @next())
    if first >= limit { break }
    runs.push(Run { first, last: min(run.last, limit - 1) })
  }

  runs
}

// The index of the first run that has this serial or a higher one.
fn Roll.first_run_from(self, serial: Int) -> Size {
  claim result <= @expected.size
  claim every i, run in @expected { (i < result) == (run.last < serial) }

  @expected.partition_point(run => run.last < serial)
}
