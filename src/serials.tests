fn texts(runs: [Run], width: Int) -> Text { runs.map(run => run.text(width)).join(",") }

fn read_back(text: Str, width: Int) -> Text {
  texts(parse(text, width).expected, width) catch invalid { invalid.name }
}

test read_back {
  "1-5000", 4                 => "0001-5000"
  "0004-0007,0009", 4         => "0004-0007,0009"
  "2-3,4,5-6,8-8", 1          => "2-6,8"
  "0", 2                      => "00"
  "0000000000000000000099", 2 => "99"
  "0-999999999999999999", 18  => "000000000000000000-999999999999999999"
  "1-100", 2                  => "too_wide"
  "1000000000000000000", 18   => "too_wide"
  "99999999999999999999", 18  => "too_wide"
  "5-3", 1                    => "not_rising"
  "1-3,3-5", 1                => "not_rising"
  "4,4", 1                    => "not_rising"
  "4,1", 1                    => "not_rising"
  "1-2,3-6,5", 1              => "not_rising"
}

test "nothing but digits, dashes and commas in their places is read" {
  text = each("", ",", "1,", ",1", "1,,2", "1-", "-1", "1-2-3", "+1", "1, 2", "a")
  expect parse(text, 4) fails :malformed
}

// The runs of the bits that are set, each as long as it can be.
fn runs_of(bits: Int) -> List<Run> {
  var runs = List<Run>()
  for serial in 0..6 {
    if (bits >> serial) % 2 == 0 { continue }
    follows = serial > 0 and (bits >> (serial - 1)) % 2 == 1
    first = if follows { (runs.pop() else panic("the bit before has a run")).first } else { serial }
    runs.push(Run { first, last: serial })
  }

  runs
}

test "of any six serials, just those that are expected and not written are missing" {
  for expected in 1..64 {
    for sent in 0..64 {
      var roll = parse(texts(runs_of(expected), 1), 1), missing = List<Run>()
      for serial in 0..6 {
        expect roll.expects(serial) == ((expected >> serial) % 2 == 1)
        if ((expected & sent) >> serial) % 2 == 1 { missing.append(roll.tick_off(serial)) }
      }

      expect missing + roll.rest() == runs_of(expected & ~sent)
    }
  }
}

test "the widest run has its two ends" {
  var roll = parse("0-999999999999999999", 18)
  expect roll.rest().sum(run => run.size()) == 1_000_000_000_000_000_000
  expect roll.tick_off(0) == []
  expect roll.tick_off(999_999_999_999_999_999) == [Run { first: 1, last: 999_999_999_999_999_998 }]
  expect roll.rest() == []
}
