import ./checks { Field, Serials }
import ./serials

test "each total is printed in its own place" {
  summary = Summary {
    input_blocks: 2,
    input_bytes: 3000,
    output: Space {
      records: 5,
      split_records: 4,
      blocks: 6,
      data_bytes: 1500,
      control_bytes: 300,
      filler_bytes: 200,
    },
    broken_chains: 7,
    damaged_blocks: 8,
    out_of_sequence: 9,
    too_long: 10,
    rejected: 1100,
    missing: 1200,
  }

  expect summary.text(none) == """
    input:   3,000 bytes in 2 blocks
    output:  2,000 bytes in 6 blocks
    space:   1,500 data (75.0%), 300 control, 200 filler
    records: 5 written, 4 split
    faults:  7 broken chains, 8 damaged blocks, 9 out of sequence, 10 records too long
    """

  field = Field { at: 0, width: 1 }
  expect summary.text(Checks { length: field }) == summary.text(none) + "\nchecks:  1,100 rejected"
  expect summary.text(Checks { serials: Serials { field, roll: serials.parse("1", 1) } })
    == summary.text(none) + "\nchecks:  1,100 rejected, 1,200 missing"
}
