test "each total is printed in its own place" {
  summary = Summary {
    input_blocks: 2,
    input_bytes: 3000,
    output: Space {
      records: 5,
      split_records: 4,
      blocks: 6,
      data_bytes: 1500,
      control_bytes: 300,
      filler_bytes: 200,
    },
    broken_chains: 7,
    damaged_blocks: 8,
    out_of_sequence: 9,
    too_long: 10,
    rejected: 1100,
  }

  expect summary.text(Checks {}) == """
    input:   3,000 bytes in 2 blocks
    output:  2,000 bytes in 6 blocks
    space:   1,500 data (75.0%), 300 control, 200 filler
    records: 5 written, 4 split
    faults:  7 broken chains, 8 damaged blocks, 9 out of sequence, 10 records too long
    """

  expect summary.text(Checks { length: checks.Field { at: 0, width: 1 } })
    == summary.text(Checks {}) + "\nchecks:  1,100 rejected"
}
