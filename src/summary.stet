// The totals that are printed at the end of a run.
import ./checks { Checks }
import ./fault { Fault }

// What was written. Every byte is data, control (a descriptor or a block's prefix) or filler.
pub data Space {
  records: Size = 0,
  split_records: Size = 0,
  blocks: Size = 0,
  data_bytes: Size = 0,
  control_bytes: Size = 0,
  filler_bytes: Size = 0,
}

pub type SerialCount = Int where 0 <= it <= 1_000_000_000_000_000_000

pub data Summary {
  input_blocks: Size = 0,
  input_bytes: Size = 0,
  output: Space = Space {},
  broken_chains: Size = 0,
  damaged_blocks: Size = 0,
  out_of_sequence: Size = 0,
  too_long: Size = 0,
  rejected: Size = 0,
  missing: SerialCount = 0,
}

pub fn Summary.count(edit self, fault: Fault) {
  spec amount = if fault is :missing(run, _) { run.size() } else { 1 }
  claim @has_faults() and @fault_count() == (old self).fault_count() + amount
  claim @broken_chains == old @broken_chains + Int(fault.is_broken_chain())
  claim @too_long == old @too_long + Int(fault is :too_long(_, _, _))
  claim @rejected == old @rejected + Int(fault is :rejected(_, _, _))
  claim @missing == old @missing + if fault is :missing(_, _) { amount } else { 0 }

  match fault {
    :broken_chain(_, _) | :held_back(_, _, _) | :empty_record(_) => @broken_chains += 1
    :damaged_block(_, _, _) | :unfinished_block(_, _) | :bad_block_length(_, _) =>
      @damaged_blocks += 1
    :out_of_sequence(_, _, _, _) => @out_of_sequence += 1
    :too_long(_, _, _) => @too_long += 1
    :rejected(_, _, _) => @rejected += 1
    :missing(run, _) => @missing += run.size()
  }
}

pub spec fn Summary.fault_count(self) -> Int {
  @broken_chains + @damaged_blocks + @out_of_sequence + @too_long + @rejected + @missing
}

pub fn Summary.has_faults(self) -> Bool {
  claim result == (@fault_count() > 0)

  @broken_chains + @damaged_blocks + @out_of_sequence + @too_long + @rejected + @missing > 0
}

pub fn Summary.text(self, checks: Checks?) -> Text {
  space = @output
  total = space.data_bytes + space.control_bytes + space.filler_bytes
  share = if total == 0 {
    ""
  } else {
    " ({(100.0 * F64(space.data_bytes) / F64(total)).to_fixed(1)}%)"
  }

  var lines: List<Text> = [
    "input:   {@input_bytes.with_noun("byte")} in {@input_blocks.with_noun("block")}",
    "output:  {total.with_noun("byte")} in {space.blocks.with_noun("block")}",
    "space:   {space.data_bytes.with_commas()} data{share}, "
      + "{space.control_bytes.with_commas()} control, {space.filler_bytes.with_commas()} filler",
    "records: {space.records.with_commas()} written, {space.split_records.with_commas()} split",
    "faults:  {@broken_chains.with_noun("broken chain")}, "
      + "{@damaged_blocks.with_noun("damaged block")}, {@out_of_sequence.with_commas()} out of sequence, "
      + "{@too_long.with_noun("record")} too long",
  ]

  if checks is some(given) {
    missing = if given.serials is none { "" } else { ", {@missing.with_commas()} missing" }
    lines.push("checks:  {@rejected.with_commas()} rejected{missing}")
  }

  lines.join("\n")
}
