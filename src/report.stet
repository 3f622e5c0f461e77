// Writes the report to standard error, and gives the exit code of a run that got to its end.
import unix { Stderr }
import ./checks { Checks }
import ./fault { Fault }
import ./summary { Summary }

pub type Report { is_whole: Bool = true, has_faults: Bool = false }

pub fn Report.new() -> Report { Report {} }

pub fn Report.print_fault(edit self, fault: Fault) { @write("reblock: {fault.message()}\n") }

pub fn Report.print_totals(edit self, totals: Summary, checks: Checks?) {
  @has_faults = totals.has_faults()
  @write("{totals.text(checks)}\n")
}

pub fn Report.write(edit self, bytes: [u8]) {
  if Stderr.write(bytes) is :failed(_) { @is_whole = false }
}

// The report is the only list of what was dropped, so a run that loses any of it has failed.
pub fn Report.exit_code(self) -> u8 {
  if not @is_whole { 3 } else if @has_faults { 1 } else { 0 }
}
