// The rules on which of a run's files may be the same. A run that breaks one is refused.
import ./places { Place, Role }

// `list` is where the missing serials are saved, if they are.
pub data Files { input: Place, output: Place, list: Place? }

pub type Clash =
  | same_file(written: Role, other: Role)
  | leftover(Role)  // A save would remove it.

pub fn Clash.message(self) -> Text {
  match self {
    :same_file(written, other) => "{written.label} is the same file as {other.label}"
    :leftover(role) => "{role.label} is the same file as a killed run's leftover, which saving "
      + "would remove, so rename it first"
  }
}

// Fails with the first clash that it finds.
pub fn Files.check(self) {
  // The input is the only copy of whatever gets dropped, and the report is the only list of that.
  keep_apart(@output, @input)
  @check_list()
  keep_apart(@output, Place.report())
  @check_leftovers(@output)
}

pub fn Files.check_list(self) {
  list = @list else return
  keep_apart(list, @input)
  keep_apart(list, @output)

  // A list that's sent to a stream follows the report, and doesn't replace it.
  if list.collides_with(Place.report()) and not list.is_stream() {
    fail Clash.same_file(:list, :report)
  }

  @check_leftovers(list)
}

fn keep_apart(written: Place, other: Place) {
  if written.collides_with(other) { fail Clash.same_file(written.role, other.role) }
}

// A save clears away the hidden file that a killed one left, even if this run is using it.
fn Files.check_leftovers(self, saved: Place) {
  for used in [@input, @output, Place.report()] {
    if saved.would_clear(used) { fail Clash.leftover(used.role) }
  }
}
