// Opens INPUT, and refuses what was read from it if it changed meanwhile.
//
// A file that's written during a run can give the start of one record and the end of another, in
// blocks that look sound. So the reader is private, and can't be used without the check.
import io
import ./places { Place }

pub type Changed {}

// `before` is none for a pipe or a device, whose size and time mean nothing.
pub type Input { place: Place, reader: io.Reader, file: io.File?, before: io.Stat? }

pub fn Input.open(place: Place) -> Input {
  file = if place.path is some(named) { io.open(named) } else { none }
  before = if stat_of(place, file) is some(stat) and stat.kind is :file { stat } else { none }
  reader = if file is some(opened) { opened.reader() } else { io.stdin() }
  Input { place, reader, file, before }
}

pub fn Input.read_with<T: Owned>(edit self, read_all: fn(edit io.Reader) -> T fails io.Error) -> T {
  // A read fails if it finds that the file has shrunk.
  found = read_all(edit @reader) catch e {
    @fail_if_changed()
    fail e
  }

  @fail_if_changed()
  found
}

fn Input.fail_if_changed(self) {
  before = @before else return
  now = stat_of(@place, @file)
  if now?.size != before.size or now?.modified != before.modified { fail Changed {} }
}

// This is of the open file, whatever has become of its name. `io.open_stdin` won't do, since it
// leaves out a file that's partly read or is open for writing too.
fn stat_of(place: Place, file: read io.File?) -> io.Stat? {
  if file is some(opened) { opened.stat() } else { place.stat() }
}
