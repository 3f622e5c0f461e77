// Keeps the list of missing serials during a run, and saves it afterward.
import file_changes { Spool }
import io
import ./fault { Fault }
import ./file_rules { Files }
import ./places { Place }
import ./report { Report }

// A list that's longer than this waits in a temporary file.
const list_memory = 128 * 1024

// Calls `work`, which passes each fault to the function that it's given. If that succeeds, this
// saves the missing serials among them, if there's a place for the list.
pub fn save_after<E>(files: Files, work: fn(fn(Fault)) -> Report fails E) -> Report {
  file_changes.spool_with(io.temp_folder(), list_memory, (edit list) => {
    var error: io.Error? = none
    var report = work(fault => if files.list is not none { add(fault, edit list, edit error) })
    if error is some(e) { fail e }

    // Two names may only turn out to be one now, as on a disk that ignores case.
    files.check_list()
    if files.list is some(place) { save(place, edit list, edit report) }
    report
  })
}

// The report has the list too, so the run goes on even if it can't be kept.
fn add(fault: Fault, edit list: Spool, edit error: io.Error?) {
  :missing(missing, width) = fault else return
  if error is none {
    list.add("{missing.text(width)}\n") catch e { error = e }
  }
}

pub fn save(place: Place, edit list: Spool, edit report: Report) {
  var at: Size = 0
  if place.collides_with(Place.report()) {
    // After `> log 2> log`, standard output would write over the start of the report.
    while list.next(edit at) is some(part) { report.write(part) }
  } else if place.path is none {
    // Unlike a print, this fails if the pipe is closed, and doesn't end the program with 141.
    while list.next(edit at) is some(part) { io.write_stdout(part) }
  } else {
    io.save_or_print(place.path, emit => while list.next(edit at) is some(part) { emit(part) })
  }
}
