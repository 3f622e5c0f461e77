// Tells where the names and streams that a run is given lead to the same file.
import file_details
import file_trees
import io
import system
import unix { FileInfo }

// Whether there's no file at either path yet, and saving to both would make just one.
pub fn will_be_one_file(first: Path?, second: Path?) -> Bool {
  (some(one), some(other)) = (first, second) else return false
  if io.stat(one) is not none or io.stat(other) is not none { return false }
  (some(place), some(other_place)) = (save_target(one), save_target(other)) else return false
  io.is_within(place, other_place) and io.is_within(other_place, place)
}

// Whether there's no input, and a save would put a file just where it's looked for.
//
// `will_be_one_file` won't do, since the limits deny asking where a save of the input would go, or
// looking at the folders above it.
pub fn would_become_input(saved: Path?, input: Path?) -> Bool {
  source = input else return false
  if io.stat(source) is not none { return false }
  target = save_target(saved) else return false
  full_name(source) is some(name) and full_name(target) == name
}

// The absolute name of a file that may not be there, or of what it links to. There's none if its
// folder isn't there either.
fn full_name(path: Path) -> List<u8>? {
  name = link_text(path) else (try path.name()).bytes
  if name.starts_with("/") { return name }
  :ok(folder) = FileInfo.open_parent(path, :read) else return none
  :ok(folder_name) = FileInfo.real_path_of(folder) else return none
  concat([system.raw_name_bytes(folder_name), "/", name])
}

// A missing path stands for a standard stream, which the shell may have redirected to a file.
pub fn are_one_file(input: Path?, output: Path?) -> Bool {
  source = io.stat(input else "/dev/stdin") else return false
  target = io.stat(output else "/dev/stdout") else return false

  // A terminal or a socket is often both streams, and what's written to it replaces nothing.
  has_stream = input is none or output is none
  if has_stream and source.kind is :char_device | :socket { return false }
  source.is_same_file(target)
}

// Whether this is the ordinary file that standard error goes to. A missing path stands for standard
// output.
pub fn holds_report(path: Path?) -> Bool {
  report = io.stat("/dev/stderr") else return false
  report.kind is :file and io.stat(path else "/dev/stdout")?.is_same_file(report) == true
}

const stream_prefixes: List<Text> = ["/dev/stdout", "/dev/stderr", "/dev/fd/", "/proc/self/fd/"]

// Whether this is `-`, the name of an open stream or a link to one, and not the name of a file.
pub fn is_stream(path: Path?) -> Bool {
  named = path else return true
  stream_prefixes.any(prefix => named.display().starts_with(prefix))
    or (link_text(named) is some(text) and stream_prefixes.any(prefix => text.starts_with(prefix)))
}

// What a link says, if this is one that can be read.
fn link_text(path: Path) -> List<u8>? {
  file_details.link_target(path) catch _ { none }
}

// A hidden file's name has less than the whole of a long one, but at least this many bytes of it.
const name_bytes_kept = 200

// Whether saving to `saved` would clear `file` away, as the hidden file that a killed save left.
// That's named like .NAME.HASH.saving~, beside the file that's saved.
pub fn would_clear(saved: Path?, file: Path) -> Bool {
  // A redirected file may have no name, or none that we may see.
  real_path = io.real_path(file) catch _ { file.display() }
  hidden = last_name(system.raw_name_bytes(real_path))
  if not file_trees.is_unfinished(hidden) { return false }
  stem = hidden.cut_last('.').0.cut_last('.').0.strip_prefix(".") else return false

  target = save_target(saved) else return false
  name = target.name()?.bytes else return false
  if not stem.first_items(name_bytes_kept).equals_no_case_ascii(name.first_items(name_bytes_kept)) {
    return false
  }

  // This handle reaches only the names that a save of the target uses. The name is spelled as the
  // save would spell it, so that the disk decides whether case matters.
  :ok(folder) = FileInfo.open_parent(target, :read) else return false
  spelled = concat([".", name.first_items(stem.size), hidden[1 + stem.size..]])
  :ok(found) = FileInfo.stat(:below(folder.id(), spelled), false) else return false
  file_details.metadata(file, true)?.is_same_file(found) == true
}

fn last_name(path: [u8]) -> [u8] { path.cut_last('/').1 else path }

// Where a save would put its file. There's none behind a link that it wouldn't follow.
fn save_target(path: Path?) -> Path? {
  file_details.resolve_link(try path) catch io.Error { reason: :denied, .. } { none }
}
