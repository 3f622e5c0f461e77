// The files and streams that a run is given, and whether writing to one would harm another.
import file_details
import file_trees
import io
import system
import unix { FileInfo }

// `label` is what messages call it.
pub table Role | label: Str {
  input        | "INPUT"
  output       | "OUTPUT"
  list         | "--missing"
  report       | "standard error"
}

// `path` is none for `-`, which is the role's standard stream. The report always goes to its own.
pub data Place { role: Role, path: Path? }

pub fn Place.report() -> Place { Place { role: :report, path: none } }

// A path that leads to the file, even if it's a standard stream that the shell has redirected.
fn Place.lookup_path(self) -> Path {
  if @path is some(named) { return named }
  match @role {
    :input => "/dev/stdin"
    :output | :list => "/dev/stdout"
    :report => "/dev/stderr"
  }
}

pub fn Place.stat(self) -> io.Stat? { io.stat(@lookup_path()) }

// Whether writing here would write to the other's file, where the two can't share one.
pub fn Place.collides_with(self, other: Place) -> Bool {
  // Even in a socket or a terminal, the list would seem to be more blocks.
  if other.role is :output and other.path is none and @path is none { return true }

  theirs = other.stat() else return @role is :list and @would_create(other)

  // Anything may share a terminal, a pipe or the like with the report.
  if other.role is :report and theirs.kind is not :file { return false }
  ours = @stat() else return false

  // A terminal or a socket is often both streams, and what's written to it replaces no input.
  has_dash = @path is none or other.path is none
  if other.role is :input and has_dash and theirs.kind is :char_device | :socket { return false }
  ours.is_same_file(theirs)
}

// Whether saving here would put a file just where the other is looked for, and isn't there yet.
fn Place.would_create(self, absent: Place) -> Bool {
  (some(ours), some(theirs)) = (@path, absent.path) else return false

  // The limits deny asking where a save of the input would go, or looking at the folders above it.
  if absent.role is :input {
    target = save_target(ours) else return false
    return full_name(theirs) is some(name) and full_name(target) == name
  }

  if @stat() is not none { return false }
  (some(other), some(target)) = (save_target(theirs), save_target(ours)) else return false
  io.is_within(other, target) and io.is_within(target, other)
}

// The absolute name of a file that may not be there, or of what it links to. There's none if its
// folder isn't there either.
fn full_name(path: Path) -> List<u8>? {
  name = link_text(path) else (try path.name()).bytes
  if name.starts_with("/") { return name }
  :ok(folder) = FileInfo.open_parent(path, :read) else return none
  :ok(folder_name) = FileInfo.real_path_of(folder) else return none
  concat([system.raw_name_bytes(folder_name), "/", name])
}

const stream_prefixes: List<Text> = ["/dev/stdout", "/dev/stderr", "/dev/fd/", "/proc/self/fd/"]

// Whether this is `-`, the name of an open stream or a link to one, and not the name of a file.
pub fn Place.is_stream(self) -> Bool {
  named = @path else return true
  stream_prefixes.any(prefix => named.display().starts_with(prefix))
    or (link_text(named) is some(text) and stream_prefixes.any(prefix => text.starts_with(prefix)))
}

// What a link says, if this is one that can be read.
fn link_text(path: Path) -> List<u8>? {
  file_details.link_target(path) catch _ { none }
}

// A hidden file's name has less than the whole of a long one, but at least this many bytes of it.
const name_bytes_kept = 200

// Whether saving here would clear the other away, as the hidden file that a killed save left.
// That's named like .NAME.HASH.saving~, beside the file that's saved.
pub fn Place.would_clear(self, other: Place) -> Bool {
  // A redirected file may have no name, or none that we may see.
  file = other.lookup_path()
  real_path = io.real_path(file) catch _ { file.display() }
  hidden = last_name(system.raw_name_bytes(real_path))
  if not file_trees.is_unfinished(hidden) { return false }
  stem = hidden.cut_last('.').0.cut_last('.').0.strip_prefix(".") else return false

  saved = @path else return false
  target = save_target(saved) else return false
  name = target.name()?.bytes else return false
  if not stem.first_items(name_bytes_kept).equals_no_case_ascii(name.first_items(name_bytes_kept)) {
    return false
  }

  // This handle reaches only the names that a save of the target uses. The name is spelled as the
  // save would spell it, so that the disk decides whether case matters.
  :ok(folder) = FileInfo.open_parent(target, :read) else return false
  spelled = concat([".", name.first_items(stem.size), hidden[1 + stem.size..]])
  :ok(found) = FileInfo.stat(:below(folder.id(), spelled), false) else return false
  file_details.metadata(file, true)?.is_same_file(found) == true
}

fn last_name(path: [u8]) -> [u8] { path.cut_last('/').1 else path }

// Where a save would put its file. There's none behind a link that it wouldn't follow.
fn save_target(path: Path) -> Path? {
  file_details.resolve_link(path) catch io.Error { reason: :denied, .. } { none }
}
