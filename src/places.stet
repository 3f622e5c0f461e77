// Tells where the names and streams that a run is given lead to the same file.
import file_details
import io

// Whether there's no file at either path yet, and saving to both would make just one.
pub fn will_be_one_file(first: Path?, second: Path?) -> Bool {
  (some(one), some(other)) = (first, second) else return false
  if io.stat(one) is not none or io.stat(other) is not none { return false }
  (place, other_place) = (file_details.resolve_link(one), file_details.resolve_link(other))
  io.is_within(place, other_place) and io.is_within(other_place, place)
}

// A missing path stands for a standard stream, which the shell may have redirected to a file.
pub fn are_one_file(input: Path?, output: Path?) -> Bool {
  source = io.stat(input else "/dev/stdin") else return false
  target = io.stat(output else "/dev/stdout") else return false

  // A terminal or a socket is often both streams, and what's written to it replaces nothing.
  has_stream = input is none or output is none
  if has_stream and source.kind is :char_device | :socket { return false }
  source.is_same_file(target)
}

// Whether this is the ordinary file that standard error goes to. A missing path stands for standard
// output.
pub fn holds_report(path: Path?) -> Bool {
  report = io.stat("/dev/stderr") else return false
  report.kind is :file and io.stat(path else "/dev/stdout")?.is_same_file(report) == true
}

const stream_prefixes: List<Text> = ["/dev/stdout", "/dev/stderr", "/dev/fd/", "/proc/self/fd/"]

// Whether this is `-`, the name of an open stream or a link to one, and not the name of a file.
pub fn is_stream(path: Path?) -> Bool {
  named = path else return true
  stream_prefixes.any(prefix => named.display().starts_with(prefix))
    or (link_text(named) is some(text) and stream_prefixes.any(prefix => text.starts_with(prefix)))
}

// What a link says, if this is one that can be read.
fn link_text(path: Path) -> List<u8>? {
  file_details.link_target(path) catch _ { none }
}
