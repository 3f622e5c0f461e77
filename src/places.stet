// Tells where the names and streams that a run is given lead to the same file.
import file_details
import io

// Whether there's no file at either path yet, and saving to both would make just one.
pub fn will_be_one_file(first: Path?, second: Path?) -> Bool {
  (some(one), some(other)) = (first, second) else return false
  if io.stat(one) is not none or io.stat(other) is not none { return false }
  (place, other_place) = (file_details.resolve_link(one), file_details.resolve_link(other))
  io.is_within(place, other_place) and io.is_within(other_place, place)
}

// A missing path stands for a standard stream, which the shell may have redirected to a file.
pub fn are_one_file(input: Path?, output: Path?) -> Bool {
  source = io.stat(input else "/dev/stdin") else return false
  target = io.stat(output else "/dev/stdout") else return false

  // A terminal or a socket is often both streams, and what's written to it replaces nothing.
  has_stream = input is none or output is none
  if has_stream and source.kind is :char_device | :socket { return false }
  source.is_same_file(target)
}
