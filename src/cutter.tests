import system { FakeDisk }
import ./convention

with Fs, Disk, FileInfo, FileControl = FakeDisk.new()

// Shows each block as offset:bytes, with ~ if it's cut short, and then any bytes that were skipped.
fn cut_all(settings: Str, text: Str) -> Text {
  Fs.files["in"] = text.bytes
  var input = io.reader("in"), cutter = Cutter(convention.parse("length=decimal,{settings}"))
  var words = List<Text>(), end = 0
  loop {
    cutter.advance(edit input)
    Window { previous, current, is_cut, .. } = cutter.window(input)
    expect current.offset == end and previous.bytes == text.bytes[previous.offset..end]
    if current.bytes.is_empty() { break }
    words.push("{end}:{current.bytes.utf8_lossy()}{if is_cut { "~" } else { "" }}")
    end += current.bytes.size
  }

  if cutter.skip_rest(edit input) is some(:bad_block_length(offset, size)) {
    words.push("[{offset}+{size}]")
  }

  expect cutter.blocks == words.size and input.position() == text.size
  words.join(" ")
}

test cut_all {
  "block=6", ""                          => ""
  "block=6", "abcdefghijkl"              => "0:abcdef 6:ghijkl"
  "block=6", "abcdefg"                   => "0:abcdef 6:g~"
  "block=12,sized=yes", "0005a0006bc"    => "0:0005a 5:0006bc"
  "block=12,sized=yes", "0005a0009bc"    => "0:0005a 5:0009bc~"
  "block=12,sized=yes", "0005a0013b0004" => "0:0005a [5+9]"
  "block=12,sized=yes", "0005a00"        => "0:0005a [5+2]"
}
