// Cuts the input into blocks, without copying them.
//
// A block stays at the front of the reader's buffer until the one after it has been dealt with, so
// that the two can be looked at together.
import io
import ./block
import ./convention { Convention }
import ./descriptor { Length }
import ./fault { Fault }
import ./layout

// Some of the input, which begins at `offset`.
pub data Span { offset: Size, bytes: [u8] }

// `current` has no bytes if there are no more blocks. Anything that's `after` it then begins with
// an impossible length.
pub data Window {
  previous: Span,
  current: Span,
  is_cut: Bool,  // Whether the input ends inside the current block.
  after: [u8],   // This reaches at least to the end of the next block's number, if the input does.
}

pub inline fn Window.has_block(self) -> Bool { not @current.bytes.is_empty() }

pub type Cutter {
  sender: Convention,
  previous_size: Length = 0,
  current_size: Length = 0,
  is_cut: Bool = false,
  pub readonly blocks: Size = 0,  // How many have begun, even with an impossible length.
}

pub fn Cutter.new(sender: Convention) -> Cutter { Cutter { sender } }

// Moves on by one block.
pub inline fn Cutter.advance(edit self, edit input: io.Reader) {
  // The block is as long as it should be, unless the input ends first, and then it's cut short.
  claim every size: Length {
    if succeeds and layout.has_size(@sender, input.buffered()[@previous_size..], size) {
      @current_size == min(size, input.buffered().size - @previous_size)
        and @is_cut == (0 < @current_size < size)
    }
  }

  input.skip(replace(edit @previous_size, @current_size))
  _ = input.fill(@previous_size + @sender.block_size + @sender.framing.prefix_size())
  rest = input.buffered()[@previous_size..]
  if not rest.is_empty() { @blocks += 1 }

  // After an impossible length, searching for the next block could mistake a record's data for one.
  size = block.size_of_next(@sender, rest) else 0
  @current_size = min(size, rest.size)
  @is_cut = 0 < rest.size < size
}

pub inline fn Cutter.window(self, input: io.Reader) -> Window {
  from input

  (offset, bytes) = (Size(input.position()), input.buffered())
  (start, end) = (@previous_size, @previous_size + @current_size)
  Window {
    previous: Span { offset, bytes: bytes[..start] },
    current: Span { offset: offset + start, bytes: bytes[start..end] },
    is_cut: @is_cut,
    after: bytes[end..],
  }
}

// Once there are no more blocks, this skips whatever is left, and returns that as a fault.
pub fn Cutter.skip_rest(self, edit input: io.Reader) -> Fault? {
  input.skip(@previous_size)
  if input.buffered().is_empty() { return none }

  offset = Size(input.position())
  while input.fill(1) > 0 { input.skip(input.buffered().size) }
  :bad_block_length(offset, input.position() - offset)
}
