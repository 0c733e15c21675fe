// The ways that tests call the package with a new workspace.
import splice { Edit, Span, Workspace }

// All that a caller can see after a batch. The message is from `start` to `end` in the buffer.
pub data Outcome {
  buffer: List<u8>,
  message: List<u8>,
  start: Size,
  end: Size,
  moved: Int,
  picks: List<Size>,
}

// Applies a batch to a message that has this many spare bytes `ee` on each side. A refusal is
// passed on, once it's been checked that it changed nothing.
pub fn spliced(
  message: [u8],
  batch: [Edit],
  before: Size = 40,
  after: Size = 40,
  wipe: Bool = false,
) -> Outcome {
  original = concat([List.filled(before, u8(0xee)), message, List.filled(after, u8(0xee))])
  old_span = Span { start: before, end: before + message.size }
  var workspace = Workspace(), buffer = copy original, span = copy old_span
  edited = (splice.apply(edit buffer, edit span, batch, edit workspace, wipe).list()) catch why {
    expect buffer == original and span == old_span
    fail why
  }

  expect edited == buffer[span.start..span.end]
  Outcome {
    buffer,
    message: edited,
    start: span.start,
    end: span.end,
    moved: workspace.bytes_moved,
    picks: workspace.pick_counts(),
  }
}
