// Helpers for the tests that call the package.
import splice { Edit, Refusal, Span, Step, Workspace }
import tasks

// All that a caller can see after a batch. The message is from `start` to `end` in the buffer.
pub data Outcome {
  buffer: List<u8>,
  message: List<u8>,
  start: Size,
  end: Size,
  moved: Int,
  picks: List<Size>,
}

// Applies a batch to a message that has this many spare bytes `ee` on each side. A refusal is
// passed on, once it's been checked that it changed nothing.
pub fn spliced(
  message: [u8],
  batch: [Edit],
  before: Size = 40,
  after: Size = 40,
  wipe: Bool = false,
) -> Outcome {
  original = concat([List.filled(before, u8(0xee)), message, List.filled(after, u8(0xee))])
  old_span = Span { start: before, end: before + message.size }
  var workspace = Workspace(), buffer = copy original, span = copy old_span
  edited = (splice.apply(edit buffer, edit span, batch, edit workspace, wipe).list()) catch why {
    expect buffer == original and span == old_span
    fail why
  }

  expect edited == buffer[span.start..span.end]
  Outcome {
    buffer,
    message: edited,
    start: span.start,
    end: span.end,
    moved: workspace.bytes_moved,
    picks: workspace.pick_counts(),
  }
}

pub type Call = get | get_all | remove | replace | insert_before | append

// Makes a call at a path, beside some other edits if it's a batch, and returns its refusal if it
// has one. A batch edits a copy of the message, with no room to spare.
pub fn make_call(
  call: Call,
  message: [u8],
  path: [Step],
  edit workspace: Workspace,
  others: [Edit] = [],
) -> Refusal? {
  var batch = others.list()
  {
    match call {
      :get => _ = splice.get(message, path, edit workspace)
      :get_all => _ = splice.get_all(message, path, edit workspace)
      :remove => batch.push(:remove(path))
      :replace => batch.push(:replace(path, :bytes([])))
      :insert_before => batch.push(:insert_before(path, 5, :varint(1)))
      :append => batch.push(:append(path, 5, :varint(1)))
    }

    if batch.size > others.size {
      var buffer = message.list(), span = Span { start: 0, end: message.size }
      _ = splice.apply(edit buffer, edit span, batch, edit workspace)
    }
  } catch refusal {
    return refusal
  }

  none
}

// The most bytes that some calls may take at any time, and may leave in their workspace.
pub data Memory { peak: Size = 64 << 20, kept: Size? = none }

// Makes calls with a new workspace, and fails the test if they take more memory than this.
pub fn within_memory(memory: Memory, calls: concurrent fn(edit Workspace)) {
  tasks.isolated(limits: tasks.Limits { memory: memory.peak }, () => {
    var workspace = Workspace()
    calls(edit workspace)
    if memory.kept is some(kept) {
      // This only fits beside a workspace that's small enough.
      rest = List.filled(memory.peak - kept, u8(0))
      expect workspace.pick_counts().size < rest.size
    }
  })
}
