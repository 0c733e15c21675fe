// Edits a nested Protocol Buffers message in its own buffer, without a schema.

pub module

import ./edits
import ./moves { Anchor }
import ./outline { Outline, SmallPlan }
import ./patches { Patches, growth_of }
import ./planner { Planner }
import ./runs
import ./wire

pub type FieldNumber = wire.FieldNumber
pub type Value = wire.Value
pub type Step = edits.Step
pub type Edit = edits.Edit
pub type Refusal = edits.Refusal

// Where a message is in its buffer. All the rest of the buffer is spare room.
pub data Span { start: Size, end: Size } where start <= end

// Scratch space for `apply`. Keep one for all your batches and buffers, to save allocating it.
pub type Workspace {
  outline: Outline,
  small_plan: SmallPlan,
  planner: Planner,
  anchors: List<Anchor> = [],
  // How many surviving bytes were moved by the last batch that was applied.
  pub readonly bytes_moved: Int = 0,
}

pub fn Workspace.new() -> Workspace {
  Workspace { outline: Outline(), small_plan: SmallPlan(), planner: Planner() }
}

// Edits the message that's at `span` in the buffer, updates `span`, and returns the edited message.
// If the batch is refused, the buffer and the span stay as they were.
pub fn apply(
  edit buffer: [u8],
  edit span: Span,
  batch: [Edit],
  edit workspace: Workspace,
) -> edit [u8] fails Refusal {
  workspace.splice(edit buffer, edit span, batch)
  buffer[span.start..span.end]
}

// This is apart from `apply` because a function that returns a place can't have claims.
fn Workspace.splice(edit self, edit buffer: [u8], edit span: Span, batch: [Edit]) fails Refusal {
  claim never panics
  claim terminates
  claim if fails { buffer == old buffer and span == old span }
  claim if succeeds { span.end <= buffer.size }

  if span.end > buffer.size { fail :span_outside_buffer }
  old_size = span.end - span.start
  if @small_plan.make(buffer[span.start..span.end], batch, edit @outline) is some(new_size) {
    if new_size > buffer.size { fail :no_room(new_size) }
    (new_start, moved) =
      @small_plan.carry_out(edit buffer, span.start, old_size, new_size, batch, edit @outline)
    @bytes_moved = moved
    span = Span { start: new_start, end: new_start + new_size }
    return
  }

  @planner.plan(buffer[span.start..span.end], batch)
  size = old_size + @planner.growth
  if size > buffer.size { fail :no_room(size) }

  // Nothing can fail from here on.
  start =
    moves.cheapest_start(@planner.patches, span.start, old_size, buffer.size - size, edit @anchors)
  @bytes_moved = carry_out(edit buffer, span, start, @planner.patches, batch)
  span = Span { start, end: start + size }
}

simd fn carry_out(
  edit buffer: [u8],
  span: Span,
  start: Size,
  patches: Patches,
  batch: [Edit],
) -> Int {
  proved require planner.is_plan(patches.all, batch, 0, span.end - span.start),
    span.end <= buffer.size
  proved require start + span.end - span.start + growth_of(patches.all) <= buffer.size
  claim never panics
  claim terminates
  claim runs.have_arrived(
    moves.gaps_between(patches.all, span.start, span.end - span.start, start),
    buffer,
    old buffer,
  )

  moves.rearrange(
    edit buffer,
    patches,
    span.start,
    span.end - span.start,
    start,
    (edit out, patch) => {
      if patch.content is :length {
        var at = 0
        wire.write_varint(edit out, edit at, u64(patch.value))
      } else {
        (number, value) = batch[patch.value].new_field() else panic("a field's patch has a field")
        wire.write_field(edit out, number, value)
      }
    },
  )
}

// Returns the value of the field at a path, or none if it isn't there. It fails where a batch of
// one edit at that path would.
pub fn get(message: [u8], path: [Step], edit workspace: Workspace) -> Value? fails Refusal {
  from message

  match workspace.outline.search(message, path) {
    :found(at) => if wire.read_usual_value(message, at) is some(value) { return value }
    :missing => return none
    :declined => {}
  }

  // Planning the field's removal finds it by the same rules as any edit, and writes nothing.
  workspace.planner.plan(message, [:remove(path)]) catch :missing(_) { return none }
  patches = workspace.planner.patches
  removal = patches.get(patches.count() - 1)
  wire.read_value(message, removal.at) else panic("the planner has read this field")
}

// Appends one field to a message that's being built, such as a nested message to insert.
pub fn put_field(edit message: List<u8>, number: FieldNumber, value: Value) {
  wire.put_field(edit message, number, value)
}
