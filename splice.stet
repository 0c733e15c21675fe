// Edits a nested Protocol Buffers message in its own buffer, without a schema.

pub module

import ./edits
import ./moves { Anchor, Run }
import ./outline { Outline, SmallPlan }
import ./planner { Patch, Planner }
import ./wire

pub type FieldNumber = wire.FieldNumber
pub type Value = wire.Value
pub type Step = edits.Step
pub type Edit = edits.Edit
pub type Refusal = edits.Refusal

// Where a message is in its buffer. All the rest of the buffer is spare room.
pub data Span { start: Size, end: Size } where start <= end

// Scratch space for `apply`. Keep one for all your batches and buffers, to save allocating it.
pub type Workspace {
  outline: Outline,
  small_plan: SmallPlan,
  planner: Planner,
  runs: List<Run> = [],
  anchors: List<Anchor> = [],
  // How many surviving bytes were moved by the last batch that was applied.
  pub readonly bytes_moved: Int = 0,
}

pub fn Workspace.new() -> Workspace {
  Workspace { outline: Outline(), small_plan: SmallPlan(), planner: Planner() }
}

// Edits the message that's at `span` in the buffer, updates `span`, and returns the edited message.
// If the batch is refused, the buffer and the span stay as they were.
pub fn apply(
  edit buffer: [u8],
  edit span: Span,
  batch: [Edit],
  edit workspace: Workspace,
) -> edit [u8] fails Refusal {
  workspace.splice(edit buffer, edit span, batch)
  buffer[span.start..span.end]
}

// This is apart from `apply` because a function that returns a place can't have claims.
fn Workspace.splice(edit self, edit buffer: [u8], edit span: Span, batch: [Edit]) fails Refusal {
  claim if fails { buffer == old buffer and span == old span }
  claim if succeeds { span.end <= buffer.size }

  if span.end > buffer.size { fail :span_outside_buffer }
  if @small_plan.make(buffer[span.start..span.end], batch, edit @outline) is some(new_size) {
    if new_size > buffer.size { fail :no_room(new_size) }
    (new_start, moved) =
      @small_plan.carry_out(edit buffer, span.start, new_size, batch, edit @outline)
    @bytes_moved = moved
    span = Span { start: new_start, end: new_start + new_size }
    return
  }

  @planner.plan(buffer[span.start..span.end], batch)
  size = span.end - span.start + @planner.growth
  if size > buffer.size { fail :no_room(size) }

  // Nothing can fail from here on. The patches go last, since they may land on bytes that survive.
  list_runs(@planner.patches, span, edit @runs)
  start = moves.cheapest_start(@runs, span.start, buffer.size - size, edit @anchors)
  @bytes_moved = moves.move_runs(edit buffer, @runs, start)
  span = Span { start, end: start + size }
  write_patches(edit buffer[span.start..span.end], @planner.patches, batch)
}

// Lists the bytes that are left between the patches.
fn list_runs(patches: [Patch], span: Span, edit runs: List<Run>) {
  claim moves.are_in_order(runs)

  runs.clear()
  var source = span.start, offset = 0
  for patch in patches {
    if patch.old_size == 0 and patch.new_size == 0 { continue }
    size: Size = span.start + patch.at - source
    if size > 0 { runs.push(Run { source, offset, size }) }
    source += size + patch.old_size
    offset += size + patch.new_size
  }

  if source < span.end { runs.push(Run { source, offset, size: span.end - source }) }
}

fn write_patches(edit message: [u8], patches: [Patch], batch: [Edit]) {
  var growth = 0
  for patch in patches {
    var at = patch.at + growth
    match patch.content {
      :nothing => {}
      :length(length) => wire.write_varint(edit message, edit at, u64(length))
      :field(index) => {
        (number, value) = batch[index].new_field() else panic("a field's patch has a field")
        wire.write_field(edit message[at..at + patch.new_size], number, value)
      }
    }

    growth += patch.new_size - patch.old_size
  }
}

// Returns the value of the field at a path, or none if it isn't there. It fails where a batch of
// one edit at that path would.
pub fn get(message: [u8], path: [Step], edit workspace: Workspace) -> Value? fails Refusal {
  from message

  match workspace.outline.search(message, path) {
    :found(at) => return wire.read_value(message, at) else panic("the outline has read this field")
    :missing => return none
    :declined => {}
  }

  // Planning the field's removal finds it by the same rules as any edit, and writes nothing.
  workspace.planner.plan(message, [:remove(path)]) catch :missing(_) { return none }
  removal = workspace.planner.patches.last() else panic("a removal has a patch")
  wire.read_value(message, removal.at) else panic("the planner has read this field")
}

// Appends one field to a message that's being built, such as a nested message to insert.
pub fn put_field(edit message: List<u8>, number: FieldNumber, value: Value) {
  start = message.size
  message.grow_by(wire.field_size(number, value), 0)
  wire.write_field(edit message[start..], number, value)
}
