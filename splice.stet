// Edits a nested Protocol Buffers message in its own buffer, without a schema.

pub module

must not panic
must terminate

import ./edits
import ./moves { Anchor }
import ./outline { Outline, SmallPlan }
import ./patches { is_plan }
import ./planner { Planner }
import ./reader { Place, Reader }
import ./wire

pub type FieldNumber = wire.FieldNumber
pub type Value = wire.Value
pub type Key = edits.Key
pub type Step = edits.Step
pub type Edit = edits.Edit
pub type Refusal = edits.Refusal

// Where a message is in its buffer. All the rest of the buffer is spare room.
pub data Span { start: Size, end: Size } where start <= end

// A field that a path picked. `occurrences` has one for each wildcard in the path. An `nth` step
// with it, in that wildcard's place, takes the same field.
pub data Pick { value: Value, occurrences: List<Size> }

// The memory that `apply`, `get` and `get_all` work in. Keep one for all your calls and buffers.
// That saves allocating it, and it remembers where the last message's fields are, which makes the
// next call quicker but never changes an answer. It holds copies of parts of your messages and
// values until a batch asks for a wipe.
pub type Workspace {
  outline: Outline,
  small_plan: SmallPlan,
  planner: Planner,
  reader: Reader,
  anchors: List<Anchor> = [],
  // How many surviving bytes were moved by the last batch that was applied.
  pub readonly bytes_moved: Int = 0,
  // That batch's size, and how many picks each edit had. They're only counted if it had wildcards.
  edit_count: Size = 0,
  counts: List<Size> = [],
}

pub fn Workspace.new() -> Workspace {
  Workspace { outline: Outline(), small_plan: SmallPlan(), planner: Planner(), reader: Reader() }
}

// Returns how many picks each edit had, in the last batch that was applied.
pub fn Workspace.pick_counts(self) -> List<Size> {
  if @counts.is_empty() { List.filled(@edit_count, 1) } else { @counts }
}

// Edits the message that's at `span` in the buffer, updates `span`, and returns the edited message.
// If the batch is refused, the buffer and the span stay as they were.
//
// With `wipe`, each byte that was in the old span and isn't in the new one becomes 0. So does
// every value that the workspace holds, even if the batch is refused.
pub fn apply(
  edit buffer: [u8],
  edit span: Span,
  batch: [Edit],
  edit workspace: Workspace,
  wipe: Bool = false,
) -> edit [u8] fails Refusal {
  workspace.splice(edit buffer, edit span, batch, wipe)
  buffer[span.start..span.end]
}

// This is apart from `apply` because a function that returns a place can't have claims.
fn Workspace.splice(edit self, edit buffer: [u8], edit span: Span, batch: [Edit], wipe: Bool)
    fails Refusal {
  claim never panics
  claim terminates
  claim if fails { buffer == old buffer and span == old span }
  claim if fails {
    @pick_counts() == (old self).pick_counts()
  } else {
    @pick_counts().size == batch.size
  }

  claim if fails :no_room(needed) { needed > buffer.size }
  claim if succeeds { span.end <= buffer.size }

  // Every byte that the plan doesn't replace is in the edited message, and in its old order.
  claim if succeeds and moves.rearrange called {
    is_plan(@planner.patches.all, batch, 0, old span.end - old span.start)
      and moves.has_kept(
        @planner.patches.all,
        buffer,
        span.start,
        span.end - span.start,
        old buffer,
        old span.start,
        old span.end - old span.start,
      )
  }

  claim if succeeds and not moves.rearrange called {
    @small_plan.is_ready(batch, old span.end - old span.start, span.end - span.start)
      and @small_plan.has_kept(
        buffer[span.start..span.end],
        (old buffer)[old span.start..old span.end],
      )
  }

  // One of the two movers runs, once, and nothing else calls `move_bytes`. Each of them claims that
  // it copies no byte twice.
  claim SmallPlan.move_runs.calls.size + moves.rearrange.calls.size <= 1
  claim never uses moves.move_bytes except [SmallPlan.move_runs, moves.rearrange]

  // A wipe leaves nothing in the bytes that the message vacates, or in the workspace's copies.
  claim if wipe and succeeds {
    every at in old span.start..old span.end { span.start <= at < span.end or buffer[at] == 0 }
  }

  claim if wipe {
    @outline.has_wiped(old @outline) and @small_plan.is_wiped() and SmallPlan.make never called
  }

  if wipe {
    @outline.wipe()
    @small_plan.wipe()
  }

  if span.end > buffer.size { fail :span_outside_buffer }
  old_size = span.end - span.start
  var start: Size = 0, size: Size = 0

  // A small batch goes by the outline, and any that it declines goes to the planner. So does a
  // wiped one, since the outline would copy the old message again. The planner only keeps
  // positions, sizes and field numbers.
  if not wipe
      and @small_plan.make(buffer[span.start..span.end], batch, edit @outline) is some(planned) {
    size = planned
    if size > buffer.size { fail :no_room(size) }
    (start, @bytes_moved) =
      @small_plan.carry_out(edit buffer, span.start, old_size, size, batch, edit @outline)
    @counts.clear()
  } else {
    @planner.plan(buffer[span.start..span.end], batch)
    size = old_size + @planner.growth
    if size > buffer.size { fail :no_room(size) }

    // Nothing can fail from here on.
    start = moves.cheapest_start(
      @planner.patches,
      span.start,
      old_size,
      buffer.size - size,
      edit @anchors,
    )
    @bytes_moved =
      moves.rearrange(edit buffer, @planner.patches, batch, span.start, old_size, start)
    @counts.clear()
    if @planner.has_wildcards {
      @counts.grow_by(batch.size, 0)
      @planner.patches.count_picks(edit @counts)
    }
  }

  @edit_count = batch.size

  // `apply` relies on this, and a place's guard can only use a claim that's quick to prove.
  if start + size > buffer.size { never }
  new_span = Span { start, end: start + size }
  if wipe { wipe_vacated(edit buffer, span, new_span) }
  span = new_span
}

fn wipe_vacated(edit buffer: [u8], old_span: Span, span: Span) {
  require old_span.end <= buffer.size
  claim never panics
  claim every at in 0..buffer.size {
    is_vacated = old_span.start <= at < old_span.end and not span.start <= at < span.end
    buffer[at] == if is_vacated { 0 } else { (old buffer)[at] }
  }

  if old_span.start < span.start {
    buffer[old_span.start..min(span.start, old_span.end)].fill(0)
  }

  if span.end < old_span.end { buffer[max(span.end, old_span.start)..old_span.end].fill(0) }
}

// Returns the value of the field at a path, or none if it isn't there. It fails where a batch of
// one edit at that path would, and if the path picks several fields.
pub fn get(message: [u8], path: [Step], edit workspace: Workspace) -> Value? fails Refusal {
  from message
  claim never panics
  claim terminates

  match workspace.outline.search(message, path) {
    :found(at) => if wire.read_usual_value(message, at) is some(value) { return value }
    :missing => return none
    :declined => {}
  }

  start = try workspace.reader.find_one(message, path)
  value_at(message, start)
}

// Returns all that a path picks, in the order of the message. It fails where a removal at that path
// would, except that a field that's absent gives no picks.
pub fn get_all(message: [u8], path: [Step], edit workspace: Workspace) -> List<Pick> fails Refusal {
  from message
  claim never panics
  claim terminates

  // The values are read last, since a list that grew would free its old copies of them unwiped.
  places = workspace.reader.find_all(message, path)
  var picks = List<Pick>()
  picks.reserve_exact(places.size)
  for Place { start, occurrences } in take places {
    picks.push(Pick { value: value_at(message, start), occurrences })
  }

  picks
}

// The reader has read the whole field at `start`. That's only tested, so if it were ever false the
// caller would get a refusal, and not a crash or "absent".
inline fn value_at(message: [u8], start: Size) -> Value fails Refusal {
  wire.read_value(message, start) else fail :malformed(start)
}

// Appends one field to a message that's being built, such as a nested message to insert. It fails
// for a value that a batch of one edit would be refused for.
pub fn put_field(edit message: List<u8>, number: FieldNumber, value: Value) fails Refusal {
  claim if fails { value is :group(_) and message == old message }

  if value.is_malformed() { fail :malformed_group(0) }
  wire.put_field(edit message, number, value)
}
