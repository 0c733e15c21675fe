// The package as it was before it was tuned, with a plain copy in place of its moves. Unlike the
// model, it's quick enough for real sizes, and it says which of several faults a batch is refused
// for. It shares only types with the package. It has no wildcards, so it's given their picks, which
// the model lists by position.
import leb128
import sorted
import splice { Edit, FieldNumber, Refusal, Span, Step, Value }
import ./model

pub data Outcome { buffer: List<u8>, span: Span, bytes_moved: Int }

pub fn apply(buffer: [u8], span: Span, batch: [Edit], wipe: Bool = false) -> Outcome fails Refusal {
  message = buffer[span.start..span.end]
  var planner = Planner {}
  planner.plan(message, batch)
  size = message.size + planner.growth
  if size > buffer.size { fail :no_room(size) }

  // This maps each start of the edited message to the number of bytes that it leaves in place.
  var staying = Map.of_pairs([(min(span.start, buffer.size - size), 0)])
  var edited = List<u8>(), source = 0, surviving = 0
  ending = Patch { at: message.size, old_size: 0, new_size: 0, content: :nothing }
  for patch in planner.patches + [ending] {
    staying.get_or_insert(span.start + source - edited.size, 0) += patch.at - source
    surviving += patch.at - source
    edited.extend(message[source..patch.at])
    source = patch.at + patch.old_size
    match patch.content {
      :nothing => {}
      :length(length) => edited.append(model.varint(u64(length)))
      :field(index) => {
        (number, value) = new_field(batch[index]) else panic("a field's patch has a field")
        edited.append(model.encoded(number, value))
      }
    }
  }

  staying.retain((start, _) => 0 <= start <= buffer.size - size)
  choices = staying.map((start, count) => (surviving - count, (start - span.start).abs(), start))
  (bytes_moved, _, start) = choices.min() else panic("one start always fits")
  var under = buffer.list()
  if wipe { under[span.start..span.end].fill(0) }
  Outcome {
    buffer: concat([under[..start], edited, under[start + size..]]),
    span: Span { start, end: start + size },
    bytes_moved,
  }
}

pub fn get(message: [u8], path: [Step]) -> Value? fails Refusal {
  from message

  var planner = Planner {}
  planner.plan(message, [:remove(path)]) catch :missing(_) { return none }
  removal = planner.patches.last() else panic("a removal has a patch")
  read_value(message, removal.at) else panic("the planner has read this field")
}

// Replaces `old_size` bytes of the message, from offset `at`, with `new_size` bytes of content.
data Patch { at: Size, old_size: Size, new_size: Size, content: Content }

// A `field` has the position in the batch of the edit that writes it.
type Content = nothing | length(Size) | field(Size)

// What an edit does with the field that its current step picks, in the order that they're planned.
type Role = insert_before | rewrite | enter

// An append has no step left in its message. It takes this number, which sorts after every field's.
const end_of_message = 1 << 29

// An edit's current step. The targets of one message are adjacent, and sorted by these fields.
data Target { number: Size, occurrence: Size, role: Role, edit_index: Size }

// Counts the occurrences of one field number in a message. The targets from `next` to `end` are
// still to be found, and `needs_single` is an edit that names this number with a `field` step.
data Counter { number: Size, seen: Size, next: Size, end: Size, needs_single: Size? }

// A message that's being read. Its counters are those from `first_counter` on, and `filter` has
// bit `number % 64` set for each, so that most fields are passed over without a search.
// A group has no length, so its `end` is its parent's until its end tag is found.
data Level { at: Size, end: Size, first_counter: Size, filter: u64, group: Group? = none }

data Group { number: FieldNumber, start: Size }

// A level that waits while the message in one of its fields is read.
data Parent { level: Level, field: Token, length_patch: Size, growth_before: Int }

type Planner {
  patches: List<Patch> = [],  // These are in the order of the message.
  growth: Int = 0,            // The change in the message's size, from all the patches.
  targets: List<Target> = [],
  counters: List<Counter> = [],
  parents: List<Parent> = [],
}

fn Planner.plan(edit self, message: [u8], batch: [Edit]) fails Refusal {
  @patches.clear()
  @growth = 0
  @targets.clear()
  @counters.clear()
  @parents.clear()
  for index, change in batch {
    check_edit(change, index)
    @targets.push(target_of(change, index, depth: 0))
  }

  // A path can be of any length, so the walk keeps its own stack and doesn't recurse.
  var level = @open_level(batch, 0, batch.size, 0, message.size)
  var missing: Size? = none
  loop {
    if @next_match(message, edit level) is some(found) {
      @edit_field(batch, found, edit level)
    } else {
      unmatched = @close_level(batch, level)
      missing = missing else unmatched
      parent = @parents.pop() else break
      if level.group is none {
        @repair_length(parent)
        level = copy parent.level
      } else {
        level = Level { ..parent.level, at: level.at }
      }
    }
  }

  // This waits until the end, since a second copy of a parent could hold the field after all.
  if missing is some(index) { fail :missing(index) }
}

fn check_edit(change: Edit, index: Size) fails Refusal {
  if path_of(change).is_empty() and change is not :append(_, _, _) { fail :empty_path(index) }

  // No length fences a group in, so damage in a new one would spread to the fields after it.
  if new_field(change) is some((_, :group(fields))) and not is_message(fields) {
    fail :malformed_group(index)
  }
}

fn target_of(change: Edit, edit_index: Size, depth: Size) -> Target {
  path = path_of(change)
  step = path.get(depth)
    else return Target { number: end_of_message, occurrence: 0, role: :insert_before, edit_index }

  is_last = depth + 1 == path.size
  role: Role = match change {
    :replace(_, _) | :remove(_) if is_last => :rewrite
    :insert_before(_, _, _) if is_last => :insert_before
    else => :enter
  }

  Target { number: number_of(step), occurrence: occurrence_of(step), role, edit_index }
}

fn Target.is_before(self, other: Target) -> Bool {
  (@number, @occurrence, Int(@role), @edit_index)
    < (other.number, other.occurrence, Int(other.role), other.edit_index)
}

// Prepares to look for the targets from `first` to `last` in the bytes from `start` to `end`.
fn Planner.open_level(
  edit self,
  batch: [Edit],
  first: Size,
  last: Size,
  start: Size,
  end: Size,
) -> Level {
  sorted.sort_unstable(edit @targets[first..last], (a, b) => a.is_before(b))
  var level = Level { at: start, end, first_counter: @counters.size, filter: 0 }
  for i in first..last {
    target = @targets[i]
    if i == first or @targets[i - 1].number != target.number {
      @counters.push(Counter {
        number: target.number,
        seen: 0,
        next: i,
        end: i,
        needs_single: none,
      })

      level.filter |= filter_bit(target.number)
    }

    edit counter = @counters[@counters.size - 1]
    counter.end = i + 1
    if path_of(batch[target.edit_index]).get(@parents.size) is some(:field(_)) {
      counter.needs_single = counter.needs_single else target.edit_index
    }
  }

  level
}

fn filter_bit(number: Size) -> u64 { u64(1) << (number % 64) }

// The field at `start`, which the targets from `first` to `last` pick.
data Match { start: Size, field: Token, first: Size, last: Size }

// Reads on to the next field that an edit picks, or returns none at the end of the level. It reads
// to the end even when no targets are left, since a duplicate or damage there changes what they
// mean.
fn Planner.next_match(edit self, message: [u8], edit level: Level) -> Match? fails Refusal {
  bytes = message[..level.end]
  edit counters = @counters[level.first_counter..]
  var at = level.at
  while at < bytes.size {
    start = at
    var field = read_token(bytes, start) else fail :malformed(start)
    if field.wire_type is :group_end {
      if level.group?.number != field.number { fail :malformed(start) }
      level.end = start
      level.at = field.end
      return none
    }

    var first = 0, last = 0
    if level.filter & filter_bit(field.number) != 0 {
      (first, last) = count_field(edit counters, @targets, field.number)
    }

    // A group that's entered finds its own end. Looking for it here too would read the innermost
    // of n groups n times.
    if field.wire_type is :group_start
        and not (first < last and @targets[last - 1].role is :enter) {
      field.end = find_group_end(bytes, field.number, field.end)?.1 else fail :malformed(start)
    }

    at = field.end
    if first < last {
      level.at = at
      return Match { start, field, first, last }
    }
  }

  if level.group is some(group) { fail :malformed(group.start) }
  none
}

// Counts one occurrence of a field number, and returns the range of the targets that pick it.
inline fn count_field(
  edit counters: [Counter],
  targets: [Target],
  number: FieldNumber,
) -> (Size, Size) fails Refusal {
  position = counters.partition_point(counter => counter.number < number)
  if position == counters.size or counters[position].number != number { return (0, 0) }

  edit counter = counters[position]
  if counter.seen > 0 and counter.needs_single is some(index) { fail :ambiguous(index) }
  first = counter.next
  while counter.next < counter.end and targets[counter.next].occurrence == counter.seen {
    counter.next += 1
  }

  counter.seen += 1
  (first, counter.next)
}

// Plans the edits that pick one field. If they go inside it, that becomes the current level.
fn Planner.edit_field(edit self, batch: [Edit], found: Match, edit level: Level) fails Refusal {
  Match { start, field, last, .. } = found
  var first = found.first
  while @targets[first].role is :insert_before {
    @patch_field(batch, @targets[first].edit_index, start, old_size: 0)
    first += 1
    if first == last { return }
  }

  index = @targets[first].edit_index
  if @targets[first].role is :rewrite {
    if first + 1 < last {
      other = @targets[first + 1].edit_index
      fail :conflict(min(index, other), max(index, other))
    }

    @patch_field(batch, index, start, field.end - start)
    return
  }

  if field.wire_type is not (:bytes | :group_start) { fail :not_a_message(index) }

  // The new length isn't known yet, so an empty patch holds its place in the order.
  @parents.push(Parent { level, field, length_patch: @patches.size, growth_before: @growth })
  @patches.push(Patch { at: field.tag_end, old_size: 0, new_size: 0, content: :nothing })
  for edit target in @targets[first..last] {
    target = target_of(batch[target.edit_index], target.edit_index, @parents.size)
  }

  is_group = field.wire_type is :group_start
  end = if is_group { level.end } else { field.end }
  level = @open_level(batch, first, last, field.payload_start, end)
  if is_group { level.group = Group { number: field.number, start } }
}

// Replaces `old_size` bytes with the field that an edit writes, if it writes one.
fn Planner.patch_field(edit self, batch: [Edit], index: Size, at: Size, old_size: Size) {
  var patch = Patch { at, old_size, new_size: 0, content: :nothing }
  if new_field(batch[index]) is some((number, value)) {
    patch.new_size = model.encoded(number, value).size
    patch.content = :field(index)
  }

  @growth += patch.new_size - old_size
  @patches.push(patch)
}

// Plans the level's appends, and returns an edit whose field wasn't there, if there is one.
fn Planner.close_level(edit self, batch: [Edit], level: Level) -> Size? {
  var unmatched: Size? = none
  for c in level.first_counter..@counters.size {
    counter = @counters[c]
    for t in counter.next..counter.end {
      index = @targets[t].edit_index
      if counter.number == end_of_message {
        @patch_field(batch, index, level.end, old_size: 0)
      } else {
        unmatched = unmatched else index
      }
    }
  }

  @counters.truncate(level.first_counter)
  unmatched
}

// A change in the prefix's own size joins the growth, and so reaches the lengths further out.
fn Planner.repair_length(edit self, parent: Parent) {
  // A length that's still right keeps its bytes, even if they're padded.
  if @growth == parent.growth_before { return }

  field = parent.field
  length = field.end - field.payload_start + @growth - parent.growth_before
  edit patch = @patches[parent.length_patch]
  patch.old_size = field.payload_start - field.tag_end
  patch.new_size = model.varint(u64(length)).size
  patch.content = :length(length)
  @growth += patch.new_size - patch.old_size
}

fn number_of(step: Step) -> FieldNumber {
  match step {
    :field(number) | :nth(number, _) => number
    else => panic("a wildcard's picks are listed by position")
  }
}

fn occurrence_of(step: Step) -> Size {
  match step {
    :field(_) => 0
    :nth(_, occurrence) => occurrence
    else => panic("a wildcard's picks are listed by position")
  }
}

fn path_of(change: Edit) -> [Step] {
  match change {
    :replace(path, _) | :remove(path) | :insert_before(path, _, _) | :append(path, _, _) => path
  }
}

// The field that this edit writes, if it writes one.
fn new_field(change: Edit) -> (FieldNumber, Value)? {
  match change {
    :replace(path, value) => (number_of(try path.last()), value)
    :remove(_) => none
    :insert_before(_, number, value) | :append(_, number, value) => (number, value)
  }
}

// The cases are in the order of their codes.
type WireType = varint | fixed64 | bytes | group_start | group_end | fixed32

// A whole field, or just the tag at either end of a group. Only `bytes` has anything between
// `tag_end` and `payload_start`, which is its length prefix.
data Token {
  number: FieldNumber,
  wire_type: WireType,
  tag_end: Size,
  payload_start: Size,
  end: Size,
}

// Returns none if what's at `start` isn't valid, or runs past the end of the bytes.
fn read_token(bytes: [u8], start: Size) -> Token? {
  var at: Int = start
  tag = try leb128.read(bytes, edit at)
  number = try FieldNumber.of(Int(tag >> 3))
  tag_end = at
  var payload_start = at
  wire_type: WireType = match tag & 7 {
    0 => {
      _ = try leb128.read(bytes, edit at)
      :varint
    }
    1 => {
      at += 8
      :fixed64
    }
    2 => {
      length = try leb128.read(bytes, edit at)
      if length > u64(bytes.size - at) { return none }
      payload_start = at
      at += Int(length)
      :bytes
    }
    3 => :group_start
    4 => :group_end
    5 => {
      at += 4
      :fixed32
    }
    else => return none
  }

  if at > bytes.size { return none }
  Token { number, wire_type, tag_end, payload_start, end: at }
}

// Like `read_token`, but takes a group as one field, which ends after its end tag.
fn read_field(bytes: [u8], start: Size) -> Token? {
  token = try read_token(bytes, start)
  match token.wire_type {
    :group_start => Token { ..token, end: (try find_group_end(bytes, token.number, token.end)).1 }
    :group_end => none
    :varint | :fixed64 | :bytes | :fixed32 => token
  }
}

// Returns the value of the field at `start`, or none if it can't be read.
fn read_value(bytes: [u8], start: Size) -> Value? {
  token = try read_token(bytes, start)
  var at: Int = token.payload_start
  match token.wire_type {
    :varint => :varint(try leb128.read(bytes, edit at))
    :fixed64 => :fixed64(try bytes.le64(at))
    :bytes => :bytes(bytes[at..token.end])
    :group_start => :group(bytes[at..(try find_group_end(bytes, token.number, at)).0])
    :group_end => none
    :fixed32 => :fixed32(try bytes.le32(at))
  }
}

// Whether the bytes are a sequence of whole fields.
fn is_message(bytes: [u8]) -> Bool {
  var at = 0
  while at < bytes.size { at = read_field(bytes, at)?.end else return false }

  true
}

// Finds the end tag of a group whose fields begin at `body_start`, and returns where that tag
// starts and ends. Returns none if the group is damaged or never closed.
fn find_group_end(bytes: [u8], number: FieldNumber, body_start: Size) -> (Size, Size)? {
  // The message decides how deep groups go, so they're tracked in a list and not by recursion.
  var innermost = number, enclosing = List<FieldNumber>(), at = body_start
  while at < bytes.size {
    token = try read_token(bytes, at)
    if token.wire_type is :group_start {
      enclosing.push(innermost)
      innermost = token.number
    } else if token.wire_type is :group_end {
      if token.number != innermost { return none }
      innermost = enclosing.pop() else return (at, token.end)
    }

    at = token.end
  }

  none
}
