// Remembers where the fields of the last message are, so that the next call needn't read them
// again.
//
// The caller may change the bytes between calls, or pass another message. So the outline keeps a
// copy of every byte that it depends on, and each call begins by comparing those. That takes less
// time than reading a dozen fields, each of which has to wait for the size of the one before.
//
// An outline only handles what's common. For anything else, and for every refusal, it declines,
// and the planner does the job.
part small_batches

import ./edits { Edit, Step }
import ./moves { Anchor, Run }
import ./wire { FieldNumber, Value }

// Beyond these, the planner is as quick.
const max_fields = 512
const max_levels = 16
const max_message_size = 1 << 30

// After a message that can't be outlined, this many calls go straight to the planner.
const rest_calls = 16

// The payload of a field this large isn't copied, unless a path has gone into it.
const large_size = 256

// A tag and a length take at most this many bytes.
const max_head_size = 20

const bucket_count = 256

// The fields are numbered as they're found. Field 0 stands for the whole message, and for "none".
type FieldId = u16 where it < max_fields

type LevelId = u8 where it < max_levels

// `earlier` is the field before this one in its bucket. `inner` is the level that's in it, or 0 if
// no path has gone inside.
data Field { number: u32, size: u32, earlier: FieldId, inner: LevelId }

// A message whose fields have all been read. It's the payload of `field`, which is in `parent`. A
// bucket has the last of the fields whose numbers agree in their low bits.
data Level {
  field: FieldId,
  parent: LevelId,
  tag_size: u8,
  length: u32,
  buckets: [FieldId; bucket_count],
}

data Stretch { start: Size, end: Size }

pub type Outline {
  levels: List<Level> = [],  // This is empty if nothing is remembered.
  fields: List<Field> = [],
  // These are apart from the fields, to be shifted in vectors.
  starts: [i32; max_fields] = [0; max_fields],
  free: FieldId = 0,  // The removed fields are chained from here, by `earlier`.
  large_fields: List<FieldId> = [],
  // The bytes of these stretches of the message are in `copied`, end to end.
  stretches: List<Stretch> = [],
  copied: List<u8> = [],
  is_copy_stale: Bool = false,
  calls_to_skip: Size = 0,
}

pub fn Outline.new() -> Outline { Outline {} }

// Where a path leads.
pub type Search = found(Size) | missing | declined

// Returns the offset of the field at a path.
pub simd fn Outline.search(edit self, message: [u8], path: [Step]) -> Search {
  if path.is_empty() or not @recall(message) { return :declined }
  search = @follow(message, path)
  if @is_copy_stale { @copy_bytes(message) }
  search
}

inline fn Outline.follow(edit self, message: [u8], path: [Step]) -> Search {
  var level: LevelId = 0
  for step in path[..path.size - 1] {
    id = @find(level, step) else return :declined
    if id == 0 { return :missing }
    level = @enter(message, level, id) else return :declined
  }

  id = @find(level, path[path.size - 1]) else return :declined
  if id == 0 { :missing } else { :found(Int(@starts[id])) }
}

// Makes this the outline of the message, and returns false if it can't.
inline fn Outline.recall(edit self, message: [u8]) -> Bool {
  @describes(message) or @start_over(message)
}

inline fn Outline.describes(self, message: [u8]) -> Bool {
  if @levels.is_empty() or Int(@levels[0].length) != message.size { return false }
  var at = 0
  for Stretch { start, end } in @stretches {
    if message[start..end] != @copied[at..at + end - start] { return false }
    at += end - start
  }

  true
}

simd fn Outline.start_over(edit self, message: [u8]) -> Bool {
  @forget()
  if @calls_to_skip > 0 {
    @calls_to_skip -= 1
    return false
  }

  if message.size > max_message_size { return false }
  message.prefetch(0)
  @fields.push(Field { number: 0, size: u32(message.size + 1), earlier: 0, inner: 0 })
  @starts[0] = -1
  @read_level(message, 0, 0, 0, 0, message.size)
}

fn Outline.forget(edit self) {
  @levels.clear()
  @fields.clear()
  @free = 0
  @large_fields.clear()
  @is_copy_stale = false
}

// Returns the field that a step picks, which is 0 if it's missing, or none if it's ambiguous.
inline fn Outline.find(self, level: LevelId, step: Step) -> FieldId? {
  number = step.number()
  id = @levels[level].buckets[number % bucket_count]
  field = @fields[id]
  if Int(field.number) == number and field.earlier == 0 and step.occurrence() == 0 { return id }
  @find_among(id, step)
}

fn Outline.find_among(self, last: FieldId, step: Step) -> FieldId? {
  var count = 0, id: FieldId = last
  while id != 0 {
    count += Int(Int(@fields[id].number) == step.number())
    id = @fields[id].earlier
  }

  if count > 1 and step is :field(_) { return none }
  id = last
  while id != 0 {
    if Int(@fields[id].number) == step.number() {
      count -= 1
      if count == step.occurrence() { return id }
    }

    id = @fields[id].earlier
  }

  0
}

// Returns the level that's inside a field, or none if it can't be outlined.
inline fn Outline.enter(edit self, message: [u8], parent: LevelId, id: FieldId) -> LevelId? {
  inner = @fields[id].inner
  if inner != 0 { inner } else { @open(message, parent, id) }
}

simd fn Outline.open(edit self, message: [u8], parent: LevelId, id: FieldId) -> LevelId? {
  start = Int(@starts[id])
  token = try wire.read_token(message, start)
  if token.wire_type is not :bytes { return none }
  if not @read_level(message, id, parent, token.tag_end - start, token.payload_start, token.end) {
    return none
  }

  inner: LevelId = u8(@levels.size - 1)
  @fields[id].inner = inner
  inner
}

// Adds the message from `start` to `end` as a level. If it can't, it forgets everything.
simd fn Outline.read_level(
  edit self,
  message: [u8],
  field: FieldId,
  parent: LevelId,
  tag_size: Size,
  start: Size,
  end: Size,
) -> Bool {
  if @levels.size == max_levels { return @give_up() }
  @levels.push(Level {
    field,
    parent,
    tag_size: u8(tag_size),
    length: u32(end - start),
    buckets: [0; bucket_count],
  })

  edit buckets = @levels[@levels.size - 1].buckets
  var at = start
  while at < end {
    (number, size) = wire.measure_field(message, at) else break
    if size > end - at or @fields.size >= max_fields { break }
    id: FieldId = u16(@fields.size)
    edit bucket = buckets[number % bucket_count]
    @fields.push(Field { number: u32(number), size: u32(size), earlier: bucket, inner: 0 })
    @starts[id] = i32(at)
    bucket = id
    at += size
    if size >= large_size {
      @large_fields.push(id)
      message.prefetch(at)
    }
  }

  if at < end { return @give_up() }
  @is_copy_stale = true
  true
}

fn Outline.give_up(edit self) -> Bool {
  @forget()
  @calls_to_skip = rest_calls
  false
}

// Copies all of the message but the large payloads that haven't been read.
fn Outline.copy_bytes(edit self, message: [u8]) {
  @large_fields.retain(id => @fields[id].size >= large_size and @fields[id].inner == 0)
  if @large_fields.size > 1 { @large_fields.sort_by(id => @starts[id]) }
  @stretches.clear()
  var start = 0
  for id in @large_fields {
    @stretches.push(Stretch { start, end: Int(@starts[id]) + max_head_size })
    start = Int(@starts[id]) + Int(@fields[id].size)
  }

  @stretches.push(Stretch { start, end: message.size })
  @copied.clear()
  for stretch in @stretches { @copied.extend(message[stretch.start..stretch.end]) }
  @is_copy_stale = false
}
