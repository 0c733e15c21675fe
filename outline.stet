// Remembers where the last message's fields are, so that the next call needn't read them again.
//
// The caller may change the bytes between calls, or pass another message. So the outline keeps a
// copy of every byte that it depends on, and each call begins by comparing those. That takes less
// time than reading a dozen fields, each of which has to wait for the size of the one before.
//
// An outline only handles what's common. For anything else, and for every fault, it declines, and
// the planner does the job.
part small_batches, proofs/outline, proofs/small_batches

// splice.stet's line covers this too, but without this one `stet add` warns of the counters here.
must not panic

import cpu/simd512
import ./edits { Edit, Step }
import ./moves { Anchor }
import ./runs { Run, agree_outside, have_arrived, holds, is_before, is_copy }
import ./wire { FieldNumber, Value, WireType }

// These keep the outline small. A message beyond them goes to the planner.
const max_fields = 512
const max_levels = 16
const max_blocks = 128
const max_message_size = (1 << 28) - 1

// After a message that can't be outlined, this many calls go straight to the planner.
const rest_calls = 16

// The payload of a field this large isn't copied, unless a path has gone into it.
const large_size = 256

// A tag and a length take at most this many bytes.
const max_head_size = 20

const block_size = 128
const bucket_count = 256

// Fields are numbered as they're found. Field 0 stands for the whole message, and for "none".
type FieldId = u16 where it < max_fields

// Level 0 is the whole message, and every other level comes after the one that it's in.
type LevelId = u8 where it < max_levels

type Start = i32 where -1 <= it <= max_message_size
type Length = i32 where 0 <= it <= max_message_size

// A length, and a tag and a prefix whose sizes each fit in a byte.
type FieldSize = i32 where 0 <= it <= max_message_size + 2 * 255

// `earlier` is the field before this one in its bucket. `inner` is the level that's in it, or 0 if
// no path has gone inside. A field that was removed has a size of 0.
data Field { number: u32 = 0, size: FieldSize = 0, earlier: FieldId = 0, inner: LevelId = 0 }

// A message whose fields have all been read. It's the payload of `field`, which is in `parent`, and
// its length takes `width` bytes. Most paths go the same way, so `way` has the number of the last
// field that one went into, if no other field here has that number, and `next` is the level in it.
data Level {
  field: FieldId = 0,
  parent: LevelId = 0,
  next: LevelId = 0,
  tag_size: u8 = 0,
  width: u8 = 0,
  length: Length = 0,
  way: u32 = 0,
}

pub type Outline {
  levels: [Level; max_levels] = [Level {}; max_levels],
  // Each level has a row, and there are none if nothing is remembered. A bucket has the last of the
  // fields whose numbers agree in their low bits.
  buckets: List<[FieldId; bucket_count]> = [],
  fields: List<Field> = [],  // Only the first `field_count` are in use.
  field_count: Size = 0,
  // These are apart from the fields, to be shifted in vectors. An unused one is -1, and never
  // shifts.
  starts: [Start; max_fields] = [-1; max_fields],
  large_fields: List<FieldId> = [],
  // Each block is a copy of the message's bytes from its start.
  blocks: List<[u8; block_size]> = [],
  block_starts: List<u32> = [],
  block_count: Size = 0,
  is_copy_stale: Bool = true,  // While this is set, the next call starts over.
  calls_to_skip: Size = 0,
  ranks: ProofOnly<List<Int>> = proof_only([]),  // These put the fields of each bucket in order.
}
  where field_count <= fields.size
    and field_count <= max_fields
    and buckets.size <= max_levels
    and blocks.size == block_starts.size
  claim @buckets.is_empty() or @field_count > 0
  claim are_buckets(@buckets, @field_count)
  claim are_linked(@fields, @ranks, @field_count, @buckets.size)
  claim every i in 0..min(@buckets.size, max_levels) {
    @levels[i].field < @field_count and @levels[i].next < @buckets.size
  }
  claim every id in @large_fields { id < @field_count }
  claim @is_copy_stale or @has_copy()

pub fn Outline.new() -> Outline { Outline {} }

// Where a path leads.
pub type Search = found(Size) | missing | declined

// Returns the offset of the field at a path.
pub simd fn Outline.search(edit self, message: [u8], path: [Step]) -> Search {
  claim never panics
  claim terminates

  if path.is_empty() or not @recall(message) { return :declined }
  search: Search = match @locate(message, path) {
    some((_, id)) => if id == 0 {
      :missing
    } else if Size.of(Int(@starts[id])) is some(start) {
      :found(start)
    } else {
      :declined
    }
    none => :declined
  }

  if @is_copy_stale { @copy_bytes(message) }  // This comes last, since it may forget everything.
  search
}

// Makes this the outline of the message, and returns false if it can't.
inline fn Outline.recall(edit self, message: [u8]) -> Bool {
  claim never panics
  claim terminates
  claim if result { @is_for(message.size) }

  @describes(message) or @start_over(message)
}

inline fn Outline.describes(self, message: [u8]) -> Bool {
  claim never panics
  claim if result { @is_for(message.size) }

  if @is_copy_stale or Int(@levels[0].length) != message.size { return false }
  if message.size < block_size { return message == @blocks[0][..message.size] }
  var differences = [u8(0); 64]
  block_starts = @block_starts[..@block_count]
  for i, block in @blocks[..@block_count] {
    start = Int(block_starts[i])
    bytes = message[start..start + block_size]
    for k in 0..64 {
      differences[k] |= (bytes[k] ^ block[k]) | (bytes[64 + k] ^ block[64 + k])
    }
  }

  var unequal: u64 = 0
  for k in 0..64 {
    unequal |= if differences[k] != 0 { u64(1) << k } else { 0 }
  }

  unequal == 0
}

// Copies all of the message but the large payloads that haven't been read. If that's too much, it
// forgets everything.
simd fn Outline.copy_bytes(edit self, message: [u8]) {
  proved require @is_copy_stale, @buckets.is_empty() or @is_for(message.size)
  claim never panics
  claim terminates

  simd512.enable()
  if @buckets.is_empty() { return }
  if message.size < block_size {
    if @blocks.is_empty() { @grow_blocks(1) }
    @blocks[0][..message.size].copy_from(message)
    @is_copy_stale = false
    return
  }

  @large_fields.retain(id => @fields[id].size >= large_size and @fields[id].inner == 0)
  if @large_fields.size > 1 { @large_fields.sort_by(id => @starts[id]) }
  var i: Size = 0, at = 0, count = 0
  while i <= @large_fields.size {
    invariant 0 <= at <= 3 * max_message_size
      and 0 <= count <= @blocks.size
      and @blocks.size == @block_starts.size
    invariant every k in 0..count { @block_starts[k] + block_size <= message.size }
    decreases (max(max_blocks - @blocks.size, 0), @large_fields.size + 1 - i)

    var end: Int = message.size, next: Int = message.size
    if @large_fields.get(i) is some(id) {
      (end, next) = (Int(@starts[id]) + max_head_size, Int(@starts[id]) + Int(@fields[id].size))
    }

    needed = count + ((end - at) / block_size + 1)
    if needed > @blocks.size {
      if needed > max_blocks {
        _ = @give_up()
        return
      }

      // That wipes what's been copied so far, so the copy begins again.
      @grow_blocks(needed)
      (i, at, count) = (0, 0, 0)
      continue
    }

    edit blocks = @blocks[..]
    edit block_starts = @block_starts[..blocks.size]
    while at < end {
      invariant at >= 0
        and 0 <= count <= blocks.size
        and (at >= end or count + (end - at - 1) / block_size < needed)
      invariant every k in 0..count { block_starts[k] + block_size <= message.size }
      decreases end - at + block_size

      start = min(at, message.size - block_size)
      bytes = message[start..start + block_size]
      edit block = blocks[count]
      for k in 0..64 { block[k] = bytes[k] }
      for k in 64..128 { block[k] = bytes[k] }
      block_starts[count] = u32(start)
      count += 1
      at += block_size
    }

    (i, at) = (i + 1, next)
  }

  @block_count = count
  @is_copy_stale = false
}

// A list that grows may free its old memory, so the blocks are overwritten first. The zeros are
// then carried over, which keeps a build from leaving them out as unread. It's inline so that an
// importer's build sees that `copy_bytes` ends, without the claims.
inline fn Outline.grow_blocks(edit self, count: Size) {
  proved require @is_copy_stale

  for edit block in @blocks { block.fill(0) }
  @blocks.grow_to(count, [0; block_size])
  @block_starts.grow_to(count, 0)
}

fn Outline.start_over(edit self, message: [u8]) -> Bool {
  claim never panics
  claim terminates
  claim if result { @is_for(message.size) }

  @forget()
  if @calls_to_skip > 0 {
    @calls_to_skip -= 1
    return false
  }

  if message.size > max_message_size { return false }
  message.prefetch(0)

  // The whole message is a field that ends with it, and starts before anything that can shift.
  _ = @new_field(Field { size: i32(message.size + 1) })
  @read_level(message, Level { length: i32(message.size) }, 0)
}

fn Outline.forget(edit self) {
  claim @buckets.is_empty() and @field_count == 0 and @is_copy_stale

  @starts[..@field_count].fill(-1)
  @buckets.clear()
  @field_count = 0
  @ranks = proof_only([])
  @large_fields.clear()
  @is_copy_stale = true
}

// Overwrites every block, since those that aren't in use still have parts of earlier messages.
pub fn Outline.wipe(edit self) {
  claim @has_wiped(old self)
  claim never allocates  // So the zeros go where the copies were.

  @forget()
  for edit block in @blocks { block.fill(0) }
}

fn Outline.give_up(edit self) -> Bool {
  @forget()
  @calls_to_skip = rest_calls
  false
}

// Returns the field at a path and the level that it's in. The field is 0 if it's missing, and the
// result is none if the outline declines.
inline fn Outline.locate(edit self, message: [u8], path: [Step]) -> (LevelId, FieldId)? {
  proved require @is_for(message.size)
  claim never panics
  claim terminates
  claim (result is none and @buckets.is_empty()) or @extends(old self)
  claim if result is some((level, id)) { level < @buckets.size and id < @field_count }

  if path.is_empty() { return none }
  match @descend(message, path[..path.size - 1]) {
    :reached(level) => (level, try @find(level, path[path.size - 1]))
    :missing => (0, 0)
    :declined => none
  }
}

type Descent = reached(LevelId) | missing | declined

// Follows a path to a message.
inline fn Outline.descend(edit self, message: [u8], path: [Step]) -> Descent {
  proved require @is_for(message.size)
  claim never panics
  claim terminates
  claim (result is :declined and @buckets.is_empty()) or @extends(old self)
  claim if result is :reached(level) { level < @buckets.size }

  var level: LevelId = 0
  for depth, step in path {
    if step.number() != Int(@levels[level].way) or step.occurrence() != 0 {
      return @explore(message, level, path[depth..])
    }

    level = @levels[level].next
  }

  :reached(level)
}

// The same for any path, from the level `first`. It reads the levels that are new.
fn Outline.explore(edit self, message: [u8], first: LevelId, path: [Step]) -> Descent {
  proved require @is_for(message.size), first < @buckets.size
  claim never panics
  claim terminates
  claim (result is :declined and @buckets.is_empty()) or @extends(old self)
  claim if result is :reached(level) { level < @buckets.size }

  var level: LevelId = first
  for step in path {
    invariant level < @buckets.size and @extends(old self)

    id = @find(level, step) else return :declined
    if id == 0 { return :missing }
    if @fields[id].inner == 0 and not @open(message, level, id) { return :declined }
    inner = @fields[id].inner
    if step is :field(_) or @find(level, :field(step.number())) == id {
      (@levels[level].way, @levels[level].next) = (u32(step.number()), inner)
    }

    level = inner
  }

  :reached(level)
}

// Returns the field that a step picks, which is 0 if it's missing. It returns none if the step is
// ambiguous or a wildcard.
inline fn Outline.find(self, level: LevelId, step: Step) -> FieldId? {
  proved require level < @buckets.size
  claim never panics
  claim terminates
  claim if result is some(id) { id < @field_count }

  number = step.number()
  id = @buckets[level][number % bucket_count]
  Field { size, earlier, .. } = @fields[id]
  if Int(@fields[id].number) == number and earlier == 0 and size > 0 and step.occurrence() == 0 {
    return id
  }

  @find_among(id, step)
}

// The same for a bucket of several fields, or of a removed one.
fn Outline.find_among(self, last: FieldId, step: Step) -> FieldId? {
  proved require last < @field_count
  claim never panics
  claim terminates
  claim if result is some(found) { found < @field_count }

  if step.is_wildcard() { return none }
  var count = 0, id: FieldId = last
  for _steps in 0..@field_count {
    // The ranks fall, so the walk reaches field 0 before it runs out of steps.
    invariant id < @field_count and @ranks[id] < @field_count - _steps and 0 <= count <= _steps

    if id == 0 { break }
    count += Int(@fields[id].has_number(step.number()))
    id = @fields[id].earlier
  }

  if count > 1 and step is :field(_) { return none }
  id = last
  for _steps in 0..@field_count {
    // So does this one.
    invariant id < @field_count
      and @ranks[id] < @field_count - _steps
      and -_steps <= count <= max_fields

    if id == 0 { break }
    if @fields[id].has_number(step.number()) {
      count -= 1
      if count == step.occurrence() { return id }
    }

    id = @fields[id].earlier
  }

  0
}

fn Field.has_number(self, number: FieldNumber) -> Bool { (Int(@number) == number) & (@size > 0) }

// Reads the message that's in a field, and returns false if it can't be outlined.
fn Outline.open(edit self, message: [u8], parent: LevelId, id: FieldId) -> Bool {
  proved require @is_for(message.size), id < @field_count
  claim never panics
  claim terminates
  claim (not result and @buckets.is_empty()) or @extends(old self)

  start = Size.of(Int(@starts[id])) else return false
  token = wire.read_token(message, start) else return false
  if token.wire_type is not :bytes { return false }
  level = Level {
    field: id,
    parent,
    tag_size: u8(token.tag_end - start),
    width: u8(token.payload_start - token.tag_end),
    length: i32(token.end - token.payload_start),
  }

  if not @read_level(message, level, token.payload_start) { return false }
  @fields[id].inner = u8(@buckets.size - 1)
  true
}

// Adds a level whose fields begin at `start`. If it can't, it forgets everything.
fn Outline.read_level(edit self, message: [u8], level: Level, start: Size) -> Bool {
  proved require start + level.length <= message.size <= max_message_size
  proved require level.field < @field_count, level.next == 0
  claim never panics
  claim terminates
  claim if not result { @buckets.is_empty() }
  claim if result { @has_added(level, old self) }

  if @buckets.size == max_levels { return @give_up() }
  @is_copy_stale = true
  @levels[@buckets.size] = level
  @buckets.push([0; bucket_count])
  end = start + Int(level.length)
  var at: Size = start
  while at < end {
    decreases end - at

    at = @read_usual_fields(message, at, end)
    if at == end { break }
    token = wire.read_token(message[..end], at) else return @give_up()
    if token.wire_type is (:group_start | :group_end) { return @give_up() }
    message.prefetch(token.end)
    (row, bucket) = (@buckets.size - 1, token.number % bucket_count)
    field = Field { number: u32(token.number), earlier: @buckets[row][bucket] }
    id = @new_field(field) else return @give_up()
    @buckets[row][bucket] = id
    @place(id, i32(at), i32(token.end - at))
    at = token.end
  }

  true
}

// Adds usual fields to the newest level while there's room, and returns where it stopped.
simd fn Outline.read_usual_fields(edit self, message: [u8], start: Size, end: Size) -> Size {
  require end <= max_message_size
  proved require start <= end <= message.size, @buckets.size > 0
  claim never panics
  claim terminates
  claim start <= result <= end
    and @field_count >= old @field_count
    and @buckets.size == old @buckets.size

  edit buckets = @buckets[@buckets.size - 1]
  edit fields = @fields[..min(@fields.size, max_fields)]
  stop = min(end, message.size - wire.lookahead)
  var at: Size = start, count: Size = @field_count
  while at < stop and count < fields.size {
    invariant every id in buckets { id < count }
    invariant are_linked(fields, @ranks, count, old @buckets.size)

    (number, size) = wire.measure_usual_field(message, at) else break
    if at + size > end { break }
    edit bucket = buckets[number % bucket_count]
    fields[count] = Field { number: u32(number), size: i32(size), earlier: bucket }
    @ranks = proof_only(with_rank_after(@ranks, bucket))
    @starts[count] = i32(at)
    bucket = u16(count)
    count += 1
    at += size
  }

  @field_count = count
  at
}

// Adds a field that no bucket leads to yet. It returns none if the outline is full.
inline fn Outline.new_field(edit self, field: Field) -> FieldId? {
  proved require field.earlier < max(@field_count, 1), field.inner == 0
  claim never panics
  claim (result is none) == (old @field_count == max_fields)
  claim if result is some(id) {
    id == old @field_count
      and @field_count == id + 1
      and @ranks == with_rank_after(old @ranks, field.earlier)
  }

  if @field_count >= max_fields { return none }
  if @field_count == @fields.size { @fields.grow_by(64, Field {}) }
  @fields[@field_count] = field
  @ranks = proof_only(with_rank_after(@ranks, field.earlier))
  @field_count += 1
  u16(@field_count - 1)
}

inline fn Outline.place(edit self, id: FieldId, start: Start, size: FieldSize) {
  proved require id < @field_count

  @starts[id] = start
  @fields[id].size = size
  if size >= large_size { @large_fields.push(id) }
}

// Lists a field that a batch has added, and returns false if the outline is full.
inline fn Outline.add(
  edit self,
  level: LevelId,
  number: u32,
  start: Start,
  size: FieldSize,
) -> Bool {
  proved require level < @buckets.size
  claim never panics
  claim terminates
  claim @buckets.size == old @buckets.size and @levels[0].length == old @levels[0].length

  if @levels[level].way == number { @levels[level].way = 0 }
  bucket = Int(number) % bucket_count

  // A bucket goes from its last field to its first. Any removed ones next to the new field drop
  // out.
  var later: FieldId = 0, earlier: FieldId = @buckets[level][bucket]
  for _steps in 0..@field_count {
    // As in `find_among`, the walk never runs out of steps.
    invariant earlier < @field_count
      and @ranks[earlier] < @field_count - _steps
      and later < @field_count
      and (later == 0 or @ranks[earlier] < @ranks[later])

    if earlier == 0 or (@fields[earlier].size > 0 and @starts[earlier] <= start) { break }
    if @fields[earlier].size > 0 { later = earlier }
    earlier = @fields[earlier].earlier
  }

  id = @new_field(Field { number, earlier }) else return false
  if later == 0 { @buckets[level][bucket] = id } else { @fields[later].earlier = id }
  @place(id, start, size)
  true
}
