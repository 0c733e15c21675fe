// Applies a small batch with the help of an outline, and brings the outline up to date. It takes
// few branches that depend on the edits, since the processor can't guess those.
part of outline

const max_edits = 16

// There's at most one patch for each edit, and one for the length of each level.
const max_patches = max_edits + max_levels

// A patch of up to this many bytes is encoded while it's planned, and is written as one vector.
const window = 32

// Replaces `old_size` bytes of the message at `at` with `new_size` bytes, which end up at `offset`.
// An edit's patch has the edit's position in the batch.
data Patch {
  at: Int = 0,
  old_size: Int = 0,
  new_size: Int = 0,
  offset: Int = 0,
  bytes: [u8; window] = [0; window],
}

data Addition { patch: Size = 0, level: LevelId = 0, number: FieldNumber = 1 }
data Rewrite { patch: Size = 0, level: LevelId = 0, field: FieldId = 0 }

pub type SmallPlan {
  patches: [Patch; max_patches] = [Patch {}; max_patches],
  patch_count: Size = 0,
  keys: [Int; max_patches] = [0; max_patches],   // These sort the patches.
  growths: [Int; max_levels] = [0; max_levels],  // The change in each level's length.
  // The same with that of the length's own size.
  field_growths: [Int; max_levels] = [0; max_levels],
  additions: [Addition; max_edits] = [Addition {}; max_edits],
  addition_count: Size = 0,
  replacements: [Rewrite; max_edits] = [Rewrite {}; max_edits],
  replacement_count: Size = 0,
  removals: [Rewrite; max_edits] = [Rewrite {}; max_edits],
  removal_count: Size = 0,
  runs: [Run; max_patches + 1] = [Run { source: 0, offset: 0, size: 0 }; max_patches + 1],
  run_count: Size = 0,
  anchors: List<Anchor> = [],
}

pub fn SmallPlan.new() -> SmallPlan { SmallPlan {} }

// Plans the batch, and returns the size of the edited message. It returns none if it declines.
pub simd fn SmallPlan.make(
  edit self,
  message: [u8],
  batch: [Edit],
  edit outline: Outline,
) -> Size? {
  if batch.size > max_edits or not outline.recall(message) { return none }
  size = @plan(message, batch, edit outline)
  if outline.is_copy_stale { outline.copy_bytes(message) }
  size
}

inline fn SmallPlan.plan(edit self, message: [u8], batch: [Edit], edit outline: Outline) -> Size? {
  require batch.size <= max_edits

  @keys = [Int.max_value(); max_patches]
  @growths = [0; max_levels]
  (@addition_count, @replacement_count, @removal_count) = (0, 0, 0)
  for index, change in batch {
    if not @plan_edit(message, change, index, edit outline) { return none }
  }

  @patch_count = batch.size
  if not @plan_lengths(outline) or not @list_runs(message.size) { return none }
  message.size + @growths[0]
}

// Patches at one offset go in this order: the ends of inner messages, insertions and then a
// rewrite.
inline fn sort_key(at: Int, level: LevelId, is_rewrite: Bool, index: Size) -> Int {
  at * 1024 + (max_levels - 1 - Int(level)) * 64 + Int(is_rewrite) * 32 + index
}

inline fn SmallPlan.plan_edit(
  edit self,
  message: [u8],
  change: Edit,
  index: Size,
  edit outline: Outline,
) -> Bool {
  require index < max_edits

  path = change.path()
  depth = path.size - Int(change is not :append(_, _, _))
  if depth < 0 { return false }
  var level: LevelId = 0
  for step in path[..depth] {
    id = outline.find(level, step) else return false
    if id == 0 { return false }
    level = outline.enter(message, level, id) else return false
  }

  edit patch = @patches[index]
  var at = 0, old_size = 0, new_size = 0
  if change is :append(_, number, value) {
    field = outline.levels[level].field
    at = Int(outline.starts[field]) + Int(outline.fields[field].size)
    new_size = encode(edit patch.bytes, number, value) else return false
    @additions[@addition_count] = Addition { patch: index, level, number }
    @addition_count += 1
  } else {
    field = outline.find(level, path[depth]) else return false
    if field == 0 { return false }
    at = Int(outline.starts[field])
    match change {
      :replace(_, value) => {
        old_size = Int(outline.fields[field].size)
        new_size = encode(edit patch.bytes, path[depth].number(), value) else return false
        @replacements[@replacement_count] = Rewrite { patch: index, level, field }
        @replacement_count += 1
      }
      :insert_before(_, number, value) => {
        new_size = encode(edit patch.bytes, number, value) else return false
        @additions[@addition_count] = Addition { patch: index, level, number }
        @addition_count += 1
      }
      else => {
        old_size = Int(outline.fields[field].size)
        @removals[@removal_count] = Rewrite { patch: index, level, field }
        @removal_count += 1
      }
    }
  }

  (patch.at, patch.old_size, patch.new_size) = (at, old_size, new_size)
  @keys[index] = sort_key(at, level, old_size > 0, index)
  @growths[level] += new_size - old_size
  true
}

// Returns the size of a field, and writes it if it fits the window. It returns none for a group.
inline fn encode(edit out: [u8; window], number: FieldNumber, value: Value) -> Int? {
  tag_size = wire.write_small_varint_loosely(edit out, 0, number * 8)
  match value {
    :varint(n) => tag_size + wire.write_varint_loosely(edit out, tag_size, n)
    :fixed64(n) => {
      out[0] |= 1
      out.store_le64(tag_size, n)
      tag_size + 8
    }
    :fixed32(n) => {
      out[0] |= 5
      out.store_le32(tag_size, n)
      tag_size + 4
    }
    :bytes(payload) => {
      if payload.size > window - tag_size - 1 { return wire.field_size(number, value) }
      out[0] |= 2
      out[tag_size] = u8(payload.size)
      out[tag_size + 1..tag_size + 1 + payload.size].copy_from(payload)
      tag_size + 1 + payload.size
    }
    :group(_) => none
  }
}

// Finds the new lengths, from the inside out. A level always comes after its parent.
inline fn SmallPlan.plan_lengths(edit self, outline: Outline) -> Bool {
  var count = @patch_count
  for id in reverse 1..outline.levels.size {
    level = outline.levels[id]
    growth = @growths[id]
    @field_growths[id] = 0

    // A length that's still right keeps its bytes, even if they're padded.
    if growth == 0 { continue }
    length = Int(level.length) + growth
    if length < 0 { return false }
    edit patch = @patches[count]
    patch.at = Int(outline.starts[level.field]) + Int(level.tag_size)
    patch.old_size = Int(outline.fields[level.field].size) - Int(level.length) - Int(level.tag_size)
    patch.new_size = wire.write_small_varint_loosely(edit patch.bytes, 0, length)
    @keys[count] = patch.at * 1024
    count += 1
    @field_growths[id] = growth + patch.new_size - patch.old_size
    @growths[level.parent] += @field_growths[id]
  }

  @field_growths[0] = @growths[0]
  @patch_count = count
  true
}

// Lists the runs of the message, and gives each patch its offset. It returns false if two patches
// overlap, which means that their edits conflict.
inline fn SmallPlan.list_runs(edit self, message_size: Size) -> Bool {
  var order = [u8(0); max_patches + 1]
  if @patch_count <= 16 {
    for i in 0..@patch_count {
      key = @keys[i]
      var lower: u32 = 0
      for k in 0..16 {
        lower |= if @keys[k] < key { u32(1) << k } else { 0 }
      }

      order[lower.count_ones()] = u8(i)
    }
  } else {
    for i in 0..@patch_count { order[@keys.count(key => key < @keys[i])] = u8(i) }
  }

  var count = 0, source = 0, stale = 0, growth = 0, end = 0
  for i in order[..@patch_count] {
    edit patch = @patches[i]
    Patch { at, old_size, new_size, .. } = patch
    if at < end { return false }
    end = at + old_size
    patch.offset = at + growth
    @runs[count] = Run { source, offset: source + growth, size: at - source, stale }
    is_carried = (old_size == new_size) & (old_size <= window)
    count += Int(not is_carried)
    source = if is_carried { source } else { end }
    stale = if is_carried { stale + old_size } else { 0 }
    growth += new_size - old_size
  }

  @runs[count] = Run { source, offset: source + growth, size: message_size - source, stale }
  @run_count = count + 1
  true
}

// Edits the message that was planned for, and returns its new start and how many bytes moved.
pub simd fn SmallPlan.carry_out(
  edit self,
  edit buffer: [u8],
  old_start: Size,
  size: Size,
  batch: [Edit],
  edit outline: Outline,
) -> (Size, Int) {
  outline.shift(@runs[..@run_count])
  for edit run in @runs[..@run_count] { run.source += old_start }
  start = moves.cheapest_start(@runs[..@run_count], old_start, buffer.size - size, edit @anchors)
  moved = moves.move_runs(edit buffer, @runs[..@run_count], start)
  edit message = buffer[start..start + size]
  for index, patch in @patches[..@patch_count] {
    at = patch.offset
    if patch.new_size > window {
      (number, value) = batch[index].new_field() else panic("a large patch has a field")
      wire.write_field(edit message[at..at + patch.new_size], number, value)
    } else if at + window <= message.size {
      var row = [u8(0); window]
      count = u8(patch.new_size)
      for k in 0..window { row[k] = message[at + k] }
      for k in 0..window {
        row[k] = if u8(k) < count { patch.bytes[k] } else { row[k] }
      }

      for k in 0..window { message[at + k] = row[k] }
    } else {
      message[at..at + patch.new_size].copy_from(patch.bytes[..patch.new_size])
    }
  }

  if size <= max_message_size and @update(edit outline) {
    outline.copy_bytes(message)
  } else {
    outline.forget()
  }

  (start, moved)
}

// Moves each field's start with the run that it's in.
inline fn Outline.shift(edit self, runs: [Run]) {
  for block in 0..@fields.size.ceil_div(32) {
    edit starts = @starts[block * 32..block * 32 + 32]
    var row = [i32(0); 32], shifts = [i32(0); 32]
    for k in 0..32 { row[k] = starts[k] }
    for run in runs {
      source = i32(run.source)
      shift = i32(run.offset - run.source)
      for k in 0..32 {
        shifts[k] = if row[k] >= source { shift } else { shifts[k] }
      }
    }

    for k in 0..32 { starts[k] = row[k] + shifts[k] }
  }
}

// Makes the outline's fields those of the edited message, and returns false if it can't.
inline fn SmallPlan.update(self, edit outline: Outline) -> Bool {
  for id, edit level in outline.levels {
    level.length = u32(Int(level.length) + @growths[id])
    edit field = outline.fields[level.field]
    field.size = u32(Int(field.size) + @field_growths[id])
  }

  for Rewrite { patch, field, .. } in @replacements[..@replacement_count] {
    if outline.fields[field].inner != 0 { return false }
    outline.place(field, @patches[patch].offset, @patches[patch].new_size)
  }

  for Rewrite { level, field, .. } in @removals[..@removal_count] {
    if outline.fields[field].inner != 0 { return false }
    outline.remove(level, field)
  }

  for Addition { patch, level, number } in @additions[..@addition_count] {
    if not outline.add(level, number, @patches[patch].offset, @patches[patch].new_size) {
      return false
    }
  }

  true
}

inline fn Outline.place(edit self, id: FieldId, start: Int, size: Int) {
  @starts[id] = i32(start)
  @fields[id].size = u32(size)
  if size >= large_size { @large_fields.push_unique(id) }
}

inline fn Outline.remove(edit self, level: LevelId, id: FieldId) {
  Field { number, earlier, .. } = @fields[id]
  edit bucket = @levels[level].buckets[Int(number) % bucket_count]
  if bucket == id {
    bucket = earlier
  } else {
    var later: FieldId = bucket
    while @fields[later].earlier != id { later = @fields[later].earlier }
    @fields[later].earlier = earlier
  }

  @fields[id] = Field { number: 0, size: 0, earlier: @free, inner: 0 }
  @starts[id] = -1
  @free = id
}

inline fn Outline.add(
  edit self,
  level: LevelId,
  number: FieldNumber,
  start: Int,
  size: Int,
) -> Bool {
  if @free == 0 {
    if @fields.size >= max_fields { return false }
    @free = u16(@fields.size)
    @fields.push(Field { number: 0, size: 0, earlier: 0, inner: 0 })
  }

  id = @free
  @free = @fields[id].earlier
  edit bucket = @levels[level].buckets[number % bucket_count]
  var later: FieldId = 0, earlier: FieldId = bucket
  while Int(@starts[earlier]) > start {
    later = earlier
    earlier = @fields[earlier].earlier
  }

  if later == 0 { bucket = id } else { @fields[later].earlier = id }
  @fields[id] = Field { number: u32(number), size: 0, earlier, inner: 0 }
  @place(id, start, size)
  true
}
