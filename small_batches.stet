// Applies a small batch with the help of an outline, and brings the outline up to date. It takes
// few branches that depend on the edits, since the processor can't guess those.
part of outline

// There's a patch for each edit, and one for each length whose width changes. The runs around them
// have to fit in a row of lanes.
const lanes = 16
const max_patches = lanes - 1

// A field of up to this many bytes is encoded while it's planned, and is written as one vector.
const window = 32

// Replaces `old_size` bytes of the message at `at` with `new_size` bytes, which end up at `offset`.
// An edit's patch has the edit's position in the batch. It adds a field with this `number` to
// `level`, or else rewrites `field`.
data Patch {
  at: i32 = 0,
  old_size: i32 = 0,
  new_size: i32 = 0,
  offset: i32 = 0,
  number: u32 = 0,
  field: FieldId = 0,
  level: LevelId = 0,
  bytes: [u8; window] = [0; window],
}

pub type SmallPlan {
  patches: [Patch; lanes] = [Patch {}; lanes],
  keys: [Int; lanes] = [0; lanes],               // These sort the patches.
  additions: u32 = 0,                            // This has a bit for each patch that adds a field.
  growths: [Int; max_levels] = [0; max_levels],  // The change in each level's length.
  widths: [u8; max_levels] = [0; max_levels],    // The width of each new length.
  // Run i has `sizes[i]` bytes from `sources[i]` in the message, which shift by `shifts[i]` within
  // it. Of those, `kept[i]` survive. The others are lengths, which are carried along and then
  // overwritten.
  sources: [i32; lanes] = [0; lanes],
  sizes: [i32; lanes] = [0; lanes],
  shifts: [i32; lanes] = [0; lanes],
  kept: [i32; lanes] = [0; lanes],
  run_count: Size = 0,
}

pub fn SmallPlan.new() -> SmallPlan { SmallPlan {} }

// Plans the batch, and returns the size of the edited message. It returns none if it declines.
pub simd fn SmallPlan.make(
  edit self,
  message: [u8],
  batch: [Edit],
  edit outline: Outline,
) -> Size? {
  simd512.enable()
  if batch.size > max_patches or not outline.recall(message) { return none }
  size = @plan(message, batch, edit outline)
  if size is none and outline.is_copy_stale { outline.copy_bytes(message) }
  size
}

inline fn SmallPlan.plan(edit self, message: [u8], batch: [Edit], edit outline: Outline) -> Size? {
  require batch.size <= max_patches

  @keys = [Int.max_value(); lanes]
  @growths = [0; max_levels]
  @additions = 0
  for index, change in batch {
    if not @plan_edit(message, change, index, edit outline) { return none }
  }

  patch_count = try @plan_lengths(outline, batch.size)
  size = message.size + @growths[0]
  if size > max_message_size or not @list_runs(outline, patch_count, message.size) { return none }
  size
}

inline fn SmallPlan.plan_edit(
  edit self,
  message: [u8],
  change: Edit,
  index: Size,
  edit outline: Outline,
) -> Bool {
  require index < max_patches

  edit patch = @patches[index]
  var level: LevelId = 0, field: FieldId = 0, at: i32 = 0, old_size: i32 = 0, new_size: i32 = 0
  match change {
    :replace(path, value) => {
      (level, field) = outline.locate(message, path) else return false
      if field == 0 { return false }
      (at, old_size) = (outline.starts[field], outline.fields[field].size)
      new_size = encode(edit patch.bytes, path[path.size - 1].number(), value) else return false
    }
    :remove(path) => {
      (level, field) = outline.locate(message, path) else return false
      if field == 0 { return false }
      (at, old_size) = (outline.starts[field], outline.fields[field].size)
    }
    :insert_before(path, number, value) => {
      (level, field) = outline.locate(message, path) else return false
      if field == 0 { return false }
      (at, field) = (outline.starts[field], 0)
      new_size = encode(edit patch.bytes, number, value) else return false
      patch.number = u32(number)
      @additions |= u32(1) << index
    }
    :append(path, number, value) => {
      :reached(inner) = outline.descend(message, path) else return false
      level = inner
      around = outline.levels[level].field
      at = outline.starts[around] + outline.fields[around].size
      new_size = encode(edit patch.bytes, number, value) else return false
      patch.number = u32(number)
      @additions |= u32(1) << index
    }
  }

  (patch.at, patch.old_size, patch.new_size) = (at, old_size, new_size)
  (patch.field, patch.level) = (field, level)
  @keys[index] = sort_key(at, level, old_size > 0, index)
  @growths[level] += Int(new_size) - Int(old_size)
  true
}

// Patches at one offset go in this order: those at the ends of inner messages, insertions, and then
// a rewrite. The low bits are the patch's index.
inline fn sort_key(at: i32, level: LevelId, is_rewrite: Bool, index: Size) -> Int {
  ((Int(at) * max_levels + max_levels - 1 - Int(level)) * 2 + Int(is_rewrite)) * lanes + index
}

// Returns the size of a field, and writes it if it fits the window. It declines a group or a
// huge payload.
inline fn encode(edit out: [u8; window], number: FieldNumber, value: Value) -> i32? {
  tag_size = wire.write_small_varint_loosely(edit out, 0, number * 8)
  match value {
    :varint(n) => i32(tag_size + wire.write_varint_loosely(edit out, tag_size, n))
    :fixed64(n) => {
      out[0] |= 1
      out.store_le64(tag_size, n)
      i32(tag_size + 8)
    }
    :fixed32(n) => {
      out[0] |= 5
      out.store_le32(tag_size, n)
      i32(tag_size + 4)
    }
    :bytes(payload) => {
      // This keeps every shift within an i32, even in a batch that turns out to conflict.
      if payload.size > max_message_size / lanes { return none }
      if payload.size > window - tag_size - 1 { return i32(wire.field_size(number, value)) }
      out[0] |= 2
      out[tag_size] = u8(payload.size)
      out[tag_size + 1..tag_size + 1 + payload.size].copy_from(payload)
      i32(tag_size + 1 + payload.size)
    }
    :group(_) => none
  }
}

// Finds the new lengths, from the inside out, and returns how many patches there now are.
inline fn SmallPlan.plan_lengths(edit self, outline: Outline, edit_count: Size) -> Size? {
  var count = edit_count
  for id in reverse 1..outline.buckets.size {
    level = outline.levels[id]
    growth = @growths[id]

    // Only edits that conflict can remove more than there is.
    length = try Size.of(Int(level.length) + growth)

    // A length that's still right keeps its bytes, even if they're padded.
    shortest = u8(wire.varint_size(u64(length)))
    width = if growth == 0 { level.width } else { shortest }
    @widths[id] = width
    @growths[level.parent] += growth + Int(width) - Int(level.width)
    if width != level.width {
      if count >= max_patches { return none }
      edit patch = @patches[count]
      patch.at = outline.starts[level.field] + i32(level.tag_size)
      (patch.old_size, patch.new_size, patch.field) = (i32(level.width), i32(width), 0)
      @keys[count] = sort_key(patch.at, 0, true, count)
      count += 1
    }
  }

  count
}

// Lists the runs of the message, and gives each patch its offset. It returns false if two patches
// overlap, or one rewrites a field that a path has gone into. Every conflict is one or the other.
inline fn SmallPlan.list_runs(
  edit self,
  outline: Outline,
  patch_count: Size,
  message_size: Size,
) -> Bool {
  require patch_count <= max_patches

  if patch_count <= 8 { sort_first_eight(edit @keys) } else { @keys[..patch_count].sort() }
  @sources = [i32.max_value(); lanes]
  var source: i32 = 0, shift = 0
  for i in 0..patch_count {
    edit patch = @patches[@keys[i] & (lanes - 1)]
    if patch.at < source or outline.fields[patch.field].inner != 0 { return false }
    (@sources[i], @sizes[i], @shifts[i]) = (source, patch.at - source, i32(shift))
    patch.offset = i32(Int(patch.at) + shift)
    source = patch.at + patch.old_size
    shift += Int(patch.new_size) - Int(patch.old_size)
  }

  (@sources[patch_count], @shifts[patch_count]) = (source, i32(shift))
  @sizes[patch_count] = i32(message_size) - source
  @run_count = patch_count + 1
  true
}

// This is a sorting network, which takes no branch.
inline fn sort_first_eight(edit keys: [Int; lanes]) {
  var a = keys[0], b = keys[1], c = keys[2], d = keys[3]
  var e = keys[4], f = keys[5], g = keys[6], h = keys[7]
  order(edit a, edit c)
  order(edit b, edit d)
  order(edit e, edit g)
  order(edit f, edit h)
  order(edit a, edit e)
  order(edit b, edit f)
  order(edit c, edit g)
  order(edit d, edit h)
  order(edit a, edit b)
  order(edit c, edit d)
  order(edit e, edit f)
  order(edit g, edit h)
  order(edit c, edit e)
  order(edit d, edit f)
  order(edit b, edit e)
  order(edit d, edit g)
  order(edit b, edit c)
  order(edit d, edit e)
  order(edit f, edit g)
  (keys[0], keys[1], keys[2], keys[3]) = (a, b, c, d)
  (keys[4], keys[5], keys[6], keys[7]) = (e, f, g, h)
}

inline fn order(edit low: Int, edit high: Int) { (low, high) = (min(low, high), max(low, high)) }

// Returns a bit for each lane that passes a test.
inline fn lanes_where(row: [i32; lanes], test: fn(i32) -> Bool) -> u32 {
  var bits: u32 = 0
  for k in 0..lanes {
    bits |= if test(row[k]) { u32(1) << k } else { 0 }
  }

  bits
}

// Edits the message that was planned for, and returns its new start and how many bytes moved.
pub simd fn SmallPlan.carry_out(
  edit self,
  edit buffer: [u8],
  old_start: Size,
  size: Size,
  batch: [Edit],
  edit outline: Outline,
) -> (Size, Int) {
  simd512.enable()
  @count_kept(outline)
  start = @cheapest_start(old_start, buffer.size - size, outline.levels[0].length / 2)
  moved = @move_runs(edit buffer, old_start, start)
  @shift_starts(edit outline)
  edit message = buffer[start..start + size]
  @write_fields(edit message, batch, edit outline)
  @write_lengths(edit message, edit outline)
  if @list_additions(edit outline) { outline.copy_bytes(message) } else { outline.forget() }

  (start, moved)
}

// Takes each length that's carried along and overwritten out of its run's surviving bytes.
inline fn SmallPlan.count_kept(edit self, outline: Outline) {
  @kept = @sizes
  for id in 1..outline.buckets.size {
    level = outline.levels[id]
    start = outline.starts[level.field]
    run = (lanes_where(@sources, source => source <= start) >> 1).count_ones()
    is_carried = (@growths[id] != 0) & (@widths[id] == level.width)
    @kept[run] -= i32(level.width) * i32(Int(is_carried))
  }
}

// Chooses as `moves.cheapest_start` does. `half` is half of the old message's size.
inline fn SmallPlan.cheapest_start(self, old_start: Size, last_start: Size, half: i32) -> Size {
  // Usually one run has over half of the bytes, and then no other start can do as well.
  all = (u32(1) << @run_count) - 1
  largest = lanes_where(@kept, kept => kept > half) & all
  if largest != 0 {
    start = old_start - Int(@shifts[largest.trailing_zeros()])
    if 0 <= start <= last_start { return start }
  }

  var best = Anchor { start: min(old_start, last_start), size: 0 }
  for shift in @shifts[..@run_count] {
    var anchor = Anchor { start: old_start - Int(shift), size: 0 }
    if anchor.start < 0 or anchor.start > last_start { continue }
    var sharing = lanes_where(@shifts, other => other == shift) & all
    while sharing != 0 {
      anchor.size += Int(@kept[sharing.trailing_zeros()])
      sharing &= sharing - 1
    }

    if anchor.beats(best, old_start) { best = anchor }
  }

  best.start
}

// Moves the runs that go left from the first on, and then those that go right from the last back.
inline fn SmallPlan.move_runs(self, edit buffer: [u8], old_start: Size, start: Size) -> Int {
  staying = i32(old_start - start)
  all = (u32(1) << @run_count) - 1
  var left = lanes_where(@shifts, shift => shift < staying) & all
  var right = lanes_where(@shifts, shift => shift > staying) & all
  var moved = 0
  while (left | right) != 0 {
    first_left = left.trailing_zeros()
    last_right = right.bit_width() - 1
    i = (if left != 0 { first_left } else { last_right }) & (lanes - 1)
    left &= ~(u32(1) << i)
    right &= ~(u32(1) << i)
    source = Int(@sources[i])
    target = start + source + Int(@shifts[i])
    moves.move_bytes(edit buffer, old_start + source, target, Int(@sizes[i]))
    moved += Int(@kept[i])
  }

  moved
}

// Moves each field's start with the run that it's in.
inline fn SmallPlan.shift_starts(self, edit outline: Outline) {
  for block in 0..outline.field_count.ceil_div(64) {
    edit starts = outline.starts[block * 64..block * 64 + 64]
    var rows = [[i32(0); 16]; 4], shifts = [[i32(0); 16]; 4]
    for r in 0..4 {
      for k in 0..16 { rows[r][k] = starts[r * 16 + k] }
    }

    for i in 1..@run_count {
      (source, shift) = (@sources[i], @shifts[i])
      for r in 0..4 {
        for k in 0..16 {
          shifts[r][k] = if source > rows[r][k] { shifts[r][k] } else { shift }
        }
      }
    }

    for r in 0..4 {
      for k in 0..16 { starts[r * 16 + k] = rows[r][k] + shifts[r][k] }
    }
  }
}

// Writes the new fields, and notes the sizes of those that were rewritten.
inline fn SmallPlan.write_fields(self, edit message: [u8], batch: [Edit], edit outline: Outline) {
  for index, patch in @patches[..batch.size] {
    at = Int(patch.offset)
    size = Int(patch.new_size)
    if size <= window and 0 <= at <= message.size - window {
      var row = [u8(0); window]
      count = u8(size)
      for k in 0..window { row[k] = message[at + k] }
      for k in 0..window {
        row[k] = if u8(k) < count { patch.bytes[k] } else { row[k] }
      }

      for k in 0..window { message[at + k] = row[k] }
    } else if batch[index].new_field() is some((number, value)) {
      wire.write_field(edit message[at..at + size], number, value)
      if size >= large_size and patch.field != 0 { outline.large_fields.push_unique(patch.field) }
    }

    // An addition writes to field 0, whose size is set afterward.
    outline.fields[patch.field].size = patch.new_size
  }

  outline.fields[0].size = i32(message.size + 1)
  outline.levels[0].length = i32(message.size)
}

// Writes the new lengths, and notes them in the outline.
inline fn SmallPlan.write_lengths(self, edit message: [u8], edit outline: Outline) {
  for id in 1..outline.buckets.size {
    edit level = outline.levels[id]
    growth = @growths[id]
    level.length = i32(Int(level.length) + growth)
    level.width = @widths[id]
    outline.fields[level.field].size = i32(level.tag_size) + i32(level.width) + level.length
    var at = Int(outline.starts[level.field]) + Int(level.tag_size)
    length = u32(level.length)
    if 0 <= at <= message.size - 4 and length < 1 << 28 {
      // The mask covers the length's bytes, or none of them if it's still right.
      mask = u32((u64(1) << (8 * min(Int(level.width), 4))) - 1) * u32(Int(growth != 0))
      spread =
        length + (length & 0xfff_ff80) + 2 * (length & 0xfff_c000) + 4 * (length & 0xfe0_0000)
      word = spread | ((mask >> 8) & 0x80_8080)
      message.store_le32(at, (message.load_le32(at) & ~mask) | (word & mask))
    } else if growth != 0 {
      wire.write_varint(edit message, edit at, u64(length))
    }
  }
}

// Returns false if the outline has no room for the new fields.
inline fn SmallPlan.list_additions(self, edit outline: Outline) -> Bool {
  var additions = @additions
  while additions != 0 {
    patch = @patches[additions.trailing_zeros()]
    if not outline.add(patch.level, patch.number, patch.offset, patch.new_size) { return false }
    additions &= additions - 1
  }

  true
}
