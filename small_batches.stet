// Applies a small batch with the help of an outline, and brings the outline up to date. It takes
// few branches that depend on the edits, since the processor can't guess those.
part of outline

// There's a patch for each edit, and one for each length whose width changes. The runs around them
// have to fit in a row of lanes.
const lanes = 16
const max_patches = lanes - 1

// A field of up to this many bytes is encoded while it's planned, and is written as one vector.
const window = 32

// This keeps every shift within an i32, even in a batch that turns out to conflict.
const max_payload_size = max_message_size / lanes

type PatchStart = i32 where -1 <= it <= 3 * max_message_size
type Shift = i32 where -max_message_size <= it <= max_message_size
type NewSize = i32 where 0 <= it <= max_payload_size + max_head_size

// Replaces `old_size` bytes of the message at `at` with `new_size` bytes, which end up at `offset`.
// An edit's patch has the edit's position in the batch. It adds a field with this `number` to
// `level`, or else rewrites `field`.
data SmallPatch {
  at: PatchStart = 0,
  old_size: FieldSize = 0,
  new_size: NewSize = 0,
  offset: i32 = 0,
  number: u32 = 0,
  field: FieldId = 0,
  level: LevelId = 0,
  bytes: [u8; window] = [0; window],
}

// A level's length after the batch. It took `old_width` bytes from `at`, and will take `width`
// bytes from `offset`.
data NewLength {
  value: Length = 0,
  at: PatchStart = 0,
  offset: i32 = 0,
  old_width: u8 = 0,
  width: u8 = 0,
  is_changed: Bool = false,
}

pub type SmallPlan {
  patches: [SmallPatch; lanes] = [SmallPatch {}; lanes],
  order_codes: [Int; lanes] = [0; lanes],        // These sort the patches.
  additions: u32 = 0,                            // This has a bit for each patch that adds a field.
  growths: [Int; max_levels] = [0; max_levels],  // The change in each level's length.
  lengths: [NewLength; max_levels] = [NewLength {}; max_levels],
  level_count: Size = 0,
  // Run i has `sizes[i]` bytes from `sources[i]` in the message, which shift by `shifts[i]` within
  // it. Of those, `kept[i]` survive. The others are lengths, which are carried along and then
  // overwritten.
  sources: [i32; lanes] = [0; lanes],
  sizes: [i32; lanes] = [0; lanes],
  shifts: [i32; lanes] = [0; lanes],
  kept: [i32; lanes] = [0; lanes],
  run_count: Size = 0,
}

pub fn SmallPlan.new() -> SmallPlan { SmallPlan {} }

// Overwrites the fields that earlier batches encoded, whether or not they were then applied.
pub fn SmallPlan.wipe(edit self) {
  claim @is_wiped()

  for edit patch in @patches { patch.bytes.fill(0) }
}

// The runs, for a message that goes from `old_start` in its buffer to `start`.
pub spec fn SmallPlan.runs(self, old_start: Int, start: Int) -> [Run] {
  opaque

  claim result.size == min(@run_count, lanes)
  claim every i in 0..result.size { result[i] == @run(i, old_start, start) }

  range_list(0, min(@run_count, lanes)).map(i => @run(i, old_start, start))
}

spec fn SmallPlan.run(self, i: Int, old_start: Int, start: Int) -> Run {
  require 0 <= i < lanes

  Run { source: old_start + @sources[i], target: start + @sources[i] + @shifts[i], size: @sizes[i] }
}

// Whether a patch replaces this byte of the old message.
spec fn SmallPlan.replaces(self, at: Int) -> Bool {
  any i in 0..min(@run_count - 1, lanes) {
    @patches[i].at <= at < @patches[i].at + @patches[i].old_size
  }
}

// Whether this byte of the old message is part of a length that changes.
spec fn SmallPlan.changes_length(self, at: Int) -> Bool {
  any id in 1..min(@level_count, max_levels) {
    @lengths[id].is_changed and @lengths[id].at <= at < @lengths[id].at + @lengths[id].old_width
  }
}

// Whether every byte of the old message is in a run, or is replaced by a patch.
spec fn SmallPlan.covers(self, old_size: Int) -> Bool {
  every at in 0..old_size {
    @replaces(at)
      or any i in 0..min(@run_count, lanes) { @sources[i] <= at < @sources[i] + @sizes[i] }
  }
}

// Whether each run is in its place in the edited message, apart from the lengths that change.
spec fn SmallPlan.has_placed(self, edited: [u8], message: [u8]) -> Bool {
  every i in 0..min(@run_count, lanes) {
    every at in Int(@sources[i])..@sources[i] + @sizes[i] {
      0 <= at < message.size
        and 0 <= at + @shifts[i] < edited.size
        and (@changes_length(at) or edited[at + @shifts[i]] == message[at])
    }
  }
}

// Every byte that this plan doesn't replace is in the edited message, and in its old order.
pub spec fn SmallPlan.has_kept(self, edited: [u8], message: [u8]) -> Bool {
  opaque

  @covers(message.size)
    and @has_placed(edited, message)
    and runs.are_in_order(@runs(0, 0), max(message.size, edited.size))
}

// Plans the batch, and returns the size of the edited message. It returns none if it declines.
pub simd fn SmallPlan.make(
  edit self,
  message: [u8],
  batch: [Edit],
  edit outline: Outline,
) -> Size? {
  claim never panics
  claim terminates
  claim if result is some(size) {
    @is_ready(batch, message.size, size) and @goes_with(outline, batch.size)
  }

  simd512.enable()
  if batch.size > max_patches or not outline.recall(message) { return none }
  size = @plan(message, batch, edit outline)
  if size is none and outline.is_copy_stale { outline.copy_bytes(message) }
  size
}

inline fn SmallPlan.plan(edit self, message: [u8], batch: [Edit], edit outline: Outline) -> Size? {
  require batch.size <= max_patches
  proved require outline.is_for(message.size)
  claim never panics
  claim terminates
  claim outline.buckets.is_empty() or outline.is_for(message.size)
  claim if result is some(size) {
    @is_ready(batch, message.size, size) and @goes_with(outline, batch.size)
  }

  @order_codes = [Int.max_value(); lanes]
  @growths = [0; max_levels]
  @additions = 0
  for index, change in batch {
    if not @plan_edit(message, change, index, edit outline) { return none }
  }

  patch_count = try @plan_lengths(outline, batch.size)
  size = try @list_runs(outline, patch_count, message.size)
  proof turns_are_ordered(self, message.size, size)
  if not @place_lengths() { return none }
  size
}

inline fn SmallPlan.plan_edit(
  edit self,
  message: [u8],
  change: Edit,
  index: Size,
  edit outline: Outline,
) -> Bool {
  require index < max_patches
  proved require are_fresh(@order_codes, index),
    are_bounded(@growths, index),
    @additions < 1 << index
  proved require outline.is_for(message.size)
  claim never panics
  claim terminates
  claim (not result and outline.buckets.is_empty()) or outline.extends(old outline)
  claim if result {
    patch = @patches[index]
    are_fresh(@order_codes, index + 1)
      and is_patch_for(patch, change)
      and patch.field < outline.field_count
      and patch.level < outline.buckets.size
      and are_bounded(@growths, index + 1)
      and @additions < 2 << index
  }

  claim every i in 0..index { @patches[i] == (old @patches)[i] }

  edit patch = @patches[index]
  var level: LevelId = 0, field: FieldId = 0, at: i32 = 0, old_size: i32 = 0, new_size: i32 = 0
  match change {
    :replace(path, value) => {
      (level, field) = outline.locate(message, path) else return false
      if field == 0 { return false }
      (at, old_size) = (outline.starts[field], outline.fields[field].size)
      new_size = encode(edit patch.bytes, path[path.size - 1].number(), value) else return false
    }
    :remove(path) => {
      (level, field) = outline.locate(message, path) else return false
      if field == 0 { return false }
      (at, old_size) = (outline.starts[field], outline.fields[field].size)
    }
    :insert_before(path, number, value) => {
      (level, field) = outline.locate(message, path) else return false
      if field == 0 { return false }
      (at, field) = (outline.starts[field], 0)
      new_size = encode(edit patch.bytes, number, value) else return false
      patch.number = u32(number)
      @additions |= u32(1) << index
    }
    :append(path, number, value) => {
      :reached(inner) = outline.descend(message, path) else return false
      level = inner
      around = outline.levels[level].field
      at = outline.starts[around] + outline.fields[around].size
      new_size = encode(edit patch.bytes, number, value) else return false
      patch.number = u32(number)
      @additions |= u32(1) << index
    }
  }

  (patch.at, patch.old_size, patch.new_size) = (at, old_size, new_size)
  (patch.field, patch.level) = (field, level)
  @order_codes[index] = order_code(at, level, old_size > 0, index)
  @growths[level] += Int(new_size) - Int(old_size)
  true
}

// A number that sorts a patch by its offset. Patches at one offset go in this order: those at the
// ends of inner messages, insertions, and then a rewrite. The low bits are the patch's index.
inline fn order_code(at: i32, level: LevelId, is_rewrite: Bool, index: Size) -> Int {
  require index < lanes
  claim patch_of(result) == index

  ((Int(at) * max_levels + max_levels - 1 - Int(level)) * 2 + Int(is_rewrite)) * lanes + index
}

// Returns the size of a field, and writes it if it fits the window. It declines a group or a
// huge payload.
inline fn encode(edit out: [u8; window], number: FieldNumber, value: Value) -> NewSize? {
  claim never panics
  claim if result is some(size) { size == wire.field_size(number, value) }

  // This is a varint's tag, whose code is 0. The other cases add their own to its first byte.
  tag_size = wire.write_small_varint_loosely(edit out, 0, number * 8)
  match value {
    :varint(n) => i32(tag_size + wire.write_varint_loosely(edit out, tag_size, n))
    :fixed64(n) => {
      out[0] |= WireType.fixed64.code()
      out.store_le64(tag_size, n)
      i32(tag_size + 8)
    }
    :fixed32(n) => {
      out[0] |= WireType.fixed32.code()
      out.store_le32(tag_size, n)
      i32(tag_size + 4)
    }
    :bytes(payload) => {
      if payload.size > max_payload_size { return none }
      if payload.size > window - tag_size - 1 { return i32(wire.field_size(number, value)) }
      out[0] |= WireType.bytes.code()
      out[tag_size] = u8(payload.size)
      out[tag_size + 1..tag_size + 1 + payload.size].copy_from(payload)
      i32(tag_size + 1 + payload.size)
    }
    :group(_) => none
  }
}

// Finds the new lengths, from the inside out, and returns how many patches there now are.
inline fn SmallPlan.plan_lengths(edit self, outline: Outline, edit_count: Size) -> Size? {
  proved require edit_count <= max_patches, are_fresh(@order_codes, edit_count)
  proved require are_bounded(@growths, edit_count), @names_fields_of(outline, edit_count)
  claim never panics
  claim if result is some(count) {
    edit_count <= count <= max_patches
      and are_fresh(@order_codes, count)
      and @names_fields_of(outline, count)
      and @level_count == outline.buckets.size
      and every id in 1..@level_count { @lengths[id].has_room() }
  }

  claim every i in 0..edit_count { @patches[i] == (old @patches)[i] }

  var count = edit_count
  @level_count = outline.buckets.size
  for id in reverse 1..@level_count {
    invariant @names_fields_of(outline, count) and are_bounded(@growths, 2 * lanes - id)

    level = outline.levels[id]
    growth = @growths[id]

    // Only edits that conflict can remove more than there is.
    length = Int(level.length) + growth
    if not 0 <= length <= max_message_size { return none }

    // A length that's still right keeps its bytes, even if they're padded.
    shortest = u8(wire.varint_size(u64(length)))
    width = if growth == 0 { level.width } else { shortest }
    at = outline.starts[level.field] + i32(level.tag_size)
    @lengths[id] = NewLength {
      value: i32(length),
      at,
      old_width: level.width,
      width,
      is_changed: growth != 0,
    }

    @growths[level.parent] += growth + Int(width) - Int(level.width)
    if width != level.width {
      if count >= max_patches { return none }
      edit patch = @patches[count]
      patch.at = at
      (patch.old_size, patch.new_size, patch.field) = (i32(level.width), i32(width), 0)
      @order_codes[count] = order_code(patch.at, 0, true, count)
      count += 1
    }
  }

  count
}

// Lists the runs of the message, gives each patch its offset, and returns the new size. It declines
// if two patches overlap, or one rewrites a field that a path has gone into. Every conflict is one
// or the other.
inline fn SmallPlan.list_runs(
  edit self,
  outline: Outline,
  patch_count: Size,
  message_size: Size,
) -> Size? {
  require patch_count <= max_patches
  proved require are_fresh(@order_codes, patch_count), @names_fields_of(outline, patch_count)
  claim never panics
  claim terminates
  claim if result is some(size) {
    @run_count == patch_count + 1 and @has_runs(message_size, size)
  }

  claim every i in 0..lanes {
    @patches[i] == SmallPatch { ..(old @patches)[i], offset: @patches[i].offset }
  }

  sort_codes(edit @order_codes, patch_count)
  @sources = [i32.max_value(); lanes]
  var source: i32 = 0, shift = 0
  for i in 0..patch_count {
    invariant 0 <= source <= 5 * max_message_size
      and -source <= shift <= i * (max_payload_size + max_head_size)

    invariant if i == 0 { source == 0 and shift == 0 } else { @sources[0] == 0 and @shifts[0] == 0 }
    invariant every k in 0..i { @sizes[k] >= 0 and @ends_at_patch(k) }
    invariant every k in 1..i { @begins_after_patch(k - 1, @sources[k], @shifts[k]) }
    invariant i == 0 or @begins_after_patch(i - 1, source, shift)

    proof no_patch_is_listed_twice(@order_codes, patch_count, i)
    edit patch = @patches[@order_codes[i] & (lanes - 1)]
    if patch.at < source or outline.fields[patch.field].inner != 0 { return none }
    (@sources[i], @sizes[i], @shifts[i]) = (source, patch.at - source, i32(shift))
    patch.offset = i32(Int(patch.at) + shift)
    source = patch.at + patch.old_size
    shift += Int(patch.new_size) - Int(patch.old_size)
  }

  size = message_size + shift
  if message_size > max_message_size or size > max_message_size or Int(source) > message_size {
    return none
  }

  (@sources[patch_count], @shifts[patch_count]) = (source, i32(shift))
  @sizes[patch_count] = i32(message_size) - source
  @run_count = patch_count + 1
  size
}

inline fn sort_codes(edit codes: [Int; lanes], count: Size) {
  require count <= max_patches
  proved require are_fresh(codes, count)
  claim lists_each_once(codes, count)

  proof fresh_codes_list_each_once(codes, count)
  if count <= 8 {
    sort_first_eight(edit codes)
  } else {
    codes[..count].sort()
    proof permutes(codes, old codes, count)
  }
}

// Finds where each length goes, and takes those that are carried along and overwritten out of their
// runs' surviving bytes. No proof relies on the outline's positions, so this checks that each
// length is inside one run or fits between two, and declines if one doesn't.
inline fn SmallPlan.place_lengths(edit self) -> Bool {
  proved require @is_ordered(max_message_size, max_message_size), @level_count <= max_levels
  proved require every id in 1..@level_count { @lengths[id].has_room() }
  claim never panics
  claim if result {
    every id in 1..@level_count { @lengths[id].has_room() and @is_placed(@lengths[id]) }
  }

  @kept = @sizes
  for id in 1..@level_count {
    invariant every i in 0..@run_count { @kept[i] >= -255 * id }

    NewLength { at, width, old_width, is_changed, .. } = @lengths[id]
    run = (lanes_where(@sources, source => source < at) >> 1).count_ones()
    if run >= @run_count or at < @sources[run] { return false }
    end = Int(@sources[run]) + Int(@sizes[run])
    offset = Int(at) + Int(@shifts[run])
    if width == old_width {
      if Int(at) + Int(width) > end { return false }
      @kept[run] -= i32(width) * i32(Int(is_changed))
    } else if Int(at) != end
        or run + 1 == @run_count
        or offset + Int(width) > Int(@sources[run + 1]) + Int(@shifts[run + 1]) {
      return false
    }

    @lengths[id].offset = i32(offset)
  }

  true
}

// This is a sorting network, which takes no branch.
inline fn sort_first_eight(edit codes: [Int; lanes]) {
  claim every count in 0..=8 {
    if lists_each_once(old codes, count) { lists_each_once(codes, count) }
  }

  order_pair(edit codes, 0, 2)
  order_pair(edit codes, 1, 3)
  order_pair(edit codes, 4, 6)
  order_pair(edit codes, 5, 7)
  order_pair(edit codes, 0, 4)
  order_pair(edit codes, 1, 5)
  order_pair(edit codes, 2, 6)
  order_pair(edit codes, 3, 7)
  order_pair(edit codes, 0, 1)
  order_pair(edit codes, 2, 3)
  order_pair(edit codes, 4, 5)
  order_pair(edit codes, 6, 7)
  order_pair(edit codes, 2, 4)
  order_pair(edit codes, 3, 5)
  order_pair(edit codes, 1, 4)
  order_pair(edit codes, 3, 6)
  order_pair(edit codes, 1, 2)
  order_pair(edit codes, 3, 4)
  order_pair(edit codes, 5, 6)
}

inline fn order_pair(edit codes: [Int; lanes], low: Size, high: Size) {
  require low < high < lanes
  claim every count in 0..=8 {
    if lists_each_once(old codes, count) { lists_each_once(codes, count) }
  }

  (codes[low], codes[high]) = (min(codes[low], codes[high]), max(codes[low], codes[high]))
  prove every count in 0..=8 {
    if lists_each_once(old codes, count) { lists_each_once(codes, count) }
  } by {
    exchanges(codes, old codes, count, low, high)
  }
}

// Returns a bit for each lane that passes a test.
inline fn lanes_where(row: [i32; lanes], test: fn(i32) -> Bool) -> u32 {
  claim result < 1 << lanes
  claim every k in 0..lanes { has_bit32(result, k) == test(row[k]) }

  var bits: u32 = 0
  for k in 0..lanes {
    bits |= if test(row[k]) { u32(1) << k } else { 0 }
  }

  bits
}

// Edits the message that was planned for, and returns its new start and how many bytes moved.
pub simd fn SmallPlan.carry_out(
  self,
  edit buffer: [u8],
  old_start: Size,
  old_size: Size,
  size: Size,
  batch: [Edit],
  edit outline: Outline,
) -> (Size, Int) {
  proved require @is_ready(batch, old_size, size),
    old_start + old_size <= buffer.size,
    size <= buffer.size,
    @goes_with(outline, batch.size)
  claim never panics
  claim terminates
  claim result.0 + size <= buffer.size
  claim @has_kept(buffer[result.0..result.0 + size], (old buffer)[old_start..old_start + old_size])

  claim SmallPlan.move_runs.calls.size == 1

  simd512.enable()
  proof turns_are_ordered(self, old_size, size)
  start = @cheapest_start(old_start, buffer.size - size, old_size)
  moved = @move_runs(edit buffer, old_start, start)
  proof have_been_placed(self, buffer, old buffer, old_size, size, old_start, start)
  outline.is_copy_stale = true
  @shift_starts(edit outline)
  edit message = buffer[start..start + size]
  spec original = (old buffer)[old_start..old_start + old_size]
  @write_fields(edit message, batch, edit outline, proof_only(original))
  @write_lengths(edit message, edit outline, proof_only(original))
  proof all_are_kept(self, message, original)
  prove every i in 0..batch.size { 0 <= @patches[i].offset <= size } by {
    fits_between_runs(self, old_size, size, i)
  }

  if @list_additions(edit outline, proof_only(batch.size)) {
    outline.copy_bytes(message)
  } else {
    outline.forget()
  }

  (start, moved)
}

// Chooses as `moves.cheapest_start` does.
inline fn SmallPlan.cheapest_start(
  self,
  old_start: Size,
  last_start: Size,
  old_size: Size,
) -> Size {
  proved require @run_count <= lanes, old_size <= max_message_size
  proved require every i in 0..@run_count { Int(@shifts[i]).abs() <= max_message_size }
  proved require old_start - last_start <= max_message_size
  claim never panics
  claim terminates
  claim result <= last_start and (result - old_start).abs() <= max_message_size

  // Usually one run has over half of the bytes, and then no other start can do as well.
  half = i32(old_size / 2)
  all = (u32(1) << @run_count) - 1
  largest = lanes_where(@kept, kept => kept > half) & all
  if largest != 0 {
    proof lowest_lane(largest, @run_count)
    start = old_start - Int(@shifts[largest.trailing_zeros()])
    if 0 <= start <= last_start { return start }
  }

  var best = Anchor { start: min(old_start, last_start), size: 0 }
  for shift in @shifts[..@run_count] {
    invariant 0 <= best.start <= last_start and (best.start - old_start).abs() <= max_message_size

    var anchor = Anchor { start: old_start - Int(shift), size: 0 }
    if anchor.start < 0 or anchor.start > last_start { continue }
    var sharing = lanes_where(@shifts, other => other == shift) & all
    while sharing != 0 {
      invariant sharing <= all and anchor.start == old_start - shift
      invariant anchor.size.abs() <= (all - sharing) * (1 << 31)
      decreases sharing

      proof lowest_lane(sharing, @run_count)
      anchor.size += Int(@kept[sharing.trailing_zeros()])
      sharing &= sharing - 1
    }

    if anchor.beats(best, old_start) { best = anchor }
  }

  best.start
}

// Moves the runs that go left from the first on, and then those that go right from the last back.
inline fn SmallPlan.move_runs(self, edit buffer: [u8], old_start: Size, start: Size) -> Int {
  spec listed = @runs(old_start, start)

  proved require @run_count <= lanes, runs.are_in_order(listed, buffer.size)
  proved require (start - old_start).abs() <= max_message_size
  claim never panics
  claim terminates

  // No run is overwritten, either before it has moved or after.
  claim have_arrived(listed, buffer, old buffer)

  // Each copy takes just a run, straight to its place, and no byte that an earlier one took.
  claim before moves.move_bytes(_, from, to, size) {
    runs.is_direct(listed, from, to, size) and moves.is_first_copy(from, size)
  }

  staying = i32(old_start - start)
  all = (u32(1) << @run_count) - 1
  var left = lanes_where(@shifts, shift => shift < staying) & all
  var right = lanes_where(@shifts, shift => shift > staying) & all
  var moved = 0
  proof {
    masks_lanes(lanes_where(@shifts, shift => shift < staying), @run_count)
    masks_lanes(lanes_where(@shifts, shift => shift > staying), @run_count)
    none_has_left(buffer, listed, left, right)
  }

  for _remaining in reverse 0..(left | right).count_ones() {
    // A run is intact at its source while it has a bit, and at its target once it has none.
    invariant (left | right).count_ones() == _remaining
    invariant is_partway(buffer, old buffer, listed, left, right)
    invariant left <= all and right <= all and moved.abs() <= (64 - _remaining) * (1 << 31)
    invariant every moves.move_bytes(_, from, _, size) returned _ {
      are_apart_from(listed, left, right, from, size)
    }

    first_left = left.trailing_zeros()
    last_right = right.bit_width() - 1
    i = (if left != 0 { first_left } else { last_right }) & (lanes - 1)
    proof picks_next(left, right, @run_count, i)
    spec (was, was_left, was_right) = (buffer, left, right)
    prove listed[i].shift() != 0 by { is_waiting(buffer, old buffer, listed, left, right, i) }
    left &= ~(u32(1) << i)
    right &= ~(u32(1) << i)
    source = Int(@sources[i])
    target = start + source + Int(@shifts[i])
    moves.move_bytes(edit buffer, old_start + source, target, Int(@sizes[i]))
    proof moves_run(buffer, was, old buffer, listed, was_left, was_right, left, right, i)
    moved += Int(@kept[i])
  }

  prove left == 0 and right == 0
  proof all_have_arrived(buffer, old buffer, listed)
  moved
}

// Moves each field's start with the run that it's in.
inline fn SmallPlan.shift_starts(self, edit outline: Outline) {
  proved require @is_ordered(max_message_size, max_message_size)
  claim never panics

  for block in 0..outline.field_count.ceil_div(64) {
    edit starts = outline.starts[block * 64..block * 64 + 64]
    var rows: [[Start; 16]; 4] = [[0; 16]; 4], shifts: [[Shift; 16]; 4] = [[0; 16]; 4]
    for r in 0..4 {
      for k in 0..16 { rows[r][k] = starts[r * 16 + k] }
    }

    for i in 1..@run_count {
      source = @sources[i]
      shift: Shift = @shifts[i]
      for r in 0..4 {
        for k in 0..16 {
          shifts[r][k] = if source > rows[r][k] { shifts[r][k] } else { shift }
        }
      }
    }

    // A start that's right stays in range by itself. This spares the proofs from relying on that.
    for r in 0..4 {
      for k in 0..16 {
        starts[r * 16 + k] = (rows[r][k] + shifts[r][k]).clamp(-1, max_message_size)
      }
    }
  }
}

// Writes the new fields, and notes the sizes of those that were rewritten.
inline fn SmallPlan.write_fields(
  self,
  edit message: [u8],
  batch: [Edit],
  edit outline: Outline,
  original: ProofOnly<[u8]>,
) {
  proved require @is_ready(batch, original.size, message.size), @has_placed(message, original)
  proved require @goes_with(outline, batch.size), outline.is_copy_stale
  claim never panics
  claim terminates
  claim @has_placed(message, original)
  claim outline.is_for(message.size) and @goes_with(outline, batch.size)

  for index, patch in @patches[..batch.size] {
    // The patch goes between two runs, so writing it spares them all.
    proof fits_between_runs(self, original.size, message.size, index)
    at = Int(patch.offset)
    size = Int(patch.new_size)
    if size <= window and 0 <= at <= message.size - window {
      write_window(edit message, at, patch.bytes, u8(size))
    } else if batch[index].new_field() is some((number, value)) {
      wire.write_field(edit message[at..at + size], number, value)
      if size >= large_size and patch.field != 0 { outline.large_fields.push_unique(patch.field) }
    }

    // An addition writes to field 0, whose size is set afterward.
    outline.fields[patch.field].size = patch.new_size
  }

  outline.fields[0].size = i32(message.size + 1)
  outline.levels[0].length = i32(message.size)
}

// Writes the first `count` of the bytes, as one vector.
inline fn write_window(edit out: [u8], at: Size, bytes: [u8; window], count: u8) {
  require at + window <= out.size
  claim agree_outside(out, old out, at, at + count)

  var row = [u8(0); window]
  for k in 0..window { row[k] = out[at + k] }
  for k in 0..window {
    row[k] = if u8(k) < count { bytes[k] } else { row[k] }
  }

  for k in 0..window { out[at + k] = row[k] }
}

// Writes the new lengths, and notes them in the outline.
inline fn SmallPlan.write_lengths(
  self,
  edit message: [u8],
  edit outline: Outline,
  original: ProofOnly<[u8]>,
) {
  proved require @has_runs(original.size, message.size),
    @has_lengths(),
    @has_placed(message, original)
  proved require @level_count == outline.buckets.size, outline.is_copy_stale
  claim never panics
  claim terminates
  claim @has_placed(message, original)
  claim outline.extends(old outline)

  for id in 1..@level_count {
    NewLength { value, offset, width, is_changed, .. } = @lengths[id]
    edit level = outline.levels[id]
    (level.length, level.width) = (value, width)
    outline.fields[level.field].size = i32(level.tag_size) + i32(width) + value

    // None of the bytes are written if the length is still right.
    count = Int(width) * Int(is_changed)
    proof spares_all_but_the_length(self, original.size, message.size, id)
    var at = Int(offset)
    if 0 <= at <= message.size - 4 {
      write_short_varint(edit message, at, value, count)
    } else if is_changed {
      wire.write_varint(edit message, edit at, u64(value))
    }
  }
}

// Writes a varint of `count` bytes, as one word.
inline fn write_short_varint(edit out: [u8], at: Size, value: Length, count: Size) {
  require at + 4 <= out.size
  claim agree_outside(out, old out, at, at + count)

  n = u32(value)
  mask = u32((u64(1) << (8 * min(count, 4))) - 1)

  // This puts each seven bits of n in a byte. The bits from 7, 14 and 21 up end up counted two,
  // four and eight times, which shifts them by one, two and three places. Then every byte but the
  // last gets its high bit.
  spread = n + (n & 0xfff_ff80) + 2 * (n & 0xfff_c000) + 4 * (n & 0xfe0_0000)
  word = spread | ((mask >> 8) & 0x80_8080)
  out.store_le32(at, (out.load_le32(at) & ~mask) | (word & mask))
}

// Returns false if the outline has no room for the new fields.
inline fn SmallPlan.list_additions(
  self,
  edit outline: Outline,
  edit_count: ProofOnly<Size>,
) -> Bool {
  proved require @names_levels_of(outline, edit_count), outline.is_copy_stale
  proved require every i in 0..edit_count { 0 <= @patches[i].offset <= max_message_size }
  claim never panics
  claim terminates
  claim outline.buckets.size == old outline.buckets.size
    and outline.levels[0].length == old outline.levels[0].length

  var additions = @additions
  while additions != 0 {
    invariant additions <= @additions
    decreases additions

    patch = @patches[additions.trailing_zeros()]
    if not outline.add(patch.level, patch.number, patch.offset, patch.new_size) { return false }
    additions &= additions - 1
  }

  true
}
