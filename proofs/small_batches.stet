// Why a small batch loses no byte. None of this relies on what the outline remembers.
part of outline

spec fn patch_of(code: Int) -> Int {
  claim 0 <= result < lanes

  code.floor_mod(lanes)
}

// The codes of the first `count` patches are still in the order that they were planned.
spec fn are_fresh(codes: [Int; lanes], count: Int) -> Bool {
  every i in 0..lanes {
    if i < count { patch_of(codes[i]) == i } else { codes[i] == Int.max_value() }
  }
}

// The first `count` codes have each of the first `count` patches, in any order.
spec fn lists_each_once(codes: [Int; lanes], count: Int) -> Bool {
  opaque

  0 <= count <= lanes
    and (every i in count..lanes { codes[i] == Int.max_value() })
    and is_permutation(codes[..count].map(code => patch_of(code)), range_list(0, count))
}

proof fn fresh_codes_list_each_once(codes: [Int; lanes], count: Int) {
  require 0 <= count <= lanes, are_fresh(codes, count)
  claim lists_each_once(codes, count)
}

proof fn permutes(after: [Int; lanes], before: [Int; lanes], count: Int) {
  require 0 <= count <= lanes,
    lists_each_once(before, count),
    is_permutation(after[..count], before[..count])
  require every i in count..lanes { after[i] == before[i] }
  claim lists_each_once(after, count)
}

proof fn exchanges(after: [Int; lanes], before: [Int; lanes], count: Int, low: Int, high: Int) {
  require 0 <= low < high < lanes, lists_each_once(before, count)
  require after[low] == min(before[low], before[high]),
    after[high] == max(before[low], before[high])
  require every i in 0..lanes { i == low or i == high or after[i] == before[i] }
  claim lists_each_once(after, count)

  if before[low] <= before[high] { prove after == before } else { permutes(after, before, count) }
}

proof fn no_patch_is_listed_twice(codes: [Int; lanes], count: Int, i: Int) {
  require lists_each_once(codes, count), 0 <= i < count <= lanes
  claim patch_of(codes[i]) < count
  claim every k in 0..i { patch_of(codes[k]) != patch_of(codes[i]) }
}

proof fn each_patch_is_listed(codes: [Int; lanes], count: Int, patch: Int) {
  require lists_each_once(codes, count), 0 <= patch < count <= lanes
  claim any i in 0..count { patch_of(codes[i]) == patch }

  prove range_list(0, count)[patch] == patch
}

// The patch has just the room that its edit needs, and takes no bytes away for an insertion.
spec fn is_patch_for(patch: SmallPatch, change: Edit) -> Bool {
  (patch.old_size == 0 or change.is_rewrite())
    and if change.new_field() is some((number, value)) {
      patch.new_size == wire.field_size(number, value)
    }
}

spec fn NewLength.has_room(self) -> Bool {
  if @is_changed { @width == wire.digit_count(u64(@value)) }
}

spec fn SmallPlan.ends_at_patch(self, i: Int) -> Bool {
  require 0 <= i < lanes

  patch = @patches[patch_of(@order_codes[i])]
  patch.at == @sources[i] + @sizes[i] and patch.offset == patch.at + @shifts[i]
}

spec fn SmallPlan.begins_after_patch(self, i: Int, source: Int, shift: Int) -> Bool {
  require 0 <= i < lanes

  patch = @patches[patch_of(@order_codes[i])]
  source == patch.at + patch.old_size and source + shift == patch.offset + patch.new_size
}

// Runs and patches take turns from one end of the message to the other, both before and after.
spec fn SmallPlan.has_runs(self, old_size: Int, size: Int) -> Bool {
  last = @run_count - 1
  0 <= last < lanes
    and lists_each_once(@order_codes, last)
    and old_size <= max_message_size
    and size <= max_message_size
    and @sources[0] == 0
    and @shifts[0] == 0
    and @sources[last] + @sizes[last] == old_size
    and old_size + @shifts[last] == size
    and (every i in 0..=last { @sizes[i] >= 0 })
    and every i in 0..last {
      @ends_at_patch(i) and @begins_after_patch(i, @sources[i + 1], @shifts[i + 1])
    }
}

// The length takes the place of its old bytes in run i, or else goes between it and the next.
spec fn SmallPlan.is_placed_in(self, length: NewLength, i: Int) -> Bool {
  require 0 <= i < lanes

  end = @sources[i] + @sizes[i]
  @sources[i] <= length.at
    and length.offset == length.at + @shifts[i]
    and if length.width == length.old_width {
      length.at + length.width <= end
    } else {
      length.at == end
        and i + 1 < min(@run_count, lanes)
        and length.offset + length.width <= @sources[i + 1] + @shifts[i + 1]
    }
}

spec fn SmallPlan.is_placed(self, length: NewLength) -> Bool {
  any i in 0..min(@run_count, lanes) { @is_placed_in(length, i) }
}

spec fn SmallPlan.has_lengths(self) -> Bool {
  @level_count <= max_levels
    and every id in 1..@level_count { @lengths[id].has_room() and @is_placed(@lengths[id]) }
}

// All that `carry_out` needs of a plan.
pub spec fn SmallPlan.is_ready(self, batch: [Edit], old_size: Int, size: Int) -> Bool {
  @has_runs(old_size, size)
    and @has_lengths()
    and batch.size < @run_count
    and every i in 0..batch.size { is_patch_for(@patches[i], batch[i]) }
}

// What follows from runs and patches taking turns.
spec fn SmallPlan.is_ordered(self, old_size: Int, size: Int) -> Bool {
  1 <= @run_count <= lanes
    and (every i in 0..@run_count {
      0 <= @sizes[i]
        and 0 <= @sources[i] <= old_size - @sizes[i]
        and 0 <= @sources[i] + @shifts[i] <= size - @sizes[i]
    })
    and every j in 0..@run_count {
      every i in 0..j {
        @sources[i] + @sizes[i] <= @sources[j]
          and @sources[i] + @sizes[i] + @shifts[i] <= @sources[j] + @shifts[j]
      }
    }
}

proof fn turns_are_ordered(plan: SmallPlan, old_size: Int, size: Int) {
  require plan.has_runs(old_size, size)
  claim plan.is_ordered(old_size, size)

  listed = plan.runs(0, 0)
  prove every i in 0..listed.size - 1 { is_before(listed[i], listed[i + 1]) }

  prove every j in 0..listed.size {
    every i in 0..j { is_before(listed[i], listed[j]) }
  }
}

proof fn runs_are_in_order(
  plan: SmallPlan,
  old_size: Int,
  size: Int,
  old_start: Int,
  start: Int,
  buffer_size: Int,
) {
  require plan.has_runs(old_size, size)
  require 0 <= old_start <= buffer_size - old_size, 0 <= start <= buffer_size - size
  claim runs.are_in_order(plan.runs(old_start, start), buffer_size)

  turns_are_ordered(plan, old_size, size)
}

// Run i is still to move if it has a bit in `left` or `right`, which says which way it goes.
spec fn is_partway(buffer: [u8], original: [u8], listed: [Run], left: u32, right: u32) -> Bool {
  opaque

  buffer.size == original.size and every i, run in listed {
    (not has_bit32(left, i) or run.shift() < 0)
      and (not has_bit32(right, i) or run.shift() > 0)
      and holds(
        buffer,
        if has_bit32(left, i) or has_bit32(right, i) { run.source } else { run.target },
        original,
        run,
      )
  }
}

// No run that's still to move has any of these bytes.
spec fn are_apart_from(listed: [Run], left: u32, right: u32, from: Int, size: Int) -> Bool {
  every i, run in listed {
    if has_bit32(left, i) or has_bit32(right, i) {
      from + size <= run.source or run.source + run.size <= from
    }
  }
}

proof fn masks_lanes(bits: u32, count: Int) {
  require 0 <= count <= lanes
  claim every k in 0..lanes {
    has_bit32(bits & u32((1 << count) - 1), k) == (k < count and has_bit32(bits, k))
  } by bits
}

proof fn lowest_lane(bits: u32, count: Int) {
  require 0 <= count <= lanes, 0 < bits < 1 << count
  claim bits.trailing_zeros() < count by bits
  claim bits & u32(bits - 1) < bits by bits
}

proof fn picks_next(left: u32, right: u32, count: Int, i: Int) {
  require 0 <= count <= lanes, left < 1 << count, right < 1 << count, (left | right) != 0
  require i == (if left != 0 { left.trailing_zeros() } else { right.bit_width() - 1 }) & (lanes - 1)
  claim 0 <= i < count by bits
  claim is_next(left, right, i) by bits
  claim every k in 0..lanes {
    has_bit32(left & ~(u32(1) << i), k) == (k != i and has_bit32(left, k))
  } by bits

  claim every k in 0..lanes {
    has_bit32(right & ~(u32(1) << i), k) == (k != i and has_bit32(right, k))
  } by bits

  claim ((left & ~(u32(1) << i)) | (right & ~(u32(1) << i))).count_ones()
    == (left | right).count_ones() - 1 by bits
}

// Run i is the first that goes left, or if there are none, the last that goes right.
spec fn is_next(left: u32, right: u32, i: Int) -> Bool {
  if has_bit32(left, i) {
    every k in 0..lanes { k >= i or not has_bit32(left, k) }
  } else {
    has_bit32(right, i) and every k in 0..lanes {
      not has_bit32(left, k) and (k <= i or not has_bit32(right, k))
    }
  }
}

proof fn none_has_left(buffer: [u8], listed: [Run], left: u32, right: u32) {
  require runs.are_in_order(listed, buffer.size)
  require every i, run in listed {
    has_bit32(left, i) == (run.shift() < 0) and has_bit32(right, i) == (run.shift() > 0)
  }

  claim is_partway(buffer, buffer, listed, left, right)
}

proof fn is_waiting(buffer: [u8], original: [u8], listed: [Run], left: u32, right: u32, i: Int) {
  require is_partway(buffer, original, listed, left, right),
    0 <= i < listed.size,
    is_next(left, right, i)
  claim listed[i].shift() != 0
}

proof fn moves_run(
  after: [u8],
  before: [u8],
  original: [u8],
  listed: [Run],
  left: u32,
  right: u32,
  next_left: u32,
  next_right: u32,
  i: Int,
) {
  require runs.are_in_order(listed, before.size),
    0 <= i < listed.size <= lanes,
    is_next(left, right, i)
  require is_partway(before, original, listed, left, right)
  require is_copy(after, before, listed[i].source, listed[i].target, listed[i].size)
  require every k in 0..lanes { has_bit32(next_left, k) == (k != i and has_bit32(left, k)) }
  require every k in 0..lanes { has_bit32(next_right, k) == (k != i and has_bit32(right, k)) }
  claim is_partway(after, original, listed, next_left, next_right)
}

proof fn all_have_arrived(buffer: [u8], original: [u8], listed: [Run]) {
  require is_partway(buffer, original, listed, 0, 0)
  claim have_arrived(listed, buffer, original)
}

proof fn have_been_placed(
  plan: SmallPlan,
  buffer: [u8],
  original: [u8],
  old_size: Int,
  size: Int,
  old_start: Int,
  start: Int,
) {
  require plan.has_runs(old_size, size), have_arrived(plan.runs(old_start, start), buffer, original)
  require 0 <= old_start <= old_start + old_size <= original.size,
    0 <= start <= start + size <= buffer.size
  claim plan.has_placed(buffer[start..start + size], original[old_start..old_start + old_size])

  turns_are_ordered(plan, old_size, size)
}

// Writing from `start` to `end` of the edited message would hit no byte that's kept.
spec fn SmallPlan.is_free(self, start: Int, end: Int) -> Bool {
  every i in 0..min(@run_count, lanes) {
    every at in Int(@sources[i])..@sources[i] + @sizes[i] {
      if start <= at + @shifts[i] < end { @changes_length(at) }
    }
  }
}

proof fn fits_between_runs(plan: SmallPlan, old_size: Int, size: Int, index: Int) {
  spec patch = plan.patches[index]

  require plan.has_runs(old_size, size), 0 <= index < plan.run_count - 1

  claim 0 <= patch.offset <= size - patch.new_size
  claim plan.is_free(patch.offset, patch.offset + patch.new_size)

  turns_are_ordered(plan, old_size, size)
  each_patch_is_listed(plan.order_codes, plan.run_count - 1, index)
}

proof fn spares_all_but_the_length(plan: SmallPlan, old_size: Int, size: Int, id: Int) {
  spec length = plan.lengths[id]

  require plan.has_runs(old_size, size), plan.has_lengths(), 1 <= id < plan.level_count

  claim 0 <= length.offset <= size - length.width
  claim plan.is_free(
    length.offset,
    length.offset + if length.is_changed { length.width } else { 0 },
  )

  turns_are_ordered(plan, old_size, size)
}

// Each byte before the end of run `last` is in a run or a patch.
proof fn covers_up_to(plan: SmallPlan, old_size: Int, size: Int, last: Int, at: Int) {
  require plan.has_runs(old_size, size), 0 <= last < plan.run_count
  require 0 <= at < plan.sources[last] + plan.sizes[last]
  decreases last
  claim plan.replaces(at)
    or any i in 0..plan.run_count { plan.sources[i] <= at < plan.sources[i] + plan.sizes[i] }

  if at < plan.sources[last] {
    if at < plan.sources[last - 1] + plan.sizes[last - 1] {
      covers_up_to(plan, old_size, size, last - 1, at)
    }
  }
}

proof fn all_are_kept(plan: SmallPlan, edited: [u8], message: [u8]) {
  require plan.has_runs(message.size, edited.size), plan.has_placed(edited, message)
  claim plan.has_kept(edited, message)

  runs_are_in_order(plan, message.size, edited.size, 0, 0, max(message.size, edited.size))
  prove every at in 0..message.size {
    plan.replaces(at)
      or any i in 0..plan.run_count { plan.sources[i] <= at < plan.sources[i] + plan.sizes[i] }
  } by {
    covers_up_to(plan, message.size, edited.size, plan.run_count - 1, at)
  }
}
