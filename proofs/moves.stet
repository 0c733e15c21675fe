// Why `rearrange` loses no byte.
part of moves

// The gaps touch the patches on both sides, and each patch shifts the ones after it.
spec fn are_gaps(gaps: [Run], patches: [Patch], old_start: Int, old_size: Int, start: Int) -> Bool {
  gaps.size == patches.size + 1
    and gaps[0].source == old_start
    and gaps[0].target == start
    and gaps[patches.size].source + gaps[patches.size].size == old_start + old_size
    and every i, patch in patches { is_between(patch, gaps[i], gaps[i + 1], old_start) }
}

spec fn is_between(patch: Patch, left: Run, right: Run, old_start: Int) -> Bool {
  left.source + left.size == old_start + patch.at
    and right.source == old_start + patch.at + patch.old_size
    and right.target == left.target + left.size + patch.new_size
}

proof fn gaps_are_in_order(
  patches: [Patch],
  old_start: Int,
  old_size: Int,
  start: Int,
  buffer_size: Int,
) {
  spec gaps = gaps_between(patches, old_start, old_size, start)

  require are_in_order(patches, 0, old_size)
  require 0 <= old_start, old_start + old_size <= buffer_size
  require 0 <= start, start + old_size + growth_of(patches) <= buffer_size

  claim are_gaps(gaps, patches, old_start, old_size, start)
  claim runs.are_in_order(gaps, buffer_size)

  prove every j in 0..gaps.size {
    every i in 0..j { is_before(gaps[i], gaps[j]) }
  } by {
    chains(gaps, j)
  }
}

spec fn GapCursor.is_among(self, patches: [Patch], old_start: Int, old_size: Int) -> Bool {
  are_in_order(patches, 0, old_size)
    and old_size + growth_of(patches) <= 1 << 48
    and 0 <= @source <= old_size <= 1 << 48
    and @next <= patches.size + 1
    and if @next <= patches.size {
      gap = gaps_between(patches, old_start, old_size, 0)[@next]
      gap.source == old_start + @source and @start == -gap.shift()
    } else {
      @source == old_size
    }
}

proof fn keep_order(
  cursor: GapCursor,
  other: GapCursor,
  patches: [Patch],
  old_start: Int,
  old_size: Int,
) {
  require 0 <= old_start <= 1 << 56
  require cursor.is_among(patches, old_start, old_size),
    other.is_among(patches, old_start, old_size)
  claim cursor.next >= other.next or cursor.source <= other.source
}

// Each total is from an earlier range, or is for the one from `low` and only has bytes before `at`.
spec fn are_totals(totals: [Anchor], low: Int, last_start: Int, at: Int) -> Bool {
  every total in totals {
    total.start < low
      or (total.start < low + totals.size and total.start <= last_start and 0 <= total.size <= at)
  }
}

// The gaps before `first` have arrived, and so have those from `low` to `last`. The rest haven't
// left.
spec fn is_partway(
  buffer: [u8],
  original: [u8],
  gaps: [Run],
  first: Int,
  low: Int,
  last: Int,
) -> Bool {
  opaque

  buffer.size == original.size and every i, gap in gaps {
    holds(
      buffer,
      if i < first or low <= i <= last { gap.target } else { gap.source },
      original,
      gap,
    )
  }
}

// Nothing that lands from gap `low` up to the gap after `last` can be on one that hasn't left.
spec fn is_clear(gaps: [Run], first: Int, low: Int, last: Int) -> Bool {
  0 <= first <= low <= last < gaps.size
    and (low == first or gaps[low].shift() > 0)
    and (last + 1 == gaps.size or gaps[last + 1].shift() <= 0)
}

proof fn none_has_left(buffer: [u8], gaps: [Run]) {
  require runs.are_in_order(gaps, buffer.size)
  claim is_partway(buffer, buffer, gaps, 0, 0, -1)
}

proof fn begins_group(buffer: [u8], original: [u8], gaps: [Run], first: Int, last: Int) {
  require is_partway(buffer, original, gaps, first, first, first - 1)
  claim is_partway(buffer, original, gaps, first, last + 1, last)
}

proof fn ends_group(buffer: [u8], original: [u8], gaps: [Run], first: Int, last: Int) {
  require is_partway(buffer, original, gaps, first, first, last), first <= last
  claim is_partway(buffer, original, gaps, last + 1, last + 1, last)
}

proof fn all_have_arrived(buffer: [u8], original: [u8], gaps: [Run], first: Int) {
  require is_partway(buffer, original, gaps, first, first, first - 1), first >= gaps.size
  claim have_arrived(gaps, buffer, original)
}

proof fn moves_run(
  after: [u8],
  before: [u8],
  original: [u8],
  gaps: [Run],
  first: Int,
  low: Int,
  high: Int,
  last: Int,
) {
  require runs.are_in_order(gaps, before.size),
    is_clear(gaps, first, low, last),
    low <= high <= last
  require every i in low..=high { gaps[i].shift() == gaps[low].shift() }
  require is_partway(before, original, gaps, first, high + 1, last)
  require is_copy(
    after,
    before,
    gaps[low].source,
    gaps[low].target,
    gaps[high].source + gaps[high].size - gaps[low].source,
  )
  claim is_partway(after, original, gaps, first, low, last)
}

proof fn writes_patch(
  after: [u8],
  before: [u8],
  original: [u8],
  gaps: [Run],
  first: Int,
  low: Int,
  last: Int,
  patch: Int,
) {
  require runs.are_in_order(gaps, before.size), is_clear(gaps, first, low, last)
  require low <= patch <= last, patch + 1 < gaps.size
  require is_partway(before, original, gaps, first, low, last)
  require agree_outside(
    after,
    before,
    gaps[patch].target + gaps[patch].size,
    gaps[patch + 1].target,
  )
  claim is_partway(after, original, gaps, first, low, last)
}
