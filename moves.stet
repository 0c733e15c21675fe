// Chooses where the edited message goes in its buffer, and moves the surviving bytes there. Nothing
// here knows the format. The bytes between two patches are a gap, and each gap stays put for just
// one start of the edited message, so only those starts can save anything.
part proofs/moves

import ./edits { Edit }
import ./patches { Patch, Patches, are_in_order, growth_of, is_plan }
import ./runs { Run, agree_outside, chains, have_arrived, holds, is_before, is_copy, is_direct }

// If the edited message begins at `start`, then this many bytes needn't move.
pub data Anchor { start: Int, size: Int }

// Whether one start is better than another: it keeps more bytes, is nearer to the old, or is lower.
pub inline fn Anchor.beats(self, other: Anchor, old_start: Size) -> Bool {
  proved require 0 <= @start <= 1 << 56, 0 <= other.start <= 1 << 56

  if @size != other.size { return @size > other.size }
  ((@start - old_start).abs(), @start) < ((other.start - old_start).abs(), other.start)
}

// The most anchors that a workspace keeps, which take 16 KB.
const max_anchors = 1024

// Returns the best start from 0 to `last_start`. That takes adding up the gaps that share each
// start, and the three ways to do it give the same answer. `anchors` is scratch space.
pub fn cheapest_start(
  patches: Patches,
  old_start: Size,
  old_size: Size,
  last_start: Size,
  edit anchors: List<Anchor>,
) -> Size {
  proved require are_in_order(patches.all, 0, old_size), old_size <= 1 << 48
  proved require old_size + growth_of(patches.all) <= 1 << 48
  claim never panics
  claim terminates
  claim result <= last_start
  claim anchors.size <= max_anchors  // What's kept doesn't grow with the batch.

  if cheapest_by_tally(patches, old_start, old_size, last_start, edit anchors) is some(start) {
    start
  } else if patches.count() < max_anchors {
    cheapest_by_sorting(patches, old_start, old_size, last_start, edit anchors)
  } else {
    cheapest_by_ranges(patches, old_start, old_size, last_start)
  }
}

// Finds the best start in one pass, or returns none if it can't be sure of it.
//
// Gaps that are far apart can share a start, if the edits between them cancel out. But starts
// usually drift one way or stay close together, so a small table can add up the recent ones. That's
// exact unless a start comes back among those that were dropped from it.
inline fn cheapest_by_tally(
  patches: Patches,
  old_start: Size,
  old_size: Size,
  last_start: Size,
  edit totals: List<Anchor>,
) -> Size? {
  proved require are_in_order(patches.all, 0, old_size), old_size <= 1 << 48
  proved require old_size + growth_of(patches.all) <= 1 << 48
  claim never panics
  claim terminates
  claim if result is some(start) { start <= last_start }
  claim totals.size <= max_anchors

  gap_count = patches.count() + 1
  tally_size = min(2 << gap_count.bit_width(), max_anchors)
  totals.clear()
  totals.grow_by(tally_size, Anchor { start: -1, size: 0 })
  var best = Anchor { start: min(old_start, last_start), size: 0 }
  var lowest_dropped = Int.max_value(), highest_dropped = -1, is_exact = true
  var cursor = GapCursor { start: old_start }
  while cursor.next_anchor(patches, proof_only(old_start), old_size)
      is some(Anchor { start, size }) {
    // The best start always fits, and no total has more bytes than the cursor has passed.
    invariant cursor.is_among(patches.all, old_start, old_size) and 0 <= best.start <= last_start
    invariant totals.size == tally_size
      and every anchor in totals { 0 <= anchor.size <= cursor.source }
    decreases patches.count() + 1 - cursor.next

    if not 0 <= start <= last_start { continue }
    edit total = totals[start & (tally_size - 1)]
    if lowest_dropped <= start <= highest_dropped { is_exact = false }
    is_dropped = (total.start != start) & (total.size > 0)
    lowest_dropped = min(lowest_dropped, if is_dropped { total.start } else { lowest_dropped })
    highest_dropped = max(highest_dropped, if is_dropped { total.start } else { highest_dropped })
    total = Anchor { start, size: size + (if is_dropped { 0 } else { total.size }) }
    if total.beats(best, old_start) { best = total }
  }

  if is_exact { best.start } else { none }
}

// Finds the best start by sorting all the anchors, which have to be few enough to keep.
fn cheapest_by_sorting(
  patches: Patches,
  old_start: Size,
  old_size: Size,
  last_start: Size,
  edit anchors: List<Anchor>,
) -> Size {
  proved require are_in_order(patches.all, 0, old_size), old_size <= 1 << 48
  proved require old_size + growth_of(patches.all) <= 1 << 48, patches.count() < max_anchors
  claim never panics
  claim terminates
  claim result <= last_start
  claim anchors.size <= max_anchors

  anchors.clear()
  var cursor = GapCursor { start: old_start }
  proof gaps_are_in_order(patches.all, old_start, old_size, 0, 1 << 57)
  while cursor.next_anchor(patches, proof_only(old_start), old_size) is some(anchor) {
    invariant cursor.is_among(patches.all, old_start, old_size)
    invariant every each in anchors { 0 <= each.start <= last_start and each.size >= 0 }
    invariant anchors.sum(each => each.size) <= cursor.source and anchors.size <= cursor.next
    decreases patches.count() + 1 - cursor.next

    if 0 <= anchor.start <= last_start { anchors.push(anchor) }
  }

  anchors.sort_by_int(anchor => anchor.start)
  var best = Anchor { start: min(old_start, last_start), size: 0 }
  var total = Anchor { start: -1, size: 0 }
  for _i, Anchor { start, size } in anchors {
    invariant 0 <= best.start <= last_start and total.size >= 0
    invariant total.size + anchors[_i..].sum(each => each.size) <= old_size

    prove anchors[_i + 1..].sum(each => each.size) >= 0
    total = Anchor { start, size: size + (if start == total.start { total.size } else { 0 }) }
    if total.beats(best, old_start) { best = total }
  }

  best.start
}

// Some adjacent gaps, from the one at `begin`. `lowest` is the lowest of their starts that hasn't
// been added up.
data Stretch { begin: GapCursor, lowest: Int = 0 }

// A range has this many starts for each gap of a stretch, which trades memory for time. A stretch
// is only walked again when its edits have written or removed a range's width in bytes. So the
// extra walks take about one step for each 64 of those bytes, and a million patches' totals take
// 0.5 MB.
const starts_per_gap = 64

// Finds the best start among many gaps. Sorting their starts would take more memory than the
// patches do, so this adds them up one range at a time, and only walks the stretches that have a
// start in that range. Its memory goes with the square root of the number of patches.
fn cheapest_by_ranges(patches: Patches, old_start: Size, old_size: Size, last_start: Size) -> Size {
  proved require are_in_order(patches.all, 0, old_size), old_size <= 1 << 48
  proved require old_size + growth_of(patches.all) <= 1 << 48, patches.count() >= max_anchors
  claim never panics
  claim terminates
  claim result <= last_start

  stretch_size = 1 << (patches.count().bit_width() / 2 - 1)
  width = starts_per_gap * stretch_size
  first = GapCursor { start: old_start }
  var stretches = List.filled(patches.count() / stretch_size + 1, Stretch { begin: first })
  var totals = List.filled(width, Anchor { start: -1, size: 0 })
  var best = Anchor { start: min(old_start, last_start), size: 0 }, low = 0
  proof gaps_are_in_order(patches.all, old_start, old_size, 0, 1 << 57)
  while low <= last_start {
    // The totals are all for earlier ranges, so they needn't be cleared.
    invariant every total in totals { total.start < low }
    invariant every stretch in stretches {
      stretch.begin.is_among(patches.all, old_start, old_size)
    }

    decreases last_start + 1 - low

    var cursor = first, next_low = last_start + 1
    for i, edit stretch in stretches {
      invariant min(low + width, last_start + 1) <= next_low <= last_start + 1
      invariant totals.size == width and are_totals(totals, low, last_start, cursor.source)

      if stretch.lowest < low + width {
        // The first range walks them all, and finds where each begins.
        proof keep_order(cursor, stretch.begin, patches.all, old_start, old_size)
        if cursor.next < stretch.begin.next { cursor = stretch.begin }
        stretch = Stretch { begin: cursor, lowest: last_start + 1 }
        stop = (i + 1) * stretch_size
        while cursor.next < stop
            and cursor.next_anchor(patches, proof_only(old_start), old_size, stop)
              is some(Anchor { start, size }) {
          decreases patches.count() + 1 - cursor.next

          if start >= low + width {
            stretch.lowest = min(stretch.lowest, start)
          } else if low <= start <= last_start {
            edit total = totals[start - low]
            earlier = if total.start == start { total.size } else { 0 }
            total = Anchor { start, size: earlier + size }
            if total.beats(best, old_start) { best = total }
          }
        }
      }

      next_low = min(next_low, stretch.lowest)
    }

    low = next_low
  }

  best.start
}

// A place in a walk along the gaps. Gap `next` begins at `source` in the old message, and stays put
// if the edited message begins at `start`.
data GapCursor { start: Int, next: Size = 0, source: Int = 0 }

// Returns the next start, with the size of the adjacent gaps that it leaves in place. Those
// end before gap `stop`, if they get that far.
inline fn GapCursor.next_anchor(
  edit self,
  patches: Patches,
  old_start: ProofOnly<Size>,
  old_size: Size,
  stop: Size? = none,
) -> Anchor? {
  proved require @is_among(patches.all, old_start, old_size)
  claim never panics
  claim terminates
  claim @is_among(patches.all, old_start, old_size) and @source >= old @source
  claim if result is some(anchor) {
    @next > old @next and 0 <= anchor.size <= @source - old @source
  }

  if @next > patches.count() { return none }
  proof gaps_are_in_order(patches.all, old_start, old_size, 0, 1 << 57)
  var anchor = Anchor { start: @start, size: 0 }
  while @next < patches.count() {
    invariant old @next <= @next <= patches.all.size and @is_among(patches.all, old_start, old_size)
    invariant 0 <= anchor.size <= @source - old @source

    patch = patches.get(@next)
    anchor.size += patch.at - @source
    (@next, @source, @start) = (@next + 1, patch.end(), @start - patch.growth())
    if patch.growth() != 0 or @next == stop { return anchor }
  }

  anchor.size += old_size - @source
  (@next, @source) = (@next + 1, old_size)
  anchor
}

// A run is the gaps that move together, in one copy. It's cheaper to carry the old bytes of a small
// patch along, and overwrite them, than to go around them. Any other patch ends a run.
inline fn is_carried(patch: Patch) -> Bool { patch.growth() == 0 and patch.old_size <= 32 }

// Every byte of the old message that no patch replaces is in one of these. It belongs as far from
// `start` as it was from `old_start`, plus the growth of the patches before it.
pub spec fn gaps_between(patches: [Patch], old_start: Int, old_size: Int, start: Int) -> [Run] {
  opaque

  claim result.size == patches.size + 1

  range_list(0, patches.size + 1).map(i => {
    from = if i == 0 { 0 } else { patches[i - 1].at + patches[i - 1].old_size }
    to = if i == patches.size { old_size } else { patches[i].at }
    Run {
      source: old_start + from,
      target: start + from + growth_of(patches[..i]),
      size: to - from,
    }
  })
}

// Whether the message at `start` has all the gaps of the one that was at `old_start`, in order.
pub spec fn has_kept(
  patches: [Patch],
  buffer: [u8],
  start: Int,
  size: Int,
  original: [u8],
  old_start: Int,
  old_size: Int,
) -> Bool {
  gaps = gaps_between(patches, old_start, old_size, start)
  size == old_size + growth_of(patches)
    and runs.are_in_order(gaps, buffer.size)
    and have_arrived(gaps, buffer, original)
}

// Copies each run straight to its place in a message that begins at `start`, and writes each
// patch. It returns how many surviving bytes it copied.
pub simd fn rearrange(
  edit buffer: [u8],
  patches: Patches,
  batch: [Edit],
  old_start: Size,
  old_size: Size,
  start: Size,
) -> Int {
  spec gaps = gaps_between(patches.all, old_start, old_size, start)

  proved require is_plan(patches.all, batch, 0, old_size), old_start + old_size <= buffer.size
  proved require start + old_size + growth_of(patches.all) <= buffer.size
  claim never panics
  claim terminates
  claim runs.are_in_order(gaps, buffer.size)

  // Every gap arrives intact, and is still so once the patches are written.
  claim have_arrived(gaps, buffer, old buffer)

  // Each copy takes just a run, straight to its place, and no byte that an earlier one took.
  claim before move_bytes(_, from, to, size) {
    is_direct(gaps, from, to, size) and is_first_copy(from, size)
  }

  proof gaps_are_in_order(patches.all, old_start, old_size, start, buffer.size)
  proof none_has_left(buffer, gaps)

  // Runs never pass each other. So if one doesn't go right, nothing before it can land on it or on
  // a later run, and a group of runs can end there. All but the first of a group go right, so they
  // move from the last back. Patches are written once the run that they follow has left.
  count = patches.count()
  var first = 0, shift = start - old_start, source = 0, moved = 0
  while first <= count {
    invariant 0 <= first <= count + 1
      and is_partway(buffer, old buffer, gaps, first, first, first - 1)
    invariant first > count
      or (shift == gaps[first].shift() and old_start + source == gaps[first].source)
    invariant 0 <= moved <= if first > count { old_size } else { source }
    invariant first > count
      or every move_bytes(_, from, _, size) returned _ { from + size <= old_start + source }
    decreases count + 1 - first

    // Find the patch that ends the group, and the shift of the group's last run.
    var last = first, next_shift = shift, gap_end: Int = old_size, next_source = 0, is_single = true
    while last < count {
      invariant first <= last <= count and shift == gaps[last].shift() and gap_end == old_size
      invariant every i in first..last { is_carried(patches.all[i]) or gaps[i + 1].shift() > 0 }
      invariant not is_single or every i in first..=last { gaps[i].shift() == shift }
      decreases count - last

      patch = patches.get(last)
      if not is_carried(patch) {
        next_shift = shift + patch.growth()
        if next_shift <= 0 {
          (gap_end, next_source) = (patch.at, patch.end())
          break
        }

        shift = next_shift
        is_single = false
      }

      last += 1
    }

    // Each pass moves the run that carries the patches from `low` up to `high`.
    var high = last
    spec group_end = gap_end
    proof begins_group(buffer, old buffer, gaps, first, last)
    loop {
      invariant first <= high <= last
        and is_partway(buffer, old buffer, gaps, first, high + 1, last)
      invariant shift == gaps[high].shift()
        and old_start + gap_end == gaps[high].source + gaps[high].size
      invariant not is_single or high == last
      invariant 0 <= moved <= source + group_end - gap_end
      invariant every move_bytes(_, from, _, size) returned _ {
        from + size <= old_start + source
          or (old_start + gap_end <= from and from + size <= old_start + group_end)
      }

      decreases high

      var low = first, run_start = source
      if not is_single {
        low = high
        while low > first and is_carried(patches.get(low - 1)) {
          invariant first <= low <= high and every i in low..=high { gaps[i].shift() == shift }

          low -= 1
        }

        if low > first { run_start = patches.get(low - 1).end() }
      }

      prove is_clear(gaps, first, low, last) and old_start + run_start == gaps[low].source
      prove gaps[low].shift() == shift and source <= run_start <= gap_end
      spec unmoved = buffer
      origin = old_start + shift
      if shift != 0 {
        // The processor doesn't see by itself which way a series of short copies is going.
        ahead = old_start + run_start + (if shift < 0 { 2048 } else { -2048 })
        for line in 0..6 { buffer.prefetch(ahead + 64 * line) }
        move_bytes(edit buffer, old_start + run_start, origin + run_start, gap_end - run_start)
        moved += gap_end - run_start
      }

      proof moves_run(buffer, unmoved, old buffer, gaps, first, low, high, last)
      spec carried = moved
      for i in low..min(high + 1, count) {
        invariant is_partway(buffer, old buffer, gaps, first, low, last)
        invariant moved <= carried
          and moved >= if shift == 0 { 0 } else { old_start + gap_end - gaps[min(i, high)].source }

        patch = patches.get(i)
        prove is_between(patch, gaps[i], gaps[i + 1], old_start) and gaps[i].shift() == shift
        spec unwritten = buffer
        if i < high and shift != 0 { moved -= patch.old_size }
        if patch.new_size > 0 {
          patch.write(edit buffer[origin + patch.at..origin + patch.at + patch.new_size], batch)
        }

        proof writes_patch(buffer, unwritten, old buffer, gaps, first, low, last, i)
      }

      if low == first { break }
      high = low - 1
      patch = patches.get(high)
      gap_end = patch.at
      shift -= patch.growth()
    }

    proof ends_group(buffer, old buffer, gaps, first, last)
    (first, shift, source) = (last + 1, next_shift, next_source)
  }

  proof all_have_arrived(buffer, old buffer, gaps, first)
  moved
}

// Whether no copy so far has taken any of these bytes.
pub spec fn is_first_copy(from: Int, size: Int) -> Bool {
  every move_bytes(_, earlier, _, earlier_size) returned _ {
    earlier + earlier_size <= from or from + size <= earlier
  }
}

// Like `copy_items`, but with fewer branches on the size, which the processor can't guess.
pub inline fn move_bytes(edit buffer: [u8], from: Size, to: Size, size: Size) {
  proved require max(from, to) + size <= buffer.size
  claim never panics
  claim terminates
  claim is_copy(buffer, old buffer, from, to, size)
  claim never allocates  // So a long run can't go by way of a second buffer.

  if size <= 64 and max(from, to) + 64 <= buffer.size {
    var source = [u8(0); 64], row = [u8(0); 64]
    count = u8(size)
    for k in 0..64 { source[k] = buffer[from + k] }
    for k in 0..64 { row[k] = buffer[to + k] }
    for k in 0..64 {
      row[k] = if u8(k) < count { source[k] } else { row[k] }
    }

    for k in 0..64 { buffer[to + k] = row[k] }
  } else if 64 < size <= 6 * 64 and max(from, to) + size <= buffer.size {
    // The second test is always true. But a build doesn't drop guards for a `proved require`, and
    // without the test it adds a guarded loop over single bytes for each row.
    //
    // The rows that would go past the end overlap the last one.
    var rows = [[u8(0); 64]; 6]
    for r in 0..6 {
      at = from + min(64 * r, size - 64)
      for k in 0..64 { rows[r][k] = buffer[at + k] }
    }

    for r in 0..6 {
      at = to + min(64 * r, size - 64)
      for k in 0..64 { buffer[at + k] = rows[r][k] }
    }
  } else {
    buffer.copy_items(from, to, size)
  }
}
