// Chooses where the edited message goes in its buffer, and moves the surviving bytes there. Nothing
// here knows the format. The bytes between two patches are a gap, and each gap stays put for just
// one start of the edited message, so only those starts can save anything.
import ./patches { Patch, Patches }

// If the edited message begins at `start`, then this many bytes needn't move.
pub data Anchor { start: Int, size: Int }

// Whether one start is better than another: it keeps more bytes, is nearer to the old, or is lower.
pub inline fn Anchor.beats(self, other: Anchor, old_start: Size) -> Bool {
  if @size != other.size { return @size > other.size }
  ((@start - old_start).abs(), @start) < ((other.start - old_start).abs(), other.start)
}

const max_tally_size = 1024

// Returns the best start from 0 to `last_start`. `anchors` is scratch space.
pub fn cheapest_start(
  patches: Patches,
  old_start: Size,
  old_size: Size,
  last_start: Size,
  edit anchors: List<Anchor>,
) -> Size {
  claim result <= last_start

  // Gaps that are far apart can share a start, if the edits between them cancel out. But starts
  // usually drift one way or stay close together, so a small table can add up the recent ones.
  // That's exact unless a start comes back among those that were dropped from it.
  tally_size = min(2 << (patches.count() + 1).bit_width(), max_tally_size)
  anchors.clear()
  anchors.grow_by(tally_size, Anchor { start: -1, size: 0 })
  var best = Anchor { start: min(old_start, last_start), size: 0 }
  var lowest_dropped = Int.max_value(), highest_dropped = -1, is_exact = true
  each_anchor(patches, old_start, old_size, last_start, (start, size) => {
    edit total = anchors[start & (tally_size - 1)]
    if lowest_dropped <= start <= highest_dropped { is_exact = false }
    is_dropped = (total.start != start) & (total.size > 0)
    lowest_dropped = min(lowest_dropped, if is_dropped { total.start } else { lowest_dropped })
    highest_dropped = max(highest_dropped, if is_dropped { total.start } else { highest_dropped })
    total = Anchor { start, size: size + (if is_dropped { 0 } else { total.size }) }
    if total.beats(best, old_start) { best = total }
  })

  if is_exact { return best.start }
  anchors.clear()
  each_anchor(patches, old_start, old_size, last_start, (start, size) => {
    anchors.push(Anchor { start, size })
  })

  anchors.sort_by_int(anchor => anchor.start)
  var total = Anchor { start: -1, size: 0 }
  for Anchor { start, size } in anchors {
    total = Anchor { start, size: size + (if start == total.start { total.size } else { 0 }) }
    if total.beats(best, old_start) { best = total }
  }

  best.start
}

// Passes on each start that fits, with the size of the adjacent gaps that it leaves in place.
inline fn each_anchor(
  patches: Patches,
  old_start: Size,
  old_size: Size,
  last_start: Size,
  visit: fn(Int, Int),
) {
  var start: Int = old_start, size = 0, end = 0
  for i in 0..patches.count() {
    patch = patches.get(i)
    size += patch.at - end
    end = patch.end()
    if patch.growth() == 0 { continue }
    if 0 <= start <= last_start { visit(start, size) }
    start -= patch.growth()
    size = 0
  }

  if 0 <= start <= last_start { visit(start, size + old_size - end) }
}

// A run is the gaps that move together, in one copy. It's cheaper to carry the old bytes of a small
// patch along, and overwrite them, than to go around them. Any other patch ends a run.
inline fn is_carried(patch: Patch) -> Bool { patch.growth() == 0 and patch.old_size <= 32 }

// Copies each run straight to its place in a message that begins at `start`, and has `write` fill
// in each patch. It returns how many surviving bytes it copied.
pub inline fn rearrange(
  edit buffer: [u8],
  patches: Patches,
  old_start: Size,
  old_size: Size,
  start: Size,
  write: fn(edit [u8], Patch),
) -> Int {
  // Runs never pass each other. So if one doesn't go right, nothing before it can land on it or on
  // a later run, and a group of runs can end there. All but the first of a group go right, so they
  // move from the last back. Patches are written once the run that they follow has left.
  count = patches.count()
  var first = 0, shift = start - old_start, source = 0, moved = 0
  while first <= count {
    // Find the patch that ends the group, and the shift of the group's last run.
    var last = first, next_shift = shift, gap_end: Int = old_size, next_source = 0, is_single = true
    while last < count {
      patch = patches.get(last)
      if not is_carried(patch) {
        next_shift = shift + patch.growth()
        if next_shift <= 0 {
          (gap_end, next_source) = (patch.at, patch.end())
          break
        }

        shift = next_shift
        is_single = false
      }

      last += 1
    }

    // Each pass moves the run that carries the patches from `low` up to `high`.
    var high = last
    loop {
      var low = first, run_start = source
      if not is_single {
        low = high
        while low > first and is_carried(patches.get(low - 1)) { low -= 1 }
        if low > first { run_start = patches.get(low - 1).end() }
      }

      origin = old_start + shift
      if shift != 0 {
        // The processor doesn't see by itself which way a series of short copies is going.
        ahead = old_start + run_start + (if shift < 0 { 2048 } else { -2048 })
        for line in 0..6 { buffer.prefetch(ahead + 64 * line) }
        move_bytes(edit buffer, old_start + run_start, origin + run_start, gap_end - run_start)
        moved += gap_end - run_start
      }

      for i in low..min(high + 1, count) {
        patch = patches.get(i)
        if i < high and shift != 0 { moved -= patch.old_size }
        if patch.new_size > 0 {
          write(edit buffer[origin + patch.at..origin + patch.at + patch.new_size], patch)
        }
      }

      if low == first { break }
      high = low - 1
      patch = patches.get(high)
      gap_end = patch.at
      shift -= patch.growth()
    }

    (first, shift, source) = (last + 1, next_shift, next_source)
  }

  moved
}

// Like `copy_items`, but with fewer branches on the size, which the processor can't guess.
pub inline fn move_bytes(edit buffer: [u8], from: Size, to: Size, size: Size) {
  claim terminates
  claim max(from, to) + size <= buffer.size
  claim every i in 0..buffer.size {
    buffer[i] == (old buffer)[if to <= i < to + size { from + i - to } else { i }]
  }

  if size <= 64 and max(from, to) + 64 <= buffer.size {
    var source = [u8(0); 64], row = [u8(0); 64]
    count = u8(size)
    for k in 0..64 { source[k] = buffer[from + k] }
    for k in 0..64 { row[k] = buffer[to + k] }
    for k in 0..64 {
      row[k] = if u8(k) < count { source[k] } else { row[k] }
    }

    for k in 0..64 { buffer[to + k] = row[k] }
  } else if 64 < size <= 6 * 64 and max(from, to) + size <= buffer.size {
    // The rows that would go past the end overlap the last one.
    var rows = [[u8(0); 64]; 6]
    for r in 0..6 {
      at = from + min(64 * r, size - 64)
      for k in 0..64 { rows[r][k] = buffer[at + k] }
    }

    for r in 0..6 {
      at = to + min(64 * r, size - 64)
      for k in 0..64 { buffer[at + k] = rows[r][k] }
    }
  } else {
    buffer.copy_items(from, to, size)
  }
}
