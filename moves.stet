// Chooses where the edited message goes in its buffer, and moves the surviving bytes there. Nothing
// here knows the format.

// Bytes that survive a batch, with no edit among them. `source` is their position in the buffer,
// and `offset` is their position in the edited message. Runs are listed in order, and don't overlap
// in either place.
pub data Run { source: Size, offset: Size, size: Size }

// If the edited message begins at `start`, then this many bytes needn't move.
pub data Anchor { start: Size, size: Size }

// Returns the start from 0 to `last_start` that leaves the most bytes where they are. Of several,
// it's the nearest to `old_start`, and then the lower. `anchors` is scratch space.
pub fn cheapest_start(
  runs: [Run],
  old_start: Size,
  last_start: Size,
  edit anchors: List<Anchor>,
) -> Size {
  claim result <= last_start

  // Each run stays put for just one start, so only those starts can save anything.
  anchors.clear()
  for run in runs {
    invariant every anchor in anchors { anchor.start <= last_start }

    start = run.source - run.offset
    if start < 0 or start > last_start { continue }
    if edit anchors.last() is some(last) and last.start == start {
      last.size += run.size
    } else {
      anchors.push(Anchor { start, size: run.size })
    }
  }

  // Runs that are far apart can share a start, if the edits between them cancel out.
  anchors.sort_by_int(anchor => anchor.start)
  var best = Anchor { start: min(old_start, last_start), size: 0 }, size = 0
  for i, anchor in anchors {
    size += anchor.size
    if i + 1 < anchors.size and anchors[i + 1].start == anchor.start { continue }
    is_nearer = (anchor.start - old_start).abs() < (best.start - old_start).abs()
    if size > best.size or (size == best.size and is_nearer) {
      best = Anchor { start: anchor.start, size }
    }

    size = 0
  }

  best.start
}

// Copies each run straight to its place in a message that begins at `start`, and returns how many
// bytes that copied.
pub fn move_runs(edit buffer: [u8], runs: [Run], start: Size) -> Int {
  proved require are_in_order(runs)

  // No run is overwritten, either before it has moved or after.
  claim every run in runs { holds(buffer, start + run.offset, old buffer, run) }

  // Runs never pass each other. So one that goes left can only land on earlier runs that go left,
  // and one that goes right on later runs that go right. This order moves those out of its way.
  var moved = 0
  for i, run in runs {
    invariant every k, each in runs {
      holds(buffer, if k < i { leftmost(each, start) } else { each.source }, old buffer, each)
    }

    if start + run.offset < run.source { moved += move_run(edit buffer, run, start) }
  }

  for i, run in reverse runs {
    invariant every k, each in runs {
      holds(
        buffer,
        if k < i { leftmost(each, start) } else { start + each.offset },
        old buffer,
        each,
      )
    }

    if start + run.offset > run.source { moved += move_run(edit buffer, run, start) }
  }

  moved
}

fn move_run(edit buffer: [u8], run: Run, start: Size) -> Size {
  buffer.copy_items(run.source, start + run.offset, run.size)
  run.size
}

pub spec fn are_in_order(runs: [Run]) -> Bool {
  every j in 0..runs.size {
    every i in 0..j {
      runs[i].source + runs[i].size <= runs[j].source
        and runs[i].offset + runs[i].size <= runs[j].offset
    }
  }
}

// Whether the buffer has, at this position, the bytes that the run had in the original.
spec fn holds(buffer: [u8], at: Int, original: [u8], run: Run) -> Bool {
  every i in 0..run.size { buffer.get(at + i) == original.get(run.source + i) }
}

// Where a run is once all those that go left have moved.
spec fn leftmost(run: Run, start: Size) -> Int { min(start + run.offset, run.source) }
