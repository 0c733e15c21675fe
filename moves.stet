// Chooses where the edited message goes in its buffer, and moves the surviving bytes there. Nothing
// here knows the format.
import sorted

// Bytes that survive a batch, with no edit among them. `source` is their position in the buffer,
// and `offset` is their position in the edited message. Runs are listed in order, and don't overlap
// in either place.
pub data Run { source: Size, offset: Size, size: Size }

// If the edited message begins at `start`, then this many bytes needn't move.
pub data Anchor { start: Size, size: Size }

// Returns the start from 0 to `last_start` that leaves the most bytes where they are. Of several,
// it's the nearest to `old_start`, and then the lower. `anchors` is scratch space.
pub fn cheapest_start(
  runs: [Run],
  old_start: Size,
  last_start: Size,
  edit anchors: List<Anchor>,
) -> Size {
  claim result <= last_start

  // Each run stays put for just one start, so only those starts can save anything.
  anchors.clear()
  for run in runs {
    start = run.source - run.offset
    if start < 0 or start > last_start { continue }
    if edit anchors.last() is some(last) and last.start == start {
      last.size += run.size
    } else {
      anchors.push(Anchor { start, size: run.size })
    }
  }

  // Runs that are far apart can share a start, if the edits between them cancel out.
  sorted.sort_unstable(edit anchors, (a, b) => a.start < b.start)
  var best = Anchor { start: min(old_start, last_start), size: 0 }, size = 0
  for i, anchor in anchors {
    size += anchor.size
    if i + 1 < anchors.size and anchors[i + 1].start == anchor.start { continue }
    is_nearer = (anchor.start - old_start).abs() < (best.start - old_start).abs()
    if size > best.size or (size == best.size and is_nearer) {
      best = Anchor { start: anchor.start, size }
    }

    size = 0
  }

  best.start
}

// Copies each run straight to its place in a message that begins at `start`, and returns how many
// bytes that copied.
pub fn move_runs(edit buffer: [u8], runs: [Run], start: Size) -> Int {
  // Runs never pass each other. So one that goes left can only land on earlier runs that go left,
  // and one that goes right on later runs that go right. This order moves those out of its way.
  var moved = 0
  for run in runs {
    if start + run.offset < run.source { moved += move_run(edit buffer, run, start) }
  }

  for run in reverse runs {
    if start + run.offset > run.source { moved += move_run(edit buffer, run, start) }
  }

  moved
}

fn move_run(edit buffer: [u8], run: Run, start: Size) -> Size {
  buffer.copy_items(run.source, start + run.offset, run.size)
  run.size
}
