// The words that the claims of both movers use. None of this is compiled.

// Bytes that go together, from `source` in the buffer to `target`.
pub spec data Run { source: Int, target: Int, size: Int }

pub spec fn Run.shift(self) -> Int { @target - @source }

// The runs are inside the buffer. They keep their order, and don't overlap before or after.
pub spec fn are_in_order(runs: [Run], buffer_size: Int) -> Bool {
  (every run in runs {
    run.size >= 0
      and run.source >= 0
      and run.target >= 0
      and run.source + run.size <= buffer_size
      and run.target + run.size <= buffer_size
  })
    and every j in 0..runs.size {
      every i in 0..j { is_before(runs[i], runs[j]) }
    }
}

pub spec fn is_before(run: Run, later: Run) -> Bool {
  run.source + run.size <= later.source and run.target + run.size <= later.target
}

// Whether the buffer has, at this position, the bytes that the run had in the original.
pub spec fn holds(buffer: [u8], at: Int, original: [u8], run: Run) -> Bool {
  0 <= at <= buffer.size - run.size
    and 0 <= run.source <= original.size - run.size
    and every i in at..at + run.size { buffer[i] == original[i - at + run.source] }
}

pub spec fn have_arrived(runs: [Run], buffer: [u8], original: [u8]) -> Bool {
  every run in runs { holds(buffer, run.target, original, run) }
}

// Whether a copy takes some whole runs that have to move, and takes each straight to its place.
pub spec fn is_direct(runs: [Run], from: Int, to: Int, size: Int) -> Bool {
  from != to and any last in 0..runs.size {
    runs[last].source + runs[last].size == from + size and any first in 0..=last {
      runs[first].source == from and every i in first..=last { runs[i].shift() == to - from }
    }
  }
}

// Whether two buffers are the same, apart from the bytes from `start` to `end`.
pub spec fn agree_outside(after: [u8], before: [u8], start: Int, end: Int) -> Bool {
  after.size == before.size
    and every i in 0..after.size { start <= i < end or after[i] == before[i] }
}

// Whether `after` is `before` with some bytes copied.
pub spec fn is_copy(after: [u8], before: [u8], from: Int, to: Int, size: Int) -> Bool {
  agree_outside(after, before, to, to + size)
    and holds(after, to, before, Run { source: from, target: to, size })
}

// It's enough that each run is before the next.
pub proof fn chains(runs: [Run], j: Int) {
  require 0 <= j < runs.size, every run in runs { run.size >= 0 }
  require every i in 0..runs.size - 1 { is_before(runs[i], runs[i + 1]) }
  decreases j
  claim every i in 0..j { is_before(runs[i], runs[j]) }

  if j > 0 { chains(runs, j - 1) }
}
