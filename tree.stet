// Follows the paths of many edits from a wildcard on. The planner tries each edit on each field,
// which is quickest for a few. Here the edits that take the same steps stay together, as a branch.
// So a field costs a search among the branches, and nothing for an edit that doesn't pick it.
//
// The tree only has positions in the batch, since a copy of a key would have to be wiped.

// splice.stet's line covers this too, but without this one `stet add` warns of the counters here.
must not panic

import ./edits { Edit, Refusal, Step }
import ./keys
import ./wire { FieldNumber, Token, Value }

// This many edits are left to the planner.
pub const few_edits = 8

// The edits from `first` to `last`, which take the same step and took the same ones before it. If
// they're more than a few, they're divided when that step first picks a field.
data Branch { first: Size, last: Size, division: Division? = none }

// The edits before `first_inside` have no step left. The others go on, by the forks from
// `first_fork` to `last_fork`. `filter` has a bit for each of those forks' numbers.
data Division { first_inside: Size, first_fork: Size, last_fork: Size, filter: u64 }

// A step, without its number, its occurrence or its key's value.
type Test = single | nth | every | keyed(FieldNumber, keys.Kind)

// The branches from `first` to `last`, whose steps differ only in their occurrences or their keys'
// values, and are sorted by those. The last message to be visited had `seen` fields of this number
// before the offset `counted_to`.
data Fork {
  number: FieldNumber,
  test: Test,
  first: Size,
  last: Size,
  seen: Size = 0,
  counted_to: Size = 0,
}

// Forks that are being tried on the fields of the message that begins at `start`. `filter` also has
// the bits of the earlier visits to that message, and `edit_index` is one of the edits.
data Visit {
  first_fork: Size,
  last_fork: Size,
  start: Size,
  depth: Size,
  filter: u64,
  edit_index: Size,
}

// The lists are kept from one batch to the next, to save allocating them.
pub type Tree {
  edits: List<Size> = [],
  branches: List<Branch> = [],
  forks: List<Fork> = [],
  visits: List<Visit> = [],  // The deepest are last.
  // The edits that pick the field that was last followed, and that the planner takes on from there.
  pub readonly returned: List<Size> = [],
  pub readonly batch_size: ProofOnly<Size> = proof_only(0),
}
  claim every index in @edits { index < @batch_size }
  claim every index in @returned { index < @batch_size }
  claim every branch in @branches {
    branch.first < branch.last <= @edits.size
      and if branch.division is some(division) {
        division.is_within(branch.first, branch.last, @forks.size)
      }
  }
  claim every fork in @forks {
    fork.first < fork.last <= @branches.size and fork.seen <= fork.counted_to
  }
  claim every visit in @visits { visit.first_fork <= visit.last_fork <= @forks.size }

spec fn Division.is_within(self, first: Int, last: Int, fork_count: Int) -> Bool {
  first <= @first_inside <= last and @first_fork <= @last_fork <= fork_count
}

pub fn Tree.new() -> Tree { Tree {} }

pub fn Tree.clear(edit self, batch_size: ProofOnly<Size>) {
  claim @batch_size == batch_size

  @edits.clear()
  @branches.clear()
  @forks.clear()
  @visits.clear()
  @returned.clear()
  @batch_size = batch_size
}

pub fn filter_bit(number: Size) -> u64 { u64(1) << (number % 64) }

// The filter for the fields of the innermost message, which is at this depth.
pub inline fn Tree.filter(self, depth: Size) -> u64 {
  if @visits.last() is some(visit) and visit.depth == depth { visit.filter } else { 0 }
}

// One of the edits that go into the field that was last followed at this depth, if any does.
pub inline fn Tree.edit_inside(self, depth: Size) -> Size? {
  if @visits.last() is some(visit) and visit.depth > depth { visit.edit_index } else { none }
}

// Takes over some edits in the message that begins at `start`.
pub fn Tree.add_root(edit self, batch: [Edit], indexes: [Size], start: Size, depth: Size) {
  proved require @batch_size == batch.size, every index in indexes { index < batch.size }
  claim never panics
  claim terminates

  first = @edits.size
  @edits.extend(indexes)
  @visit(@divide(batch, first, @edits.size, depth), @edits.size, start, depth)
}

// Begins to try a division's forks, unless all of its edits up to `last` have ended.
fn Tree.visit(edit self, division: Division, last: Size, start: Size, depth: Size) {
  proved require last <= @edits.size, division.is_within(0, last, @forks.size)
  claim never panics
  claim @visits.size >= old @visits.size

  Division { first_inside, first_fork, last_fork, filter } = division
  if first_inside == last { return }
  @visits.push(Visit {
    first_fork,
    last_fork,
    start,
    depth,
    filter: filter | @filter(depth),
    edit_index: @edits[first_inside],
  })
}

// Forgets the message at this depth, once all its fields have been followed.
pub inline fn Tree.leave(edit self, depth: Size) {
  while @visits.last() is some(visit) and visit.depth == depth {
    decreases @visits.size

    @visits.truncate(@visits.size - 1)
  }
}

// Sorts the edits from `first` to `last` by their steps at this depth, and makes their branches.
fn Tree.divide(edit self, batch: [Edit], first: Size, last: Size, depth: Size) -> Division {
  proved require @batch_size == batch.size, first <= last <= @edits.size
  claim never panics
  claim terminates
  claim @edits.size == old @edits.size and result.is_within(first, last, @forks.size)
  claim @forks.size >= old @forks.size and (old @branches).is_prefix_of(@branches)

  sort_by_step(edit @edits[first..last], batch, depth)
  first_fork = @forks.size
  var first_inside = first, filter: u64 = 0, i = first
  while i < last {
    decreases last - i

    path = batch[@edits[i]].path()
    var end: Size = i + 1
    while end < last and not is_before(path, batch[@edits[end]].path(), depth) { end += 1 }
    if path.get(depth) is some(step) {
      @add_branch(Branch { first: i, last: end }, step, first_fork)
      filter |= filter_bit(step.number())
    } else {
      first_inside = end
    }

    i = end
  }

  Division { first_inside, first_fork, last_fork: @forks.size, filter }
}

// This only borrows the path, so sorting it copies no key.
data IndexedPath { index: Size, path: [Step] }

fn sort_by_step(edit indexes: [Size], batch: [Edit], depth: Size) {
  proved require every index in indexes { index < batch.size }
  claim never panics
  claim terminates
  claim every index in indexes { index < batch.size }

  var paths = List<IndexedPath>()
  paths.reserve_exact(indexes.size)
  for index in indexes { paths.push(IndexedPath { index, path: batch[index].path() }) }
  paths.sort_with((a, b) => is_before(a.path, b.path, depth))
  for i, sorted in paths { indexes[i] = sorted.index }
}

// Adds a branch to the last of the forks from `first_fork` on, or to a new one if its step differs.
fn Tree.add_branch(edit self, branch: Branch, step: Step, first_fork: Size) {
  proved require branch.first < branch.last <= @edits.size, branch.division is none
  claim never panics
  claim @branches == old @branches + [branch] and @forks.size >= old @forks.size

  (number, test) = (step.number(), test_of(step))
  @branches.push(branch)
  if @forks.size > first_fork {
    edit fork = @forks[@forks.size - 1]
    if fork.number == number and fork.test == test {
      fork.last = @branches.size
      return
    }
  }

  @forks.push(Fork { number, test, first: @branches.size - 1, last: @branches.size })
}

inline fn test_of(step: Step) -> Test {
  match step {
    :field(_) => :single
    :nth(_, _) => :nth
    :every(_) => :every
    :keyed(_, key_number, key) => :keyed(key_number, keys.kind_of(key.value))
  }
}

// The occurrence or the key that a path asks for at this depth, if it asks for one.
inline fn wanted(path: [Step], depth: Size) -> Value? {
  match try path.get(depth) {
    :nth(_, occurrence) => :varint(u64(occurrence))
    :keyed(_, _, key) => keys.value_of(key.value)
    :field(_) | :every(_) => none
  }
}

// Paths that have ended come first. The others go by number, test, and occurrence or key.
inline fn is_before(path: [Step], other: [Step], depth: Size) -> Bool {
  (rank, other_rank) = (rank_of(path, depth), rank_of(other, depth))
  if rank != other_rank { return rank < other_rank }
  is_below(wanted(path, depth), wanted(other, depth))
}

inline fn rank_of(path: [Step], depth: Size) -> Int {
  step = path.get(depth) else return 0
  test_rank = match test_of(step) {
    :single => 0
    :nth => 1
    :every => 2
    :keyed(key_number, kind) => key_number * 4 + Int(kind)
  }

  (step.number() << 31) + test_rank
}

// Puts values of one kind in order. Keys aren't hashed, so no choice of them makes a search slow.
inline fn is_below(value: Value?, other: Value?) -> Bool {
  match (value, other) {
    (some(:varint(a)), some(:varint(b))) | (some(:fixed64(a)), some(:fixed64(b))) => a < b
    (some(:fixed32(a)), some(:fixed32(b))) => a < b
    (some(:bytes(a)), some(:bytes(b))) => if a.size != b.size { a.size < b.size } else { a < b }
    else => false
  }
}

// Takes each step that picks the field at `start`. It has to be given every field that passes its
// message's filter, in order.
pub fn Tree.follow(edit self, bytes: [u8], start: Size, field: Token, batch: [Edit], depth: Size)
    fails Refusal {
  proved require @batch_size == batch.size, start < field.end <= bytes.size, depth < 1 << 56
  claim never panics
  claim terminates
  claim never fails :no_room(_)

  @returned.clear()
  for v in reverse 0..@visits.size {
    visit = @visits[v]
    if visit.depth != depth { break }
    forks = @forks[visit.first_fork..visit.last_fork]
    first = visit.first_fork + forks.partition_point(fork => fork.number < field.number)
    for f in first..visit.last_fork {
      edit fork = @forks[f]
      if fork.number != field.number { break }
      occurrence = if visit.start < fork.counted_to <= start { fork.seen } else { 0 }
      (fork.seen, fork.counted_to) = (occurrence + 1, start + 1)
      if @choose(@forks[f], bytes, start, field, occurrence, batch, depth) is some(b) {
        @take_branch(b, field, batch, depth)
      }
    }
  }
}

// Returns the fork's branch that picks the field at `start`, if it has one.
inline fn Tree.choose(
  self,
  fork: Fork,
  bytes: [u8],
  start: Size,
  field: Token,
  occurrence: Size,
  batch: [Edit],
  depth: Size,
) -> Size? fails Refusal {
  proved require @batch_size == batch.size, field.end <= bytes.size
  proved require fork.first < fork.last <= @branches.size
  claim never panics
  claim terminates
  claim never fails :no_room(_)
  claim if succeeds and result is some(branch) { branch < @branches.size }

  value: Value = match fork.test {
    :single if occurrence > 0 => fail :ambiguous(@edit_of(fork.first))
    :single | :every => return fork.first
    :nth => :varint(u64(occurrence))
    :keyed(key_number, kind) =>
      keys.read_key(bytes, start, field, key_number, kind, @edit_of(fork.first))
  }

  var low: Size = fork.first, high: Size = fork.last
  while high - low > 1 {
    decreases high - low

    middle = (low + high) / 2
    if is_below(value, wanted(batch[@edit_of(middle)].path(), depth)) {
      high = middle
    } else {
      low = middle
    }
  }

  if wanted(batch[@edit_of(low)].path(), depth) == value { low } else { none }
}

// One of a branch's edits, which stands for them all.
inline fn Tree.edit_of(self, branch: Size) -> Size { @edits[@branches[branch].first] }

inline fn Tree.take_branch(edit self, b: Size, field: Token, batch: [Edit], depth: Size) {
  proved require @batch_size == batch.size, b < @branches.size, depth < 1 << 56
  claim never panics
  claim terminates
  claim @forks.size >= old @forks.size and @visits.size >= old @visits.size

  Branch { first, last, .. } = @branches[b]
  if last - first <= few_edits { return @returned.extend(@edits[first..last]) }
  division = @branches[b].division else @divide(batch, first, last, depth + 1)
  @branches[b].division = division
  @returned.extend(@edits[first..division.first_inside])
  @visit(division, last, field.payload_start, depth + 1)
}
