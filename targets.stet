// Keeps track of the step that each edit's path has reached.
part of planner

// What an edit does with the field that its current step picks, in the order that they're planned.
type Role = insert_before | rewrite | enter

// An append has no step left in its message. It takes this number, which sorts after every field's.
const end_of_message = 1 << 29

type TargetNumber = u32 where it <= end_of_message
type Occurrence = Int where 0 <= it <= any_occurrence

// An edit's current step, which `is_single` if it's a `field` step, and `is_optional` after the
// path's first wildcard. The targets of one message are adjacent, and sorted by number,
// occurrence, role and index.
data Target {
  occurrence: Occurrence,
  edit_index: Size,
  number: TargetNumber,
  role: Role,
  is_single: Bool,
  is_optional: Bool,
}

// Checks each edit, and lists its target in the first message where the paths may part.
fn Planner.list_targets(edit self, batch: [Edit]) fails Refusal {
  proved require @targets.is_empty()
  claim never panics
  claim if succeeds { are_targets(@targets, @shared_depth, batch) }

  @targets.reserve_exact(batch.size + 1)
  var shared: [Step] = [], settled = 0
  for index, change in batch {
    path = change.path()
    entered =
      path.slice(0, path.size - Int(change is not :append(_, _, _))) else fail :empty_path(index)

    if change.new_field() is some((_, value)) and value.is_malformed() {
      fail :malformed_group(index)
    }

    if index == 0 {
      // What a wildcard picks is entered many times, and each time needs targets of its own.
      shared = entered[..entered.find_where(step => step.is_wildcard()) else entered.size]
    } else if not entered.starts_with(shared) {
      shared = shared[..shared.common_prefix(entered).size]
      settled = index
    }

    @targets.push(target_of(change, index, shared.size))
  }

  // The edits before `settled` were listed while the paths seemed to share more.
  @shared_depth = shared.size
  for index in 0..settled {
    @targets[index] = target_of(batch[index], index, shared.size)
  }
}

// Returns the range of the targets in a message that every edit goes into. Until the paths part,
// the first edit stands for them all.
fn Planner.shared_targets(edit self, batch: [Edit]) -> (Size, Size) {
  proved require are_targets(@targets, @shared_depth, batch), @parents.size <= @shared_depth
  claim never panics
  claim are_targets(@targets, @shared_depth, batch)
  claim result.0 <= result.1 <= @targets.size and @targets.size >= old @targets.size

  if @parents.size == @shared_depth { return (0, batch.size) }
  target = target_of(batch[0], 0, @parents.size)
  if @targets.size == batch.size { @targets.push(target) } else { @targets[batch.size] = target }
  (batch.size, batch.size + 1)
}

// Takes the targets from `first` to `last` into the newest parent, and returns their range there.
inline fn Planner.next_targets(edit self, batch: [Edit], first: Size, last: Size) -> (Size, Size) {
  if @parents.size <= @shared_depth { return @shared_targets(batch) }
  for edit target in @targets[first..last] {
    is_optional = target.is_optional or target.occurrence == any_occurrence
    target = target_of(batch[target.edit_index], target.edit_index, @parents.size, is_optional)
  }

  (first, last)
}

inline fn target_of(
  change: Edit,
  edit_index: Size,
  depth: Size,
  is_optional: Bool = false,
) -> Target {
  claim never panics
  claim result.edit_index == edit_index and (result.role is not :rewrite or change.is_rewrite())

  path = change.path()
  step = path.get(depth) else return Target {
    number: end_of_message,
    occurrence: 0,
    role: :insert_before,
    edit_index,
    is_single: false,
    is_optional,
  }

  is_last = depth + 1 == path.size
  role: Role = match change {
    :replace(_, _) | :remove(_) if is_last => :rewrite
    :insert_before(_, _, _) if is_last => :insert_before
    else => :enter
  }

  Target {
    number: u32(step.number()),
    occurrence: step.occurrence(),
    role,
    edit_index,
    is_single: step is :field(_),
    is_optional,
  }
}

// Targets begin in the order of the batch, and their sort is stable, so this leaves the index out.
inline fn Target.is_before(self, other: Target) -> Bool {
  if @number != other.number { return @number < other.number }
  @occurrence * 4 + Int(@role) < other.occurrence * 4 + Int(other.role)
}

fn sort_targets(edit targets: [Target]) {
  claim never panics
  claim terminates
  claim is_permutation(targets, old targets)

  var descents = 0
  for i in 1..targets.size { descents += Int(targets[i].is_before(targets[i - 1])) }
  if descents == 0 { return }

  // Merging is quicker for a batch that was made in a few sorted parts.
  if descents < 16 or targets.any(target => target.occurrence >= 1 << 31) {
    targets.sort_with((a, b) => a.is_before(b))
  } else {
    targets.sort_by_int(
      target => (Int(target.number) << 33) + target.occurrence * 4 + Int(target.role)
    )
  }
}
