// Turns a batch of edits into patches, in one walk that only reads the message. Going in, it
// follows all the paths together. Coming out, it finds each enclosing length from the ones inside
// it.
part skimming, proofs/planner

// splice.stet's line covers this too, but without this one `stet add` warns of the counters here.
must not panic

import ./edits { Edit, Refusal, Step, any_occurrence }
import ./keys
import ./patches { Patch, Patches, growth_of, is_plan, is_writable, removes_no_more_than_there_is }
import ./scans { Scan }
import ./tree { Tree, few_edits, filter_bit }
import ./wire { FieldNumber, Token, Value }

// What an edit does with the field that its current step picks, in the order that they're planned.
type Role = insert_before | rewrite | enter

// An append has no step left in its message. It takes this number, which sorts after every field's.
const end_of_message = 1 << 29

// Edits can share a payload, so a batch can add more bytes than a Size can count. Planning stops
// here, which is far beyond any buffer.
const max_growth = 1 << 55

type TargetNumber = u32 where it <= end_of_message
type Occurrence = Int where 0 <= it <= any_occurrence

// An edit's current step, which `is_single` if it's a `field` step, and `is_optional` after the
// path's first wildcard. The targets of one message are adjacent, and sorted by number,
// occurrence, role and index.
data Target {
  occurrence: Occurrence,
  edit_index: Size,
  number: TargetNumber,
  role: Role,
  is_single: Bool,
  is_optional: Bool,
}

// Counts the occurrences of one field number in a message. The targets from `next` to `end` are
// still to be found, and those from there to `wildcard_end` are tried on every occurrence.
// `needs_single` is an edit that names this number with a `field` step.
data Counter {
  number: u32,
  seen: Size,
  next: Size,
  end: Size,
  wildcard_end: Size,
  needs_single: Size?,
}

inline fn Counter.has_wildcards(self) -> Bool { @end < @wildcard_end }

// A message that's being read. Its counters are those from `first_counter` on, and `filter` has
// bit `number % 64` set for each, so that most fields are passed over without a search.
// Neither this level nor those around it use any target from `target_count` on.
data OpenLevel { scan: Scan, first_counter: Size, target_count: Size, filter: u64 }

// A level that waits while the message in one of its fields is read. `rewriter` is an edit that
// replaces or removes that field, and so conflicts with any pick inside it.
data Parent {
  level: OpenLevel,
  start: Size,
  field: Token,
  length_patch: Size,
  growth_before: Int,
  rewriter: Size?,
}

// The lists are kept from one batch to the next, to save allocating them.
pub type Planner {
  pub readonly patches: Patches = Patches(),  // These are in the order of the message.
  pub readonly growth: Int = 0,  // The change in the message's size, from all the patches.
  pub readonly has_wildcards: Bool = false,  // If there are none, each edit has one pick.
  targets: List<Target> = [],
  shared_depth: Size = 0,  // Every edit begins by going into this many of the same fields.
  counters: List<Counter> = [],
  parents: List<Parent> = [],
  tree: Tree = Tree(),
  record: ShortRecord = ShortRecord {},
}

pub fn Planner.new() -> Planner { Planner {} }

pub fn Planner.plan(edit self, message: [u8], batch: [Edit]) fails Refusal {
  claim never panics
  claim terminates
  claim if fails :no_room(needed) { needed == max_growth }
  claim if succeeds { is_plan(@patches.all, batch, 0, message.size) }
  claim if succeeds {
    @growth == growth_of(@patches.all) and -message.size <= @growth <= max_growth
  }

  @patches.clear()
  @patches.reserve(2 * batch.size)  // That leaves room for a length around each edit.
  @growth = 0
  @has_wildcards = false
  @targets.clear()
  @counters.clear()
  @parents.clear()
  @tree.clear(proof_only(batch.size))
  @list_targets(batch)

  // A path can be of any length, so the walk keeps its own stack and doesn't recurse.
  (first, last) = @shared_targets(batch)
  var level = @open_level(batch, first, last, Scan { at: 0, end: message.size })
  var missing: Size? = none, next_start = 0
  loop {
    invariant @is_reading(message.size, batch, level) and next_start <= level.scan.at
    decreases (message.size - next_start, @parents.size)

    if @next_match(message, batch, edit level) is some(found) {
      // This shows an importer's build that the walk ends, without the claims.
      if not next_start <= found.start < message.size { never }
      next_start = found.start + 1
      @edit_field(batch, found, edit level, proof_only(message.size))
    } else {
      unmatched = @close_level(batch, level)
      missing = missing else unmatched
      spec waiting = @parents
      parent = @parents.pop() else break
      proof reads_on(@patches.all, @growth, waiting, batch, level.scan.end, level.scan.at)
      @leave_field(batch, parent, level.scan.at)
      level = OpenLevel { ..parent.level, scan: Scan { ..parent.level.scan, at: level.scan.at } }
    }
  }

  // This waits until the end, since a second copy of a parent could hold the field after all.
  if missing is some(index) { fail :missing(index) }
}

// Checks each edit, and lists its target in the first message where the paths may part.
fn Planner.list_targets(edit self, batch: [Edit]) fails Refusal {
  proved require @targets.is_empty()
  claim never panics
  claim if succeeds { are_targets(@targets, @shared_depth, batch) }

  @targets.reserve_exact(batch.size + 1)
  var shared: [Step] = [], settled = 0
  for index, change in batch {
    path = change.path()
    entered =
      path.slice(0, path.size - Int(change is not :append(_, _, _))) else fail :empty_path(index)

    if change.new_field() is some((_, value)) and value.is_malformed() {
      fail :malformed_group(index)
    }

    if index == 0 {
      // What a wildcard picks is entered many times, and each time needs targets of its own.
      shared = entered[..entered.find_where(step => step.is_wildcard()) else entered.size]
    } else if not entered.starts_with(shared) {
      shared = shared[..shared.common_prefix(entered).size]
      settled = index
    }

    @targets.push(target_of(change, index, shared.size))
  }

  @shared_depth = shared.size
  for index in 0..settled {
    @targets[index] = target_of(batch[index], index, shared.size)
  }
}

// Returns the range of the targets in a message that every edit goes into. Until the paths part,
// the first edit stands for them all.
fn Planner.shared_targets(edit self, batch: [Edit]) -> (Size, Size) {
  proved require are_targets(@targets, @shared_depth, batch), @parents.size <= @shared_depth
  claim never panics
  claim are_targets(@targets, @shared_depth, batch)
  claim result.0 <= result.1 <= @targets.size and @targets.size >= old @targets.size

  if @parents.size == @shared_depth { return (0, batch.size) }
  target = target_of(batch[0], 0, @parents.size)
  if @targets.size == batch.size { @targets.push(target) } else { @targets[batch.size] = target }
  (batch.size, batch.size + 1)
}

inline fn target_of(
  change: Edit,
  edit_index: Size,
  depth: Size,
  is_optional: Bool = false,
) -> Target {
  claim never panics
  claim result.edit_index == edit_index and (result.role is not :rewrite or change.is_rewrite())

  path = change.path()
  step = path.get(depth) else return Target {
    number: end_of_message,
    occurrence: 0,
    role: :insert_before,
    edit_index,
    is_single: false,
    is_optional,
  }

  is_last = depth + 1 == path.size
  role: Role = match change {
    :replace(_, _) | :remove(_) if is_last => :rewrite
    :insert_before(_, _, _) if is_last => :insert_before
    else => :enter
  }

  Target {
    number: u32(step.number()),
    occurrence: step.occurrence(),
    role,
    edit_index,
    is_single: step is :field(_),
    is_optional,
  }
}

// Targets begin in the order of the batch, and their sort is stable, so this leaves the index out.
inline fn Target.is_before(self, other: Target) -> Bool {
  if @number != other.number { return @number < other.number }
  @occurrence * 4 + Int(@role) < other.occurrence * 4 + Int(other.role)
}

fn sort_targets(edit targets: [Target]) {
  claim never panics
  claim terminates
  claim is_permutation(targets, old targets)

  var descents = 0
  for i in 1..targets.size { descents += Int(targets[i].is_before(targets[i - 1])) }
  if descents == 0 { return }

  // Merging is quicker for a batch that was made in a few sorted parts.
  if descents < 16 or targets.any(target => target.occurrence >= 1 << 31) {
    targets.sort_with((a, b) => a.is_before(b))
  } else {
    targets.sort_by_int(
      target => (Int(target.number) << 33) + target.occurrence * 4 + Int(target.role)
    )
  }
}

// Prepares to look for the targets from `first` to `last` in a message.
inline fn Planner.open_level(
  edit self,
  batch: [Edit],
  first: Size,
  last: Size,
  scan: Scan,
) -> OpenLevel {
  level = @list_counters(first, last, scan)
  if last - first > few_edits { @hand_over(batch, level) }
  level
}

// Sorts a new level's targets, and makes a counter for each of their numbers.
inline fn Planner.list_counters(edit self, first: Size, last: Size, scan: Scan) -> OpenLevel {
  proved require first <= last <= @targets.size, are_counters(@counters, @targets.size, scan.at)
  claim never panics
  claim terminates
  claim @targets.size == old @targets.size and is_permutation(@targets, old @targets)
  claim are_counters(@counters, @targets.size, scan.at)
  claim result.target_count == @targets.size and (old @counters).is_prefix_of(@counters)
  claim result.scan == scan
  claim result.first_counter == old @counters.size
    and result.is_within(scan.end, @counters.size) == (scan.at <= scan.end)

  if last - first > 1 { sort_targets(edit @targets[first..last]) }
  var level = OpenLevel {
    scan,
    first_counter: @counters.size,
    target_count: @targets.size,
    filter: 0,
  }

  targets = @targets[..last]
  var i = first
  while i < last {
    decreases last - i

    number = targets[i].number
    var counter = Counter { number, seen: 0, next: i, end: i, wildcard_end: i, needs_single: none }
    while i < last and targets[i].number == number {
      if targets[i].is_single {
        counter.needs_single = counter.needs_single else targets[i].edit_index
      }

      if targets[i].occurrence != any_occurrence { counter.end = i + 1 }
      i += 1
    }

    counter.wildcard_end = i
    if counter.has_wildcards() { @has_wildcards = true }
    @counters.push(counter)
    level.filter |= filter_bit(Int(number))
  }

  level
}

// Gives the tree a new level's wildcards, for each number that has many. An edit gets to its first
// wildcard only once, so counting just those keeps the tree from growing with the message.
fn Planner.hand_over(edit self, batch: [Edit], level: OpenLevel) {
  proved require @has_targets(batch, level, level.scan.at)
  claim never panics
  claim terminates
  claim @has_targets(batch, level, level.scan.at) and @counters.size == old @counters.size
  claim @counters[..level.first_counter] == (old @counters)[..level.first_counter]

  var indexes = List<Size>()
  for edit counter in @counters[level.first_counter..] {
    wildcards = @targets[counter.end..counter.wildcard_end]
    if wildcards.count(target => not target.is_optional) > few_edits {
      for target in wildcards { indexes.push(target.edit_index) }
      counter.wildcard_end = counter.end
    }
  }

  if not indexes.is_empty() { @tree.add_root(batch, indexes, level.scan.at, @parents.size) }
}

// The field at `start`, which the targets from `first` to `last` pick, or the tree goes into.
data Match { start: Size, field: Token, first: Size, last: Size }

// Reads on to the next field that an edit picks, or returns none at the end of the level. It reads
// to the end even when no targets are left, since a duplicate or damage there changes what they
// mean.
inline fn Planner.next_match(
  edit self,
  message: [u8],
  batch: [Edit],
  edit level: OpenLevel,
) -> Match? fails Refusal {
  proved require @is_reading(message.size, batch, level)
  claim never panics
  claim terminates
  claim if fails :no_room(needed) { needed == max_growth }
  claim level.first_counter == old level.first_counter and level.filter == old level.filter
  claim level.scan.group == old level.scan.group and @counters.size == old @counters.size
  claim level.target_count == old level.target_count
  claim if succeeds {
    @counters[..level.first_counter] == (old @counters)[..level.first_counter]
  }

  claim if succeeds and result is some(found) {
    old level.scan.at <= found.start
      and level.scan.end == old level.scan.end
      and @has_found(batch, found, level)
  }

  claim if succeeds and result is none {
    old level.scan.at <= level.scan.end <= level.scan.at <= old level.scan.end
      and (level.scan.group is not none or level.scan.end == old level.scan.end)
      and @has_targets(batch, level, level.scan.end)
      and @has_planned(batch, level.scan.end)
  }

  tree_filter = @tree.filter(@parents.size)
  loop {
    invariant level == OpenLevel { ..old level, scan: Scan { ..old level.scan, at: level.scan.at } }
    invariant old level.scan.at <= level.scan.at <= level.scan.end
      and @counters.size == old @counters.size
    invariant @has_targets(batch, level, level.scan.at) and @has_planned(batch, level.scan.at)
    decreases message.size - level.scan.at

    // The tree has to see each of its fields, so a level that has any isn't skimmed.
    start = if tree_filter == 0 and level.scan.at < level.scan.end {
      @skim(message, batch, level, level.scan.at)
    } else {
      level.scan.at
    }

    if start < level.scan.at { never }  // As in `plan`, this shows that the loop ends.
    level.scan.at = start

    field = try level.scan.next_field(message)
    if @match_field(message, batch, level, start, field, tree_filter) is some(found) {
      if not @is_entered(found) { level.scan.pass_over(message, start, field) }
      return Match { ..found, field: Token { ..field, end: level.scan.at } }
    }

    level.scan.pass_over(message, start, field)
    proof reads_on(@patches.all, @growth, @parents, batch, start, level.scan.at)
  }
}

// Finds the targets that pick the field at `start`, if any do.
inline fn Planner.match_field(
  edit self,
  message: [u8],
  batch: [Edit],
  level: OpenLevel,
  start: Size,
  field: Token,
  tree_filter: u64,
) -> Match? fails Refusal {
  bit = filter_bit(field.number)
  if (level.filter | tree_filter) & bit == 0 { return none }

  var found = Match { start, field, first: 0, last: 0 }
  var wildcards = Wildcards { are_in_tree: tree_filter & bit != 0 }
  if level.filter & bit != 0
      and find_counter(@counters[level.first_counter..], field.number) is some(position) {
    edit counter = @counters[level.first_counter + position]
    (found.first, found.last) = counter.count_field(@targets)
    (wildcards.first, wildcards.last) = (counter.end, counter.wildcard_end)
  }

  if wildcards.first < wildcards.last or wildcards.are_in_tree {
    @targets.truncate(level.target_count)
    @copy_matches(message[..level.scan.end], batch, found, wildcards)
    (found.first, found.last) = (level.target_count, @targets.size)
  }

  if found.first < found.last or (wildcards.are_in_tree and @is_entered(found)) {
    found
  } else {
    none
  }
}

// Counts one occurrence of a field number, and returns the range of the targets that pick it.
inline fn Counter.count_field(edit self, targets: [Target]) -> (Size, Size) fails Refusal {
  if @seen > 0 and @needs_single is some(index) { fail :ambiguous(index) }
  first = @next
  @next = @end_of_matches(targets)
  @seen += 1
  (first, @next)
}

// The wildcards that may pick a field. A few are the targets from `first` to `last`, and are each
// tried on it. Many are in the tree, which looks the field up.
data Wildcards { first: Size = 0, last: Size = 0, are_in_tree: Bool }

// Appends a target for each edit that picks a field, whether by position or by a wildcard. They're
// copies, since going into a field uses its targets up, and the next field needs the wildcards
// again.
inline fn Planner.copy_matches(
  edit self,
  bytes: [u8],
  batch: [Edit],
  by_position: Match,
  wildcards: Wildcards,
) fails Refusal {
  proved require by_position.last <= @targets.size, wildcards.last <= @targets.size
  proved require by_position.start < by_position.field.end <= bytes.size,
    @tree.batch_size == batch.size
  proved require every target in @targets { target.is_of(batch) }
  claim never panics
  claim terminates
  claim never fails :no_room(_)
  claim @targets.size >= old @targets.size and every target in @targets { target.is_of(batch) }

  Match { start, field, first, last } = by_position
  (first_copy, depth) = (@targets.size, @parents.size)
  for i in first..last { @targets.push(@targets[i]) }
  for i in wildcards.first..wildcards.last {
    if is_picked(bytes, start, field, batch, @targets[i].edit_index, depth) {
      @targets.push(@targets[i])
    }
  }

  if wildcards.are_in_tree {
    @tree.follow(bytes, start, field, batch, depth)
    for index in @tree.returned {
      @targets.push(target_of(batch[index], index, depth, is_optional: true))
    }
  }

  if @targets.size - first_copy > 1 {
    @targets[first_copy..].sort_by(target => (Int(target.role), target.edit_index))
  }
}

// Whether any edit goes into a field. The targets that do are sorted last.
inline fn Planner.is_entered(self, found: Match) -> Bool {
  (found.first < found.last and @targets[found.last - 1].role is :enter)
    or @tree.edit_inside(@parents.size) is not none
}

// Whether an edit's wildcard picks the field at `start`, which has the right number.
fn is_picked(
  bytes: [u8],
  start: Size,
  field: Token,
  batch: [Edit],
  index: Size,
  depth: Size,
) -> Bool fails Refusal {
  proved require field.end <= bytes.size, index < batch.size
  claim never panics
  claim terminates
  claim never fails :no_room(_)

  some(:keyed(_, key_number, key)) = batch[index].path().get(depth) else return true
  keys.has_key(bytes, start, field, key_number, key.value, index)
}

inline fn find_counter(counters: [Counter], number: Int) -> Size? {
  claim never panics
  claim terminates
  claim if result is some(position) { position < counters.size }

  position = counters.partition_point(counter => Int(counter.number) < number)
  if position < counters.size and Int(counters[position].number) == number {
    position
  } else {
    none
  }
}

// The targets from `next` to the result pick the occurrence that's about to be counted.
inline fn Counter.end_of_matches(self, targets: [Target]) -> Size {
  proved require @next <= @end <= targets.size
  claim @next <= result <= @end

  var end: Size = @next
  while end < @end and targets[end].occurrence == @seen { end += 1 }
  end
}

// Plans the edits that pick one field. If they go inside it, that becomes the current level.
fn Planner.edit_field(
  edit self,
  batch: [Edit],
  found: Match,
  edit level: OpenLevel,
  message_size: ProofOnly<Size>,
) fails Refusal {
  proved require @has_found(batch, found, level), @is_inside(message_size, batch, level)
  claim never panics
  claim terminates
  claim if fails :no_room(needed) { needed == max_growth }
  claim if succeeds { @is_reading(message_size, batch, level) }
  claim level.scan.at > found.start and @parents.size <= old @parents.size + 1

  var rest = copy found
  @plan_insertions(batch, edit rest)
  rewriter = @take_rewriter(batch, edit rest)
  entering = if rest.first < rest.last {
    @targets[rest.first].edit_index
  } else {
    @tree.edit_inside(@parents.size)
  }

  if entering is some(index) {
    if not found.field.may_hold_fields() { fail :not_a_message(index) }
    level = @enter_field(batch, rest, rewriter, level)
  } else if rewriter is some(index) {
    @patch_field(batch, index, found.start, found.field.end - found.start)
  }
}

// Plans the insertions before a field, and takes their targets out of the match.
inline fn Planner.plan_insertions(edit self, batch: [Edit], edit found: Match) fails Refusal {
  while found.first < found.last and @targets[found.first].role is :insert_before {
    decreases found.last - found.first

    @patch_field(batch, @targets[found.first].edit_index, found.start, old_size: 0)
    found.first += 1
  }
}

// Takes the edit that replaces or removes a field out of its match, if there is one. It fails if
// that's sure to conflict with one of the others.
inline fn Planner.take_rewriter(self, batch: [Edit], edit found: Match) -> Size? fails Refusal {
  if found.first >= found.last or @targets[found.first].role is not :rewrite { return none }
  index = @targets[found.first].edit_index
  found.first += 1

  // An edit with a wildcard may pick nothing in this field, so `leave_field` judges that one.
  for other in @targets[found.first..found.last] {
    if other.role is :rewrite or not batch[other.edit_index].has_wildcard() {
      fail conflict(index, other.edit_index)
    }
  }

  index
}

// Sets `level` aside, and returns the level of the message in a field that all of the match's
// targets go into.
inline fn Planner.enter_field(
  edit self,
  batch: [Edit],
  found: Match,
  rewriter: Size?,
  level: OpenLevel,
) -> OpenLevel {
  Match { start, field, .. } = found
  parent = Parent {
    level,
    start,
    field,
    length_patch: @patches.count(),
    growth_before: @growth,
    rewriter,
  }

  // The new length isn't known until the field is left.
  held = Patch { at: field.tag_end, old_size: 0, new_size: 0, content: :placeholder }
  proof enters(self, batch, start, parent, held)
  @parents.push(parent)
  @patches.push(held)
  (first, last) = @next_targets(batch, found.first, found.last)
  @open_level(batch, first, last, level.scan.inside(start, field))
}

// Takes the targets from `first` to `last` into the newest parent, and returns their range there.
inline fn Planner.next_targets(edit self, batch: [Edit], first: Size, last: Size) -> (Size, Size) {
  if @parents.size <= @shared_depth { return @shared_targets(batch) }
  for edit target in @targets[first..last] {
    is_optional = target.is_optional or target.occurrence == any_occurrence
    target = target_of(batch[target.edit_index], target.edit_index, @parents.size, is_optional)
  }

  (first, last)
}

fn conflict(one: Size, other: Size) -> Refusal { :conflict(min(one, other), max(one, other)) }

// Replaces `old_size` bytes with the field that an edit writes, if it writes one.
fn Planner.patch_field(edit self, batch: [Edit], index: Size, at: Size, old_size: Size)
    fails Refusal {
  proved require index < batch.size,
    old_size == 0 or batch[index].is_rewrite(),
    @has_planned(batch, at)
  claim never panics
  claim if fails :no_room(needed) { needed == max_growth }
  claim if succeeds { @has_planned(batch, at + old_size) }

  patch = if batch[index].new_field() is some((number, value)) {
    field_patch(index, at, old_size, number, value)
  } else {
    Patch { at, old_size, new_size: 0, content: :removal, value: index }
  }

  grow(edit @growth, patch.growth())
  @patches.push(patch)
}

inline fn grow(edit growth: Int, more: Int) fails Refusal {
  growth += more
  if growth > max_growth { fail :no_room(max_growth) }
}

// Plans the level's appends, and returns an edit whose field wasn't there, if there is one.
fn Planner.close_level(edit self, batch: [Edit], level: OpenLevel) -> Size? fails Refusal {
  proved require are_targets(@targets, @shared_depth, batch), @has_planned(batch, level.scan.end)
  proved require are_counters(@counters, @targets.size, level.scan.end),
    level.first_counter <= @counters.size
  claim never panics
  claim if fails :no_room(needed) { needed == max_growth }
  claim if succeeds {
    @has_planned(batch, level.scan.end) and @counters == (old @counters)[..level.first_counter]
  }

  var unmatched: Size? = none
  for c in level.first_counter..@counters.size {
    counter = @counters[c]
    for t in counter.next..counter.end {
      index = @targets[t].edit_index
      if counter.number == end_of_message {
        @patch_field(batch, index, level.scan.end, old_size: 0)
      } else if not @targets[t].is_optional {
        unmatched = unmatched else index
      }
    }
  }

  @counters.truncate(level.first_counter)
  @tree.leave(@parents.size)
  unmatched
}

// Finishes a field that ends at `end`, once all that's inside it has been planned.
fn Planner.leave_field(edit self, batch: [Edit], parent: Parent, end: Size) fails Refusal {
  proved require is_planned(@patches.all, @growth, @parents + [parent], batch, end), end <= 1 << 48
  proved require parent.field.wire_type is not :bytes or end == parent.field.end
  claim never panics
  claim if fails :no_room(needed) { needed == max_growth }
  claim if succeeds { @has_planned(batch, end) }

  last = @patches.count() - 1
  if last == parent.length_patch {
    // Nothing inside was picked. Its place is given up, so that only picks take memory.
    proof backs_out(@patches.all, @growth, @parents, parent, batch, end)
    @patches.drop_last()
    if parent.rewriter is some(index) {
      @patch_field(batch, index, parent.start, end - parent.start)
    }
  } else if parent.rewriter is some(index) {
    // A length's patch comes before those inside it, so the last is an edit's.
    fail conflict(index, @patches.get(last).value)
  } else if parent.field.wire_type is :bytes {
    @repair_length(parent, proof_only(batch))
  }
}

// A change in the prefix's own size joins the growth, and so reaches the lengths further out.
fn Planner.repair_length(edit self, parent: Parent, batch: ProofOnly<[Edit]>) fails Refusal {
  proved require is_planned(@patches.all, @growth, @parents + [parent], batch, parent.field.end)
  proved require parent.field.end <= 1 << 48
  claim never panics
  claim if fails :no_room(needed) { needed == max_growth }
  claim if succeeds { @has_planned(batch, parent.field.end) }

  // A length that's still right keeps its bytes, even if they're padded.
  if @growth == parent.growth_before { return }

  patch = length_patch(parent.field, @growth - parent.growth_before)

  @patches.set(parent.length_patch, patch)
  grow(edit @growth, patch.growth())
}

inline fn length_patch(field: Token, growth: Int) -> Patch {
  length = field.end - field.payload_start + growth
  Patch {
    at: field.tag_end,
    old_size: field.payload_start - field.tag_end,
    new_size: wire.varint_size(u64(length)),
    content: :length,
    value: length,
  }
}

inline fn field_patch(
  index: Size,
  at: Size,
  old_size: Size,
  number: FieldNumber,
  value: Value,
) -> Patch {
  Patch { at, old_size, new_size: wire.field_size(number, value), content: :field, value: index }
}
