// Finds the edits that pick each field. An edit's step is matched in one of three ways:
// - A `field` or `nth` step waits for its number's counter to reach its occurrence.
// - If a number has a few wildcards, `is_picked` tries each on every field of that number.
// - If it has more, `open_level` hands them over to the tree, which looks each field up among them.
//   The tree gives an edit back when its path ends, or when few others still take the same steps.
part of planner

// The field at `start`, which the targets from `first` to `last` pick, or the tree goes into.
data Match { start: Size, field: Token, first: Size, last: Size }

// Reads on to the next field that an edit picks, or returns none at the end of the level. It reads
// to the end even when no targets are left, since a duplicate or damage there changes what they
// mean.
inline fn Planner.next_match(
  edit self,
  message: [u8],
  batch: [Edit],
  edit level: OpenLevel,
) -> Match? fails Refusal {
  proved require @is_reading(message.size, batch, level)
  claim never panics
  claim terminates
  claim if fails :no_room(needed) { needed == max_growth }
  claim level.first_counter == old level.first_counter and level.filter == old level.filter
  claim level.scan.group == old level.scan.group and @counters.size == old @counters.size
  claim level.target_count == old level.target_count
  claim if succeeds {
    @counters[..level.first_counter] == (old @counters)[..level.first_counter]
  }

  claim if succeeds and result is some(found) {
    old level.scan.at <= found.start
      and level.scan.end == old level.scan.end
      and @has_found(batch, found, level)
  }

  claim if succeeds and result is none {
    old level.scan.at <= level.scan.end <= level.scan.at <= old level.scan.end
      and (level.scan.group is not none or level.scan.end == old level.scan.end)
      and @has_targets(batch, level, level.scan.end)
      and @has_planned(batch, level.scan.end)
  }

  tree_filter = @tree.filter(@parents.size)
  loop {
    invariant level == OpenLevel { ..old level, scan: Scan { ..old level.scan, at: level.scan.at } }
    invariant old level.scan.at <= level.scan.at <= level.scan.end
      and @counters.size == old @counters.size
    invariant @has_targets(batch, level, level.scan.at) and @has_planned(batch, level.scan.at)
    decreases message.size - level.scan.at

    // The tree has to see each of its fields, so a level that has any isn't skimmed. Nor is one
    // that has ended, which saves a call.
    start = if tree_filter == 0 and level.scan.at < level.scan.end {
      @skim(message, batch, level, level.scan.at)
    } else {
      level.scan.at
    }

    if start < level.scan.at { never }  // As in `plan`, this shows that the loop ends.
    level.scan.at = start

    field = try level.scan.next_field(message)
    if @match_field(message, batch, level, start, field, tree_filter) is some(found) {
      if not @is_entered(found) { level.scan.pass_over(message, start, field) }
      return Match { ..found, field: Token { ..field, end: level.scan.at } }
    }

    level.scan.pass_over(message, start, field)
    proof reads_on(@patches.all, @growth, @parents, batch, start, level.scan.at)
  }
}

// Finds the targets that pick the field at `start`, if any do. The caller passes the tree's filter,
// to save looking it up for each field.
inline fn Planner.match_field(
  edit self,
  message: [u8],
  batch: [Edit],
  level: OpenLevel,
  start: Size,
  field: Token,
  tree_filter: u64,
) -> Match? fails Refusal {
  bit = filter_bit(field.number)
  if (level.filter | tree_filter) & bit == 0 { return none }

  var found = Match { start, field, first: 0, last: 0 }
  var wildcards = Wildcards { are_in_tree: tree_filter & bit != 0 }
  if level.filter & bit != 0
      and find_counter(@counters[level.first_counter..], field.number) is some(position) {
    edit counter = @counters[level.first_counter + position]
    (found.first, found.last) = counter.count_field(@targets)
    (wildcards.first, wildcards.last) = (counter.end, counter.wildcard_end)
  }

  if wildcards.first < wildcards.last or wildcards.are_in_tree {
    @targets.truncate(level.target_count)
    @copy_matches(message[..level.scan.end], batch, found, wildcards)
    (found.first, found.last) = (level.target_count, @targets.size)
  }

  if found.first < found.last or (wildcards.are_in_tree and @is_entered(found)) {
    found
  } else {
    none
  }
}

// The wildcards that may pick a field. A few are the targets from `first` to `last`, and are each
// tried on it. Many are in the tree, which looks the field up.
data Wildcards { first: Size = 0, last: Size = 0, are_in_tree: Bool }

// Appends a target for each edit that picks a field, whether by position or by a wildcard. They're
// copies, since going into a field uses its targets up, and the next field needs the wildcards
// again.
inline fn Planner.copy_matches(
  edit self,
  bytes: [u8],
  batch: [Edit],
  by_position: Match,
  wildcards: Wildcards,
) fails Refusal {
  proved require by_position.last <= @targets.size, wildcards.last <= @targets.size
  proved require by_position.start < by_position.field.end <= bytes.size,
    @tree.batch_size == batch.size
  proved require every target in @targets { target.is_of(batch) }
  claim never panics
  claim terminates
  claim never fails :no_room(_)
  claim @targets.size >= old @targets.size and every target in @targets { target.is_of(batch) }

  Match { start, field, first, last } = by_position
  (first_copy, depth) = (@targets.size, @parents.size)
  for i in first..last { @targets.push(@targets[i]) }
  for i in wildcards.first..wildcards.last {
    if is_picked(bytes, start, field, batch, @targets[i].edit_index, depth) {
      @targets.push(@targets[i])
    }
  }

  if wildcards.are_in_tree {
    @tree.follow(bytes, start, field, batch, depth)
    for index in @tree.returned {
      @targets.push(target_of(batch[index], index, depth, is_optional: true))
    }
  }

  if @targets.size - first_copy > 1 {
    @targets[first_copy..].sort_by(target => (Int(target.role), target.edit_index))
  }
}

// Whether any edit goes into a field. The targets that do are sorted last.
inline fn Planner.is_entered(self, found: Match) -> Bool {
  (found.first < found.last and @targets[found.last - 1].role is :enter)
    or @tree.edit_inside(@parents.size) is not none
}

// Whether an edit's wildcard picks the field at `start`, which has the right number.
fn is_picked(
  bytes: [u8],
  start: Size,
  field: Token,
  batch: [Edit],
  index: Size,
  depth: Size,
) -> Bool fails Refusal {
  proved require field.end <= bytes.size, index < batch.size
  claim never panics
  claim terminates
  claim never fails :no_room(_)

  some(:keyed(_, key_number, key)) = batch[index].path().get(depth) else return true
  keys.has_key(bytes, start, field, key_number, key.value, index)
}
