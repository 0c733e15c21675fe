// Opens and closes the messages that the walk goes into, and counts their fields.
part of planner

// Counts the occurrences of one field number in a message. The targets from `next` to `end` are
// still to be found, and those from there to `wildcard_end` are tried on every occurrence.
// `needs_single` is an edit that names this number with a `field` step.
data Counter {
  number: u32,
  seen: Size,
  next: Size,
  end: Size,
  wildcard_end: Size,
  needs_single: Size?,
}

inline fn Counter.has_wildcards(self) -> Bool { @end < @wildcard_end }

// Counts one occurrence of a field number, and returns the range of the targets that pick it.
inline fn Counter.count_field(edit self, targets: [Target]) -> (Size, Size) fails Refusal {
  if @seen > 0 and @needs_single is some(index) { fail :ambiguous(index) }
  first = @next
  @next = @end_of_matches(targets)
  @seen += 1
  (first, @next)
}

// The targets from `next` to the result pick the occurrence that's about to be counted.
inline fn Counter.end_of_matches(self, targets: [Target]) -> Size {
  proved require @next <= @end <= targets.size
  claim @next <= result <= @end

  var end: Size = @next
  while end < @end and targets[end].occurrence == @seen { end += 1 }
  end
}

inline fn find_counter(counters: [Counter], number: Int) -> Size? {
  claim never panics
  claim terminates
  claim if result is some(position) { position < counters.size }

  position = counters.partition_point(counter => Int(counter.number) < number)
  if position < counters.size and Int(counters[position].number) == number {
    position
  } else {
    none
  }
}

// A message that's being read. Its counters are those from `first_counter` on, and `filter` has
// bit `number % 64` set for each, so that most fields are passed over without a search.
// Neither this level nor those around it use any target from `target_count` on.
data OpenLevel { scan: Scan, first_counter: Size, target_count: Size, filter: u64 }

// Prepares to look for the targets from `first` to `last` in a message.
inline fn Planner.open_level(
  edit self,
  batch: [Edit],
  first: Size,
  last: Size,
  scan: Scan,
) -> OpenLevel {
  level = @list_counters(first, last, scan)
  if last - first > few_edits { @hand_over(batch, level) }
  level
}

// Sorts a new level's targets, and makes a counter for each of their numbers.
inline fn Planner.list_counters(edit self, first: Size, last: Size, scan: Scan) -> OpenLevel {
  proved require first <= last <= @targets.size, are_counters(@counters, @targets.size, scan.at)
  claim never panics
  claim terminates
  claim @targets.size == old @targets.size and is_permutation(@targets, old @targets)
  claim are_counters(@counters, @targets.size, scan.at)
  claim result.target_count == @targets.size and (old @counters).is_prefix_of(@counters)
  claim result.scan == scan
  claim result.first_counter == old @counters.size
    and result.is_within(scan.end, @counters.size) == (scan.at <= scan.end)

  if last - first > 1 { sort_targets(edit @targets[first..last]) }
  var level = OpenLevel {
    scan,
    first_counter: @counters.size,
    target_count: @targets.size,
    filter: 0,
  }

  targets = @targets[..last]
  var i = first
  while i < last {
    decreases last - i

    number = targets[i].number
    var counter = Counter { number, seen: 0, next: i, end: i, wildcard_end: i, needs_single: none }
    while i < last and targets[i].number == number {
      if targets[i].is_single {
        counter.needs_single = counter.needs_single else targets[i].edit_index
      }

      if targets[i].occurrence != any_occurrence { counter.end = i + 1 }
      i += 1
    }

    counter.wildcard_end = i
    if counter.has_wildcards() { @has_wildcards = true }
    @counters.push(counter)
    level.filter |= filter_bit(Int(number))
  }

  level
}

// Gives the tree a new level's wildcards, for each number that has many. An edit gets to its first
// wildcard only once, so counting just those keeps the tree from growing with the message.
fn Planner.hand_over(edit self, batch: [Edit], level: OpenLevel) {
  proved require @has_targets(batch, level, level.scan.at)
  claim never panics
  claim terminates
  claim @has_targets(batch, level, level.scan.at) and @counters.size == old @counters.size
  claim @counters[..level.first_counter] == (old @counters)[..level.first_counter]

  var indexes = List<Size>()
  for edit counter in @counters[level.first_counter..] {
    wildcards = @targets[counter.end..counter.wildcard_end]
    if wildcards.count(target => not target.is_optional) > few_edits {
      for target in wildcards { indexes.push(target.edit_index) }
      counter.wildcard_end = counter.end
    }
  }

  if not indexes.is_empty() { @tree.add_root(batch, indexes, level.scan.at, @parents.size) }
}

// Plans the level's appends, and returns an edit whose field wasn't there, if there is one.
fn Planner.close_level(edit self, batch: [Edit], level: OpenLevel) -> Size? fails Refusal {
  proved require are_targets(@targets, @shared_depth, batch), @has_planned(batch, level.scan.end)
  proved require are_counters(@counters, @targets.size, level.scan.end),
    level.first_counter <= @counters.size
  claim never panics
  claim if fails :no_room(needed) { needed == max_growth }
  claim if succeeds {
    @has_planned(batch, level.scan.end) and @counters == (old @counters)[..level.first_counter]
  }

  var unmatched: Size? = none
  for c in level.first_counter..@counters.size {
    counter = @counters[c]
    for t in counter.next..counter.end {
      index = @targets[t].edit_index
      if counter.number == end_of_message {
        @patch_field(batch, index, level.scan.end, old_size: 0)
      } else if not @targets[t].is_optional {
        unmatched = unmatched else index
      }
    }
  }

  @counters.truncate(level.first_counter)
  @tree.leave(@parents.size)
  unmatched
}
