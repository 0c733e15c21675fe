// A shortcut for a short record, which is a small message that a few edits end in, as in a bulk
// export. It lists the fields and then looks each edit up, so it has no targets to sort, and no
// branch that depends on where a field is. It declines any fault or wildcard, which the rest of the
// planner then handles.
part of planner

const max_record_fields = 64
const max_record_edits = 8

// Field i has `numbers[i]`, and goes from `starts[i]` to `starts[i + 1]`.
data ShortRecord {
  numbers: [u16; max_record_fields] = [0; max_record_fields],
  starts: [Int; max_record_fields + 1] = [0; max_record_fields + 1],
  patches: [Patch; max_record_edits] =
    [Patch { at: 0, old_size: 0, new_size: 0, content: :placeholder }; max_record_edits],
}

// Reads on from `start` through a level's fields, and plans the short records. It returns
// where it stopped, which is at the level's end or at a field that needs the rest of the planner.
simd fn Planner.skim(edit self, message: [u8], batch: [Edit], level: OpenLevel, start: Size) -> Size
    fails Refusal {
  proved require @has_targets(batch, level, start),
    @has_planned(batch, start),
    start <= level.scan.end
  proved require level.is_within(message.size, @counters.size)
  claim never panics
  claim terminates
  claim if fails :no_room(needed) { needed == max_growth }
  claim @counters.size == old @counters.size
  claim @counters[..level.first_counter] == (old @counters)[..level.first_counter]
  claim if succeeds {
    start <= result <= level.scan.end and @has_planned(batch, result)
  }

  claim if succeeds { are_counters(@counters, level.target_count, result) }

  edit counters = @counters[level.first_counter..]
  bytes = message[..level.scan.end]
  filter = level.filter
  depth = @parents.size + 1
  var at: Size = start, position = 0
  while at < bytes.size {
    invariant start <= at <= bytes.size and (filter == 0 or 0 <= position < counters.size)
    invariant are_counters(counters, level.target_count, at)
    invariant is_planned(@patches.all, @growth, @parents, batch, at)
    decreases bytes.size - at

    field = wire.read_token(bytes, at) else break
    proof reads_on(@patches.all, @growth, @parents, batch, at, field.end)
    if field.wire_type is (:group_start | :group_end) { break }
    if filter & filter_bit(field.number) == 0 {
      at = field.end
      continue
    }

    if counters[position].number != u32(field.number) {
      position = find_counter(counters, field.number) else {
        at = field.end
        continue
      }
    }

    edit counter = counters[position]
    if counter.has_wildcards() or (counter.seen > 0 and counter.needs_single is not none) { break }
    last = counter.end_of_matches(@targets)
    if counter.next < last {
      if depth <= @shared_depth { break }
      targets = @targets[counter.next..last]
      spec before = @patches.all
      growth = @record.plan(message, batch, field, targets, depth, edit @patches) else break
      proof if @growth + growth <= max_growth {
        adds_patches(before, @growth, @parents, batch, @patches.all[before.size..], at, field.end)
      }

      grow(edit @growth, growth)
      counter.next = last
    }

    counter.seen += 1
    at = field.end
  }

  at
}

// Plans the targets that pick a field, and returns the change in its size. It returns none if it
// declines, and then has planned nothing.
inline fn ShortRecord.plan(
  edit self,
  message: [u8],
  batch: [Edit],
  field: Token,
  targets: [Target],
  depth: Size,
  edit patches: Patches,
) -> Int? {
  proved require field.tag_end <= field.payload_start <= field.end <= message.size
  proved require targets.size > 0, every target in targets { target.is_of(batch) }
  claim never panics
  claim terminates
  claim (old patches.all).is_prefix_of(patches.all)
  claim if result is none { patches.all == old patches.all }
  claim if result is some(growth) {
    added = patches.all[old patches.all.size..]
    is_plan(added, batch, field.tag_end, field.end)
      and growth == growth_of(added)
      and -(1 << 48) <= growth <= 1 << 52
  }

  if field.wire_type is not :bytes or targets.size > max_record_edits { return none }
  if targets[0].role is not :enter or batch[targets[0].edit_index].path().size > depth + 1 {
    return none
  }

  field_count = try @list_fields(message, field.payload_start, field.end)
  var growth = 0
  for count, target in targets {
    invariant is_plan(@patches[..count], batch, field.payload_start, field.end)
    invariant growth == growth_of(@patches[..count])
      and -count * (1 << 48) <= growth <= count * ((1 << 48) + 20)

    patch = try @patch_for(batch[target.edit_index], target.edit_index, depth, field_count)
    prove is_writable(patch, batch)
      and field.payload_start <= patch.at
      and patch.at + patch.old_size <= field.end
    if not @insert(patch, count) { return none }
    growth += patch.growth()
  }

  proof removes_no_more_than_there_is(@patches[..targets.size], field.payload_start, field.end)
  spec var lengths: [Patch] = []
  if growth != 0 {
    patch = length_patch(field, growth)
    patches.push(patch)
    growth += patch.growth()
    spec lengths = [patch]
  }

  spec before = patches.all
  for i, patch in @patches[..targets.size] {
    invariant patches.all == before + @patches[..i]

    patches.push(patch)
  }

  prove patches.all[old patches.all.size..] == lengths + @patches[..targets.size]
  prove growth == growth_of(lengths + @patches[..targets.size])
  growth
}

// Returns how many fields there are, or none if there are too many or one is unusual.
simd fn ShortRecord.list_fields(edit self, message: [u8], start: Size, end: Size) -> Size? {
  claim never panics
  claim terminates
  claim if result is some(count) { @has_fields(count, start, end) }

  // The records that follow are probably read too, and the processor is slow to see that.
  for line in 0..8 { message.prefetch(end + 2048 + 64 * line) }
  if end > message.size - wire.lookahead { return none }
  var at: Int = start, count = 0
  while at < end {
    invariant 0 <= count <= max_record_fields and start <= at
    invariant every i in 0..count { start <= @starts[i] < at }
    invariant every i in 1..count { @starts[i - 1] < @starts[i] }
    decreases max_record_fields - count

    if count >= max_record_fields { return none }
    @starts[count] = at
    (number, next) = try wire.skip_usual_field(message, at)
    @numbers[count] = number
    count += 1
    at = next
  }

  if at != end { return none }
  @starts[count] = end
  count
}

inline fn ShortRecord.patch_for(
  self,
  change: Edit,
  index: Size,
  depth: Size,
  count: Size,
) -> Patch? {
  match change {
    :remove(path) => {
      i = try @find(path, depth, count)
      Patch {
        at: @starts[i],
        old_size: @starts[i + 1] - @starts[i],
        new_size: 0,
        content: :removal,
        value: index,
      }
    }
    :replace(path, value) => {
      i = try @find(path, depth, count)
      field_patch(index, @starts[i], @starts[i + 1] - @starts[i], path[depth].number(), value)
    }
    :insert_before(path, number, value) =>
      field_patch(index, @starts[try @find(path, depth, count)], 0, number, value)
    :append(path, number, value) => if path.size == depth {
      field_patch(index, @starts[count], 0, number, value)
    } else {
      none
    }
  }
}

// Returns the position of the field that a path ends at, among the first `count`.
inline fn ShortRecord.find(self, path: [Step], depth: Size, count: Size) -> Size? {
  proved require count <= max_record_fields
  claim never panics
  claim if result is some(i) { i < count and path.size == depth + 1 }

  if path.size != depth + 1 or count == 0 { return none }
  step = path[depth]
  number = try u16.of(step.number())
  var named: u64 = 0
  for k in 0..max_record_fields {
    named |= if @numbers[k] == number { u64(1) << k } else { 0 }
  }

  named &= u64.max_value() >> (64 - count)
  occurrence = step.occurrence()
  copies = named.count_ones()
  prove named.bit_width() <= count
  if occurrence >= copies or (step is :field(_) and copies > 1) { return none }

  // The copies of a repeated field are usually adjacent.
  lowest = named.trailing_zeros()
  if named.bit_width() - lowest == copies { return lowest + occurrence }
  spec all = named
  for _cleared in 0..occurrence {
    invariant named <= all and named.count_ones() == copies - _cleared

    named &= named - 1
  }

  proof lowest_bit_is_below(named, all)

  named.trailing_zeros()
}

// Adds a patch to the `count` that are in order, and returns false if it conflicts with one.
inline fn ShortRecord.insert(edit self, patch: Patch, count: Size) -> Bool {
  spec before = (old @patches)[..count]

  proved require count < max_record_edits
  claim never panics
  claim terminates
  claim if result {
    any i in 0..=count {
      @patches[..count + 1] == before[..i] + [patch] + before[i..]
        and (i == 0 or before[i - 1].at + before[i - 1].old_size <= patch.at)
        and every k in i..count { patch.at + patch.old_size <= before[k].at }
    }
  }

  var i = count
  while i > 0 and @patches[i - 1].end() > patch.at {
    invariant every k in i..count { patch.at + patch.old_size <= before[k].at }

    if @patches[i - 1].at < patch.end() { return false }
    @patches[i] = @patches[i - 1]
    i -= 1
  }

  @patches[i] = patch
  true
}
