// What the planner's walk keeps true, and why. The walk only goes forward, and `at` is how far it
// has got in the message.
part of planner

// Each target is an edit of the batch. One more may stand for them all, in a shared level, and the
// rest are copies for the fields that wildcards pick.
spec fn are_targets(targets: [Target], shared_depth: Size, batch: [Edit]) -> Bool {
  batch.size <= targets.size
    and (shared_depth == 0 or batch.size > 0)
    and every target in targets { target.is_of(batch) }
}

spec fn Target.is_of(self, batch: [Edit]) -> Bool {
  @edit_index < batch.size and (@role is not :rewrite or batch[@edit_index].is_rewrite())
}

// A field takes at least a byte, so no count is beyond `at`.
spec fn are_counters(counters: [Counter], target_count: Int, at: Int) -> Bool {
  every counter in counters {
    counter.next <= counter.end <= counter.wildcard_end <= target_count and counter.seen <= at
  }
}

spec fn OpenLevel.is_within(self, message_size: Int, counter_count: Int) -> Bool {
  @scan.at <= @scan.end <= message_size and @first_counter + Int(@filter != 0) <= counter_count
}

// Each level is inside the one that waits for it.
spec fn are_nested(parents: [Parent], inner: OpenLevel, message_size: Int) -> Bool {
  Parent { level, field, .. } = parents.last() else return true
  level.is_within(message_size, inner.first_counter)
    and inner.scan.end <= level.scan.end
    and (inner.scan.group is none) == (field.wire_type is :bytes)
    and (inner.scan.group is not none or inner.scan.end == field.end)
    and are_nested(parents[..parents.size - 1], level, message_size)
}

// No level that waits uses the targets that it will drop. `counters` are those outside `inner`.
spec fn keep_their_targets(
  parents: [Parent],
  counters: [Counter],
  inner_count: Int,
  batch_size: Int,
) -> Bool {
  Parent { level, .. } = parents.last() else return true
  batch_size <= level.target_count <= inner_count
    and level.first_counter <= counters.size
    and (every counter in counters { counter.wildcard_end <= level.target_count })
    and keep_their_targets(
      parents[..parents.size - 1],
      counters[..level.first_counter],
      level.target_count,
      batch_size,
    )
}

// All that holds of the targets and the counters, when no field from `at` on has been counted.
spec fn Planner.has_targets(self, batch: [Edit], level: OpenLevel, at: Int) -> Bool {
  are_targets(@targets, @shared_depth, batch)
    and @tree.batch_size == batch.size
    and batch.size <= level.target_count <= @targets.size
    and level.first_counter <= @counters.size
    and are_counters(@counters, level.target_count, at)
}

spec fn Planner.is_inside(self, message_size: Int, batch: [Edit], level: OpenLevel) -> Bool {
  level.is_within(message_size, @counters.size)
    and are_nested(@parents, level, message_size)
    and keep_their_targets(
      @parents,
      @counters[..level.first_counter],
      level.target_count,
      batch.size,
    )
}

// The patches so far are a plan for the message up to `at`, with a place held for each parent's
// length.
spec fn is_planned(
  patches: [Patch],
  growth: Int,
  parents: [Parent],
  batch: [Edit],
  at: Int,
) -> Bool {
  opaque

  claim if result { at >= 0 and -at <= growth <= max_growth }

  is_plan(patches, batch, 0, at)
    and growth == growth_of(patches)
    and -at <= growth <= max_growth
    and (every parent in parents { parent.is_waiting(patches, growth, at) })
    and (every parent in parents {
      if parent.rewriter is some(index) { index < batch.size and batch[index].is_rewrite() }
    })
    and every j in 0..parents.size {
      every i in 0..j { parents[i].is_outside(parents[j]) }
    }
}

// Nothing has been planned in this parent's length, and no more has been removed than was read.
spec fn Parent.is_waiting(self, patches: [Patch], growth: Int, at: Int) -> Bool {
  @start <= @field.tag_end <= @field.payload_start <= at
    and -@start <= @growth_before
    and @field.payload_start + @growth_before <= at + growth
    and @length_patch < patches.size
    and (@length_patch + 1 < patches.size or growth == @growth_before)
    and (every i in 0..@length_patch { patches[i].at + patches[i].old_size <= @start })
    and patches[@length_patch].at == @field.tag_end
    and patches[@length_patch].new_size == patches[@length_patch].old_size
    and every i in @length_patch + 1..patches.size { @field.payload_start <= patches[i].at }
}

spec fn Parent.is_outside(self, inner: Parent) -> Bool {
  @length_patch < inner.length_patch
    and @field.payload_start + @growth_before <= inner.start + inner.growth_before
    and @field.payload_start <= inner.start
    and (@length_patch + 1 < inner.length_patch or @growth_before == inner.growth_before)
}

spec fn Planner.has_planned(self, batch: [Edit], at: Int) -> Bool {
  is_planned(@patches.all, @growth, @parents, batch, at)
}

// All that holds between two steps of the walk.
spec fn Planner.is_reading(self, message_size: Int, batch: [Edit], level: OpenLevel) -> Bool {
  @has_targets(batch, level, level.scan.at)
    and @is_inside(message_size, batch, level)
    and @has_planned(batch, level.scan.at)
}

// The walk has read a matched field, and has planned all that's before it. The match has no targets
// if only the tree goes into the field.
spec fn Planner.has_found(self, batch: [Edit], found: Match, level: OpenLevel) -> Bool {
  Match { start, field, first, last, .. } = found
  start < field.tag_end <= field.payload_start <= field.end
    and field.end == level.scan.at <= level.scan.end
    and first <= last <= @targets.size
    and @has_targets(batch, level, start + 1)
    and @has_planned(batch, start)
}

// A short record's fields follow each other, from `start` to `end`.
spec fn ShortRecord.has_fields(self, count: Int, start: Int, end: Int) -> Bool {
  0 <= count <= max_record_fields
    and (every i in 0..=count { start <= @starts[i] <= end })
    and every i in 0..count { @starts[i] <= @starts[i + 1] }
}

proof fn lowest_bit_is_below(bits: u64, limit: u64) {
  require 0 < bits <= limit
  claim bits.trailing_zeros() < limit.bit_width() by bits
}

proof fn reads_on(
  patches: [Patch],
  growth: Int,
  parents: [Parent],
  batch: [Edit],
  from: Int,
  to: Int,
) {
  require is_planned(patches, growth, parents, batch, from), from <= to
  claim is_planned(patches, growth, parents, batch, to)
}

proof fn adds_patches(
  patches: [Patch],
  growth: Int,
  parents: [Parent],
  batch: [Edit],
  added: [Patch],
  from: Int,
  to: Int,
) {
  require is_planned(patches, growth, parents, batch, from), is_plan(added, batch, from, to)
  require growth + growth_of(added) <= max_growth
  claim is_planned(patches + added, growth + growth_of(added), parents, batch, to)

  removes_no_more_than_there_is(added, from, to)
}

proof fn enters(planner: Planner, batch: [Edit], at: Int, parent: Parent, held: Patch) {
  require planner.has_planned(batch, at), at <= parent.field.tag_end <= parent.field.payload_start
  require parent.length_patch == planner.patches.all.size, parent.growth_before == planner.growth
  require parent.start == at
  require if parent.rewriter is some(index) { index < batch.size and batch[index].is_rewrite() }
  require held
    == Patch { at: parent.field.tag_end, old_size: 0, new_size: 0, content: :placeholder }
  claim is_planned(
    planner.patches.all + [held],
    planner.growth,
    planner.parents + [parent],
    batch,
    parent.field.payload_start,
  )
}

// If nothing was planned inside a field, it's as if the walk hadn't gone into it.
proof fn backs_out(
  patches: [Patch],
  growth: Int,
  parents: [Parent],
  parent: Parent,
  batch: [Edit],
  at: Int,
) {
  require is_planned(patches, growth, parents + [parent], batch, at)
  require parent.length_patch == patches.size - 1
  claim is_planned(patches[..patches.size - 1], growth, parents, batch, parent.start)
}
