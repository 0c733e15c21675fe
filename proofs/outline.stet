// The words for an outline's claims. They say that its links lead somewhere and never in a circle,
// and not that it matches any message.
part of outline

spec fn are_buckets(buckets: [[FieldId; bucket_count]], field_count: Int) -> Bool {
  every row in buckets {
    every id in row { id < field_count }
  }
}

// Each field ranks above the one before it in its bucket, so a walk along a bucket ends.
spec fn are_linked(fields: [Field], ranks: [Int], count: Int, level_count: Int) -> Bool {
  count <= fields.size and ranks.size == count and every id in 0..count {
    fields[id].earlier < count
      and 0 <= ranks[id] < count
      and fields[id].inner < max(level_count, 1)
      and (id == 0 or ranks[fields[id].earlier] < ranks[id])
  }
}

// The ranks once a field has been added just after `earlier`.
spec fn with_rank_after(ranks: [Int], earlier: Int) -> [Int] {
  opaque

  claim result.size == ranks.size + 1
  claim result[ranks.size] == (ranks.get(earlier) else -1) + 1
  claim every id in 0..ranks.size {
    result[id] == ranks[id] + Int(ranks[id] >= result[ranks.size])
  }

  rank = (ranks.get(earlier) else -1) + 1
  ranks.map(other => other + Int(other >= rank)) + [rank]
}

// The blocks are inside the message that they were copied from.
spec fn Outline.has_copy(self) -> Bool {
  size = Int(@levels[0].length)
  @buckets.size > 0
    and if size < block_size {
      @blocks.size > 0
    } else {
      @block_count <= @block_starts.size
        and every i in 0..@block_count { @block_starts[i] + block_size <= size }
    }
}

// It's still the outline of a message of the same size, and has all of its earlier fields.
spec fn Outline.extends(self, earlier: Outline) -> Bool {
  @field_count >= earlier.field_count
    and @buckets.size >= earlier.buckets.size
    and @levels[0].length == earlier.levels[0].length
}

spec fn Outline.has_added(self, level: Level, earlier: Outline) -> Bool {
  @field_count >= earlier.field_count
    and @buckets.size == earlier.buckets.size + 1
    and @levels[0].length
      == if earlier.buckets.is_empty() { level.length } else { earlier.levels[0].length }
}

// The first `count` patches name only fields that the outline has.
spec fn SmallPlan.names_fields_of(self, outline: Outline, count: Int) -> Bool {
  every i in 0..min(count, lanes) { @patches[i].field < outline.field_count }
}

spec fn SmallPlan.names_levels_of(self, outline: Outline, count: Int) -> Bool {
  0 <= count < lanes
    and @additions < 1 << count
    and every i in 0..count { @patches[i].level < outline.buckets.size }
}

// All that `carry_out` needs of the outline.
pub spec fn SmallPlan.goes_with(self, outline: Outline, edit_count: Int) -> Bool {
  @level_count > 0
    and @level_count == outline.buckets.size
    and @names_fields_of(outline, edit_count)
    and @names_levels_of(outline, edit_count)
}

// No level has changed by more than this many of the largest fields.
spec fn are_bounded(growths: [Int; max_levels], count: Int) -> Bool {
  every growth in growths { growth.abs() <= count * 2 * max_message_size }
}

// It has read the outermost level of a message of this size.
pub spec fn Outline.is_for(self, message_size: Int) -> Bool {
  @buckets.size > 0 and @levels[0].length == message_size
}

// It has given up none of its blocks, and they hold only zeros, which no message is compared with.
pub spec fn Outline.has_wiped(self, earlier: Outline) -> Bool {
  @is_copy_stale and @blocks.size == earlier.blocks.size and every block in @blocks {
    every byte in block { byte == 0 }
  }
}

pub spec fn SmallPlan.is_wiped(self) -> Bool {
  every patch in @patches {
    every byte in patch.bytes { byte == 0 }
  }
}
