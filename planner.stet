// Turns a batch of edits into patches, in one walk that only reads the message. Going in, it
// follows all the paths together. Coming out, it finds each enclosing length from the ones inside
// it.
//
// The walk takes these steps in each message that it goes into:
// 1. `open_level` prepares to look for each edit's current step, which is its target.
// 2. `next_match` reads on to a field that some targets pick. On the way, `skim` plans any short
//    records by itself.
// 3. `edit_field` plans those edits, or goes into the field and begins again from 1.
// 4. At the message's end, `close_level` plans its appends, and `leave_field` repairs its length.
part targets, levels, matching, skimming, proofs/planner

// splice.stet's line covers this too, but without this one `stet add` warns of the counters here.
must not panic

import ./edits { Edit, Refusal, Step, any_occurrence }
import ./keys
import ./patches { Patch, Patches, growth_of, is_plan, is_writable, removes_no_more_than_there_is }
import ./scans { Scan }
import ./tree { Tree, few_edits, filter_bit }
import ./wire { FieldNumber, Token, Value }

// Edits can share a payload, so a batch can add more bytes than a Size can count. Planning stops
// here, which is far beyond any buffer.
const max_growth = 1 << 55

// A level that waits while the message in one of its fields is read. `rewriter` is an edit that
// replaces or removes that field, and so conflicts with any pick inside it.
data Parent {
  level: OpenLevel,
  start: Size,
  field: Token,
  length_patch: Size,
  growth_before: Int,
  rewriter: Size?,
}

// The lists are kept from one batch to the next, to save allocating them.
pub type Planner {
  pub readonly patches: Patches = Patches(),  // These are in the order of the message.
  pub readonly growth: Int = 0,  // The change in the message's size, from all the patches.
  pub readonly has_wildcards: Bool = false,  // If there are none, each edit has one pick.
  targets: List<Target> = [],
  shared_depth: Size = 0,  // Every edit begins by going into this many of the same fields.
  counters: List<Counter> = [],
  parents: List<Parent> = [],
  tree: Tree = Tree(),
  record: ShortRecord = ShortRecord {},
}

pub fn Planner.new() -> Planner { Planner {} }

pub fn Planner.plan(edit self, message: [u8], batch: [Edit]) fails Refusal {
  claim never panics
  claim terminates
  claim if fails :no_room(needed) { needed == max_growth }
  claim if succeeds { is_plan(@patches.all, batch, 0, message.size) }
  claim if succeeds {
    @growth == growth_of(@patches.all) and -message.size <= @growth <= max_growth
  }

  @patches.clear()
  @patches.reserve(2 * batch.size)  // That leaves room for a length around each edit.
  @growth = 0
  @has_wildcards = false
  @targets.clear()
  @counters.clear()
  @parents.clear()
  @tree.clear(proof_only(batch.size))
  @list_targets(batch)

  // A path can be of any length, so the walk keeps its own stack and doesn't recurse.
  (first, last) = @shared_targets(batch)
  var level = @open_level(batch, first, last, Scan { at: 0, end: message.size })
  var missing: Size? = none, next_start = 0
  loop {
    invariant @is_reading(message.size, batch, level) and next_start <= level.scan.at
    decreases (message.size - next_start, @parents.size)

    if @next_match(message, batch, edit level) is some(found) {
      // This shows an importer's build that the walk ends, without the claims.
      if not next_start <= found.start < message.size { never }
      next_start = found.start + 1
      @edit_field(batch, found, edit level, proof_only(message.size))
    } else {
      unmatched = @close_level(batch, level)
      missing = missing else unmatched
      spec waiting = @parents
      parent = @parents.pop() else break
      proof reads_on(@patches.all, @growth, waiting, batch, level.scan.end, level.scan.at)
      @leave_field(batch, parent, level.scan.at)
      level = OpenLevel { ..parent.level, scan: Scan { ..parent.level.scan, at: level.scan.at } }
    }
  }

  // This waits until the end, since a second copy of a parent could hold the field after all.
  if missing is some(index) { fail :missing(index) }
}

// Plans the edits that pick one field. If they go inside it, that becomes the current level.
fn Planner.edit_field(
  edit self,
  batch: [Edit],
  found: Match,
  edit level: OpenLevel,
  message_size: ProofOnly<Size>,
) fails Refusal {
  proved require @has_found(batch, found, level), @is_inside(message_size, batch, level)
  claim never panics
  claim terminates
  claim if fails :no_room(needed) { needed == max_growth }
  claim if succeeds { @is_reading(message_size, batch, level) }
  claim level.scan.at > found.start and @parents.size <= old @parents.size + 1

  var rest = copy found
  @plan_insertions(batch, edit rest)
  rewriter = @take_rewriter(batch, edit rest)
  entering = if rest.first < rest.last {
    @targets[rest.first].edit_index
  } else {
    @tree.edit_inside(@parents.size)
  }

  if entering is some(index) {
    if not found.field.may_hold_fields() { fail :not_a_message(index) }
    level = @enter_field(batch, rest, rewriter, level)
  } else if rewriter is some(index) {
    @patch_field(batch, index, found.start, found.field.end - found.start)
  }
}

// Plans the insertions before a field, and takes their targets out of the match.
inline fn Planner.plan_insertions(edit self, batch: [Edit], edit found: Match) fails Refusal {
  proved require found.first <= found.last <= @targets.size,
    are_targets(@targets, @shared_depth, batch)
  proved require @has_planned(batch, found.start)
  claim found.start == old found.start
    and found.field == old found.field
    and found.last == old found.last
  claim if succeeds {
    found.first <= found.last and @has_planned(batch, found.start)
  }

  while found.first < found.last and @targets[found.first].role is :insert_before {
    invariant found.start == old found.start and @has_planned(batch, found.start)
    decreases found.last - found.first

    @patch_field(batch, @targets[found.first].edit_index, found.start, old_size: 0)
    found.first += 1
  }
}

// Takes the edit that replaces or removes a field out of its match, if there is one. It fails if
// that's sure to conflict with one of the others.
inline fn Planner.take_rewriter(self, batch: [Edit], edit found: Match) -> Size? fails Refusal {
  if found.first >= found.last or @targets[found.first].role is not :rewrite { return none }
  index = @targets[found.first].edit_index
  found.first += 1

  // An edit with a wildcard may pick nothing in this field, so `leave_field` judges that one.
  for other in @targets[found.first..found.last] {
    if other.role is :rewrite or not batch[other.edit_index].has_wildcard() {
      fail conflict(index, other.edit_index)
    }
  }

  index
}

// Sets `level` aside, and returns the level of the message in a field that all of the match's
// targets go into.
inline fn Planner.enter_field(
  edit self,
  batch: [Edit],
  found: Match,
  rewriter: Size?,
  level: OpenLevel,
) -> OpenLevel {
  proved require @has_found(batch, found, level)
  proved require if rewriter is some(index) { index < batch.size and batch[index].is_rewrite() }

  Match { start, field, .. } = found
  parent = Parent {
    level,
    start,
    field,
    length_patch: @patches.count(),
    growth_before: @growth,
    rewriter,
  }

  // The new length isn't known until the field is left.
  held = Patch { at: field.tag_end, old_size: 0, new_size: 0, content: :placeholder }
  proof enters(self, batch, start, parent, held)
  @parents.push(parent)
  @patches.push(held)
  (first, last) = @next_targets(batch, found.first, found.last)
  @open_level(batch, first, last, level.scan.inside(start, field))
}

fn conflict(one: Size, other: Size) -> Refusal { :conflict(min(one, other), max(one, other)) }

// Replaces `old_size` bytes with the field that an edit writes, if it writes one.
fn Planner.patch_field(edit self, batch: [Edit], index: Size, at: Size, old_size: Size)
    fails Refusal {
  proved require index < batch.size,
    old_size == 0 or batch[index].is_rewrite(),
    @has_planned(batch, at)
  claim never panics
  claim if fails :no_room(needed) { needed == max_growth }
  claim if succeeds { @has_planned(batch, at + old_size) }

  patch = if batch[index].new_field() is some((number, value)) {
    field_patch(index, at, old_size, number, value)
  } else {
    Patch { at, old_size, new_size: 0, content: :removal, value: index }
  }

  grow(edit @growth, patch.growth())
  @patches.push(patch)
}

inline fn grow(edit growth: Int, more: Int) fails Refusal {
  growth += more
  if growth > max_growth { fail :no_room(max_growth) }
}

// Finishes a field that ends at `end`, once all that's inside it has been planned.
fn Planner.leave_field(edit self, batch: [Edit], parent: Parent, end: Size) fails Refusal {
  proved require is_planned(@patches.all, @growth, @parents + [parent], batch, end), end <= 1 << 48
  proved require parent.field.wire_type is not :bytes or end == parent.field.end
  claim never panics
  claim if fails :no_room(needed) { needed == max_growth }
  claim if succeeds { @has_planned(batch, end) }

  last = @patches.count() - 1
  if last == parent.length_patch {
    // Nothing inside was picked. Its place is given up, so that only picks take memory.
    proof backs_out(@patches.all, @growth, @parents, parent, batch, end)
    @patches.drop_last()
    if parent.rewriter is some(index) {
      @patch_field(batch, index, parent.start, end - parent.start)
    }
  } else if parent.rewriter is some(index) {
    // A length's patch comes before those inside it, so the last is an edit's.
    fail conflict(index, @patches.get(last).value)
  } else if parent.field.wire_type is :bytes {
    @repair_length(parent, proof_only(batch))
  }
}

// A change in the prefix's own size joins the growth, and so reaches the lengths further out.
fn Planner.repair_length(edit self, parent: Parent, batch: ProofOnly<[Edit]>) fails Refusal {
  proved require is_planned(@patches.all, @growth, @parents + [parent], batch, parent.field.end)
  proved require parent.field.end <= 1 << 48
  claim never panics
  claim if fails :no_room(needed) { needed == max_growth }
  claim if succeeds { @has_planned(batch, parent.field.end) }

  // A length that's still right keeps its bytes, even if they're padded.
  if @growth == parent.growth_before { return }

  patch = length_patch(parent.field, @growth - parent.growth_before)

  @patches.set(parent.length_patch, patch)
  grow(edit @growth, patch.growth())
}

inline fn length_patch(field: Token, growth: Int) -> Patch {
  length = field.end - field.payload_start + growth
  Patch {
    at: field.tag_end,
    old_size: field.payload_start - field.tag_end,
    new_size: wire.varint_size(u64(length)),
    content: :length,
    value: length,
  }
}

inline fn field_patch(
  index: Size,
  at: Size,
  old_size: Size,
  number: FieldNumber,
  value: Value,
) -> Patch {
  Patch { at, old_size, new_size: wire.field_size(number, value), content: :field, value: index }
}
