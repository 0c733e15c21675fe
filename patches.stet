// The changes that a batch makes to a message's bytes. A large batch has many, so they're packed.
import ./edits { Edit }
import ./wire

// Replaces `old_size` bytes of the message, from offset `at`, with `new_size` bytes of content.
// `value` is the length to write, or the position in the batch of the edit that the patch is for.
pub data Patch { at: Size, old_size: Size, new_size: Size, content: Content, value: Size = 0 }

pub type Content =
  | placeholder  // It holds a length's place in the order, and changes nothing.
  | length       // It repairs a length.
  | removal      // It takes a field out.
  | field        // It writes an edit's field, in place of an old one or of no bytes.

pub inline fn Patch.end(self) -> Int { @at + @old_size }
pub inline fn Patch.growth(self) -> Int { @new_size - @old_size }

// Whether this is what an edit does at one of its picks, and not a length or the place of one.
pub inline fn Patch.is_pick(self) -> Bool { @content is (:removal | :field) }

// A patch has just the room that its content takes.
pub spec fn is_writable(patch: Patch, batch: [Edit]) -> Bool {
  match patch.content {
    :placeholder => patch.new_size == 0 and patch.old_size == 0
    :removal => patch.new_size == 0 and patch.value < batch.size
    :length => patch.new_size == wire.digit_count(u64(patch.value))
    :field => patch.value < batch.size
      and batch[patch.value].new_field() is some((number, value))
      and patch.new_size == wire.field_size(number, value)
  }
}

// Fills `out` with the patch's content.
pub inline fn Patch.write(self, edit out: [u8], batch: [Edit]) {
  proved require is_writable(self, batch), out.size == @new_size, @new_size > 0
  claim never panics
  claim terminates

  if @content is :length {
    var at = 0
    wire.write_varint(edit out, edit at, u64(@value))
  } else {
    (number, value) = batch[@value].new_field() else never
    wire.write_field(edit out, number, value)
  }
}

// The patches are in order, don't overlap, and are all in the message's bytes from `from` to `to`.
pub spec fn are_in_order(patches: [Patch], from: Int, to: Int) -> Bool {
  from <= to
    and (every patch in patches { from <= patch.at and patch.at + patch.old_size <= to })
    and every j in 0..patches.size {
      every i in 0..j { patches[i].at + patches[i].old_size <= patches[j].at }
    }
}

// A patch only takes bytes away to repair a length, or for an edit that replaces or removes.
pub spec fn is_asked_for(patch: Patch, batch: [Edit]) -> Bool {
  patch.old_size == 0
    or patch.content is :length
    or (patch.value < batch.size and batch[patch.value].is_rewrite())
}

pub spec fn is_plan(patches: [Patch], batch: [Edit], from: Int, to: Int) -> Bool {
  are_in_order(patches, from, to)
    and every patch in patches { is_writable(patch, batch) and is_asked_for(patch, batch) }
}

// The change in the message's size from these patches.
pub spec fn growth_of(patches: [Patch]) -> Int {
  patches.sum(patch => patch.new_size - patch.old_size)
}

pub proof fn removes_no_more_than_there_is(patches: [Patch], from: Int, to: Int) {
  require are_in_order(patches, from, to)
  decreases patches.size
  claim growth_of(patches) >= from - to

  if patches.last() is some(last) {
    removes_no_more_than_there_is(patches[..patches.size - 1], from, last.at)
  }
}

// A patch whose numbers are small. For any other, `at` and `value` are the high and low halves of
// its position among the wide ones, and `new_size` is `wide_mark`.
data Packed { at: u32, value: u32, old_size: u16, new_size: u8, content: Content }

const wide_mark = 255

// Proofs see the patches as the plain list `all`.
pub type Patches {
  packed: List<Packed> = [],
  wide: List<Patch> = [],
  pub readonly all: ProofOnly<List<Patch>> = proof_only([]),
}
  claim @all.size == @packed.size
  claim every i in 0..@packed.size { stands_for(@packed[i], @wide, @all[i]) }
  claim every j in 0..@packed.size {
    every i in 0..j { not share_a_wide_patch(@packed[i], @packed[j]) }
  }

spec fn share_a_wide_patch(a: Packed, b: Packed) -> Bool {
  a.new_size == b.new_size == wide_mark and a.at == b.at and a.value == b.value
}

spec fn stands_for(packed: Packed, wide: [Patch], patch: Patch) -> Bool {
  Packed { at, value, old_size, new_size, content } = packed
  if new_size != wide_mark {
    return patch == Patch { at, old_size, new_size, content, value }
  }

  i = (Int(at) << 32) + Int(value)
  i < wide.size and wide[i] == patch
}

pub fn Patches.new() -> Patches { Patches {} }

pub inline fn Patches.count(self) -> Size {
  claim result == @all.size

  @packed.size
}

pub fn Patches.clear(edit self) {
  claim @all == []

  @packed.clear()
  @wide.clear()
  @all = proof_only([])
}

pub fn Patches.reserve(edit self, count: Size) {
  claim @all == old @all

  @packed.reserve_exact(count)
}

pub inline fn Patches.push(edit self, patch: Patch) {
  claim never panics
  claim @all == old @all + [patch]

  packed = pack(patch, edit @wide)
  @packed.push(packed)
  @all = proof_only(@all + [patch])
}

pub inline fn Patches.drop_last(edit self) {
  require @count() > 0
  claim never panics
  claim @all == (old @all)[..old @all.size - 1]

  // A wide patch that isn't the newest of them stays in their list until it's cleared.
  Packed { at, value, new_size, .. } = @packed[@packed.size - 1]
  if new_size == wide_mark and (Int(at) << 32) + Int(value) == @wide.size - 1 {
    @wide.truncate(@wide.size - 1)
  }

  @packed.truncate(@packed.size - 1)
  @all = proof_only(@all[..@all.size - 1])
}

pub inline fn Patches.set(edit self, i: Size, patch: Patch) {
  require i < @count()
  claim never panics
  claim @all == (old @all).with_item_at(i, patch)

  Packed { at, value, new_size, .. } = @packed[i]
  if new_size == wide_mark {
    @wide[(Int(at) << 32) + Int(value)] = patch
  } else {
    packed = pack(patch, edit @wide)
    @packed[i] = packed
  }

  @all = proof_only(@all.with_item_at(i, patch))
}

pub inline fn Patches.get(self, i: Size) -> Patch {
  require i < @count()
  claim never panics
  claim result == @all[i]

  Packed { at, value, old_size, new_size, content } = @packed[i]
  if new_size == wide_mark { return @wide[(Int(at) << 32) + Int(value)] }
  Patch { at, old_size, new_size, content, value }
}

// Fills `counts` with the number of picks that each edit has.
pub fn Patches.count_picks(self, edit counts: [Size]) {
  proved require every patch in @all { not patch.is_pick() or patch.value < counts.size }
  claim never panics
  claim every index, count in counts {
    count == @all.count(patch => patch.is_pick() and patch.value == index)
  }

  counts.fill(0)
  for i in 0..@count() {
    patch = @get(i)
    if patch.is_pick() { counts[patch.value] += 1 }
  }
}

inline fn pack(patch: Patch, edit wide: List<Patch>) -> Packed {
  claim stands_for(result, wide, patch)
  claim wide == old wide or wide == old wide + [patch]

  Patch { at, old_size, new_size, content, value } = patch
  if at < 1 << 32 and value < 1 << 32 and old_size < 1 << 16 and new_size < wide_mark {
    return Packed {
      at: u32(at),
      value: u32(value),
      old_size: u16(old_size),
      new_size: u8(new_size),
      content,
    }
  }

  i = wide.size
  wide.push(patch)
  Packed {
    at: u32(i >> 32),
    value: u32(i & 0xffff_ffff),
    old_size: 0,
    new_size: wide_mark,
    content,
  }
}
