// What a call leaves in a workspace, against the figures in README.
import random
import splice { Edit, Span, Step, Workspace }
import ../helpers { hex }
import ./calls { Call, Memory, make_call, within_memory }
import ./model

// What a workspace may take whatever its calls were.
const base = 64_000

// What it may reserve for this many picks, or messages that have one inside. A full list doubles.
fn memory_for(picks: Size) -> Size { base + (12 << (picks - 1).bit_width()) }

test "a read of all picks that's refused keeps nothing for its picks" {
  message = hex("0a00").repeat(30_000) + hex("0a")
  within_memory(Memory { kept: base }, (edit workspace) => {
    expect splice.get_all(message, [:every(1)], edit workspace) fails :malformed(60_000)
  })
}

test "no call keeps more than its picks take, however it ends" {
  set_time_limit(120s)
  call = each(Call.all)
  path = [each(Step.every(1), Step.where(1, 3, :varint(0))), each(Step.field(2), Step.every(2))]

  // The last record is sound, cut short, damaged inside, a number or ambiguous.
  last = each("0a02 1200", "0a", "0a01 ff", "0801", "0a04 1200 1200")
  message = hex("0a02 1200").repeat(2_000) + hex(last)

  // Each record takes as much as its pick, and so does a field that's appended to.
  kept = memory_for(2_002 * if call is :append { 3 } else { 2 })
  within_memory(Memory { kept }, (edit workspace) => {
    // Beside these, a batch has a conflict at its last pick, or a field that's missing.
    others: [Edit] = [:remove([:nth(1, 2_000)]), :remove([:field(9)])]
    for beside in [others[..0], others[..1], others[1..]] {
      _ = make_call(call, message, path, edit workspace, beside)
    }
  })
}

test "many keys take memory for each edit, and none for a record without a pick" {
  set_time_limit(120s)
  (edit_count, key_count) = each((10, 2), (1_000, 1), (1_000, 1_000))

  // Every record has the key 0 in both of these fields.
  paths = List.filled_by(edit_count, i => [
    Step.where(1, 3 + i % 2, :varint(u64(i % key_count / 2))),
    Step.where(2, 1, :varint(u64(i))),
    :field(7),
  ])

  message = hex("0a02 1200").repeat(5_000)
  within_memory(Memory { kept: base + 300 * edit_count }, (edit workspace) => {
    var batch = List<Edit>()
    for path in paths[1..] { batch.push(:remove(path)) }
    expect make_call(:remove, message, paths[0], edit workspace, batch) is none
  })
}

// Replaces every field 1 with three bytes, and expects that to take just the memory of its picks.
fn check_masking(message: [u8], room: Size, picks: Size, size: Size) {
  spare = List.filled(room, u8(0))
  original = concat([spare, message, spare])

  // A list holds its old memory while it doubles.
  peak = original.size + memory_for(picks) * 3 / 2
  within_memory(Memory { peak, kept: memory_for(picks) }, (edit workspace) => {
    var buffer = copy original, span = Span { start: room, end: room + message.size }
    batch: [Edit] = [:replace([:every(1)], :bytes("***"))]
    expect splice.apply(edit buffer, edit span, batch, edit workspace).size == size
    expect workspace.pick_counts() == [picks]
  })
}

test "one long field among many short ones takes no more memory" {
  set_time_limit(120s)
  half = hex("0a0178 1001").repeat(16_000)
  long = model.encoded(1, :bytes(List.filled(each(1, 2_000, 70_000), u8(7))))
  check_masking(concat([half, long, half]), room: 70_000, picks: 32_001, size: 224_005)
}

test "picks among fields and gaps of any sizes take no more memory than short ones" (seed: Int) {
  set_time_limit(120s)
  var rng = random.new(seed), message = List<u8>(), size = 0
  (usual, rare) = (2 << rng.below(6), 2 << rng.below(15))
  for _ in 0..8_000 {
    payload = List.filled(rng.below(if rng.chance(0.002) { rare } else { usual }), u8(7))
    gap = hex("1001").repeat(rng.below(3))
    message.append(model.encoded(1, :bytes(payload)) + gap)
    size += 5 + gap.size
  }

  check_masking(message, room: rng.between(20_000, 200_000), picks: 8_000, size)
}
