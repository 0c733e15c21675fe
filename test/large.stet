// Runs very deep, very wide and very large messages through the package, checks the results and
// prints the times. Work that grew with the square of any of these sizes would never finish.
import leb128
import random
import splice { Edit, Key, Span, Step, Value, Workspace }
import tasks

const million = 1_000_000

// Applies the batch, and returns how many bytes it moved.
fn check(name: Str, message: [u8], batch: [Edit], expected: [u8], room_before: Size) -> Int {
  var buffer = List.filled(room_before + max(message.size, expected.size), u8(0))
  var span = Span { start: room_before, end: room_before + message.size }, workspace = Workspace()
  buffer[span.start..span.end].copy_from(message)
  began = Clock.monotonic()
  edited = splice.apply(edit buffer, edit span, batch, edit workspace)
  time = Clock.monotonic() - began
  if edited != expected { panic("{name}: the edited message is wrong") }
  Console.print("{name}: {time}, {workspace.bytes_moved.with_commas()} bytes moved")
  workspace.bytes_moved
}

// Wraps the core in field 1, over and over. It's built backward, so that no layer is copied.
fn nested(core: [u8], depth: Size) -> List<u8> {
  var backward = core.reversed(), prefix = List<u8>()
  for _ in 0..depth {
    prefix.clear()
    leb128.put(edit prefix, u64(backward.size))
    for byte in reverse prefix { backward.push(byte) }
    backward.push(0x0a)
  }

  backward.reversed()
}

fn deep(step: Step) {
  path = List.filled(million, step)
  batch: [Edit] = [:append(path, 2, :varint(7))]
  _ = check("a million levels by {step}", nested([], million), batch, nested([0x10, 7], million), 0)

  opening = List.filled(million, u8(0x0b))
  closing = List.filled(million, u8(0x0c))
  groups = concat([opening, closing])
  _ = check("a million groups by {step}", groups, batch, concat([opening, [0x10, 7], closing]), 0)
  _ = check("a million groups removed by {step}", groups, [:remove(path[..1])], [], 0)
}

// Edits every field, in a shuffled batch. They're all of one number, or each of its own.
fn wide(name: Str, is_repeated: Bool) {
  var message = List<u8>(), expected = List<u8>(), steps = List<Step>()
  for i in 0..million {
    number = if is_repeated { 1 } else { i + 1 }
    splice.put_field(edit message, number, :bytes(nested([0x10, 1], 1)))
    splice.put_field(edit expected, number, :bytes(nested([0x10, 0xac, 0x02], 1)))
    steps.extend([
      if is_repeated { Step.nth(1, i) } else { Step.field(number) },
      :field(1),
      :field(2),
    ])
  }

  var batch = List<Edit>(), rng = random.new(1)
  for at in 0..steps.size by 3 { batch.push(:replace(steps[at..at + 3], :varint(300))) }
  rng.shuffle(edit batch)
  _ = check(name, message, batch, expected, 0)
}

// One edit picks a pair in each of many records. A million more each look into just one record.
fn wildcards() {
  token: [u8] = [0x4a, 3, 0x0a, 1, 't']
  other: [u8] = [0x4b, 0x0a, 1, 'u', 0x4c]
  message = nested(concat([other, token]), 1).repeat(million)
  expected = nested(other, 1).repeat(million)
  by_key = Step.where(9, 1, :bytes("t"))
  _ = check("a million picks", message, [:remove([:every(1), by_key])], expected, 0)

  paths = List.filled_by(million, i => [Step.nth(1, i), by_key])
  var batch = List<Edit>()
  for path in paths { batch.push(:remove(path)) }
  _ = check("a million edits by key", message, batch, expected, 0)

  var workspace = Workspace()
  began = Clock.monotonic()
  picks = splice.get_all(message, [:every(1), by_key], edit workspace)
  Console.print("a million picks read: {Clock.monotonic() - began}")
  if picks.size != million { panic("some picks weren't read") }
  for i, pick in picks {
    if pick.value != :bytes(token[2..]) or pick.occurrences != [i, 1] { panic("pick {i} is wrong") }
  }
}

// Removes a field from each record, with a shuffled batch that has an edit for each record's key.
fn listed_ids(name: Str, count: Size, key_of: fn(u64) -> Key) {
  var message = List<u8>(), expected = List<u8>(), paths = List<[Step; 2]>()
  for id in 1..=count {
    key = key_of(u64(id))
    var record = List<u8>()
    splice.put_field(edit record, 1, match key {
      :varint(n) => Value.varint(n)
      :fixed64(n) => :fixed64(n)
      :bytes(text) => :bytes(text)
      :fixed32(n) => :fixed32(n)
    })

    splice.put_field(edit expected, 2, :bytes(record))
    splice.put_field(edit record, 3, :bytes("x"))
    splice.put_field(edit message, 2, :bytes(record))
    paths.push([Step.where(2, 1, key), :field(3)])
  }

  var batch = List<Edit>(), rng = random.new(3)
  for path in paths { batch.push(:remove(path)) }
  rng.shuffle(edit batch)
  _ = check("{count.with_commas()} {name}", message, batch, expected, 0)
}

// The group is checked once, and not once for each pick.
fn shared_group() {
  var buffer = nested([], 1).repeat(million), workspace = Workspace()
  var span = Span { start: 0, end: buffer.size }
  group = nested([], 1).repeat(million)
  batch: [Edit] = [:append([:every(1)], 2, :group(group))]
  {
    _ = splice.apply(edit buffer, edit span, batch, edit workspace)
  } catch :no_room(_) {
    return
  }

  panic("a million large groups fitted")
}

// Masks a million short fields and a long one, with memory for 12 bytes a pick and 1 MB besides.
fn masks(long_size: Size) {
  half = [u8(0x0a), 1, 'x', 0x10, 1].repeat(million / 2)
  message = concat([half, nested(List.filled(long_size, u8(7)), 1), half])
  mask = nested("***", 1)
  masked = concat([mask, [0x10, 1]]).repeat(million / 2)
  expected = concat([masked, mask, masked])

  // The limit also counts the buffer, and the old half of a list while it doubles.
  memory = 2 * million + expected.size + (12 << 20) * 3 / 2 + million
  tasks.isolated(limits: tasks.Limits { memory }, () => {
    batch: [Edit] = [:replace([:every(1)], :bytes("***"))]
    _ = check("a million masks and one of {long_size}", message, batch, expected, 2 * million)
  })
}

// A read of five million picks is refused at the last byte, and keeps nothing for them.
fn cut_short() {
  message = concat([nested([], 1).repeat(5 * million), [0x0a]])
  memory = 1000 * million
  tasks.isolated(limits: tasks.Limits { memory }, () => {
    var workspace = Workspace(), offset = 0
    {
      _ = splice.get_all(message, [:every(1)], edit workspace)
    } catch :malformed(at) {
      offset = at
    }

    if offset != 10 * million { panic("the damage wasn't found") }

    // This only fits beside a workspace that's small enough. Both are read, so that both are kept.
    rest = List.filled(memory - million, u8(0))
    if workspace.pick_counts() == rest.first_items(1).map(byte => Size(byte)) {
      panic("a read was counted")
    }
  })
}

fn large() {
  var payload = List<u8>(), rng = random.new(2)
  splice.put_field(edit payload, 9, :bytes(rng.bytes(1_000_003).repeat(256)))
  message = concat([[0x08, 1], payload])
  expected = concat([[0x08, 0xac, 0x02], payload])
  batch: [Edit] = [:replace([:field(1)], :varint(300))]
  if check("256 MB, with room in front", message, batch, expected, 1) != 0 {
    panic("the payload moved needlessly")
  }

  if check("256 MB, with room only behind", message, batch, expected, 0) != payload.size {
    panic("the payload didn't move exactly once")
  }
}

// A small batch goes one way or another by the sizes of its values and of the edited message.
fn large_values() {
  for size in [(1 << 24) - 1, 1 << 24] {
    var field = List<u8>(), batch = List<Edit>()
    payload = List.filled(size, u8(7))
    splice.put_field(edit field, 2, :bytes(payload))
    batch.push(:append([:field(1)], 2, :bytes(payload)))
    _ = check("a value of {size.with_commas()} bytes", nested([], 1), batch, nested(field, 1), 0)
  }

  // The first edited message is as large as an outline can be, and the second a byte larger.
  for size in [(1 << 28) - 8, (1 << 28) - 7] {
    var message = List<u8>()
    splice.put_field(edit message, 2, :bytes(List.filled(size, u8(7))))
    expected = concat([message, [0x08, 1]])
    _ = check(
      "{expected.size.with_commas()} bytes",
      message,
      [:append([], 1, :varint(1))],
      expected,
      0,
    )
  }
}

// Removes what a path picks with a wipe, and checks every byte of the buffer.
fn check_wiped(name: Str, message: [u8], path: [Step], expected: [u8]) {
  room = List.filled(16 * million, u8(0xee))
  var buffer = concat([room, message, room]), workspace = Workspace()
  var span = Span { start: room.size, end: room.size + message.size }
  began = Clock.monotonic()
  _ = splice.apply(edit buffer, edit span, [:remove(path)], edit workspace, wipe: true)
  time = Clock.monotonic() - began
  before = List.filled(span.start - room.size, u8(0))
  after = List.filled(room.size + message.size - span.end, u8(0))
  if buffer != concat([room, before, expected, after, room]) {
    panic("{name}: the buffer is wrong")
  }

  Console.print("{name}: {time}, {workspace.bytes_moved.with_commas()} bytes moved")
}

fn wipes() {
  token: [u8] = [0x4a, 3, 0x0a, 1, 't']
  payload = nested(List.filled(256 * million, u8(7)), 1)
  check_wiped("a wipe beside 256 MB", concat([token, payload]), [:field(9)], payload)
  check_wiped("a wipe of 256 MB", concat([token, payload]), [:field(1)], token)

  tokens: [Step] = [:every(1), Step.where(9, 1, :bytes("t"))]
  records = nested(token, 1).repeat(million)
  check_wiped("a million picks wiped", records, tokens, nested([], 1).repeat(million))
}

fn main() {
  deep(:field(1))
  deep(:every(1))
  wide("a million edits of a repeated field", is_repeated: true)
  wide("a million edits of different fields", is_repeated: false)
  wildcards()
  listed_ids("ids", 65_536, id => :varint(id))
  listed_ids("ids times 2^32", 65_536, id => :varint(id << 32))
  listed_ids("long ids", 65_536, id => :bytes(concat(["k".repeat(30), "{id}"])))
  listed_ids("ids", million, id => :varint(id))
  for long_size in [1, 2_000, 70_000] { masks(long_size) }
  cut_short()
  shared_group()
  large()
  large_values()
  wipes()
}
