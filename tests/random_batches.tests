// Runs random batches through both the package and the model.
import random { Rng }
import splice { Edit, FieldNumber, Key, Span, Step, Value, Workspace }
import ../helpers { hex }
import ./compare
import ./model
import ./plain

// There are few, so that they repeat. 1 and 65 share a bit of the planner's filter, and 1 and 257 a
// bucket of the outline.
const numbers: [FieldNumber; 7] = [1, 2, 3, 16, 65, 257, (1 << 29) - 1]

fn some_number(edit rng: Rng) -> FieldNumber { numbers[rng.below(numbers.size)] }

// Some are large enough to take the lengths around them back and forth across 128, and some are
// near the sizes that the package treats differently.
fn some_text(edit rng: Rng) -> List<u8> {
  size = match rng.below(20) {
    0..=2 => rng.between(100, 130)
    3 => rng.between(24, 32)
    4 => rng.between(248, 256)
    else => rng.below(6)
  }

  rng.bytes(size)
}

fn maybe_padded(edit rng: Rng, n: Int) -> List<u8> {
  var bytes = model.varint(u64(n))
  while bytes.size < 10 and rng.chance(0.1) {
    bytes[bytes.size - 1] |= 0x80
    bytes.push(0)
  }

  bytes
}

fn some_message(edit rng: Rng, depth: Int, has_groups: Bool) -> List<u8> {
  var out = List<u8>()
  for _ in 0..rng.between(1, 4) {
    tag = some_number(edit rng) * 8
    var kind = rng.below(if depth > 0 { 9 } else { 4 })
    if kind == 4 and not has_groups { kind = 5 }
    out.append(maybe_padded(edit rng, tag + [0, 1, 5, 2, 3, 2, 2, 2, 2][kind]))
    match kind {
      0 => out.append(maybe_padded(edit rng, rng.below(300)))
      1 => out.append(rng.bytes(8))
      2 => out.append(rng.bytes(4))
      4 => {
        out.append(some_message(edit rng, depth - 1, has_groups))
        out.append(maybe_padded(edit rng, tag + 4))
      }
      else => {
        body = if kind == 3 {
          some_text(edit rng)
        } else {
          some_message(edit rng, depth - 1, has_groups)
        }

        out.append(maybe_padded(edit rng, body.size))
        out.append(body)
      }
    }
  }

  out
}

// A path that usually leads to a field, or to a message if `is_to_message`.
fn some_path(edit rng: Rng, message: [u8], is_to_message: Bool) -> List<Step> {
  var path = List<Step>(), fields = model.fields_in(message, 0, message.size) else []
  while rng.choice(fields) is some(field) {
    if rng.chance(0.01) {
      path.push(:nth(some_number(edit rng), rng.below(3)))
      break
    }

    inner = model.fields_in(message, field.body_start, field.body_end)
    is_message = field.wire_type is (2 | 3) and inner is not none
    if is_to_message and not is_message and rng.chance(0.95) { break }
    named = fields.filter(other => other.number == field.number)
    is_single = rng.chance(if named.size == 1 { 0.7 } else { 0.02 })
    occurrence = named.count(other => other.start < field.start)
    path.push(if is_single { :field(field.number) } else { :nth(field.number, occurrence) })
    if not rng.chance(if is_message { 0.85 } else { 0.01 }) { break }
    fields = inner else [field]
  }

  path
}

// Turns some of a path's steps into wildcards. A key is usually one that the step's field holds.
fn add_wildcards(edit rng: Rng, message: [u8], edit path: [Step]) {
  var fields = model.fields_in(message, 0, message.size) else []
  for edit step in path {
    named = fields.filter(field => field.number == step.number())
    fields = []
    if named.get(step.occurrence()) is some(field) {
      fields = model.fields_in(message, field.body_start, field.body_end) else []
    }

    if not rng.chance(0.4) { continue }
    number = if rng.chance(0.9) { step.number() } else { some_number(edit rng) }
    step = :every(number)
    if rng.choice(fields) is some(inner) and rng.chance(0.6) {
      defaults = [Key.varint(0), :fixed64(0), :bytes([]), :fixed32(0)]
      held = if rng.chance(0.7) { model.key_in(message, inner) } else { none }
      step = Step.where(number, inner.number, held else defaults[rng.below(4)])
    }
  }
}

type Action = replace | remove | insert_before | append
type Payload = text | message | varint | group | fixed

// An Edit only borrows its path and its bytes, so this owns them.
data Draft {
  action: Action,
  payload: Payload,
  path: List<Step>,
  number: FieldNumber,
  n: u64,
  bytes: List<u8>,
}

const pairings: List<(Payload, Action)> =
  Payload.all.flat_map(payload => Action.all.map(action => (payload, action)))

fn some_draft(edit rng: Rng, message: [u8], has_groups: Bool) -> Draft {
  (payload, action) = pairings[rng.below(pairings.size)]
  Draft {
    action,
    payload: if payload is :group and not has_groups { :varint } else { payload },
    path: some_path(edit rng, message, is_to_message: action is :append),
    number: some_number(edit rng),
    n: rng.next() >> rng.below(64),
    bytes: if payload is :text {
      some_text(edit rng)
    } else {
      some_message(edit rng, 0, has_groups)
    },
  }
}

fn Draft.to_edit(self) -> Edit {
  value: Value = match @payload {
    :text | :message => :bytes(@bytes)
    :varint => :varint(@n)
    :group => :group(@bytes)
    :fixed => if @n % 2 == 0 { :fixed64(@n) } else { :fixed32(u32.wrap(@n)) }
  }

  match @action {
    :replace => :replace(@path, value)
    :remove => :remove(@path)
    :insert_before => :insert_before(@path, @number, value)
    :append => :append(@path, @number, value)
  }
}

// Applies one batch, compares all that can be seen with the model and the plain version, and says
// how it ended.
fn check_batch(
  edit buffer: [u8],
  edit span: Span,
  batch: [Edit],
  edit workspace: Workspace,
  wipe: Bool = false,
) -> Text {
  original = buffer.list()
  old_span = copy span
  verdict = model.verdict(original[span.start..span.end], batch)
  outcome = if batch.any(change => model.has_wildcard(change.path())) {
    compare.apply_picks(edit buffer, edit span, batch, edit workspace, wipe)
  } else {
    compare.apply(edit buffer, edit span, batch, edit workspace, wipe)
  }

  if outcome is some(refusal) {
    expect buffer == original and span == old_span
    expect match verdict {
      :edited(bytes) => bytes.size > buffer.size and refusal == :no_room(bytes.size)
      :faults(faults) => faults.has(refusal)
      :damaged => refusal is not (:no_room(_) | :missing(_))
    }

    return match refusal {
      :conflict(_, _) => "conflict"
      :no_room(_) => "no room"
      :missing(_) => "missing"
      :ambiguous(_) => "ambiguous"
      :not_a_message(_) => "not a message"
      :malformed(_) => "malformed"
      else => "other"
    }
  }

  :edited(expected) = verdict else panic("a batch with a fault was applied")
  expect buffer[span.start..span.end] == expected.map(byte => byte.value)

  // A displaced byte takes at least one copy. So if the counts agree, none took two.
  expect model.best_start(expected, old_span.start, buffer.size)
    == (span.start, workspace.bytes_moved)
  for at, byte in original {
    if not (old_span.start <= at < old_span.end or span.start <= at < span.end) {
      expect buffer[at] == byte
    } else if wipe and not span.start <= at < span.end {
      expect buffer[at] == 0
    }
  }

  match (span.start == old_span.start, span.end == old_span.end) {
    (true, true) => "neither end moved"
    (true, false) => "the end moved"
    (false, true) => "the start moved"
    (false, false) => "both ends moved"
  }
}

// Passes one message through several batches, in one buffer, and returns how each ended. Only
// a message without groups is remembered from one batch to the next. `wiped` has the rounds that
// ask for a wipe.
fn relay(
  seed: Int,
  batch_count: Int,
  is_damaged: Bool,
  has_groups: Bool,
  has_wildcards: Bool = false,
  wiped: [Int] = [],
) -> List<Text> {
  var rng = random.new(seed), workspace = Workspace(), endings = List<Text>()
  var message = some_message(edit rng, depth: 3, has_groups)
  if is_damaged { message[rng.below(message.size)] = u8(rng.below(256)) }
  room = if rng.chance(0.5) { 8 } else { 100 }
  before = rng.bytes(rng.below(room))
  var buffer = concat([before, message, rng.bytes(rng.below(room))])
  var span = Span { start: before.size, end: before.size + message.size }
  for round in 0..batch_count {
    var drafts = List<Draft>()
    for _ in 0..rng.between(1, 6) {
      drafts.push(some_draft(edit rng, buffer[span.start..span.end], has_groups))
    }

    compare.get(buffer[span.start..span.end], drafts[0].path, edit workspace)
    if has_wildcards {
      for edit draft in drafts {
        add_wildcards(edit rng, buffer[span.start..span.end], edit draft.path)
      }
    }

    compare.get_picks(buffer[span.start..span.end], drafts[0].path, edit workspace)
    var batch = List<Edit>()
    for draft in drafts { batch.push(draft.to_edit()) }
    endings.push(check_batch(edit buffer, edit span, batch, edit workspace, wiped.has(round)))
  }

  endings
}

test "the package agrees with the model" (seed: Int, is_damaged: Bool, has_groups: Bool) {
  expect relay(seed, 4, is_damaged, has_groups).size == 4
}

test "the package agrees with the model on paths with wildcards" (
  seed: Int,
  is_damaged: Bool,
  has_groups: Bool,
) {
  set_time_limit(120s)
  expect relay(seed, 4, is_damaged, has_groups, has_wildcards: true).size == 4
}

test "the package agrees with the model when some batches are wiped" (
  seed: Int,
  is_damaged: Bool,
  has_groups: Bool,
  has_wildcards: Bool,
) {
  set_time_limit(120s)
  expect relay(seed, 6, is_damaged, has_groups, has_wildcards, wiped: [0, 3, 4]).size == 6
}

test "the package agrees with the model through forty batches in a row, which end in every way" {
  set_time_limit(120s)
  has_groups = each(true, false)
  has_wildcards = each(true, false)
  var counts = Map<Text, Int>()
  for seed in 0..50 {
    for ending in relay(seed, 40, is_damaged: false, has_groups, has_wildcards) {
      counts.increment(ending)
    }
  }

  expect counts.size == 11 and counts.all((_, count) => count >= 5)
}

test "the package agrees with the model on a sample that's cut short or has any byte changed" {
  set_time_limit(120s)
  sample = hex("0a19 089601 13 1a02 2001 2b2c 14 3d01020304 410102030405060708 1200 1200")
  batch: [Edit] = [
    :replace([:field(1), :field(2), :field(3), :field(4)], :varint(300)),
    :append([:field(1), :field(2)], 6, :bytes("new")),
    :remove([:field(1), :field(7)]),
    :insert_before([:nth(2, 1)], 2, :fixed32(1)),
  ]

  var workspace = Workspace(), messages = List<List<u8>>()
  at = each(0..sample.size)
  messages.push(copy sample[..at])
  for byte in 0..256 {
    messages.push(concat([sample[..at], [u8(byte)], sample[at + 1..]]))
  }

  for message in messages {
    var buffer = concat([[0; 4], message, [0; 4]]), span = Span { start: 4, end: 4 + message.size }
    ending = check_batch(edit buffer, edit span, batch, edit workspace)
    if message == sample { expect ending.ends_with("moved") }
  }
}

// The reader and the planner each follow a path by themselves.
test "a read is refused just as a removal is, on a sample with any one byte changed" {
  set_time_limit(120s)
  var message = hex("0a08 0801 13 1a02 2001 14 0b 0801 1202 1a00 0c"), workspace = Workspace()
  by_key = Step.where(1, 1, :varint(1))
  paths: [List<Step>] = [
    [:every(1)],
    [:nth(1, 0), :field(2), :field(3), :field(4)],
    [:nth(1, 1), :every(2), :nth(3, 0)],
    [by_key, :field(2), Step.where(3, 4, :varint(0))],
  ]

  at = each(0..message.size)
  for byte in 0..256 {
    message[at] = u8(byte)
    for path in paths { compare.get_picks(message, path, edit workspace) }
  }
}

// Edits that would be refused are left out, or few batches of this size would be applied. Between
// batches, fields are read, and now and then the caller changes a byte.
fn relay_large_batches(seed: Int, has_groups: Bool) {
  var rng = random.new(seed), workspace = Workspace()
  message = some_message(edit rng, depth: 4, has_groups)
  var buffer = concat([[0; 500], message, [0; 500]])
  var span = Span { start: 500, end: 500 + message.size }
  for round in 0..16 {
    drafts = List.filled_by(
      rng.below(if round % 2 == 0 { 26 } else { 6 }),
      _ => some_draft(edit rng, buffer[span.start..span.end], has_groups),
    )

    var batch = List<Edit>()
    for draft in drafts {
      batch.push(draft.to_edit())
      { _ = plain.apply(buffer, span, batch) } catch _ { batch.truncate(batch.size - 1) }
    }

    refusal = compare.apply(edit buffer, edit span, batch, edit workspace)
    expect refusal is none or (batch.is_empty() and refusal is some(:malformed(_)))
    if rng.chance(0.1) { buffer[rng.between(span.start, span.end) % buffer.size] ^= 8 }
    for draft in drafts.first_items(3) {
      compare.get(buffer[span.start..span.end], draft.path, edit workspace)
    }
  }
}

test "batches of up to 25 edits agree with the plain version" {
  set_time_limit(120s)
  relay_large_batches(each(0..20), each(true, false))
}

test "batches of up to 25 edits from any seed agree with the plain version" (
  seed: Int,
  has_groups: Bool,
) {
  set_time_limit(120s)
  relay_large_batches(seed, has_groups)
}

test "a shuffled batch is refused for the same edit, however large its occurrences are" {
  var rng = random.new(each(0..4)), workspace = Workspace(), batch = List<Edit>()
  beyond = each(100, 1 << 31, 1 << 55)
  var paths = List.filled_by(100, i => [Step.nth(1, i)])
  paths.extend([[:nth(1, beyond + 1)], [:nth(1, beyond)], [:nth(2, 0)]])
  rng.shuffle(edit paths)
  for path in paths { batch.push(:remove(path)) }
  var buffer = hex("0801").repeat(100), span = Span { start: 0, end: 200 }
  expect compare.apply(edit buffer, edit span, batch, edit workspace)
    == :missing(try paths.find([:nth(1, beyond)]))
}

// There are few keys, so that records and edits often share one.
fn some_key(edit rng: Rng) -> Key {
  n = [u64(0), 1, 2, 1 << 32, u64.max_value()][rng.below(5)]
  match rng.below(6) {
    0 => :fixed64(n)
    1 => :fixed32(u32.wrap(n))
    2 | 3 => :bytes(hex(["", "00", "61", "62", "6161"][rng.below(5)]))
    else => :varint(n)
  }
}

// Records in fields 2 and 3, which have keys in fields 1 and 4 and may have records of their own.
fn some_records(edit rng: Rng, depth: Int) -> List<u8> {
  var out = List<u8>()
  for _ in 0..rng.below(3 * depth + 1) {
    var fields = List<u8>()
    for _ in 0..rng.below(4) {
      number = if rng.chance(0.8) { 1 } else { 4 }
      fields.append(match some_key(edit rng) {
        :varint(n) => model.encoded(number, :varint(n))
        :fixed64(n) => model.encoded(number, :fixed64(n))
        :bytes(text) => model.encoded(number, :bytes(text))
        :fixed32(n) => model.encoded(number, :fixed32(n))
      })
    }

    fields.append(some_records(edit rng, depth - 1))
    value: Value = match rng.below(100) {
      0 => :varint(1)
      1 => :bytes([0xff])
      2..=24 => :group(fields)
      else => :bytes(fields)
    }

    out.append(model.encoded(if rng.chance(0.8) { 2 } else { 3 }, value))
  }

  out
}

fn some_record_step(edit rng: Rng) -> Step {
  number = if rng.chance(0.8) { 2 } else { 3 }
  match rng.below(12) {
    0 => :every(number)
    1 => :field(number)
    2 | 3 => :nth(number, rng.below(3))
    4 | 5 => Step.where(number, 1, :varint(0))
    else => Step.where(number, if rng.chance(0.8) { 1 } else { 4 }, some_key(edit rng))
  }
}

// Most paths begin as an earlier one does, so that many edits take the same steps.
fn related_drafts(edit rng: Rng) -> List<Draft> {
  var drafts = List<Draft>()
  for _ in 0..rng.below(60) {
    var path = rng.choice(drafts)?.path else []
    path.truncate(if rng.chance(0.15) { 0 } else { rng.between(1, 2) })
    for _ in 0..rng.between(Int(path.is_empty()), 3 - path.size) {
      path.push(some_record_step(edit rng))
    }

    drafts.push(Draft { ..some_draft(edit rng, [], has_groups: false), path })
  }

  drafts
}

// The model follows each edit alone. Those that it would refuse are left out of the batch, and a
// few of them are then tried beside it.
fn check_many_keys(seed: Int) {
  var rng = random.new(seed), workspace = Workspace(), batch = List<Edit>(), faulty = List<Edit>()
  message = some_records(edit rng, depth: 3)
  drafts = related_drafts(edit rng)
  for draft in drafts {
    change = draft.to_edit()
    if model.verdict(message, batch + [change]) is :edited(_) {
      batch.push(change)
    } else {
      faulty.push(change)
    }
  }

  for i in 0..=min(faulty.size, 6) {
    var buffer = concat([message, [0; 1000]]), span = Span { start: 0, end: message.size }
    _ = check_batch(edit buffer, edit span, batch + faulty[max(i - 1, 0)..i], edit workspace)
  }
}

test "the package agrees with the model on batches with many keys" {
  set_time_limit(120s)
  check_many_keys(each(0..200))
}

test "the package agrees with the model on many keys from any seed" (seed: Int) {
  set_time_limit(120s)
  check_many_keys(seed)
}
