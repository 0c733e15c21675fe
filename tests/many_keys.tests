// Batches that have an edit for each of many keys.
import random
import splice { Edit, Key, Span, Step, Workspace }
import tasks
import ./model { encoded }

// Applies a batch, and returns the edited message and the counts of picks. It fails the test if
// that takes long, as it does if each edit pays for each record.
fn quickly_spliced(message: [u8], batch: [Edit]) -> (List<u8>, List<Size>) {
  tasks.isolated(limits: tasks.Limits { cpu: :total(200ms) }, () => {
    var buffer = concat([message, List.filled(100_000, u8(0))]), workspace = Workspace()
    var span = Span { start: 0, end: message.size }
    edited = splice.apply(edit buffer, edit span, batch, edit workspace).list()
    (edited, workspace.pick_counts())
  })
}

const count = 4096

test "a field is removed from each of many records by its id, in time" {
  set_time_limit(120s)
  var message = List<u8>(), expected = List<u8>(), paths = List<List<Step>>()
  for id in 1..=count {
    key = encoded(1, :varint(u64(id)))
    message.append(encoded(2, :bytes(key + encoded(3, :bytes("x")))))
    expected.append(encoded(2, :bytes(key)))
    paths.push([Step.where(2, 1, :varint(u64(id))), :field(3)])
  }

  var batch = List<Edit>(), rng = random.new(1)
  for path in paths { batch.push(:remove(path)) }
  rng.shuffle(edit batch)
  expect quickly_spliced(message, batch) == (expected, List.filled(count, Size(1)))
}

type KeyKind = varint | high_varint | fixed64 | fixed32 | long_bytes

// A key of this kind for the id, and the field 1 that has it.
fn key_for(kind: KeyKind, id: Size) -> (Key, List<u8>) {
  (n, high, text) = (u64(id), u64(id) << 32, concat(["k".repeat(30), "{id}"]))
  match kind {
    :varint => (:varint(n), encoded(1, :varint(n)))
    :high_varint => (:varint(high), encoded(1, :varint(high)))
    :fixed64 => (:fixed64(high), encoded(1, :fixed64(high)))
    :fixed32 => (:fixed32(u32(n)), encoded(1, :fixed32(u32(n))))
    :long_bytes => (:bytes(text), encoded(1, :bytes(text)))
  }
}

// Edits of each kind in turn, for paths that lead to a field 3.
fn edits_at(paths: [List<Step>]) -> List<Edit> {
  var batch = List<Edit>()
  for i, path in paths {
    batch.push(match i % 6 {
      0 => :remove(path)
      1 => :replace(path, :varint(1))
      2 => :insert_before(path, 4, :varint(2))
      3 => :append(path, 4, :varint(3))
      4 => :append(path[..path.size - 1], 4, :varint(4))
      else => :remove(path[..path.size - 1])
    })
  }

  batch
}

test "many edits by key are in time for any edit, key and order, and beside other edits" {
  set_time_limit(120s)
  kind = each(KeyKind.all)
  var ids = List.filled_by(count, id => Size(id + 1)), rng = random.new(1), records = List<u8>()
  for id in ids {
    records.append(encoded(2, :bytes(key_for(kind, id).1 + encoded(3, :bytes([])))))
  }

  match each("rising", "falling", "shuffled") {
    "falling" => ids.reverse()
    "shuffled" => rng.shuffle(edit ids)
    else => {}
  }

  by_key = ids.map(id => [Step.field(7), Step.where(2, 1, key_for(kind, id).0), :field(3)].list())
  by_position = ids.map(id => [Step.field(7), :nth(2, id - 1), :field(3)].list())
  var others: List<Edit> = [
    :insert_before([:field(7), :every(2)], 5, :varint(5)),
    :remove([:field(7), Step.where(2, 8, :varint(0)), :field(9)]),
    :append([], 6, :varint(6)),
  ]

  for path in by_position { others.push(:insert_before(path[..2], 5, :varint(7))) }
  by_other_key = ids.map(id => [Step.field(7), Step.where(2, 8, key_for(kind, id).0)])
  for path in by_other_key { others.push(:remove(path)) }
  message = encoded(7, :bytes(records))
  expect quickly_spliced(message, edits_at(by_key) + others)
    == quickly_spliced(message, edits_at(by_position) + others)
}

test "many edits with the same key are in time, whether they part after it or pick nothing" {
  set_time_limit(120s)
  shape = each(0..5)
  var message = List<u8>(), expected = List<u8>(), paths = List<List<Step>>()
  for i in 0..count {
    // Every record has the key 0, and only record i has what edit i is looking for.
    pair = encoded(1, :varint(u64(i))) + encoded(10 + i, :varint(1))
    record = encoded(2, :bytes(encoded(9, :bytes(pair))))
    message.append(record)
    rest: List<Step> = match shape {
      0 => [:field(9), :field(10 + i)]
      1 => [:every(9), :every(10 + i)]
      2 => [Step.where(9, 1, :varint(u64(i))), :nth(10 + i, 0)]
      3 => [:nth(9, i + 1)]
      else => [:field(3)]
    }

    paths.push([Step.where(2, 1, :varint(0))] + rest)
    left = encoded(2, :bytes(encoded(9, :bytes(encoded(1, :varint(u64(i)))))))
    expected.append(if shape < 3 { left } else { record })
  }

  var batch = List<Edit>()
  for path in paths { batch.push(:remove(path)) }
  expect quickly_spliced(message, batch) == (expected, List.filled(count, Size(Int(shape < 3))))
}
