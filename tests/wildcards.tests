// Paths that pick every field of a number, or pick by key.
import splice { Edit, Key, Pick, Span, Step, Workspace }
import ../helpers { hex }
import ./calls { Outcome, spliced }

// { 2: { 9: {1:"t", 2:"x"}, 9: {1:"u", 2:"y"} }, 2: { 1: 7 }, 2: { 9: {1:"t", 2:"z"} }, 5: 1 }
const records = hex("1210 4a060a0174120178 4a060a0175120179 1202 0807 1208 4a060a017412017a 2801")

// The path to the pairs that have this key, in every record.
fn pairs(key: Str) -> List<Step> { [:every(2), Step.where(9, 1, :bytes(key.bytes))] }

test "a field is set in every record, whether or not it's there" {
  batch: [Edit] = [:remove([:every(2), :every(1)]), :append([:every(2)], 1, :varint(300))]
  outcome = spliced(records, batch, before: 16, after: 16)
  expect outcome.message
    == hex("1213 4a060a0174120178 4a060a0175120179 08ac02 1203 08ac02")
      + hex("120b 4a060a017412017a 08ac02 2801")
  expect outcome is Outcome { start: 16, moved: 12, picks: [1, 3], .. }
  expect spliced(records, batch, before: 3, after: 3) fails :no_room(41)
}

test "an absent field is only a fault before the first wildcard" {
  (no_field, no_key) = (Edit.remove([:every(2), :field(4)]), pairs("w"))
  batch = each([no_field, :remove([:every(4), :nth(1, 3)])], [Edit.remove(no_key), no_field])
  outcome = spliced(records, batch, before: 16, after: 16)
  expect outcome.message == records
    and outcome is Outcome { start: 16, moved: 0, picks: [0, 0], .. }
  expect spliced(records, [:remove([:field(4), :every(2)])]) fails :missing(0)
  expect spliced(records, [:remove([:every(2)]), :remove([:field(4), :every(2)])]) fails :missing(1)
}

test "a step that wants a single field is still ambiguous after a wildcard" {
  expect spliced(records, [:remove([:every(2), :field(9)])]) fails :ambiguous(0)
}

test "removing every field looks inside none of them" {
  outcome = spliced(hex(each("4a030a0174 4a01ff", "4a030a0174 4801")), [:remove([:every(9)])])
  expect outcome.message == [] and outcome.picks == [2]
}

test "insertions at one place keep the order of the batch, however they pick it" {
  batch: [Edit] = [
    :insert_before([:every(1)], 2, :varint(1)),
    :append([:every(1)], 3, :varint(1)),
    :insert_before([:nth(1, 1)], 2, :varint(2)),
    :append([:nth(1, 1)], 3, :varint(2)),
    :insert_before([:every(1)], 2, :varint(3)),
    :append([:every(1)], 3, :varint(3)),
  ]

  expect spliced(hex("0a00 0b0c"), batch).message
    == hex("1001 1003 0a04 1801 1803 1001 1002 1003 0b 1801 1802 1803 0c")
}

test "an edit only conflicts with a removal around it if it picks something there" {
  message = hex(each("0a04 1202 1801 2801", "0b 13 1801 14 0c 2801"))
  remove = each(Edit.remove([:field(1)]), :remove([:every(1)]))
  for idle in [Edit.remove([:every(1), :field(4)]), :remove([:field(1), :field(2), :every(4)])] {
    expect spliced(message, [idle, remove]).message == hex("2801")
    expect spliced(message, [
      idle,
      :remove([:field(1), :every(2), :field(3)]),
      remove,
    ]) fails :conflict(1, 2)

    // Without a wildcard, a path conflicts even if its field is absent.
    expect spliced(message, [idle, remove, :remove([:field(1), :field(4)])]) fails :conflict(1, 2)
  }
}

test "an edit that picks nothing is still refused for its group, or for a fault on its path" {
  remove = Edit.remove([:every(1)])
  expect spliced(hex("0a00 0a00"), [
    remove,
    :append([:every(2)], 1, :group(hex("0c"))),
  ]) fails :malformed_group(1)
  expect spliced(hex("0a00 0a01ff"), [remove, :remove([:every(1), :field(2)])]) fails :malformed(4)
  expect spliced(hex("0a00 0801"), [remove, :remove([:every(1), :field(2)])]) fails :not_a_message(
    1
  )
}

test "a single read takes a wildcard, even in a message that's remembered" {
  var workspace = Workspace()
  expect splice.get(records, [:nth(2, 0), :field(1)], edit workspace) is none
  expect splice.get(records, [:every(2), :field(1)], edit workspace) == :varint(7)
  expect splice.get(records, [:every(5)], edit workspace) == :varint(1)
  expect splice.get(records, [:every(2), :field(4)], edit workspace) is none
  expect splice.get(records, [:every(2)], edit workspace) fails :ambiguous(0)
  expect splice.get(records, pairs("t") + [:field(2)], edit workspace) fails :ambiguous(0)
  expect splice.get(records, pairs("u") + [:field(2)], edit workspace) == :bytes("y")
  expect splice.get(records, pairs("w") + [:field(2)], edit workspace) is none
}

test "the counts are those of the last batch that was applied" {
  var workspace = Workspace(), buffer = hex("0801 0802 1001 1002"), span = Span { start: 0, end: 8 }
  _ = splice.apply(
    edit buffer,
    edit span,
    [:remove([:every(1)]), :remove([:every(3)])],
    edit workspace,
  )
  expect splice.get(buffer[span.start..span.end], [:every(1)], edit workspace) is none
  expect splice.apply(
    edit buffer,
    edit span,
    [:replace([:every(2)], :fixed64(0))],
    edit workspace,
  ) fails :no_room(18)
  expect workspace.pick_counts() == [2, 0]

  _ = splice.apply(edit buffer, edit span, [:remove([:nth(2, 0)])], edit workspace)
  expect workspace.pick_counts() == [1]
}

test "one edit removes a key's pairs from every record" {
  outcome = spliced(records, [:remove(pairs("t"))], before: 16, after: 16)
  expect outcome.message == hex("1208 4a060a0175120179 1202 0807 1200 2801")
  expect outcome is Outcome { start: 24, moved: 3, picks: [2], .. }
}

test "a removal by key only conflicts with the removal of a record that has the key" {
  expect spliced(records, [:remove(pairs("t")), :remove([:nth(2, 2)])]) fails :conflict(0, 1)
  outcome = spliced(records, [:remove(pairs("t")), :remove([:nth(2, 1)])], before: 16, after: 16)
  expect outcome.message == hex("1208 4a060a0175120179 1200 2801")
  expect outcome is Outcome { start: 24, moved: 4, picks: [2, 1], .. }
  expect spliced(records, [:remove(pairs("u")), :remove([:nth(2, 2)])]).picks == [1, 1]
}

test "keys are read from the message as it was before the batch" {
  batch: [Edit] = [
    :replace(pairs("t") + [:field(1)], :bytes("u")),
    :insert_before(pairs("u"), 3, :varint(1)),
  ]

  outcome = spliced(records, batch, before: 16, after: 16)
  expect outcome.message
    == hex("1212 4a060a0175120178 1801 4a060a0175120179 1202 0807 1208 4a060a017512017a 2801")
  expect outcome is Outcome { start: 14, moved: 6, picks: [2, 1], .. }
}

test "a candidate that's damaged or a number is refused, and not passed over" {
  path = [Step.where(9, 1, :bytes("t"))]
  expect spliced(hex("4a030a0174 4a01ff"), [:remove(path)]) fails :malformed(7)
  expect spliced(hex("4a030a0174 4801"), [:remove(path)]) fails :not_a_message(0)
}

test "a candidate with any one byte changed is refused just as a path into it is" {
  set_time_limit(120s)
  var message = hex(each("4a09 0a0174 13 0801 14 1001", "4b 0a0174 13 0801 14 1001 4c"))
  at = each(1..message.size)
  for byte in 0..256 {
    var workspace = Workspace()
    message[at] = u8(byte)
    _ = splice.get(message, [:nth(9, 0), :nth(1, 9)], edit workspace) catch refusal {
      _ = splice.get(message, [Step.where(9, 1, :bytes("w"))], edit workspace) catch other {
        expect other == refusal
        continue
      }

      panic("a damaged candidate was passed over")
    }
  }
}

test "a pair is removed however its key is encoded, and no other is" {
  with_key = each(
    "4a03 0a0174",
    "ca8000 858000 8a00 8100 74",  // Every tag and length is padded.
    "4b 0a0174 cc00",
    "4a06 120178 0a0174",
    "4a06 0a0175 0a0174",
    "4a0a 0a0174 0801 0d01020304",  // The later fields are of other kinds.
    "4a08 0a0174 0b 0a0175 0c",     // So is a group, and what's in it isn't the pair's own.
  )
  without_key = each(
    "4a00",
    "4a06 0a0174 0a0175",
    "4a05 0a0174 0a00",
    "4a04 0a027474",
    "4a02 0874",
    "4a03 120174",
    "4b 4b 0a0174 4c 4c",
  )
  expect spliced(hex("{with_key} {without_key} {with_key}"), [
    :remove([Step.where(9, 1, :bytes("t"))]),
  ]).message == hex(without_key)
}

test "a number is only a key of its own kind, and all its bits count" {
  candidates = ["4a02 0805", "4a05 0d05000000", "4a09 090500000000000000", "4a06 088580808010"]
  for i, key in [Key.varint(5), :fixed32(5), :fixed64(5), :varint(5 + (1 << 32))] {
    expect spliced(hex(candidates.join("")), [:remove([Step.where(9, 1, key)])]).message
      == hex(candidates.filter(other => other != candidates[i]).join(""))
  }
}

test "reading all gives each value, with the occurrence that each wildcard took" {
  var workspace = Workspace()
  expect splice.get_all(records, pairs("t") + [:field(2)], edit workspace) == [
    Pick { value: :bytes("x"), occurrences: [0, 0] },
    Pick { value: :bytes("z"), occurrences: [2, 0] },
  ]

  expect splice.get_all(records, [:nth(2, 1), :field(1)], edit workspace)
    == [Pick { value: :varint(7), occurrences: [] }]
  expect splice.get_all(records, [:field(4), :every(2)], edit workspace) == []
  expect splice.get_all(records, [:every(2), :field(9)], edit workspace) fails :ambiguous(0)
  expect splice.get_all(records, [], edit workspace) fails :empty_path(0)
}

test "the key is the last field of its kind, or else 0 or empty bytes" {
  var workspace = Workspace()
  message = hex("4a060a01740a0175 4a080a01750a01740805 4a00 4b0885004c")
  cases: [(Key, List<Size>)] = [
    (:bytes("t".bytes), [1]),
    (:bytes([]), [2, 3]),
    (:varint(5), [1, 3]),
    (:varint(0), [0, 2]),
  ]

  for (key, occurrences) in cases {
    picks = splice.get_all(message, [Step.where(9, 1, key)], edit workspace)
    expect picks.flat_map(pick => pick.occurrences) == occurrences
  }
}

test "a read that's refused partway leaves no picks for the next" {
  var workspace = Workspace()
  expect splice.get_all(
    hex("0a02 1001 0a01ff"),
    [:every(1), :every(2)],
    edit workspace,
  ) fails :malformed(6)
  expect splice.get_all(hex("0805"), [:every(1)], edit workspace)
    == [Pick { value: :varint(5), occurrences: [0] }]
}

// Five records, whose keys are 5, 7, a padded 5, absent, and 5 and then 7.
const keyed = "120508051a0161 120508071a0162 12060885001a0163 12031a0164 1207080508071a0165"

// Removes field 3 from the records that have each of these keys, with an edit for each.
fn cleared(digits: Str, ids: [u64]) -> Outcome {
  paths = ids.map(id => [Step.where(2, 1, :varint(id)), :field(3)])
  var batch = List<Edit>()
  for path in paths { batch.push(:remove(path)) }
  spliced(hex(digits), batch, before: 16, after: 16)
}

test "each of several keys picks what it would alone" {
  outcome = cleared(keyed, [6, 0, 5])
  expect outcome.message == hex("12020805 120508071a0162 1203088500 1200 1207080508071a0165")
  expect outcome.picks == [0, 1, 2]
  expect cleared("{keyed} 1201ff", [6, 8]) fails :malformed(38)
}

test "a key that's listed twice only conflicts if it picks something" {
  expect cleared(keyed, [7, 5, 7]) fails :conflict(0, 2)
  outcome = cleared(keyed, [6, 6])
  expect outcome.message == hex(keyed)
  expect outcome is Outcome { start: 16, moved: 0, picks: [0, 0], .. }
}

test "appends by one key keep their order, with another key between them" {
  absent = [Step.where(2, 1, :varint(0))]
  outcome = spliced(hex(keyed), [
    :append(absent, 4, :varint(2)),
    :remove([Step.where(2, 1, :varint(6)), :field(3)]),
    :append(absent, 4, :varint(1)),
  ])

  expect outcome.message == hex(keyed.replace("12031a0164", "12071a016420022001"))
  expect outcome.picks == [1, 0, 1]
}

// Makes nine edits at each of these paths, which is too many to be tried one by one.
fn appended_nine_times(digits: Str, paths: [[Step]]) -> Outcome {
  var batch = List<Edit>()
  for path in paths {
    for _ in 0..9 { batch.push(:append(path, 5, :varint(1))) }
  }

  spliced(hex(digits), batch, before: 20, after: 20)
}

test "many edits go into one record by different wildcards, and on to different fields" {
  added = "2801".repeat(9)
  by_key = Step.where(2, 1, :varint(0))
  expect appended_nine_times("1204 1a00 2200", [
    [by_key, :field(3)],
    [:every(2), :field(4)],
  ]).message == hex("1228 1a12 {added} 2212 {added}")
}

test "damage in a group is at the same offset for many edits as for one" {
  path = [Step.every(2), :field(3)]
  expect spliced(hex("13 1a00 ff"), [:remove(path)]) fails :malformed(3)
  expect appended_nine_times("13 1a00 ff", [path]) fails :malformed(3)
}

test "a key of 0 or empty bytes, of the wrong kind, picks every candidate" {
  (pairs_of_other_kind, key) =
    each(("4a030a0161 4a030a0162", Key.varint(0)), ("4a020805", :bytes([])))
  expect spliced(hex(pairs_of_other_kind), [:remove([Step.where(9, 1, key)])]).message == []
}
