import ./helpers { hex }
import ./tests/calls { Outcome, spliced }

fn field(number: FieldNumber, value: Value) -> List<u8> {
  var out = List<u8>()
  put_field(edit out, number, value)
  out
}

fn filler(size: Size) -> List<u8> { List.filled_by(size, i => u8.wrap(i)) }

test "a nested replacement repairs the lengths around it" {
  batch: [Edit] = [:replace([:field(3), :field(2), :field(1)], :varint(150))]
  expect spliced(hex("0801 1a06 1202 0805 2007 2809"), batch).message
    == hex("0801 1a07 1203 089601 2007 2809")
}

test "unknown fields keep their bytes, padding included" {
  unknown = "f800818000 3a8100ff 4b4b08014c4c 510102030405060708 5d01020304"
  expect spliced(hex("{unknown} 0801 {unknown}"), [:remove([:field(1)])]).message
    == hex("{unknown} {unknown}")
}

test "one more byte can widen every length on the way out, and one less narrows them again" {
  // The lengths are 127, 16383 and 16386 before, and 128, 16385 and 16389 after.
  rest = field(9, :bytes(filler(16251)))
  short = concat([hex("0a828001 0aff7f 0a7f 127d"), filler(125), rest])
  long = concat([hex("0a858001 0a818001 0a8001 127e"), filler(126), rest])
  path: [Step] = [:field(1), :field(1), :field(1), :field(2)]
  expect spliced(short, [:replace(path, :bytes(filler(126)))]).message == long
  expect spliced(long, [:replace(path, :bytes(filler(125)))]).message == short
}

test "a padded length is kept while it's right, and is rewritten in its shortest form" {
  path: [Step] = [:field(1), :field(2)]
  kept = spliced(hex("8a00 828000 1001"), [:replace(path, :varint(2))])
  expect kept.message == hex("8a00 828000 1002") and kept is Outcome { start: 40, moved: 0, .. }
  expect spliced(hex("8a00 828000 1001"), [:remove(path)]).message == hex("8a00 00")
}

test "a length that's padded to five bytes and is still right isn't damaged" {
  expect spliced(hex("0a 8280808000 0801"), [:replace([:field(1), :field(1)], :varint(2))]).message
    == hex("0a 8280808000 0802")
}

// A small batch writes a length of up to four bytes as one word, unless it's near the end.
test "a length of any width is kept or shortened, wherever it is" {
  length = concat([[0x82], List.filled(each(0..=8), u8(0x80)), [0]])
  rest = hex("1001").repeat(each(0..3))
  message = concat([hex("0a"), length, hex("0801"), rest])
  path: [Step] = [:field(1), :field(1)]
  expect spliced(message, [:replace(path, :varint(2))]).message
    == concat([hex("0a"), length, hex("0802"), rest])
  expect spliced(message, [:replace(path, :varint(150))]).message == hex("0a03 089601") + rest
  expect spliced(message, [:remove(path)]).message == hex("0a00") + rest
}

test "every path refers to the message before the batch" {
  batch: [Edit] = [:remove([:nth(1, 0)]), :replace([:nth(1, 2)], :varint(9)), :remove([:nth(1, 1)])]
  expect spliced(hex("0801 1001 0802 0803 0804"), batch).message == hex("1001 0809 0804")
}

test "the smaller side moves, unless it has no room" {
  large = field(9, :bytes(filler(100)))
  grow: [Edit] = [:replace([:field(1)], :varint(300))]
  front = concat([hex("1001 0801"), large])
  back = concat([large, hex("0801 1001")])
  expect spliced(front, grow) is Outcome { start: 39, moved: 2, .. }
  expect spliced(back, grow) is Outcome { start: 40, moved: 2, .. }
  expect spliced(front, grow, before: 0) is Outcome { start: 0, moved: 102, .. }
  expect spliced(back, grow, after: 0) is Outcome { start: 39, moved: 102, .. }
}

test "the smaller side moves even if it's smaller by one byte, and a tie keeps the start" {
  front = field(1, :bytes(filler(each(0..4))))
  back = field(2, :bytes(filler(each(0..4))))
  outcome = spliced(front + back, [:insert_before([:field(2)], 3, :varint(1))])
  expect outcome.moved == min(front.size, back.size)
  expect outcome.start == if front.size < back.size { 38 } else { 40 }
}

test "a large middle stays while both ends move" {
  message = concat([hex("1001 0801"), field(9, :bytes(filler(100))), hex("1801 2001")])
  batch: [Edit] = [:replace([:field(1)], :varint(300)), :replace([:field(3)], :varint(300))]
  expect spliced(message, batch) is Outcome { start: 39, moved: 4, .. }
}

test "the room on both sides adds up" {
  batch: [Edit] = [:replace([:field(2)], :fixed32(7))]
  full = spliced(hex("0801 1001 1801"), batch, before: 1, after: 2)
  expect full.message == hex("0801 1507000000 1801") and full is Outcome { start: 0, moved: 4, .. }
  expect spliced(hex("0801 1001 1801"), batch, before: 1, after: 1) fails :no_room(9)
}

test "a removal makes room for the rest of its batch" {
  batch: [Edit] = [:replace([:field(1)], :varint(1 << 14)), :remove([:field(3)])]
  expect spliced(hex("0801 1001 1801"), batch, before: 0, after: 0).message == hex("08808001 1001")
}

test "edits of one field, or of a field and its inside, conflict" {
  message = hex("0a02 1001 1801")
  other = Edit.remove([:field(3)])
  first = each(Edit.remove([:field(1)]), :replace([:field(1)], :varint(0)))
  second = each(Edit.remove([:nth(1, 0)]), :remove([:field(1), :field(2)]))
  expect spliced(message, [first, other, second]) fails :conflict(0, 2)
  expect spliced(message, [other, second, first]) fails :conflict(1, 2)
}

test "a path has to lead to exactly one field" {
  message = hex("0a02 1001 1801 1802")
  expect spliced(message, [:remove([:field(1)]), :remove([:field(65)])]) fails :missing(1)
  expect spliced(message, [:remove([:field(1), :field(3)])]) fails :missing(0)
  expect spliced(message, [:remove([:nth(3, 2)])]) fails :missing(0)
  expect spliced(message, [:remove([:field(3)])]) fails :ambiguous(0)
  expect spliced(message, [:remove([:nth(3, 0), :field(1)])]) fails :not_a_message(0)
  expect spliced(message, [:remove([])]) fails :empty_path(0)
}

test "damage is refused in a message on a path, and carried along elsewhere" {
  batch: [Edit] = [:remove([:field(1), :field(2)])]
  expect spliced(hex("0a02 1001 18"), batch) fails :malformed(4)
  expect spliced(hex("0a02 1001 0c"), batch) fails :malformed(4)
  expect spliced(hex("0a04 1001 1a02 0801"), batch) fails :malformed(4)
  expect spliced(hex("0a02 1001 1a01ff"), batch).message == hex("0a00 1a01ff")
}

test "a span has to be inside its buffer" {
  var workspace = Workspace(), buffer = hex("0801"), span = Span { start: 0, end: 3 }
  expect apply(edit buffer, edit span, [], edit workspace) fails :span_outside_buffer
}

test "an empty batch changes nothing" {
  message = hex(each("0801", ""))
  outcome = spliced(message, [])
  expect outcome.message == message and outcome is Outcome { start: 40, moved: 0, .. }
}

test "insertions go before a field, or at the end of a message" {
  batch: [Edit] = [
    :append([], 5, :varint(5)),
    :append([:field(1)], 4, :varint(4)),
    :insert_before([:field(1), :nth(2, 1)], 2, :varint(3)),
    :insert_before([:field(1)], 6, :bytes("a")),
  ]

  expect spliced(hex("0a04 1001 1002"), batch).message
    == hex("320161 0a08 1001 1003 1002 2004 2805")
}

test "insertions at one place keep the order of the batch" {
  batch: [Edit] = [
    :append([], 9, :varint(1)),
    :insert_before([:field(1)], 9, :varint(2)),
    :append([], 2, :varint(3)),
    :insert_before([:nth(1, 0)], 2, :varint(4)),
  ]

  expect spliced(hex("0800"), batch).message == hex("4802 1004 0800 4801 1003")
}

test "an empty message can be appended to, at any depth" {
  expect spliced([], [:append([], 1, :bytes(""))]).message == hex("0a00")
  expect spliced(hex("0a02 0a00"), [:append([:field(1), :field(1)], 2, :varint(1))]).message
    == hex("0a04 0a02 1001")
}

test "an insertion may go before a removed field, but not inside one" {
  message = hex("0a02 1001")
  remove = Edit.remove([:field(1)])
  expect spliced(message, [remove, :insert_before([:field(1)], 3, :varint(1))]).message
    == hex("1801")
  expect spliced(message, [remove, :append([:field(1)], 3, :varint(1))]) fails :conflict(0, 1)
  expect spliced(message, [
    :insert_before([:field(1), :field(2)], 3, :varint(1)),
    remove,
  ]) fails :conflict(0, 1)
}

test "an insertion needs its place to exist before the batch" {
  expect spliced(
    [],
    [:append([], 1, :bytes("")), :append([:field(1)], 2, :varint(1))],
  ) fails :missing(1)
  expect spliced(hex("0801"), [:append([:field(1)], 2, :varint(1))]) fails :not_a_message(0)
  expect spliced(hex("0801"), [:insert_before([], 2, :varint(1))]) fails :empty_path(0)
}

// Otherwise the field that's cut short would swallow the new one.
test "nothing is appended to a message whose last field is cut short" {
  expect spliced(hex("0801 1202"), [:append([], 1, :varint(1))]) fails :malformed(2)
}

test "a path goes through groups, and the lengths around them are repaired" {
  batch: [Edit] = [
    :replace([:field(1), :field(2), :field(3), :field(4)], :varint(150)),
    :append([:field(1), :field(2)], 5, :varint(1)),
    :remove([:field(1), :field(6)]),
  ]

  expect spliced(hex("0a0a 13 1a02 2001 14 3001 3801"), batch).message
    == hex("0a0b 13 1a03 209601 2801 14 3801")
}

test "a group is removed, replaced or passed over as a whole" {
  message = hex("0b 0b 1001 0c 0c 1002")
  expect spliced(message, [:remove([:field(1)])]).message == hex("1002")
  expect spliced(message, [:remove([:field(2)])]).message == hex("0b 0b 1001 0c 0c")
  expect spliced(message, [:replace([:field(1)], :group(hex("1803")))]).message
    == hex("0b 1803 0c 1002")
}

test "a group on a path has to close inside its own message" {
  batch: [Edit] = [:remove([:field(1), :field(2), :field(3)])]
  expect spliced(hex("0a03 13 1801 14"), batch) fails :malformed(2)
  expect spliced(hex("0a04 13 1801 1c"), batch) fails :malformed(5)
  expect spliced(hex("0b 1203 1801 0c"), batch) fails :malformed(5)
}

test "a new group has to hold whole fields" {
  expect spliced(
    [],
    [:append([], 1, :group(hex(each("0c", "0b", "1202"))))],
  ) fails :malformed_group(0)
}

// Builds a nested message of one field with `put_field`, and has a batch insert it.
fn built_and_inserted(value: Value) -> List<u8> {
  inner = field(1, value)
  spliced([], [:append([], 5, :bytes(inner))], inner.size + 40).message
}

// These bytes would end the group early, add a field 2 beside it, and begin another group.
test "a group can't add other fields to a message that's being built" {
  expect built_and_inserted(:group(hex("0c 1001 0b"))) fails :malformed_group(0)
}

// Any bytes, but mostly ones that open or close a group or make a short field.
fn tags_from(picks: [u8]) -> List<u8> {
  likely = hex("0b 0c 13 14 08 0a 00 01")
  picks.map(pick => likely.get(pick % 9) else pick)
}

test "put_field writes or refuses any value just as a batch does" (picks: List<u8>, n: u64) {
  bytes = tags_from(picks)
  for value in [Value.varint(n), :fixed64(n), :fixed32(u32.wrap(n)), :bytes(bytes), :group(bytes)] {
    batch: [Edit] = [:append([:field(5)], 1, value)]
    expected = spliced(hex("2a00"), batch, bytes.size + 40).message catch _ {
      expect built_and_inserted(value) fails :malformed_group(0)
      continue
    }

    expect built_and_inserted(value) == expected
  }
}

test "get reads what a batch wrote" (n: u64, text: List<u8>) {
  var workspace = Workspace()
  inner = field(1, :bytes(text))
  for value in [Value.varint(n), :fixed64(n), :fixed32(u32.wrap(n)), :bytes(text), :group(inner)] {
    message = spliced(
      hex("0a04 13 1801 14"),
      [:append([:field(1), :field(2)], 3, value)],
      text.size + 40,
    ).message
    expect get(message, [:field(1), :field(2), :nth(3, 1)], edit workspace) == value
  }
}

test "get tells a field that's absent from one that can't be read" {
  var workspace = Workspace()
  message = hex("0801 0802 1201ff")
  expect get(message, [:field(3), :field(1)], edit workspace) is none
  expect get(message, [:field(1)], edit workspace) fails :ambiguous(0)
  expect get(message, [:field(2), :field(1)], edit workspace) fails :malformed(6)
}

// Readers merge the copies of a message. A service that took this field for absent would pass on
// what it meant to remove.
test "a field isn't called missing when a second copy of its parent, or damage, could hide it" {
  var workspace = Workspace()
  path: [Step] = [:field(1), :field(2)]
  expect get(hex("0a00 0a02 1001"), path, edit workspace) fails :ambiguous(0)
  expect spliced(hex("0a00 0a02 1001"), [:remove(path)]) fails :ambiguous(0)
  expect get(hex("0a00 0a03 1001"), path, edit workspace) fails :malformed(2)
}

const password = "s3cr3t!"

fn Workspace.has_password(self) -> Bool {
  outline.has_copied(@outline, password) or outline.has_encoded(@small_plan, password)
}

test "a wipe reaches a value that an earlier batch wrote, and a read then copied" {
  var buffer = hex("eeeeeeee 0801 12026162 1a077061796c6f6164 22026364 2801 eeeeeeee")
  var span = Span { start: 4, end: 25 }, workspace = Workspace()
  _ = apply(edit buffer, edit span, [:replace([:field(3)], :bytes(password))], edit workspace)
  expect get(buffer[span.start..span.end], [:field(3)], edit workspace) == :bytes(password)
  expect outline.has_copied(workspace.outline, password)
    and outline.has_encoded(workspace.small_plan, password)

  _ = apply(edit buffer, edit span, [:remove([:field(3)])], edit workspace, wipe: true)
  expect buffer == hex("eeeeeeee 0801 12026162 22026364 2801 000000000000000000 eeeeeeee")
  expect span == Span { start: 4, end: 16 } and workspace.bytes_moved == 6
  expect not workspace.has_password()
}

// It has the password where its latest calls didn't write: beyond the copy of a short message, and
// in the patches of a batch that was refused.
fn workspace_with_leftovers(offset: Size) -> Workspace {
  var workspace = Workspace()
  var buffer = field(1, :bytes(filler(offset))) + field(3, :bytes(password))
  var span = Span { start: 0, end: buffer.size }, batch = List<Edit>()
  for _ in 0..15 { batch.push(:append([], 3, :bytes(password))) }
  expect apply(edit buffer, edit span, batch, edit workspace) fails :no_room(_)
  expect get(buffer, [:field(3)], edit workspace) == :bytes(password)
  expect get(hex("0801"), [:field(1)], edit workspace) == :varint(1)
  expect outline.has_copied(workspace.outline, password)
    and outline.has_encoded(workspace.small_plan, password)
  workspace
}

test "a wipe reaches what calls on other messages left, whatever takes the value out" {
  var workspace = workspace_with_leftovers(each(10, 120, 250))
  inner = field(3, :bytes(password))
  var buffer = field(2, each(Value.bytes(inner), Value.group(inner)))
  var span = Span { start: 0, end: buffer.size }
  by_key = Step.where(2, 3, :bytes(password.bytes))
  path = [each(Step.field(2), Step.nth(2, 0), Step.every(2), by_key)]
  batch: [Edit] = [each(:remove(path), :replace(path, :varint(1)))]
  _ = apply(edit buffer, edit span, batch, edit workspace, wipe: true)
  expect not buffer.contains(password) and not workspace.has_password()
}

test "a batch that's empty or refused still wipes the workspace" {
  var workspace = workspace_with_leftovers(10)
  var buffer = hex("0801")
  var span = Span { start: 0, end: 2 }
  expect apply(edit buffer, edit span, [], edit workspace, wipe: true) == hex("0801")
  expect not workspace.has_password()

  workspace = workspace_with_leftovers(10)
  span.end = each(2, 3)
  expect apply(
    edit buffer,
    edit span,
    [:remove([:field(2)])],
    edit workspace,
    wipe: true,
  ) fails (:missing(0) | :span_outside_buffer)
  expect not workspace.has_password()
}
