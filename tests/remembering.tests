// A workspace remembers the last message. That must never change an answer.
import splice { Edit, Span, Step, Workspace }
import ../helpers { hex }
import ./compare
import ./model { encoded }

// Field 3 is large and is read. Fields 4 and 5 are large, and their payloads aren't copied. 1 and
// 257 share a bucket.
fn sample() -> List<u8> {
  payload = hex("3001").repeat(128)
  inner = concat([hex("0801 881002 0803"), encoded(4, :bytes(payload)), hex("1202 0805")])
  concat([hex("0807"), encoded(3, :bytes(inner)), encoded(5, :bytes(payload)), hex("1001")])
}

fn compare_reads(message: [u8], edit workspace: Workspace) {
  compare.get(message, [:field(2)], edit workspace)
  compare.get(message, [:field(3), :field(2), :field(1)], edit workspace)
  for step in [Step.field(1), :nth(1, 0), :nth(1, 1), :nth(1, 2), :field(257), :field(513)] {
    compare.get(message, [:field(3), step], edit workspace)
  }
}

test "a change to any byte between two reads is noticed" {
  set_time_limit(120s)
  flipped = each(u8(1), u8(8), u8(0x80))
  message = sample()
  for at in 0..message.size {
    var workspace = Workspace(), changed = copy message
    compare_reads(message, edit workspace)
    changed[at] ^= flipped
    compare_reads(changed, edit workspace)
    compare.get(changed, [:field(5), :nth(6, 127)], edit workspace)
    compare.get(message, [:field(5), :nth(6, 127)], edit workspace)
  }
}

test "a change to a large field's length is noticed where the copy would otherwise end" {
  var workspace = Workspace(), message = List<u8>()
  for (number, size) in [(1, 124), (2, 300), (4, 200)] {
    message.append(encoded(number, :bytes(List.filled(size, u8(7)))))
  }

  expect splice.get(message, [:field(1)], edit workspace) is some(:bytes(_))
  message[128] = 0x7f
  expect splice.get(message, [:field(1)], edit workspace) fails :malformed(126)
}

// The copy is made in blocks of 128 bytes, so this puts each byte of a head just past the first.
test "a change to any byte of a large field's tag or length is noticed, however long they are" {
  head = hex(each("12 ac02", "92808080808080808000 ac828080808080808000"))
  for changed in 0..head.size {
    first = encoded(1, :bytes(List.filled(126 - changed, u8(7))))
    var workspace = Workspace(), message = concat([first, head, [7; 300], hex("2001").repeat(100)])
    compare.get(message, [:field(2)], edit workspace)
    message[128] ^= 0x40
    compare.get(message, [:field(2)], edit workspace)
  }
}

test "a change to any byte of a message of about one block is noticed" {
  message = hex("0801").repeat(each(0, 62, 63, 64)) + hex(each("1001", "108101"))
  for at in 0..message.size {
    var workspace = Workspace(), changed = copy message
    compare.get(message, [:field(2)], edit workspace)
    changed[at] = 0
    compare.get(changed, [:field(2)], edit workspace)
    compare.get(message, [:field(2)], edit workspace)
    compare.get(List.filled(message.size, u8(0)), [:field(2)], edit workspace)
  }
}

test "a path that went into a field doesn't lead there for its second occurrence" {
  var workspace = Workspace()
  message = hex("0a02 1001")
  expect splice.get(message, [:field(1), :field(2)], edit workspace) == :varint(1)
  expect splice.get(message, [:nth(1, 1), :field(2)], edit workspace) is none
}

test "a field can't run past the end of its own message, however many bytes follow" {
  var workspace = Workspace()
  message = hex("0a04 1001 1a02") + hex("2001").repeat(each(0..10))
  expect splice.get(message, [:field(1), :field(2)], edit workspace) fails :malformed(4)
}

test "where one message's large fields were doesn't matter to the next" {
  var workspace = Workspace()
  first = concat([hex("0801").repeat(300), encoded(2, :bytes([7; 400]))])
  var second = concat([encoded(1, :bytes([7; 150])), hex("1001"), encoded(3, :bytes([7; 250]))])
  compare.get(first, [:field(2)], edit workspace)
  compare.get(second, [:field(2)], edit workspace)
  second[153] = 0x20
  compare.get(second, [:field(2)], edit workspace)
}

test "a message that's cut short or extended is read again" {
  var workspace = Workspace()
  message = sample() + hex("1002")
  for cut in [2, 0, 2, 3, 2, 4] { compare_reads(message[..message.size - cut], edit workspace) }
}

test "reads are right on both sides of the width and the depth that can be remembered" {
  var workspace = Workspace()
  width = each(509..515)
  for occurrence in [0, width - 1, width] {
    compare.get(hex("0801").repeat(width), [:nth(1, occurrence)], edit workspace)
  }

  var message = hex("1001"), path = [Step.field(2)].list(), fresh = Workspace()
  for _ in 0..20 {
    message = encoded(1, :bytes(message))
    path.insert(0, :field(1))
    compare.get(message, path, edit fresh)
  }
}

test "a change to any byte between two batches is noticed" {
  set_time_limit(120s)
  first: [Edit] = [:replace([:field(3), :field(2), :field(1)], :varint(300)), :remove([:field(1)])]
  second: [Edit] = [:append([:field(3), :field(2)], 2, :fixed32(1)), :remove([:field(2)])]
  message = sample()
  for at in 0..message.size - 1 {
    var workspace = Workspace(), buffer = concat([[0; 8], message])
    var span = Span { start: 8, end: buffer.size }
    expect compare.apply(edit buffer, edit span, first, edit workspace) is none
    buffer[span.start + at] ^= 8
    _ = compare.apply(edit buffer, edit span, second, edit workspace)
    compare_reads(buffer[span.start..span.end], edit workspace)
  }
}

test "a message grows until it's too wide to remember, and shrinks again" {
  set_time_limit(120s)
  var workspace = Workspace(), buffer = concat([hex("0801").repeat(490), [0; 200]])
  var span = Span { start: 0, end: 980 }
  for round in 0..40 {
    batch: [Edit] = if round < 10 {
      [
        :append([], 1, :varint(2)),
        :insert_before([:nth(1, round)], 1, :varint(3)),
        :append([], 2, :varint(4)),
      ]
    } else {
      [
        :remove([:nth(1, round)]),
        :remove([:nth(1, 400)]),
        :insert_before([:nth(1, 9)], 257, :varint(5)),
      ]
    }

    expect compare.apply(edit buffer, edit span, batch, edit workspace) is none
    compare.get(buffer[span.start..span.end], [:nth(1, round + 1)], edit workspace)
  }
}

test "the largest small batch changes every length of the deepest message that's remembered" {
  var message = hex("1001"), workspace = Workspace(), batch = List<Edit>()
  depth = each(15, 16)
  for _ in 0..depth { message = concat([hex("1001"), encoded(1, :bytes(message))]) }
  path = List.filled(depth, Step.field(1))
  for i in 0..each(16, 17) {
    batch.push(:append(path[..max(depth - i, 0)], 3, :fixed64(u64(i))))
  }

  var buffer = concat([message, [0; 400]]), span = Span { start: 0, end: message.size }
  for _ in 0..2 {
    expect compare.apply(edit buffer, edit span, batch, edit workspace) is none
  }
}

test "a message grows until its copy would be too large, and is refused for room on the way" {
  set_time_limit(120s)
  text = List.filled(250, u8(7))
  message = encoded(1, :bytes(text)).repeat(61)
  var workspace = Workspace(), buffer = concat([message, [0; 1600]])
  var span = Span { start: 0, end: message.size }
  for round in 0..8 {
    refusal = compare.apply(edit buffer, edit span, [:append([], 1, :bytes(text))], edit workspace)
    expect (refusal is none) == (round < 6)
    compare.get(buffer[span.start..span.end], [:nth(1, 61 + round)], edit workspace)
  }
}

test "a level that a refused batch has read isn't trusted in another message" {
  var workspace = Workspace(), buffer = sample(), span = Span { start: 0, end: buffer.size }
  compare.get(buffer, [:field(2)], edit workspace)
  expect compare.apply(
    edit buffer,
    edit span,
    [:append([:field(5)], 1, :varint(1))],
    edit workspace,
  ) is some(:no_room(_))
  buffer[buffer.size - 4] = 0x38
  compare.get(buffer, [:field(5), :field(7)], edit workspace)
}

test "a field is read from a message whose copy would be too large" {
  var workspace = Workspace()
  message = encoded(1, :bytes(List.filled(each(250, 300), u8(7)))).repeat(200)
  for _ in 0..20 { compare.get(message, [:nth(1, 150)], edit workspace) }
}

test "a message of zeros isn't taken for the one whose copy was wiped" {
  var workspace = Workspace(), buffer = each(hex("0801 1001"), sample())
  var span = Span { start: 0, end: buffer.size }
  compare.get(buffer, [:field(2)], edit workspace)
  expect compare.apply(edit buffer, edit span, [], edit workspace, wipe: true) is none
  compare.get(List.filled(buffer.size, u8(0)), [:field(2)], edit workspace)
}
