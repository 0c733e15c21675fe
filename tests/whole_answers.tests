// Exact answers, for calls on both sides of the points where the package changes its method.
import splice { Edit, Step, Workspace }
import ../helpers { hex }
import ./calls { Outcome, spliced }

// Three records, with the keys 5, 9 and 10. The second is a group.
const records = "120508051a0161 1308091a016214 1205080a1a0163"

fn edited(digits: Str, batch: [Edit], wipe: Bool = false) -> Outcome {
  spliced(hex(digits), batch, before: 4, after: 4, wipe)
}

// Removes field 3 from the records with the keys from `first` to 9, and then makes the other edits.
fn cleared(first: Size, others: [Edit] = [], wipe: Bool = false) -> Outcome {
  paths = List.filled_by(10 - first, i => [Step.where(2, 1, :varint(u64(first + i))), :field(3)])
  var batch = List<Edit>()
  for path in paths { batch.push(:remove(path)) }
  edited(records, batch + others, wipe)
}

test "nine keys that are looked up give the same buffer as eight that are each tried" {
  first = each(1, 2)
  outcome = cleared(first, wipe: true)
  expect outcome.buffer == hex("eeeeeeee 000000000000 12020805 13080914 1205080a1a0163 eeeeeeee")
  expect outcome is Outcome { start: 10, end: 25, moved: 6, .. }
  expect outcome.picks == [Size(0), 0, 0, 0, 1, 0, 0, 0, 1][first - 1..]
}

test "a removal by position only conflicts with many keys if one picks something in its record" {
  outcome = cleared(1, [:remove([:nth(2, 2)])])
  expect outcome.message == hex("12020805 13080914")
  expect outcome is Outcome { start: 4, end: 12, moved: 4, .. }
  expect cleared(1, [:remove([:nth(2, 1)])]) fails :conflict(8, 9)
}

test "of two starts that are equally cheap and equally near, the message takes the lower" {
  batch: [Edit] = [:remove([:field(1)]), :insert_before([:field(3)], 4, :bytes("ab"))]
  outcome = edited("0801 1001 1801", batch, wipe: each(false, true))
  expect outcome.message == hex("1001 22026162 1801")
  expect outcome is Outcome { start: 2, end: 10, moved: 2, .. }
}

test "replacing a field with the value that it has takes its padding out" {
  outcome = edited("8a00 8100 61 1001", [:replace([:field(1)], :bytes("a"))], each(false, true))
  expect outcome.message == hex("0a0161 1001")
  expect outcome is Outcome { start: 6, end: 11, moved: 0, .. }
}

test "an empty batch reads the outermost message, and no other" {
  expect edited("0801 ff", []) fails :malformed(2)
  outcome = edited("0a01ff", [])
  expect outcome.buffer == hex("eeeeeeee 0a01ff eeeeeeee")
  expect outcome is Outcome { start: 4, end: 7, moved: 0, picks: [], .. }
}

test "a malformed group is reported before a missing field, and that before a lack of room" {
  batch: [Edit] = [
    :append([], 2, :bytes([7; 20])),
    :remove([:field(3)]),
    :append([], 4, :group([0x0c])),
  ]
  var reasons = List<Text>()
  for count in [3, 2, 1] {
    _ = edited("0801", batch[..count]) catch refusal { reasons.push("{refusal}") }
  }

  expect reasons == [
    "edit 2 writes a group whose fields are malformed",
    "the path of edit 1 names a field that isn't there",
    "the edited message needs a buffer of 24 bytes",
  ]
}

test "get stops at a second pick, and get_all reads on to the damage after it" {
  var workspace = Workspace()
  expect splice.get(hex("0801 0802 ff"), [:every(1)], edit workspace) fails :ambiguous(0)
  expect splice.get_all(hex("0801 0802 ff"), [:every(1)], edit workspace) fails :malformed(4)
  expect splice.get(hex("0801 ff"), [:every(1)], edit workspace) fails :malformed(2)
}
