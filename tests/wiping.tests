// What a wiped batch leaves in the buffer. splice.tests looks inside the workspace.
import splice { Edit, Step }
import ../helpers { hex }
import ./calls { Outcome, spliced }

// { 1: 1, 2: "ab", 3: "payload", 4: "cd", 5: 1 }
const sample = "0801 12026162 1a077061796c6f6164 22026364 2801"

fn wiped(digits: Str, batch: [Edit]) -> Outcome {
  spliced(hex(digits), batch, before: 4, after: 4, wipe: true)
}

test "a removed token stays in the spare room unless the batch is wiped" {
  (wipe, vacated) = each((true, "000000000000000000000000"), (false, "4a0a0a05746f6b656e120178"))
  batch: [Edit] = [:remove([:every(2), Step.where(9, 1, :bytes("token"))])]
  outcome = spliced(hex("120c 4a0a 0a05746f6b656e 120178"), batch, before: 4, after: 4, wipe)
  expect outcome.buffer == hex("eeeeeeee 1200 {vacated} eeeeeeee")
  expect outcome is Outcome { start: 4, end: 6, moved: 0, picks: [1], .. }
}

test "the old copy of a field that only moved is wiped too" {
  outcome = wiped(sample, [:remove([:field(2)])])
  expect outcome.buffer == hex("eeeeeeee 00000000 0801 1a077061796c6f6164 22026364 2801 eeeeeeee")
  expect outcome is Outcome { start: 8, end: 25, moved: 2, picks: [1], .. }
}

test "a message that shrinks at both ends is wiped at both" {
  outcome = wiped(sample, [:remove([:field(2)]), :remove([:field(4)])])
  expect outcome.buffer == hex("eeeeeeee 00000000 0801 1a077061796c6f6164 2801 00000000 eeeeeeee")
  expect outcome is Outcome { start: 8, end: 21, moved: 4, picks: [1, 1], .. }
}

test "what a shorter replacement vacates is wiped" {
  outcome = wiped(sample, [:replace([:field(3)], :bytes("*"))])
  expect outcome.buffer == hex("eeeeeeee 0801 12026162 1a012a 22026364 2801 000000000000 eeeeeeee")
  expect outcome is Outcome { start: 4, end: 19, moved: 6, picks: [1], .. }
}

test "a message that grows over its old span leaves nothing to wipe" {
  outcome = wiped(sample, [:replace([:field(2)], :bytes("wxyz"))])
  expect outcome.buffer == hex("eeee 0801 12047778797a 1a077061796c6f6164 22026364 2801 eeeeeeee")
  expect outcome is Outcome { start: 2, end: 25, moved: 2, picks: [1], .. }
}

test "a message that grows can still vacate one end" {
  batch: [Edit] = [:remove([:field(1)]), :append([], 6, :bytes("ef"))]
  outcome = wiped(sample, batch)
  expect outcome.buffer == hex("eeeeeeee 0000 12026162 1a077061796c6f6164 22026364 2801 32026566")
  expect outcome is Outcome { start: 6, end: 29, moved: 0, picks: [1, 1], .. }
}

test "a message that's removed altogether leaves only zeros" {
  outcome = wiped("0a026162".repeat(1000), [:remove([:every(1)])])
  expect outcome.buffer == hex("eeeeeeee {"00".repeat(4000)} eeeeeeee")
  expect outcome is Outcome { start: 4, end: 4, moved: 0, picks: [1000], .. }
}

test "a refused batch wipes none of the buffer" {
  removal: Edit = :remove([:field(2)])
  expect wiped(sample, [removal, removal]) fails :conflict(0, 1)
  expect wiped(sample, [removal, :remove([:field(6)])]) fails :missing(1)
  expect wiped(sample, [removal, :append([], 6, :bytes([7; 11]))]) fails :no_room(30)
}
