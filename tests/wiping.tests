// What a wiped batch leaves in the buffer. splice.tests looks inside the workspace.
import splice { Edit, Span, Step, Workspace }
import ../helpers { hex }

// { 1: 1, 2: "ab", 3: "payload", 4: "cd", 5: 1 }
const sample = "0801 12026162 1a077061796c6f6164 22026364 2801"

// The whole buffer, in three parts, and what the workspace counted.
data Outcome { before: List<u8>, message: List<u8>, after: List<u8>, moved: Int, picks: List<Size> }

// Applies a batch to a message that has four spare bytes on each side. A refusal is passed on, once
// it's been checked that it changed nothing.
fn spliced(digits: Str, batch: [Edit], wipe: Bool) -> Outcome {
  original = hex("eeeeeeee {digits} eeeeeeee")
  old_span = Span { start: 4, end: original.size - 4 }
  var workspace = Workspace(), buffer = copy original, span = copy old_span
  message = (splice.apply(edit buffer, edit span, batch, edit workspace, wipe).list()) catch why {
    expect buffer == original and span == old_span
    fail why
  }

  Outcome {
    before: buffer[..span.start].list(),
    message,
    after: buffer[span.end..].list(),
    moved: workspace.bytes_moved,
    picks: workspace.pick_counts(),
  }
}

test "a removed token stays in the spare room unless the batch is wiped" {
  (wipe, vacated) = each((true, "000000000000000000000000"), (false, "4a0a0a05746f6b656e120178"))
  batch: [Edit] = [:remove([:every(2), Step.where(9, 1, :bytes("token"))])]
  expect spliced("120c 4a0a 0a05746f6b656e 120178", batch, wipe) == Outcome {
    before: hex("eeeeeeee"),
    message: hex("1200"),
    after: hex("{vacated} eeeeeeee"),
    moved: 0,
    picks: [1],
  }
}

test "the old copy of a field that only moved is wiped too" {
  expect spliced(sample, [:remove([:field(2)])], wipe: true) == Outcome {
    before: hex("eeeeeeee 00000000"),
    message: hex("0801 1a077061796c6f6164 22026364 2801"),
    after: hex("eeeeeeee"),
    moved: 2,
    picks: [1],
  }
}

test "a message that shrinks at both ends is wiped at both" {
  expect spliced(sample, [:remove([:field(2)]), :remove([:field(4)])], wipe: true) == Outcome {
    before: hex("eeeeeeee 00000000"),
    message: hex("0801 1a077061796c6f6164 2801"),
    after: hex("00000000 eeeeeeee"),
    moved: 4,
    picks: [1, 1],
  }
}

test "what a shorter replacement vacates is wiped" {
  expect spliced(sample, [:replace([:field(3)], :bytes("*"))], wipe: true) == Outcome {
    before: hex("eeeeeeee"),
    message: hex("0801 12026162 1a012a 22026364 2801"),
    after: hex("000000000000 eeeeeeee"),
    moved: 6,
    picks: [1],
  }
}

test "a message that grows over its old span leaves nothing to wipe" {
  expect spliced(sample, [:replace([:field(2)], :bytes("wxyz"))], wipe: true) == Outcome {
    before: hex("eeee"),
    message: hex("0801 12047778797a 1a077061796c6f6164 22026364 2801"),
    after: hex("eeeeeeee"),
    moved: 2,
    picks: [1],
  }
}

test "a message that grows can still vacate one end" {
  batch: [Edit] = [:remove([:field(1)]), :append([], 6, :bytes("ef"))]
  expect spliced(sample, batch, wipe: true) == Outcome {
    before: hex("eeeeeeee 0000"),
    message: hex("12026162 1a077061796c6f6164 22026364 2801 32026566"),
    after: [],
    moved: 0,
    picks: [1, 1],
  }
}

test "a message that's removed altogether leaves only zeros" {
  expect spliced("0a026162".repeat(1000), [:remove([:every(1)])], wipe: true) == Outcome {
    before: hex("eeeeeeee"),
    message: [],
    after: List.filled(4000, u8(0)) + hex("eeeeeeee"),
    moved: 0,
    picks: [1000],
  }
}

test "a refused batch wipes none of the buffer" {
  removal: Edit = :remove([:field(2)])
  expect spliced(sample, [removal, removal], wipe: true) fails :conflict(0, 1)
  expect spliced(sample, [removal, :remove([:field(6)])], wipe: true) fails :missing(1)
  expect spliced(sample, [removal, :append([], 6, :bytes([7; 11]))], wipe: true) fails :no_room(30)
}
