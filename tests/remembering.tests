// A workspace remembers the last message. That must never change an answer.
import splice { Step, Workspace }
import ../helpers { hex }
import ./compare
import ./model { encoded }

// Field 3 is large and is read. Fields 4 and 5 are large, and their payloads aren't copied. 1 and
// 257 share a bucket.
fn sample() -> List<u8> {
  payload = hex("3001").repeat(128)
  inner = concat([hex("0801 881002 0803"), encoded(4, :bytes(payload)), hex("1202 0805")])
  concat([hex("0807"), encoded(3, :bytes(inner)), encoded(5, :bytes(payload)), hex("1001")])
}

fn compare_reads(message: [u8], edit workspace: Workspace) {
  compare.get(message, [:field(2)], edit workspace)
  compare.get(message, [:field(3), :field(2), :field(1)], edit workspace)
  for step in [Step.field(1), :nth(1, 0), :nth(1, 1), :nth(1, 2), :field(257), :field(513)] {
    compare.get(message, [:field(3), step], edit workspace)
  }
}

test "a change to any byte between two reads is noticed" {
  set_time_limit(120s)
  flipped = each(u8(1), u8(8), u8(0x80))
  message = sample()
  for at in 0..message.size {
    var workspace = Workspace(), changed = copy message
    compare_reads(message, edit workspace)
    changed[at] ^= flipped
    compare_reads(changed, edit workspace)
    compare.get(changed, [:field(5), :nth(6, 127)], edit workspace)
    compare.get(message, [:field(5), :nth(6, 127)], edit workspace)
  }
}

test "a message that's cut short or extended is read again" {
  var workspace = Workspace()
  message = sample() + hex("1002")
  for cut in [2, 0, 2, 3, 2, 4] { compare_reads(message[..message.size - cut], edit workspace) }
}

test "messages that are just too wide or too deep to remember, and just not" {
  var workspace = Workspace()
  width = each(509..515)
  for occurrence in [0, width - 1, width] {
    compare.get(hex("0801").repeat(width), [:nth(1, occurrence)], edit workspace)
  }

  var message = hex("1001"), path = [Step.field(2)].list(), fresh = Workspace()
  for _ in 0..20 {
    message = encoded(1, :bytes(message))
    path.insert(0, :field(1))
    compare.get(message, path, edit fresh)
  }
}
