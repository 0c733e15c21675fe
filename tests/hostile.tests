// A service limits the size of the messages that it takes. That has to limit its memory too.
import splice { Edit, Refusal, Span, Step, Workspace }
import tasks
import ../helpers { hex }

// Reads a path, and fails the test if that takes over three times the message's size in memory.
fn refusal_within_memory(message: [u8], path: [Step]) -> Refusal? {
  tasks.isolated(limits: tasks.Limits { memory: 3 * message.size }, () => {
    var workspace = Workspace(), refusal: Refusal? = none
    { _ = splice.get(message, path, edit workspace) } catch reason { refusal = reason }
    refusal
  })
}

test "a message that only opens groups is refused without taking many times its size" {
  expect refusal_within_memory(List.filled(1_000_000, u8(0x0b)), [:field(2)]) == :malformed(0)
}

// The same for a removal, with room for a copy of the message to edit.
fn removal_within_memory(message: [u8], path: [Step]) -> Refusal? {
  tasks.isolated(limits: tasks.Limits { memory: 4 * message.size }, () => {
    var workspace = Workspace(), buffer = message.list(), refusal: Refusal? = none
    var span = Span { start: 0, end: message.size }
    batch: [Edit] = [:remove(path)]
    {
      _ = splice.apply(edit buffer, edit span, batch, edit workspace)
    } catch reason {
      refusal = reason
    }

    refusal
  })
}

test "no kind of field takes many times the message's size, however often it's repeated" {
  set_time_limit(120s)
  var field = hex(each("08", "8001", "f8ffffff0f"))
  field[0] |= u8(each(0..8))
  field.grow_by(each(0, 1, 4, 8), 0)
  message = field.repeat(60_000 / field.size)
  for path in [[Step.field(2)].list(), [:nth(1, 0), :field(2)]] {
    refusal = refusal_within_memory(message, path) else :missing(0)
    expect removal_within_memory(message, path) == refusal
  }
}

test "a field that a wildcard goes into takes no memory unless something in it is picked" {
  set_time_limit(120s)
  message = hex(each("0a00", "0b0c")).repeat(30_000)
  step = each(Step.every(1), Step.where(1, 1, :varint(0)), Step.where(1, 1, :varint(1)))
  expect refusal_within_memory(message, [step, :field(2)]) is none
  expect removal_within_memory(message, [step, :field(2)]) is none
}

test "a single read of many picks is refused without taking memory for each" {
  expect refusal_within_memory(hex("0800").repeat(30_000), [:every(1)]) == :ambiguous(0)
}
