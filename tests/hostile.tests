// A service limits the size of the messages that it takes. That has to limit its memory too.
import splice { Refusal, Step, Workspace }
import tasks

// Reads a path, and fails the test if that takes over three times the message's size in memory.
fn refusal_within_memory(message: [u8], path: [Step]) -> Refusal? {
  tasks.isolated(limits: tasks.Limits { memory: 3 * message.size }, () => {
    var workspace = Workspace(), refusal: Refusal? = none
    { _ = splice.get(message, path, edit workspace) } catch reason { refusal = reason }
    refusal
  })
}

test "a message that only opens groups is refused without taking many times its size" {
  expect refusal_within_memory(List.filled(1_000_000, u8(0x0b)), [:field(2)]) == :malformed(0)
}
