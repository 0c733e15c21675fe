// Edits a nested Protocol Buffers message in its own buffer, without a schema.

pub module

import ./wire

pub type FieldNumber = wire.FieldNumber
pub type Value = wire.Value

// Appends one field to a message that's being built, such as a nested message to insert.
pub fn put_field(edit message: List<u8>, number: FieldNumber, value: Value) {
  start = message.size
  message.grow_by(wire.field_size(number, value), 0)
  wire.write_field(edit message[start..], number, value)
}
