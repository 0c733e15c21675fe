// Decides whether a message or a group has a key, as a Protocol Buffers reader would.
import ./edits { Key, Refusal }
import ./wire { FieldNumber, Token, Value, WireType }

// Whether the candidate, which is at `start`, has this key in its own field `number`. It reads all
// of the candidate, and fails just where a path into it would.
pub fn has_key(bytes: [u8], start: Size, candidate: Token, number: FieldNumber, key: Key) -> Bool
    fails Refusal {
  proved require candidate.end <= bytes.size

  is_group = candidate.wire_type is :group_start
  fields = if is_group { bytes } else { bytes[..candidate.end] }
  var at = candidate.payload_start, is_match = is_default(key)
  while at < fields.size {
    field = wire.read_field(fields, at) else {
      if is_group and ends_group(fields, at, candidate.number) { return is_match }
      fail :malformed(at)
    }

    if field.number == number and field.wire_type == wire_type_of(key) {
      is_match = wire.read_value(fields, at) == value_of(key)
    }

    at = field.end
  }

  if is_group { fail :malformed(start) }
  is_match
}

fn ends_group(bytes: [u8], at: Size, number: FieldNumber) -> Bool {
  wire.read_token(bytes, at) is some(tag) and tag.wire_type is :group_end and tag.number == number
}

// Whether this is the key that a reader sees when the field is absent.
fn is_default(key: Key) -> Bool {
  match key {
    :varint(n) | :fixed64(n) => n == 0
    :bytes(payload) => payload.is_empty()
    :fixed32(n) => n == 0
  }
}

table wire_type_of(key: Key) -> WireType {
  :varint(_)  => :varint
  :fixed64(_) => :fixed64
  :bytes(_)   => :bytes
  :fixed32(_) => :fixed32
}

fn value_of(key: Key) -> Value {
  match key {
    :varint(n) => :varint(n)
    :fixed64(n) => :fixed64(n)
    :bytes(payload) => :bytes(payload)
    :fixed32(n) => :fixed32(n)
  }
}
