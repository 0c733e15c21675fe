// Decides whether a message or a group has a key, as a Protocol Buffers reader would.
import ./edits { Key, Refusal }
import ./wire { FieldNumber, Token, Value, WireType }

pub type Kind = varint | fixed64 | bytes | fixed32

// Whether the candidate, which is at `start`, has this key in its own field `number`. It reads all
// of the candidate, and fails just where a path into it would, for the edit at `edit_index`.
pub inline fn has_key(
  bytes: [u8],
  start: Size,
  candidate: Token,
  number: FieldNumber,
  key: Key,
  edit_index: Size,
) -> Bool fails Refusal {
  spec is_number = candidate.wire_type is not (:bytes | :group_start)
  spec body = if candidate.wire_type is :group_start { bytes } else { bytes[..candidate.end] }

  proved require candidate.end <= bytes.size
  claim never panics
  claim terminates
  claim if is_number { fails :not_a_message(_) } else { succeeds or fails :malformed(_) }
  claim is_number or succeeds == is_whole(body, candidate.payload_start, candidate)
  claim if succeeds {
    result == reads_as(last_of_kind(body, candidate.payload_start, number, kind_of(key)), key)
  }

  read_key(bytes, start, candidate, number, kind_of(key), edit_index) == value_of(key)
}

// Returns the candidate's key of this kind, to compare with any number of keys.
pub inline fn read_key(
  bytes: [u8],
  start: Size,
  candidate: Token,
  number: FieldNumber,
  kind: Kind,
  edit_index: Size,
) -> Value fails Refusal {
  spec is_number = candidate.wire_type is not (:bytes | :group_start)
  spec body = if candidate.wire_type is :group_start { bytes } else { bytes[..candidate.end] }

  proved require candidate.end <= bytes.size
  claim never panics
  claim terminates
  claim if is_number { fails :not_a_message(_) } else { succeeds or fails :malformed(_) }
  claim is_number or succeeds == is_whole(body, candidate.payload_start, candidate)
  claim if succeeds {
    result == (last_of_kind(body, candidate.payload_start, number, kind) else default_of(kind))
  }

  if not candidate.may_hold_fields() { fail :not_a_message(edit_index) }
  is_group = candidate.wire_type is :group_start
  fields = if is_group { bytes } else { bytes[..candidate.end] }
  var at = candidate.payload_start, key = default_of(kind)
  while at < fields.size {
    invariant is_whole(body, candidate.payload_start, candidate) == is_whole(body, at, candidate)
    invariant (last_of_kind(body, candidate.payload_start, number, kind) else default_of(kind))
      == (last_of_kind(body, at, number, kind) else key)

    field = wire.read_field(fields, at) else {
      if is_group and ends_group(fields, at, candidate.number) { return key }
      fail :malformed(at)
    }

    if field.number == number and field.wire_type == wire_type_of(kind) {
      key = wire.read_payload(fields, field) else never
    }

    at = field.end
  }

  if is_group { fail :malformed(start) }
  key
}

fn ends_group(bytes: [u8], at: Size, number: FieldNumber) -> Bool {
  wire.read_token(bytes, at) is some(tag) and tag.wire_type is :group_end and tag.number == number
}

// The key that a reader sees when the field is absent.
fn default_of(kind: Kind) -> Value {
  match kind {
    :varint => :varint(0)
    :fixed64 => :fixed64(0)
    :bytes => :bytes([])
    :fixed32 => :fixed32(0)
  }
}

table wire_type_of(kind: Kind) -> WireType {
  :varint  => :varint
  :fixed64 => :fixed64
  :bytes   => :bytes
  :fixed32 => :fixed32
}

pub table kind_of(key: Key) -> Kind {
  :varint(_)  => :varint
  :fixed64(_) => :fixed64
  :bytes(_)   => :bytes
  :fixed32(_) => :fixed32
}

pub fn value_of(key: Key) -> Value {
  match key {
    :varint(n) => :varint(n)
    :fixed64(n) => :fixed64(n)
    :bytes(payload) => :bytes(payload)
    :fixed32(n) => :fixed32(n)
  }
}

// Whether whole fields lead from `at` to the candidate's end, which for a group is its own end tag.
spec fn is_whole(bytes: [u8], at: Size, candidate: Token) -> Bool {
  require bytes.size <= 1 << 48
  decreases max(bytes.size - at, 0)

  if wire.read_field(bytes, at) is some(field) { return is_whole(bytes, field.end, candidate) }
  if candidate.wire_type is not :group_start { return at >= bytes.size }
  wire.read_token(bytes, at) is some(Token { wire_type: :group_end, number, .. })
    and number == candidate.number
}

// The value of the last field from `at` on that has this number, and is of this kind.
spec fn last_of_kind(bytes: [u8], at: Size, number: Int, kind: Kind) -> Value? {
  require bytes.size <= 1 << 48
  decreases max(bytes.size - at, 0)

  field = try wire.read_field(bytes, at)
  if last_of_kind(bytes, field.end, number, kind) is some(later) { return later }
  value = try wire.read_value(bytes, at)
  is_of_kind = (value, kind) is ((:varint(_), :varint)
    | (:fixed64(_), :fixed64)
    | (:bytes(_), :bytes)
    | (:fixed32(_), :fixed32))
  if field.number == number and is_of_kind { value } else { none }
}

// Whether a reader that finds this value, or none, sees the key.
spec fn reads_as(value: Value?, key: Key) -> Bool {
  match key {
    :varint(n) => (value else :varint(0)) == :varint(n)
    :fixed64(n) => (value else :fixed64(0)) == :fixed64(n)
    :bytes(payload) => (value else :bytes([])) == :bytes(payload)
    :fixed32(n) => (value else :fixed32(0)) == :fixed32(n)
  }
}
