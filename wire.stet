// Reads and writes single fields of the Protocol Buffers wire format. A field is a tag, which is a
// varint of `number * 8 + wire type`, and then a payload whose shape the wire type gives.
import leb128

pub type FieldNumber = Int where 1 <= it < 1 << 29

// A string, a nested message and a packed list are all `bytes`. A `group` holds encoded fields,
// which go between a start tag and an end tag, with no length.
pub type Value = varint(u64) | fixed64(u64) | bytes([u8]) | group([u8]) | fixed32(u32)

// The cases are in the order of their codes.
pub type WireType = varint | fixed64 | bytes | group_start | group_end | fixed32

// The low three bits of a tag.
pub inline fn WireType.code(self) -> u8 { u8(Int(self)) }

// A whole field, or just the tag at either end of a group. Only `bytes` has anything between
// `tag_end` and `payload_start`, which is its length prefix.
pub data Token {
  number: FieldNumber,
  wire_type: WireType,
  tag_end: Size,
  payload_start: Size,
  end: Size,
}

// Whether a path can go into this field, or look for a key in it. A string passes too, since only a
// schema could tell it from a message.
pub inline fn Token.may_hold_fields(self) -> Bool { @wire_type is (:bytes | :group_start) }

// Returns none if what's at `start` isn't valid, or runs past the end of the bytes.
pub inline fn read_token(bytes: [u8], start: Size) -> Token? {
  claim never panics
  claim if result is some(token) {
    start < token.tag_end <= token.payload_start <= token.end <= bytes.size
      and token.tag_end <= start + 10
      and token.payload_start <= token.tag_end + 10
  }

  var at: Int = start
  tag = try leb128.read(bytes, edit at)
  number = try FieldNumber.of(Int(tag >> 3))
  tag_end = at
  var payload_start = at
  wire_type: WireType = match tag & 7 {
    0 => {
      _ = try leb128.read(bytes, edit at)
      :varint
    }
    1 => {
      at += 8
      :fixed64
    }
    2 => {
      length = try leb128.read(bytes, edit at)
      if length > u64(bytes.size - at) { return none }
      payload_start = at
      at += Int(length)
      :bytes
    }
    3 => :group_start
    4 => :group_end
    5 => {
      at += 4
      :fixed32
    }
    else => return none
  }

  if at > bytes.size { return none }
  Token { number, wire_type, tag_end, payload_start, end: at }
}

// Like `read_token`, but takes a group as one field, which ends after its end tag.
pub inline fn read_field(bytes: [u8], start: Size) -> Token? {
  token = try read_token(bytes, start)
  match token.wire_type {
    :group_start => Token { ..token, end: (try find_group_end(bytes, token.number, token.end)).1 }
    :group_end => none
    :varint | :fixed64 | :bytes | :fixed32 => token
  }
}

const high_bits: u64 = 0x8080_8080_8080_8080

// The quick readers look at up to this many bytes from the start of a field.
pub const lookahead = 12

// Returns the size of the varint at `at`, or none if it has over 64 bits. No branch depends on its
// size.
inline fn measure_varint(bytes: [u8], at: Size) -> Int? {
  require at + 10 <= bytes.size

  continued = (~bytes.load_le64(at) & high_bits).trailing_zeros() >> 3
  tail = Int(bytes.load_le16(at + 8)) & -(continued >> 3)
  has_tenth = (tail >> 7) & 1
  if (tail >> 9) * has_tenth != 0 { return none }
  continued + 1 + has_tenth
}

// Returns the number and the end of the field at `start`, which may be past the end of the bytes.
// It returns none if the field is damaged or unusual, which `read_token` can tell apart. It
// branches on the field's kind but not on its size, which is quickest where a layout repeats.
pub inline fn skip_usual_field(bytes: [u8], start: Size) -> (u16, Int)? {
  require start + lookahead <= bytes.size
  claim never panics
  claim if result is some((_, end)) { end > start }

  var tag = Int(bytes[start]), at = start + 1

  // This is the commonest kind, a short string or message with a number under 16.
  if bytes.load_le16(start) & 0x8087 == 2 and tag >= 8 {
    return (u16(tag >> 3), at + 1 + Int(bytes[at]))
  }

  if tag >= 0x80 {
    if bytes[at] >= 0x80 { return none }
    tag += (Int(bytes[at]) - 1) * 0x80
    at += 1
  }

  if tag < 8 { return none }
  number = u16(tag >> 3)
  code = tag & 7
  if code == 2 {
    length = Int(bytes[at])
    if length < 0x80 { return (number, at + 1 + length) }
    if bytes[at + 1] >= 0x80 { return none }
    return (number, at + 2 + length + (Int(bytes[at + 1]) - 1) * 0x80)
  }

  if code == 0 { return (number, at + (try measure_varint(bytes, at))) }
  if code == 1 { (number, at + 8) } else if code == 5 { (number, at + 4) } else { none }
}

// For each wire type, the size of a payload without its varint or contents, and a mask for its
// first byte that keeps only a length. A group or an invalid type has a size that's unusually
// large.
const fixed_sizes: [u8; 8] = [0, 8, 1, 0xff, 0xff, 4, 0xff, 0xff]
const length_masks: [u8; 8] = [0, 0, 0xff, 0, 0, 0, 0, 0]

// Like `skip_usual_field`, but returns the field's size, and declines a length of two bytes. It
// takes no branch on the field's kind, which the processor can't guess in a message that's new to
// it.
pub inline fn measure_usual_field(bytes: [u8], start: Size) -> (FieldNumber, Int)? {
  require start + lookahead <= bytes.size
  claim never panics
  claim if result is some((_, size)) { 0 < size < 1 << 8 }

  word = bytes.load_le64(start)
  tail = bytes.load_le32(start + 8)
  has_second = Int((word >> 7) & 1)
  code = Int(word & 7)

  // After a tag of one or two bytes, a varint ends at the second byte without its high bit.
  stops = ~word & high_bits
  early_stop = (stops & (stops -% 1)).trailing_zeros()
  late_stop = 64 + (~tail & 0x8080_8080).trailing_zeros()
  varint_last = (if early_stop < 64 { early_stop } else { late_stop }) >> 3

  first_byte = Int((word >> (8 + 8 * has_second)) & u64(length_masks[code]))
  payload_size = Int(fixed_sizes[code]) + first_byte
  last = if code == 0 { varint_last } else { has_second + payload_size }

  // If a varint's first nine bytes all continue it, the tenth has room for just one bit.
  is_too_long = (code == 0) & (last - has_second >= 10) & (bytes[start + has_second + 10] > 1)
  if word & 0x8080 == 0x8080 or payload_size > 0x80 or is_too_long { return none }
  number = Int((word >> 3) & 0xf) | (Int((word >> 4) & 0x7f0) & -has_second)
  (try FieldNumber.of(number), last + 1)
}

// Returns the value of the field at `start`, or none if it can't be read.
pub fn read_value(bytes: [u8], start: Size) -> Value? {
  claim never panics
  claim terminates

  read_payload(bytes, try read_token(bytes, start))
}

// Like `read_value`, for a field whose token has been read.
pub inline fn read_payload(bytes: [u8], token: Token) -> Value? {
  require token.payload_start <= token.end <= bytes.size

  var at: Int = token.payload_start
  match token.wire_type {
    :varint => :varint(try leb128.read(bytes, edit at))
    :fixed64 => :fixed64(try bytes.le64(at))
    :bytes => :bytes(bytes[at..token.end])
    :group_start => :group(bytes[at..(try find_group_end(bytes, token.number, at)).0])
    :group_end => none
    :fixed32 => :fixed32(try bytes.le32(at))
  }
}

// Like `read_value`, for a field that's known to be valid. Usually its only branch picks the
// value's case.
pub inline fn read_usual_value(bytes: [u8], start: Size) -> Value? {
  claim never panics
  claim terminates

  if start <= bytes.size - lookahead and bytes.load_le16(start) & 0x8080 != 0x8080 {
    at = start + 1 + Int(bytes[start] >> 7)
    word = bytes.load_le64(at)
    match bytes[start] & 7 {
      0 => {
        stops = ~word & high_bits
        eighths = word & (stops ^ (stops -% 1)) & ~high_bits
        quarters = (eighths & 0x007f_007f_007f_007f) | ((eighths & 0x7f00_7f00_7f00_7f00) >> 1)
        halves = (quarters & 0x0000_3fff_0000_3fff) | ((quarters & 0x3fff_0000_3fff_0000) >> 2)
        low = (halves & 0x0fff_ffff) | ((halves & 0x0fff_ffff_0000_0000) >> 4)
        tail = u64(bytes.load_le16(at + 8))
        top = (tail & 0x7f) | (tail & (tail >> 1) & 0x80)
        return :varint(low | (if stops == 0 { top << 56 } else { 0 }))
      }
      1 => return :fixed64(word)
      2 if word & 0x80 == 0 => return :bytes(try bytes.slice(at + 1, at + 1 + Int(word & 0x7f)))
      5 => return :fixed32(u32(word & 0xffff_ffff))
      else => {}
    }
  }

  read_value(bytes, start)
}

// No length fences a group in, so damage in a new one would spread to the fields after it.
pub inline fn Value.is_malformed(self) -> Bool { self is :group(fields) and not is_message(fields) }

// Whether the bytes are a sequence of whole fields.
fn is_message(bytes: [u8]) -> Bool {
  claim never panics
  claim terminates

  var at = 0
  while at < bytes.size { at = read_field(bytes, at)?.end else return false }

  true
}

// Finds the end tag of a group whose fields begin at `body_start`, and returns where that tag
// starts and ends. Returns none if the group is damaged or never closed.
pub fn find_group_end(bytes: [u8], number: FieldNumber, body_start: Size) -> (Size, Size)? {
  claim never panics
  claim terminates
  claim if result is some(tag) { body_start <= tag.0 < tag.1 <= bytes.size }

  // The message decides how deep groups go, so the numbers of the inner ones that are open go in a
  // list, and not on the call stack. As varints, they take no more room than their tags did.
  var open = List<u8>(), at = body_start
  while at < bytes.size {
    invariant open.size <= at  // This is what limits the memory.

    token = try read_token(bytes, at)
    if token.wire_type is :group_start {
      leb128.put(edit open, u64(token.number))
    } else if token.wire_type is :group_end {
      if open.is_empty() {
        return if token.number == number { (at, token.end) } else { none }
      }

      if not pop_number(edit open, token.number) { return none }
    }

    at = token.end
  }

  none
}

// Removes the last of a list of varints, or returns false if it isn't this number.
inline fn pop_number(edit varints: List<u8>, number: FieldNumber) -> Bool {
  start = varints.size - varint_size(u64(number))
  if start < 0 or (start > 0 and varints[start - 1] >= 0x80) { return false }
  var at = start
  if leb128.read(varints, edit at) != u64(number) { return false }
  varints.truncate(start)
  true
}

// How many digits n has in base 128.
pub spec fn digit_count(n: u64) -> Int {
  claim 1 <= result <= 10

  1
    + Int(n >= 1 << 7)
    + Int(n >= 1 << 14)
    + Int(n >= 1 << 21)
    + Int(n >= 1 << 28)
    + Int(n >= 1 << 35)
    + Int(n >= 1 << 42)
    + Int(n >= 1 << 49)
    + Int(n >= 1 << 56)
    + Int(n >= 1 << 63)
}

pub fn varint_size(n: u64) -> Int {
  claim 1 <= result <= 10
  claim result == digit_count(n)

  (Int((n | 1).bit_width()) + 6) / 7
}

// The number of bytes that `write_field` writes.
pub fn field_size(number: FieldNumber, value: Value) -> Int {
  claim never panics
  claim 2 <= result <= (1 << 48) + 20

  tag_size = varint_size(u64(number) * 8)
  match value {
    :varint(n) => tag_size + varint_size(n)
    :fixed64(_) => tag_size + 8
    :bytes(payload) => tag_size + varint_size(u64(payload.size)) + payload.size
    :group(fields) => 2 * tag_size + fields.size
    :fixed32(_) => tag_size + 4
  }
}

// Writes the shortest encoding of n, and moves `at` past it.
pub inline fn write_varint(edit out: [u8], edit at: Int, n: u64) {
  proved require 0 <= at and at + varint_size(n) <= out.size
  claim never panics
  claim terminates
  claim at == old at + varint_size(n)
  claim every i in 0..out.size { old at <= i < at or out[i] == (old out)[i] }

  var rest = n
  while rest >= 0x80 {
    invariant at >= old at and at + digit_count(rest) == old at + digit_count(n)

    out[at] = u8.wrap(rest) | 0x80
    at += 1
    rest >>= 7
  }

  out[at] = u8(rest)
  at += 1
}

// The high bits of all but the last byte of a varint of each size, in its first eight bytes.
const continuations: List<u64> =
  List.filled_by(11, size => if size < 2 { 0 } else { high_bits >> max(72 - 8 * size, 0) })

// Like `write_varint`, but takes no branch, and may overwrite any of the ten bytes from `at`.
pub inline fn write_varint_loosely(edit out: [u8], at: Size, n: u64) -> Int {
  require at + 10 <= out.size
  claim never panics
  claim result == varint_size(n)

  size = varint_size(n)
  halves = (n & 0x0fff_ffff) | ((n & 0x00ff_ffff_f000_0000) << 4)
  quarters = (halves & 0x0000_3fff_0000_3fff) | ((halves & 0x0fff_c000_0fff_c000) << 2)
  eighths = (quarters & 0x007f_007f_007f_007f) | ((quarters & 0x3f80_3f80_3f80_3f80) << 1)
  out.store_le64(at, eighths | continuations[size])
  out.store_le16(at + 8, u16((n >> 56) | ((n >> 63) << 8)))
  size
}

// The same, but quicker for a number that's almost always small, such as a tag or a length.
pub inline fn write_small_varint_loosely(edit out: [u8], at: Size, n: Size) -> Int {
  require at + 10 <= out.size
  claim never panics
  claim result == varint_size(u64(n))

  if n >= 1 << 21 { return write_varint_loosely(edit out, at, u64(n)) }
  size = 1 + Int(n >= 1 << 7) + Int(n >= 1 << 14)

  // This puts each seven bits of n in a byte. Adding the bits from 7 up to themselves shifts them
  // by one place, and adding those from 14 up twice more shifts those by a second.
  spread = n + (n & 0x1f_ff80) + 2 * (n & 0x1f_c000)
  out.store_le32(at, u32(spread) | u32(continuations[size] & 0xffff))
  size
}

// Fills `out` with a field.
pub fn write_field(edit out: [u8], number: FieldNumber, value: Value) {
  proved require out.size == field_size(number, value)
  claim never panics
  claim terminates

  var at = 0
  match value {
    :varint(n) => {
      write_varint(edit out, edit at, tag_of(number, :varint))
      write_varint(edit out, edit at, n)
    }
    :fixed64(n) => {
      write_varint(edit out, edit at, tag_of(number, :fixed64))
      out.store_le64(at, n)
    }
    :bytes(payload) => {
      write_varint(edit out, edit at, tag_of(number, :bytes))
      write_varint(edit out, edit at, u64(payload.size))
      out[at..].copy_from(payload)
    }
    :group(fields) => {
      write_varint(edit out, edit at, tag_of(number, :group_start))
      out[at..at + fields.size].copy_from(fields)
      at += fields.size
      write_varint(edit out, edit at, tag_of(number, :group_end))
    }
    :fixed32(n) => {
      write_varint(edit out, edit at, tag_of(number, :fixed32))
      out.store_le32(at, n)
    }
  }
}

// Appends a field. Unlike growing the list for `write_field`, this writes each byte only once.
pub inline fn put_field(edit out: List<u8>, number: FieldNumber, value: Value) {
  match value {
    :varint(n) => {
      leb128.put(edit out, tag_of(number, :varint))
      leb128.put(edit out, n)
    }
    :fixed64(n) => {
      leb128.put(edit out, tag_of(number, :fixed64))
      out.put_le64(n)
    }
    :bytes(payload) => {
      leb128.put(edit out, tag_of(number, :bytes))
      leb128.put(edit out, u64(payload.size))
      out.extend(payload)
    }
    :group(fields) => {
      leb128.put(edit out, tag_of(number, :group_start))
      out.extend(fields)
      leb128.put(edit out, tag_of(number, :group_end))
    }
    :fixed32(n) => {
      leb128.put(edit out, tag_of(number, :fixed32))
      out.put_le32(n)
    }
  }
}

fn tag_of(number: FieldNumber, wire_type: WireType) -> u64 {
  u64(number * 8 + Int(wire_type.code()))
}
