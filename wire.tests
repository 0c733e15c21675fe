import leb128
import ./helpers { hex }

fn encoded(number: FieldNumber, value: Value) -> List<u8> {
  var out = List.filled(field_size(number, value), u8(0xee))
  write_field(edit out, number, value)
  var appended = hex("ee")
  put_field(edit appended, number, value)
  expect appended == hex("ee") + out
  out
}

test "fields are written as the Protocol Buffers encoding guide shows" {
  expect encoded(1, :varint(150)) == hex("08 9601")
  expect encoded(2, :bytes("testing")) == hex("12 07 74657374696e67")
  expect encoded(3, :bytes(hex("08 9601"))) == hex("1a 03 089601")
  expect encoded(8, :group(hex("08 02"))) == hex("43 0802 44")
  expect encoded(5, :fixed64(0x0102)) == hex("29 0201000000000000")
  expect encoded(16, :fixed32(0x0102)) == hex("8501 02010000")
  expect encoded((1 << 29) - 1, :varint(u64.max_value())) == hex("f8ffffff0f ffffffffffffffffff01")
}

test "a varint has the right size and bytes on both sides of every power of two" {
  n = (u64(1) << each(0..64)) - each(u64(0), u64(1))
  var expected = hex("08")
  leb128.put(edit expected, n)
  expect encoded(1, :varint(n)) == expected

  var loose = List.filled(11, u8(0x08))
  size = write_varint_loosely(edit loose, 1, n)
  expect loose[..1 + size] == expected
  if n < 1 << 56 {
    loose.fill(0x08)
    expect write_small_varint_loosely(edit loose, 1, Int(n)) == size
      and loose[..1 + size] == expected
  }
}

test "a field that was written is read as one token" (number: FieldNumber, n: u64, text: List<u8>) {
  for value in [Value.varint(n), :fixed64(n), :fixed32(u32.wrap(n)), :bytes(text)] {
    field = encoded(number, value)
    token = try read_token(field, 0)
    expect token.number == number and token.end == field.size
    if value is :bytes(payload) { expect field[token.payload_start..] == payload }
    expect read_token(field[..field.size - 1], 0) is none
  }
}

test "a padded tag and a padded length are read" {
  expect read_token(hex("8a00 818000 ff"), 0)
    == Token { number: 1, wire_type: :bytes, tag_end: 2, payload_start: 5, end: 6 }
}

test "an invalid field isn't read" {
  field = each(
    "00 01",                    // field number 0
    "8080808010 01",            // field number 2^29
    "0e 01",                    // wire type 6
    "0f 01",                    // wire type 7
    "08 ffffffffffffffffff02",  // a number of 65 bits
    "0a ffffffffffffffffff01",  // a length of 2^64 - 1
  )

  expect read_token(hex(field), 0) is none
}

test "a group ends at its own end tag" {
  expect find_group_end(hex("0b 0c"), 1, 1) == (1, 2)
  expect find_group_end(hex("0b 0b 13 14 0c 0a010c 0c 0801"), 1, 1) == (8, 9)
  expect find_group_end(hex(each("0b", "0b 14", "0b 13 0c 14", "0b 0b 0c", "0b 08")), 1, 1) is none
}

// The open groups are kept as varints, and these numbers' varints begin or end alike.
const group_numbers: [FieldNumber; 6] = [1, 128, 129, 1 << 14, (1 << 14) + 129, (1 << 29) - 1]

test "an end tag only closes a group with its own number, in every order of four tags" {
  set_time_limit(120s)
  choices = 2 * group_numbers.size
  for order in 0..choices.pow(4) {
    var bytes = hex("13"), open = List<Int>(), is_nested = true
    for place in 0..4 {
      choice = order / choices.pow(place) % choices
      (number, is_start) = (group_numbers[choice / 2], choice % 2 == 0)
      leb128.put(edit bytes, tag_of(number, if is_start { :group_start } else { :group_end }))
      if is_start { open.push(number) } else if open.pop() != number { is_nested = false }
    }

    expect is_message(bytes + hex("14")) == (is_nested and open.is_empty())
  }
}

// The quick readers may decline a field, but what they do say has to be right.
fn check_readers(bytes: [u8]) {
  token = read_token(bytes, 0)
  if token is not none { expect read_usual_value(bytes, 0) == read_value(bytes, 0) }
  if bytes.size < lookahead { return }
  if measure_usual_field(bytes, 0) is some((number, size)) {
    expect if size > bytes.size {
      token is none
    } else {
      token?.number == number and token?.end == size
    }

    expect token?.wire_type is not some(:group_start | :group_end)
  }

  if skip_usual_field(bytes, 0) is some((number, end)) {
    expect if end > bytes.size {
      token is none
    } else {
      token?.number == Int(number) and token?.end == end
    }

    expect token?.wire_type is not some(:group_start | :group_end)
  }
}

test "the quick readers agree with the plain ones on any bytes" (bytes: [u8; 14]) {
  check_readers(bytes)
}

test "the quick readers agree with the plain ones on fields of any kind and size, whole or cut" {
  tag = hex(each("00", "0a", "78", "8000", "8001", "f97f", "fa7f", "888001", "8d00"))
  for code in 0..8 {
    for continued in 0..=15 {
      for last in [0, 1, 2, 9, 0x7f] {
        var bytes = concat([tag, List.filled(continued, u8(0x81)), [u8(last)], [u8(0xff); 140]])
        bytes[0] = (bytes[0] & 0xf8) | u8(code)
        for size in [1, 2, 10, 11, 12, 13, 15, 16, 17, 128, 129, 130, 140] {
          check_readers(bytes[..size])
        }
      }
    }
  }
}

test "the quick readers take every usual field" {
  number: FieldNumber = each(1, 15, 16, 2047)
  text = List.filled(each(0, 127), u8(0xff))
  for bits in 0..64 {
    n = u64.max_value() >> bits
    for value in [Value.varint(n), :fixed64(n), :fixed32(u32.wrap(n)), :bytes(text)] {
      field = encoded(number, value)
      bytes = concat([field, [0xff; lookahead]])
      expect measure_usual_field(bytes, 0) == (number, field.size)
      expect skip_usual_field(bytes, 0)?.1 == field.size and read_usual_value(bytes, 0) == value
    }
  }
}
