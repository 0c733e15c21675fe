import random
import ./bench/envelopes
import ./helpers { hex }

test "the network sorts every row of zeros and ones, and so every row" {
  for bits in 0..256 {
    var codes = [0; lanes]
    for k in 0..8 { codes[k] = (bits >> k) & 1 }
    sort_first_eight(edit codes)
    expect codes[..8].is_sorted() and codes.sum() == u8(bits).count_ones()
  }
}

// Otherwise they'd drift with each batch, until one overflowed.
test "the starts of an earlier message don't shift" {
  var outline = Outline(), plan = SmallPlan(), buffer = hex("0801 0000")
  expect outline.search(hex("0801 1001 1801"), [:field(3)]) == :found(4)
  batch: [Edit] = [:insert_before([:field(1)], 2, :varint(1))]
  expect plan.make(buffer[..2], batch, edit outline) == 4
  expect plan.carry_out(edit buffer, 0, 2, 4, batch, edit outline) == (0, 2)
  expect outline.starts[..5] == [-1, 2, 0, -1, -1]
}

// The outline declines whatever it finds wrong with itself, and the planner then gives the right
// answer. So these tests look inside it, where such a bug would only cost time.

// Expects each level's buckets to have just the fields that are in the message, in their order.
fn Outline.expect_to_match(self, message: [u8]) {
  expect @describes(message)
  for id, row in @buckets {
    Level { field, tag_size, width, length, .. } = @levels[id]
    var at = 0, expected = List<(Int, Int, Int)>(), listed = List<(Int, Int, Int)>()
    if id > 0 {
      token = wire.read_token(message, Int(@starts[field])) else panic("a level is in a field")
      at = Int(@starts[field]) + Int(tag_size) + Int(width)
      expect token.payload_start == at and token.tag_end == at - Int(width)
    }

    end = at + Int(length)
    while at < end {
      token = wire.read_token(message[..end], at) else panic("a level has whole fields")
      expected.push((token.number, at, token.end - at))
      at = token.end
    }

    for last in reverse row {
      var next: FieldId = last
      while next != 0 {
        Field { number, size, earlier, .. } = @fields[next]
        if size > 0 { listed.push((Int(number), Int(@starts[next]), Int(size))) }
        next = earlier
      }
    }

    expect listed.reversed() == expected.sorted_by(each => each.0 % bucket_count)
  }
}

// Applies a batch that mustn't be declined, and returns the edited message.
fn edited(message: [u8], batch: [Edit], edit outline: Outline) -> List<u8> {
  var plan = SmallPlan()
  size = plan.make(message, batch, edit outline) else panic("the batch was declined")
  var buffer = concat([message, List.filled(size, u8(0))])
  (start, _) = plan.carry_out(edit buffer, 0, message.size, size, batch, edit outline)
  outline.expect_to_match(buffer[start..start + size])
  copy buffer[start..start + size]
}

test "the outline keeps up with forty services, and declines none of their calls" {
  set_time_limit(120s)
  var rng = random.new(each(0..6)), outline = Outline()
  envelopes.Envelope { buffer, span, services } = envelopes.some_envelope(edit rng)
  var message = copy buffer[span.start..span.end]
  for service in services {
    for path in service.reads { expect outline.search(message, path) is not :declined }
    var batch = List<Edit>()
    for change in service.changes { batch.push(change.to_edit()) }
    message = edited(message, batch, edit outline)
  }
}

test "the outline keeps up with lengths that widen, narrow or are padded, and edits that touch" {
  var outline = Outline(), message = hex("0a 878000 12 8200 0801 1200")
  text = List.filled(each(124, 126, 20_000), u8(7))
  message =
    edited(message, [:replace([:field(1), :nth(2, 0), :field(1)], :varint(2))], edit outline)
  message = edited(message, [:append([:field(1), :nth(2, 1)], 3, :bytes(text))], edit outline)
  batch: [Edit] = [
    :remove([:field(1), :nth(2, 1), :field(3)]),
    :insert_before([:field(1), :nth(2, 1), :field(3)], 4, :varint(4)),
    :append([:field(1), :nth(2, 0)], 5, :varint(5)),
    :insert_before([:field(1), :nth(2, 1)], 6, :varint(6)),
  ]

  expect edited(message, batch, edit outline) == hex("0a0c 1204 0802 2805 3006 1202 2004")
}

test "a message that can't be outlined only stops the outline for a while" {
  var outline = Outline()
  expect outline.search(hex("0b0c"), [:field(1)]) == :declined
  for _ in 0..rest_calls { expect outline.search(hex("0801"), [:field(1)]) == :declined }
  expect outline.search(hex("0801"), [:field(1)]) == :found(0)
}

test "a length that the outline has in the wrong place is declined before anything is written" {
  var outline = Outline(), plan = SmallPlan()
  message = hex("0a04 0801 1001")
  expect outline.search(message, [:field(1), :field(2)]) == :found(4)
  outline.levels[1].tag_size = each(u8(4), u8(5), u8(200))
  expect plan.make(message, [:remove([:field(1), :field(2)])], edit outline) is none
}

test "a length is written as one word on both sides of every power of two" {
  value = (1 << each(0..28)) - each(0, 1)
  var out = hex("eeeeeeee"), expected = copy out, at = 0
  wire.write_varint(edit expected, edit at, u64(value))
  write_short_varint(edit out, 0, i32(value), at)
  expect out == expected
}
