// Large batches whose edits end in small records, which the planner has a shortcut for.
import splice { Edit, Refusal, Span, Step, Workspace }
import ../helpers { hex }
import ./compare
import ./model { encoded }

// Applies edits to a record in field 1. Other edits make the batch too large for the outline.
fn edit_record(fields: [u8], take batch: List<Edit>) -> Refusal? {
  for _ in 0..16 { batch.push(:append([], 3, :varint(0))) }
  message = concat([encoded(1, :bytes(fields)), encoded(2, :bytes("something after the record"))])
  var buffer = concat([message, [0; 200]]), span = Span { start: 0, end: message.size }
  var workspace = Workspace()
  compare.apply(edit buffer, edit span, batch, edit workspace)
}

const record = Step.field(1)

test "any three edits of a record agree with the plain version, refusals included" {
  set_time_limit(120s)
  choices: [Edit] = [
    :remove([record, :nth(1, 0)]),
    :replace([record, :nth(1, 0)], :varint(300)),
    :insert_before([record, :nth(1, 0)], 5, :varint(1)),
    :insert_before([record, :field(2)], 6, :bytes("new")),
    :replace([record, :field(2)], :fixed32(7)),
    :remove([record, :nth(1, 2)]),
    :append([record], 7, :fixed64(1)),
    :append([record, :field(2)], 8, :varint(1)),
    :remove([record, :field(1)]),
    :remove([record, :nth(1, 3)]),
    :remove([record, :field(65_538)]),
  ]

  first = choices[each(0..choices.size)]
  for second in choices {
    for third in choices {
      _ = edit_record(hex("0801 1200 0802 0803"), [first, second, third])
    }
  }
}

test "records at the shortcut's limits, and just past them, agree with the plain version" {
  field_count = each(63, 64, 65)
  paths = List.filled_by(each(8, 9), i => [record, Step.nth(1, field_count - 1 - 7 * i)])
  var batch = List<Edit>()
  for path in paths { batch.push(:remove(path)) }
  expect edit_record(hex("0801").repeat(field_count), batch) is none
}

test "edits of a record with any one byte changed agree with the plain version" {
  set_time_limit(120s)
  var bytes = hex("08 ffffffffffffffffff01 8a01 8100 41 1d01020304 2001 290102030405060708 2002")
  at = each(0..bytes.size)
  for byte in 0..256 {
    bytes[at] = u8(byte)
    _ = edit_record(bytes, [:remove([record, :nth(4, 1)]), :append([record], 9, :varint(1))])
  }
}
