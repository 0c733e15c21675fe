// Reads the fields of one message in order. Edits and reads both go through this, so they refuse
// the same damage, at the same offset.
import ./edits { Refusal }
import ./wire { FieldNumber, Token }

// The fields from `at` to `end` are still to be read. A group has no length, so its `end` is that
// of the message around it until its end tag is found.
pub data Scan { at: Size, end: Size, group: Group? = none }

pub data Group { number: FieldNumber, start: Size }

// Returns the next field, or none at the end of the message. Then `at` is where the message around
// this one goes on.
//
// Of a group it only reads the start tag, so the caller has to go `inside` it or `pass_over` it.
// Always looking for the end tag would read the innermost of n groups n times.
pub inline fn Scan.next_field(edit self, message: [u8]) -> Token? fails Refusal {
  proved require @end <= message.size
  claim never panics
  claim never fails :no_room(_)

  start = @at
  if start >= @end {
    if @group is some(group) { fail :malformed(group.start) }
    return none
  }

  field = wire.read_token(message[..@end], start) else fail :malformed(start)
  @at = field.end
  if field.wire_type is not :group_end { return field }
  if @group?.number != field.number { fail :malformed(start) }
  @end = start
  none
}

// Finishes the field at `start`, which was the last to be read, without going into it.
pub inline fn Scan.pass_over(edit self, message: [u8], start: Size, field: Token) fails Refusal {
  proved require @end <= message.size
  claim never panics
  claim never fails :no_room(_)

  if field.wire_type is :group_start {
    @at = wire.find_group_end(message[..@end], field.number, @at)?.1 else fail :malformed(start)
  }
}

// The scan of the message in the field at `start`, which was the last to be read.
pub inline fn Scan.inside(self, start: Size, field: Token) -> Scan {
  if field.wire_type is :group_start {
    Scan { at: field.payload_start, end: @end, group: Group { number: field.number, start } }
  } else {
    Scan { at: field.payload_start, end: field.end }
  }
}
