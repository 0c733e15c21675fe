// A service limits the size of the messages that it takes. That has to limit its memory too.
import splice { Refusal, Step, Workspace }
import ../helpers { hex }
import ./calls { Call, Memory, make_call, within_memory }

// Expects this refusal, or none, within three times the message's size in memory. A batch also
// needs a copy of the message to edit.
fn check_call(call: Call, message: [u8], path: [Step], refusal: Refusal?) {
  peak = message.size * if call is :get { 3 } else { 4 }
  within_memory(Memory { peak }, (edit workspace) => {
    expect make_call(call, message, path, edit workspace) == refusal
  })
}

test "a message that only opens groups is refused without taking many times its size" {
  check_call(:get, List.filled(1_000_000, u8(0x0b)), [:field(2)], refusal: :malformed(0))
}

test "no kind of field takes many times the message's size, however often it's repeated" {
  set_time_limit(120s)
  var field = hex(each("08", "8001", "f8ffffff0f"))
  field[0] |= u8(each(0..8))
  field.grow_by(each(0, 1, 4, 8), 0)
  message = field.repeat(60_000 / field.size)
  for path in [[Step.field(2)].list(), [:nth(1, 0), :field(2)]] {
    var workspace = Workspace()
    refusal = make_call(:get, message, path, edit workspace)
    check_call(:get, message, path, refusal)
    check_call(:remove, message, path, refusal else :missing(0))
  }
}

test "a field that a wildcard goes into takes no memory unless something in it is picked" {
  set_time_limit(120s)
  message = hex(each("0a00", "0b0c")).repeat(30_000)
  step = each(Step.every(1), Step.where(1, 1, :varint(0)), Step.where(1, 1, :varint(1)))
  check_call(:get, message, [step, :field(2)], refusal: none)
  check_call(:remove, message, [step, :field(2)], refusal: none)
}

test "a single read of many picks is refused without taking memory for each" {
  check_call(:get, hex("0800").repeat(30_000), [:every(1)], refusal: :ambiguous(0))
}
