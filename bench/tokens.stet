// Times the removal of the pair with the key "token" from each of 8,192 records of ten pairs.
import random
import splice { Edit, Span, Step, Workspace }

const record_count = 8192

fn records() -> List<u8> {
  var rng = random.new(1), message = List<u8>()
  var keys = ["token", "trace", "user", "host", "region", "agent", "accept", "tenant", "id", "type"]
  for _ in 0..record_count {
    var record = List<u8>()
    rng.shuffle(edit keys)
    for key in keys {
      var pair = List<u8>()
      splice.put_field(edit pair, 1, :bytes(key))
      splice.put_field(edit pair, 2, :bytes(rng.bytes(rng.between(4, 26))))
      splice.put_field(edit record, 9, :bytes(pair))
    }

    splice.put_field(edit message, 2, :bytes(record))
  }

  message
}

fn main() {
  message = records()
  batch: [Edit] = [:remove([:every(2), Step.where(9, 1, :bytes("token"))])]
  var workspace = Workspace(), times = List<Duration>()
  for _ in 0..101 {
    var buffer = copy message, span = Span { start: 0, end: message.size }
    began = Clock.monotonic()
    _ = splice.apply(edit buffer, edit span, batch, edit workspace)
    times.push(Clock.monotonic() - began)
    if workspace.pick_counts() != [record_count] { panic("a token was missed") }
  }

  Console.print("{message.size.with_commas()} bytes: a median of {times.sorted()[50]}")
}
