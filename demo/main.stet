// Forty services pass one order along in one buffer. Each knows only the header:
//
//     message Envelope { Header header = 1; /* and fields that they've never heard of */ }
//     message Header { uint64 hops = 1; string token = 2; Route route = 3; }
//     message Route { repeated string visited = 1; }
import splice { Edit, Span, Workspace }

const header = splice.Step.field(1)

fn new_envelope(order: [u8]) -> List<u8> {
  var fields = List<u8>(), envelope = List<u8>()
  splice.put_field(edit fields, 1, :varint(0))
  splice.put_field(edit fields, 2, :bytes("the customer's token"))
  splice.put_field(edit fields, 3, :bytes(""))
  splice.put_field(edit envelope, 1, :bytes(fields))
  splice.put_field(edit envelope, 77, :bytes(order))
  envelope
}

// Counts the hop and signs the route. The first service also takes the token out.
fn serve(name: Str, edit buffer: [u8], edit span: Span, edit workspace: Workspace) {
  found = splice.get(buffer[span.start..span.end], [header, :field(1)], edit workspace)
  hops = if found is some(:varint(count)) { count } else { 0 }
  batch: [Edit] = [
    :replace([header, :field(1)], :varint(hops + 1)),
    :append([header, :field(3)], 1, :bytes(name)),
    :remove([header, :field(2)]),
  ]

  _ = splice.apply(
    edit buffer,
    edit span,
    if hops == 0 { batch } else { batch[..2] },
    edit workspace,
  )
}

fn main() {
  order = List.filled_by(100_000, i => u8.wrap(i * 31))
  envelope = new_envelope(order)
  room = List.filled(512, u8(0))
  var buffer = concat([room, envelope, room]), workspace = Workspace(), moved = 0
  var span = Span { start: room.size, end: room.size + envelope.size }
  for number in 1..=40 {
    serve("service-{number}", edit buffer, edit span, edit workspace)
    moved += workspace.bytes_moved
    if number == 1 or number % 10 == 0 {
      Console.print(
        "service {number} moved {workspace.bytes_moved} bytes, to {span.start}..{span.end}"
      )
    }
  }

  is_intact =
    splice.get(buffer[span.start..span.end], [:field(77)], edit workspace) == :bytes(order)
  Console.print(
    "{moved} bytes moved in all, and the order is {if is_intact { "intact" } else { "damaged" }}"
  )

  clash: [Edit] = [:remove([header]), :replace([header, :field(1)], :varint(0))]
  _ = splice.apply(edit buffer, edit span, clash, edit workspace) catch refusal {
    Console.print("one more batch was refused: {refusal}")
    return
  }
}
