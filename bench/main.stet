// Times a service's batch, beside one plain copy of the message. An editor that writes to a second
// buffer has to do at least that copy.
import splice { Edit, Span, Step, Workspace }
import extra/timing

// Each level has eight numbers, and then the next level as field 9.
fn header(depth: Size) -> List<u8> {
  max_depth 8

  var out = List<u8>()
  for number in 1..=8 {
    splice.put_field(edit out, number, :varint(u64(number * 30)))
  }

  if depth > 0 { splice.put_field(edit out, 9, :bytes(header(depth - 1))) }
  out
}

fn time_message(name: Str, message: [u8]) {
  room = List.filled(256, u8(0))
  var buffer = concat([room, message, room]), other = message.list(), workspace = Workspace()
  var span = Span { start: room.size, end: room.size + message.size }

  // The second batch undoes the first, so that they can take turns for ever.
  inner = Step.field(9)
  grow: [Edit] = [
    :replace([inner, :field(1)], :varint(70_000)),
    :remove([inner, inner, :field(8)]),
    :append([inner, inner, inner, inner], 10, :bytes("a trace id of some length")),
  ]
  shrink: [Edit] = [
    :replace([inner, :field(1)], :varint(30)),
    :insert_before([inner, inner, inner], 8, :varint(240)),
    :remove([inner, inner, inner, inner, :field(10)]),
  ]

  var is_grown = false
  once = timing.inputs([0])
  report = timing.run((edit bench) => {
    bench.time("{name}: three edits", once, _ => {
      is_grown = not is_grown
      splice.apply(
        edit buffer,
        edit span,
        if is_grown { grow } else { shrink },
        edit workspace,
      ).size
    })

    bench.time("{name}: one copy", once, at => {
      other.copy_from(message)
      other[at]
    })
  })

  Console.print(report.text())
}

// The removal only changes the first 128 bytes, so each call begins by putting those back.
fn time_removal(name: Str, message: [u8]) {
  var buffer = message.list(), workspace = Workspace()
  batch: [Edit] = [:remove([:field(9), :field(8)])]
  once = timing.inputs([0])
  report = timing.run((edit bench) => {
    for (label, wipe) in [("one removal", false), ("one wiped removal", true)] {
      bench.time("{name}: {label}", once, _ => {
        buffer[..128].copy_from(message[..128])
        var span = Span { start: 0, end: message.size }
        splice.apply(edit buffer, edit span, batch, edit workspace, wipe).size
      })
    }
  })

  Console.print(report.text())
}

fn main() {
  for (name, size) in [("1 KB", 1_000), ("64 KB", 64_000), ("4 MB", 4_000_000)] {
    var message = header(4)
    splice.put_field(edit message, 20, :bytes(List.filled(size, u8(7))))
    time_message(name, message)
    time_removal(name, message)
  }

  var message = header(4)
  for i in 0..100_000 {
    splice.put_field(edit message, 20 + i % 3, :varint(u64(i % 200)))
  }

  time_message("100,000 fields", message)
}
