// Steps count fields as they're encoded, and a packed list is one field.
import leb128
import splice { Edit, Span, Workspace }
import ../helpers { hex }

test "removing an occurrence takes one item of a plain list, and all of a packed one" {
  (digits, left) = each(("200120022003 2801", "20022003 2801"), ("2203010203 2801", "2801"))
  var buffer = hex(digits), workspace = Workspace()
  var span = Span { start: 0, end: buffer.size }
  expect splice.apply(edit buffer, edit span, [:remove([:nth(4, 0)])], edit workspace) == hex(left)
}

type NotNumbers {}

// This is README's way to remove the first item of a list of varints.
fn remove_first(edit buffer: [u8], edit span: Span, edit workspace: Workspace) {
  var items = List<u64>(), packed = List<u8>()
  for pick in splice.get_all(buffer[span.start..span.end], [:every(4)], edit workspace) {
    match pick.value {
      :varint(item) => items.push(item)
      :bytes(run) => {
        var at = 0
        while at < run.size {
          items.push(leb128.read(run, edit at) else fail NotNumbers {})
        }
      }
      else => fail NotNumbers {}
    }
  }

  if items.is_empty() { return }
  for item in items[1..] { leb128.put(edit packed, item) }
  batch: [Edit] = [:remove([:every(4)]), :append([], 4, :bytes(packed))]
  _ = splice.apply(edit buffer, edit span, batch, edit workspace)
}

test "README's way removes just one item, however the list is encoded" {
  var buffer = hex(
    each("200120022003 2801", "2203010203 2801", "2200 22020102 2801 2003", "2001 2801 22020203")
  )
  var span = Span { start: 0, end: buffer.size }, workspace = Workspace()
  remove_first(edit buffer, edit span, edit workspace)
  expect buffer[span.start..span.end] == hex("2801 22020203")
}
