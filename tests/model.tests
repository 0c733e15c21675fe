// A slow, plain editor, written from the spec. It shares only types with the package. It rebuilds
// the message by recursion, and remembers where each surviving byte came from.
import splice { Edit, Refusal, Step, Value }

pub data Byte { value: u8, origin: Int? = none }

pub data Field {
  number: Int,
  wire_type: Int,
  start: Int,
  tag_end: Int,
  body_start: Int,
  body_end: Int,
  end: Int,
}

pub type Verdict =
  | edited(List<Byte>)
  | faults(List<Refusal>)  // The package may report any one of these.
  | damaged                // A message on one of the paths can't be read.

pub fn varint(n: u64) -> List<u8> {
  if n < 128 { [u8(n)] } else { concat([[u8(n % 128 + 128)], varint(n / 128)]) }
}

pub fn encoded(number: Int, value: Value) -> List<u8> {
  tag = u64(number * 8)
  match value {
    :varint(n) => concat([varint(tag), varint(n)])
    :fixed64(n) => concat([varint(tag + 1), n.le_bytes()])
    :bytes(payload) => concat([varint(tag + 2), varint(u64(payload.size)), payload])
    :group(fields) => concat([varint(tag + 3), fields, varint(tag + 4)])
    :fixed32(n) => concat([varint(tag + 5), n.le_bytes()])
  }
}

// Returns the number at `start` and where it ends.
fn number_at(bytes: [u8], start: Int) -> (i128, Int)? {
  var n: i128 = 0, weight: i128 = 1
  for at in start..min(start + 10, bytes.size) {
    n += i128(bytes[at] % 128) * weight
    weight *= 128
    if bytes[at] < 128 {
      return if n <= i128(u64.max_value()) { (n, at + 1) } else { none }
    }
  }

  none
}

fn field_at(bytes: [u8], start: Int) -> Field? {
  (tag, tag_end) = try number_at(bytes, start)
  if tag < 8 or tag >= 1 << 32 { return none }
  number = Int(tag / 8)
  wire_type = Int(tag % 8)
  var body_start = tag_end, end = tag_end
  match wire_type {
    0 => end = (try number_at(bytes, tag_end)).1
    1 => end += 8
    2 => {
      (length, length_end) = try number_at(bytes, tag_end)
      if length > i128(bytes.size) { return none }
      body_start = length_end
      end = length_end + Int(length)
    }
    3 => loop {
      inner = try field_at(bytes, end)
      if inner.wire_type == 4 {
        if inner.number != number { return none }
        return Field {
          number,
          wire_type,
          start,
          tag_end,
          body_start,
          body_end: end,
          end: inner.end,
        }
      }

      end = inner.end
    }
    4 => {}
    5 => end += 4
    else => return none
  }

  if end > bytes.size { return none }
  Field { number, wire_type, start, tag_end, body_start, body_end: end, end }
}

pub fn fields_in(message: [u8], start: Int, end: Int) -> List<Field>? {
  var fields = List<Field>(), at = start
  while at < end {
    field = try field_at(message[..end], at)
    if field.wire_type == 4 { return none }
    fields.push(field)
    at = field.end
  }

  fields
}

// The fields that an edit goes inside, and the one that it rewrites or goes before, by their
// starts.
data Place { inside: List<Int> = [], rewrites: Int? = none, goes_before: Int? = none }

fn parts_of(change: Edit) -> ([Step], List<u8>) {
  match change {
    :remove(path) => (path, [])
    :replace(path, value) => match path.last() {
      some(:field(number) | :nth(number, _)) => (path, encoded(number, value))
      none => (path, [])
    }
    :insert_before(path, number, value) | :append(path, number, value) =>
      (path, encoded(number, value))
  }
}

// Follows a path as far as it goes, and notes what's wrong with it. Returns none if it meets
// damage.
fn place_of(message: [u8], change: Edit, index: Size, edit faults: List<Refusal>) -> Place? {
  path = parts_of(change).0
  is_append = change is :append(_, _, _)
  if path.is_empty() and not is_append { faults.push(:empty_path(index)) }
  var place = Place {}, fields = try fields_in(message, 0, message.size)
  for depth, step in path {
    (number, occurrence) = match step {
      :field(number) => (Int(number), 0)
      :nth(number, occurrence) => (Int(number), Int(occurrence))
    }

    named = fields.filter(field => field.number == number)
    if step is :field(_) and named.size > 1 { faults.push(:ambiguous(index)) }
    field = named.get(occurrence) else {
      faults.push(:missing(index))
      break
    }

    if depth == path.size - 1 and change is :insert_before(_, _, _) {
      place.goes_before = field.start
    } else if depth == path.size - 1 and not is_append {
      place.rewrites = field.start
    } else {
      place.inside.push(field.start)
      if field.wire_type is not (2 | 3) {
        faults.push(:not_a_message(index))
        break
      }

      fields = try fields_in(message, field.body_start, field.body_end)
    }
  }

  place
}

pub fn verdict(message: [u8], batch: [Edit]) -> Verdict {
  if fields_in(message, 0, message.size) is none { return :damaged }
  var faults = List<Refusal>(), places = List<Place>()
  for index, change in batch {
    places.push(place_of(message, change, index, edit faults) else return :damaged)
  }

  for i, place in places {
    start = place.rewrites else continue
    for j, other in places {
      if i != j and (other.rewrites == start or other.inside.has(start)) {
        faults.push(:conflict(min(i, j), max(i, j)))
      }
    }
  }

  if faults.any(fault => fault is not :missing(_)) {
    faults.retain(fault => fault is not :missing(_))
  }

  if not faults.is_empty() { return :faults(faults) }
  :edited(rebuilt(message, batch, places, none))
}

fn fresh(bytes: [u8]) -> List<Byte> { bytes.map(value => Byte { value }) }

fn kept(message: [u8], start: Int, end: Int) -> List<Byte> {
  List.filled_by(end - start, i => Byte { value: message[start + i], origin: start + i })
}

// The new body of a field, or of the whole message.
fn rebuilt(message: [u8], batch: [Edit], places: [Place], parent: Field?) -> List<Byte> {
  var out = List<Byte>()
  fields = fields_in(message, parent?.body_start else 0, parent?.body_end else message.size)
  for field in fields else panic("each message on a path was read before") {
    for i, place in places {
      if place.goes_before == field.start { out.append(fresh(parts_of(batch[i]).1)) }
    }

    if places.find_where(place => place.rewrites == field.start) is some(i) {
      out.append(fresh(parts_of(batch[i]).1))
    } else if places.any(place => place.inside.has(field.start)) {
      body = rebuilt(message, batch, places, field)
      out.append(kept(message, field.start, field.tag_end))
      if field.wire_type == 2 and body.size != field.body_end - field.body_start {
        out.append(fresh(varint(u64(body.size))))
      } else {
        out.append(kept(message, field.tag_end, field.body_start))
      }

      out.append(body)
      out.append(kept(message, field.body_end, field.end))
    } else {
      out.append(kept(message, field.start, field.end))
    }
  }

  for i, place in places {
    if batch[i] is :append(_, _, _) and place.inside.last() == parent?.start {
      out.append(fresh(parts_of(batch[i]).1))
    }
  }

  out
}

// Tries every start in the buffer. Returns the best, and how many bytes it displaces.
pub fn best_start(edited: [Byte], old_start: Int, buffer_size: Int) -> (Int, Int)? {
  var choices = List<(Int, Int, Int)>()
  for start in 0..=buffer_size - edited.size {
    var displaced = 0
    for offset, byte in edited {
      if byte.origin is some(origin) and old_start + origin != start + offset { displaced += 1 }
    }

    choices.push((displaced, (start - old_start).abs(), start))
  }

  (displaced, _, start) = try choices.min()
  (start, displaced)
}
