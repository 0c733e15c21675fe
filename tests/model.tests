// A slow, plain editor, written from the spec. It shares only types with the package. It rebuilds
// the message by recursion, and remembers where each surviving byte came from.
import splice { Edit, FieldNumber, Key, Refusal, Step, Value }

pub data Byte { value: u8, origin: Int? = none }

pub data Field {
  number: Int,
  wire_type: Int,
  start: Int,
  tag_end: Int,
  body_start: Int,
  body_end: Int,
  end: Int,
}

pub type Verdict =
  | edited(List<Byte>)
  | faults(List<Refusal>)  // The package may report any one of these.
  | damaged                // A message on one of the paths can't be read.

pub fn varint(n: u64) -> List<u8> {
  if n < 128 { [u8(n)] } else { concat([[u8(n % 128 + 128)], varint(n / 128)]) }
}

pub fn encoded(number: Int, value: Value) -> List<u8> {
  tag = u64(number * 8)
  match value {
    :varint(n) => concat([varint(tag), varint(n)])
    :fixed64(n) => concat([varint(tag + 1), n.le_bytes()])
    :bytes(payload) => concat([varint(tag + 2), varint(u64(payload.size)), payload])
    :group(fields) => concat([varint(tag + 3), fields, varint(tag + 4)])
    :fixed32(n) => concat([varint(tag + 5), n.le_bytes()])
  }
}

// Returns the number at `start` and where it ends.
fn number_at(bytes: [u8], start: Int) -> (i128, Int)? {
  var n: i128 = 0, weight: i128 = 1
  for at in start..min(start + 10, bytes.size) {
    n += i128(bytes[at] % 128) * weight
    weight *= 128
    if bytes[at] < 128 {
      return if n <= i128(u64.max_value()) { (n, at + 1) } else { none }
    }
  }

  none
}

fn field_at(bytes: [u8], start: Int) -> Field? {
  (tag, tag_end) = try number_at(bytes, start)
  if tag < 8 or tag >= 1 << 32 { return none }
  number = Int(tag / 8)
  wire_type = Int(tag % 8)
  var body_start = tag_end, end = tag_end
  match wire_type {
    0 => end = (try number_at(bytes, tag_end)).1
    1 => end += 8
    2 => {
      (length, length_end) = try number_at(bytes, tag_end)
      if length > i128(bytes.size) { return none }
      body_start = length_end
      end = length_end + Int(length)
    }
    3 => loop {
      inner = try field_at(bytes, end)
      if inner.wire_type == 4 {
        if inner.number != number { return none }
        return Field {
          number,
          wire_type,
          start,
          tag_end,
          body_start,
          body_end: end,
          end: inner.end,
        }
      }

      end = inner.end
    }
    4 => {}
    5 => end += 4
    else => return none
  }

  if end > bytes.size { return none }
  Field { number, wire_type, start, tag_end, body_start, body_end: end, end }
}

pub fn fields_in(message: [u8], start: Int, end: Int) -> List<Field>? {
  var fields = List<Field>(), at = start
  while at < end {
    field = try field_at(message[..end], at)
    if field.wire_type == 4 { return none }
    fields.push(field)
    at = field.end
  }

  fields
}

// One pick of the edit at `index`, with a path that names it by position. It has the fields that
// the edit goes inside, and the one that it rewrites or goes before, by their starts.
pub data Place {
  index: Size,
  path: List<Step> = [],
  occurrences: List<Size> = [],  // These are the ones that its wildcards took.
  inside: List<Int> = [],
  rewrites: Int? = none,
  goes_before: Int? = none,
}

fn number_of(step: Step) -> FieldNumber {
  match step {
    :field(number) | :nth(number, _) | :every(number) | :keyed(number, _, _) => number
  }
}

pub fn has_wildcard(path: [Step]) -> Bool { path.any(step => step is not (:field(_) | :nth(_, _))) }

fn parts_of(change: Edit) -> ([Step], List<u8>) {
  match change {
    :remove(path) => (path, [])
    :replace(path, value) => match path.last() {
      some(step) => (path, encoded(number_of(step), value))
      none => (path, [])
    }
    :insert_before(path, number, value) | :append(path, number, value) =>
      (path, encoded(number, value))
  }
}

// A field's value as a key, or none if it's a group.
pub fn key_in(message: [u8], field: Field) -> Key? {
  match field.wire_type {
    0 => :varint(u64((try number_at(message, field.body_start)).0))
    1 => :fixed64(try message.le64(field.body_start))
    2 => :bytes(copy message[field.body_start..field.body_end])
    5 => :fixed32(try message.le32(field.body_start))
    else => none
  }
}

// The key is the last field of its number and kind, or else 0 or empty bytes.
fn has_key(message: [u8], fields: [Field], number: Int, key: Key) -> Bool {
  (wire_type, absent) = match key {
    :varint(_) => (0, Key.varint(0))
    :fixed64(_) => (1, Key.fixed64(0))
    :bytes(_) => (2, Key.bytes([]))
    :fixed32(_) => (5, Key.fixed32(0))
  }

  last = fields.last_where(field => field.number == number and field.wire_type == wire_type)
    else return key == absent
  key_in(message, last) == key
}

// Follows the rest of a path from a message of these fields, and notes what's wrong with it. One
// without wildcards counts as far as it goes. Returns none if it meets damage.
fn places_from(
  place: Place,
  fields: [Field],
  message: [u8],
  change: Edit,
  edit faults: List<Refusal>,
) -> List<Place>? {
  path = parts_of(change).0
  depth = place.path.size
  step = path.get(depth) else return [place]
  named = fields.filter(field => field.number == number_of(step))
  if step is :field(_) and named.size > 1 { faults.push(:ambiguous(place.index)) }
  var places = List<Place>(), is_absent = true
  for occurrence, field in named {
    is_picked = match step {
      :field(_) => occurrence == 0
      :nth(_, wanted) => occurrence == wanted
      :every(_) => true
      :keyed(_, key_number, key) => if field.wire_type is (2 | 3) {
        has_key(
          message,
          try fields_in(message, field.body_start, field.body_end),
          key_number,
          key.value,
        )
      } else {
        faults.push(:not_a_message(place.index))
        false
      }
    }

    if not is_picked { continue }
    is_absent = false
    var next = copy place
    next.path.push(if has_wildcard([step]) { :nth(field.number, occurrence) } else { step })
    if has_wildcard([step]) { next.occurrences.push(occurrence) }
    if depth == path.size - 1 and change is :insert_before(_, _, _) {
      places.push(Place { ..next, goes_before: field.start })
    } else if depth == path.size - 1 and change is not :append(_, _, _) {
      places.push(Place { ..next, rewrites: field.start })
    } else {
      next.inside.push(field.start)
      if field.wire_type is (2 | 3) {
        inner = try fields_in(message, field.body_start, field.body_end)
        places.append(try places_from(next, inner, message, change, edit faults))
      } else {
        faults.push(:not_a_message(place.index))
        if not has_wildcard(path) { places.push(next) }
      }
    }
  }

  if is_absent and not has_wildcard(path[..depth + 1]) { faults.push(:missing(place.index)) }
  if is_absent and not has_wildcard(path) { places.push(place) }
  places
}

// All the picks, in the order of the batch and then of the message. Returns none if there's damage.
pub fn places_of(message: [u8], batch: [Edit], edit faults: List<Refusal>) -> List<Place>? {
  fields = try fields_in(message, 0, message.size)
  var places = List<Place>()
  for index, change in batch {
    if parts_of(change).0.is_empty() and change is not :append(_, _, _) {
      faults.push(:empty_path(index))
    }

    places.append(try places_from(Place { index }, fields, message, change, edit faults))
  }

  places
}

pub fn verdict(message: [u8], batch: [Edit]) -> Verdict {
  var faults = List<Refusal>()
  places = places_of(message, batch, edit faults) else return :damaged
  for i, place in places {
    start = place.rewrites else continue
    for j, other in places {
      if i != j and (other.rewrites == start or other.inside.has(start)) {
        faults.push(:conflict(min(place.index, other.index), max(place.index, other.index)))
      }
    }
  }

  if faults.any(fault => fault is not :missing(_)) {
    faults.retain(fault => fault is not :missing(_))
  }

  if not faults.is_empty() { return :faults(faults) }
  :edited(rebuilt(message, batch, places, none))
}

fn fresh(bytes: [u8]) -> List<Byte> { bytes.map(value => Byte { value }) }

fn kept(message: [u8], start: Int, end: Int) -> List<Byte> {
  List.filled_by(end - start, i => Byte { value: message[start + i], origin: start + i })
}

// The new body of a field, or of the whole message.
fn rebuilt(message: [u8], batch: [Edit], places: [Place], parent: Field?) -> List<Byte> {
  var out = List<Byte>()
  fields = fields_in(message, parent?.body_start else 0, parent?.body_end else message.size)
  for field in fields else panic("each message on a path was read before") {
    for place in places {
      if place.goes_before == field.start { out.append(fresh(parts_of(batch[place.index]).1)) }
    }

    if places.first_where(place => place.rewrites == field.start) is some(rewrite) {
      out.append(fresh(parts_of(batch[rewrite.index]).1))
    } else if places.any(place => place.inside.has(field.start)) {
      body = rebuilt(message, batch, places, field)
      out.append(kept(message, field.start, field.tag_end))
      if field.wire_type == 2 and body.size != field.body_end - field.body_start {
        out.append(fresh(varint(u64(body.size))))
      } else {
        out.append(kept(message, field.tag_end, field.body_start))
      }

      out.append(body)
      out.append(kept(message, field.body_end, field.end))
    } else {
      out.append(kept(message, field.start, field.end))
    }
  }

  for place in places {
    if batch[place.index] is :append(_, _, _) and place.inside.last() == parent?.start {
      out.append(fresh(parts_of(batch[place.index]).1))
    }
  }

  out
}

// Tries every start in the buffer. Returns the best, and how many bytes it displaces.
pub fn best_start(edited: [Byte], old_start: Int, buffer_size: Int) -> (Int, Int)? {
  var choices = List<(Int, Int, Int)>()
  for start in 0..=buffer_size - edited.size {
    var displaced = 0
    for offset, byte in edited {
      if byte.origin is some(origin) and old_start + origin != start + offset { displaced += 1 }
    }

    choices.push((displaced, (start - old_start).abs(), start))
  }

  (displaced, _, start) = try choices.min()
  (start, displaced)
}
