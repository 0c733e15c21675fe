// Makes the envelopes that forty services edit in turn, with what each service does to them.
import random { Rng }
import splice { Edit, FieldNumber, Span, Step, Value }

pub const service_count = 40

// A buffer with a message in it, and the requests of each service.
pub data Envelope { buffer: List<u8>, span: Span, services: List<Service> }

pub data Service { reads: List<List<Step>>, changes: List<Change> }

type Kind = replace | remove | insert_before | append

// An Edit only borrows its path and its bytes, so this owns them.
pub type Change { kind: Kind, path: List<Step>, number: FieldNumber, value: Owned }

pub type Owned = varint(u64) | fixed64(u64) | fixed32(u32) | bytes(List<u8>)

pub fn Owned.value(self) -> Value {
  match self {
    :varint(n) => :varint(n)
    :fixed64(n) => :fixed64(n)
    :fixed32(n) => :fixed32(n)
    :bytes(text) => :bytes(text)
  }
}

pub fn Change.to_edit(self) -> Edit {
  match @kind {
    :replace => :replace(@path, @value.value())
    :remove => :remove(@path)
    :insert_before => :insert_before(@path, @number, @value.value())
    :append => :append(@path, @number, @value.value())
  }
}

// The numbers of one level's plain fields, and of the two that hold the next level and the payload.
data Level { plain: List<FieldNumber>, inner: FieldNumber, payload: FieldNumber }

fn some_value(edit rng: Rng) -> Owned {
  match rng.below(8) {
    0..=2 => :varint(rng.next() >> rng.below(64))
    3 => :fixed64(rng.next())
    4 => :fixed32(u32.wrap(rng.next()))
    else => :bytes(rng.bytes(rng.below(25)))
  }
}

fn unused_number(edit rng: Rng, used: [FieldNumber]) -> FieldNumber {
  loop {
    number: FieldNumber = 1 + rng.below(if rng.chance(0.6) { 15 } else { 300 })
    if not used.has(number) { return number }
  }
}

fn some_level(edit rng: Rng) -> Level {
  var numbers = List<FieldNumber>()
  for _ in 0..rng.between(6, 31) { numbers.push(unused_number(edit rng, numbers)) }
  Level { plain: numbers[2..].list(), inner: numbers[0], payload: numbers[1] }
}

fn encoded(edit rng: Rng, levels: [Level], payload_size: Size) -> List<u8> {
  var inner = List<u8>()
  payload_depth = rng.below(levels.size)
  for depth, level in reverse levels {
    var out = List<u8>()
    inner_position = rng.below(level.plain.size)
    payload_position = rng.below(level.plain.size)
    for position, number in level.plain {
      if position == inner_position and depth + 1 < levels.size {
        splice.put_field(edit out, level.inner, :bytes(inner))
      }

      if position == payload_position and depth == payload_depth {
        splice.put_field(edit out, level.payload, :bytes(List.filled(payload_size, u8(0xa5))))
      }

      splice.put_field(edit out, number, some_value(edit rng).value())
    }

    inner = out
  }

  inner
}

fn path_to(levels: [Level]) -> List<Step> { levels.map(level => Step.field(level.inner)) }

fn some_service(edit rng: Rng, edit levels: [Level]) -> Service {
  var reads = List<List<Step>>(), changes = List<Change>()
  for _ in 0..rng.between(1, 3) {
    depth = rng.below(levels.size)
    reads.push(path_to(levels[..depth]) + [Step.field(rng.choice(levels[depth].plain) else 999)])
  }

  // A field that one edit names is set aside until the batch is complete, so that none conflict.
  var named = List.filled(levels.size, List<FieldNumber>()), kept = copy named
  for _ in 0..rng.between(3, 8) {
    depth = rng.below(levels.size)
    var path = path_to(levels[..depth])
    edit level = levels[depth]
    var kind: Kind = match rng.below(10) {
      0..=3 => :replace
      4..=6 => :remove
      7 => :insert_before
      else => :append
    }

    if level.plain.size < 3 { kind = :append }
    var used: List<FieldNumber> = [level.inner, level.payload]
    used.extend(level.plain)
    used.extend(named[depth])
    number = unused_number(edit rng, used)
    if kind is not :append {
      target = level.plain.swap_remove(rng.below(level.plain.size))
      path.push(:field(target))
      named[depth].push(target)
      if kind is not :remove { kept[depth].push(target) }
    }

    if kind is (:insert_before | :append) {
      named[depth].push(number)
      kept[depth].push(number)
    }

    changes.push(Change { kind, path, number, value: some_value(edit rng) })
  }

  for depth, numbers in kept { levels[depth].plain.extend(numbers) }
  Service { reads, changes }
}

pub fn some_envelope(edit rng: Rng) -> Envelope {
  var levels = List.filled_by(rng.between(4, 8), _ => some_level(edit rng))

  // Many of the innermost levels are near 128 bytes by chance. This puts some levels near 16,384.
  payload_size = if rng.chance(0.15) {
    rng.between(15_500, 16_300)
  } else {
    rng.between(300, 63_000)
  }

  message = encoded(edit rng, levels, payload_size)
  before = List.filled(rng.between(900, 1100), u8(0))
  Envelope {
    buffer: concat([before, message, List.filled(rng.between(200, 500), u8(0))]),
    span: Span { start: before.size, end: before.size + message.size },
    services: List.filled_by(service_count, _ => some_service(edit rng, edit levels)),
  }
}
