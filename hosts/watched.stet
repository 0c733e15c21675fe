// Makes calls of the package for watched.c, which is the allocator, and so sees what they free.

must terminate

import random { Rng }
import splice { Edit, Pick, Span, Step, Value, Workspace }

pub port Allocator {
  // While it's watching, it counts the blocks that have the token in them when they're freed.
  watch(is_on: Bool)
}

const token = "s3cr3t"

// These only borrow their arguments, so that no copy of the caller's is freed while it's watched.
fn get(message: [u8], path: [Step], edit workspace: Workspace) {
  Allocator.watch(true)
  { _ = splice.get(message, path, edit workspace) } catch _ {}
  Allocator.watch(false)
}

// The answer is the caller's too.
fn get_all(message: [u8], path: [Step], edit workspace: Workspace) -> List<Pick> {
  from message

  Allocator.watch(true)
  picks = splice.get_all(message, path, edit workspace) catch _ { [] }
  Allocator.watch(false)
  picks
}

fn apply(edit buffer: [u8], size: Size, batch: [Edit], edit workspace: Workspace, wipe: Bool) {
  var span = Span { start: 0, end: size }
  Allocator.watch(true)
  {
    _ = splice.apply(edit buffer, edit span, batch, edit workspace, wipe)
  } catch _ {}

  Allocator.watch(false)
}

// Reads the token from a small message, reads a larger one, and then removes the token with a wipe.
// Returns whether that left only zeros in the first.
export fn read_two_and_wipe() -> Bool {
  var workspace = Workspace(), small = concat([[0x0a, 6], token])
  large = concat([[0x12, 0xc8, 0x01], List.filled(200, u8(7))]).repeat(40)
  get(small, [:field(1)], edit workspace)
  get(large, [:nth(2, 39)], edit workspace)
  apply(edit small, 8, [:remove([:field(1)])], edit workspace, wipe: true)
  small == [0; 8]
}

// The token is the low six bytes of this.
fn token_number(last: Int) -> u64 { 0x7433_7263_3373 + (u64(last) << 48) }

// Records in field 2, of any size and number. Each has the token in both of its keys.
fn some_message(edit rng: Rng) -> List<u8> {
  var message = List<u8>()
  for id in 0..rng.below(1 << rng.below(9)) {
    var record = List<u8>()
    splice.put_field(edit record, 1, :bytes("{token}{id}"))
    splice.put_field(edit record, 2, :fixed64(token_number(id)))
    splice.put_field(edit record, 3, :bytes(token.repeat(rng.below(1 << rng.below(8)))))
    splice.put_field(
      edit message,
      2,
      if rng.chance(0.01) { :group(record) } else { :bytes(record) },
    )
  }

  if rng.chance(0.1) { message.push(0x12) }
  message
}

fn some_path(edit rng: Rng, id: Size) -> List<Step> {
  record: Step = match rng.below(8) {
    0 => :every(2)
    1 => Step.where(2, 1, :bytes("{token}{id}".into_bytes()))
    2 => Step.where(2, 2, :fixed64(token_number(id)))
    else => :nth(2, id)
  }

  [record, :field(rng.between(1, 4))]
}

// Makes every kind of call with one workspace, accepted and refused. The token is all through the
// messages, the keys and the new values.
export fn make_random_calls(seed: Int) {
  var rng = random.new(seed), workspace = Workspace()
  for _ in 0..12 {
    message = some_message(edit rng) catch _ { panic("a group has whole fields") }
    paths = List.filled_by(1 + rng.below(1 << rng.below(8)), id => some_path(edit rng, id))
    var batch = List<Edit>()
    for path in paths {
      value: Value = if rng.chance(0.5) { :bytes(token) } else { :fixed64(token_number(0)) }
      batch.push(match rng.below(8) {
        0 => :remove(path)
        1 => :replace(path, value)
        2..=4 => :insert_before(path, 4, value)
        else => :append(path[..1], 4, value)
      })
    }

    var buffer = concat([message, List.filled(rng.below(20_000), u8(0))])
    match rng.below(4) {
      0 => for path in paths { get(message, path, edit workspace) }
      1 => for path in paths { _ = get_all(message, path, edit workspace) }
      else => apply(edit buffer, message.size, batch, edit workspace, wipe: rng.chance(0.3))
    }
  }
}
