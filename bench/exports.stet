// Makes the bulk exports that one service scrubs.
import random { Rng }
import splice { Edit, Step }

const pair_count = 10

// The paths to the pairs to remove, one for each record, and to the field to replace in every
// fourth.
pub data Export { message: List<u8>, removed: List<[Step; 4]>, replaced: List<[Step; 4]> }

fn put_text(edit out: List<u8>, edit rng: Rng, number: splice.FieldNumber, low: Size, high: Size) {
  letters = "the quick brown fox jumps over the lazy dog"
  splice.put_field(edit out, number, :bytes(letters.bytes[..rng.between(low, high)]))
}

fn some_record(edit rng: Rng) -> List<u8> {
  var record = List<u8>(), pair = List<u8>()
  splice.put_field(edit record, 1, :varint(rng.next() >> rng.below(64)))
  splice.put_field(edit record, 2, :fixed64(rng.next()))
  put_text(edit record, edit rng, 3, 8, 30)
  splice.put_field(edit record, 4, :varint(u64(rng.below(300))))
  splice.put_field(edit record, 5, :fixed32(u32.wrap(rng.next())))
  put_text(edit record, edit rng, 6, 4, 20)
  splice.put_field(edit record, 17, :varint(rng.next() >> rng.below(64)))
  put_text(edit record, edit rng, 18, 4, 20)
  for _ in 0..pair_count {
    pair.clear()
    put_text(edit pair, edit rng, 1, 4, 12)
    put_text(edit pair, edit rng, 2, 4, 26)
    splice.put_field(edit record, 9, :bytes(pair))
  }

  record
}

pub fn some_export(edit rng: Rng, record_count: Size) -> Export {
  var message = List<u8>(), removed = List<[Step; 4]>(), replaced = List<[Step; 4]>()
  for i in 0..record_count {
    splice.put_field(edit message, 3, :bytes(some_record(edit rng)))
    removed.push([:field(2), :field(2), :nth(3, i), :nth(9, rng.below(pair_count))])
    if i % 4 == 0 { replaced.push([:field(2), :field(2), :nth(3, i), :field(3)]) }
  }

  for _ in 0..2 {
    var outer = List<u8>()
    put_text(edit outer, edit rng, 1, 8, 30)
    splice.put_field(edit outer, 2, :bytes(message))
    splice.put_field(edit outer, 16, :varint(u64(record_count)))
    message = outer
  }

  Export { message, removed, replaced }
}

// The edits come record by record, or else all the removals come before all the replacements.
pub fn scrubbing(removed: [[Step; 4]], replaced: [[Step; 4]], is_by_record: Bool) -> List<Edit> {
  var batch = List<Edit>()
  for i, path in removed {
    batch.push(:remove(path))
    if is_by_record and i % 4 == 0 { batch.push(:replace(replaced[i / 4], :bytes("[redacted]"))) }
  }

  if not is_by_record {
    for path in replaced { batch.push(:replace(path, :bytes("[redacted]"))) }
  }

  batch
}
