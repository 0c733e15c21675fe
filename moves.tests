import leb128
import random

type Few = Int where 0 <= it <= 4

// An edit, and the bytes that survive after it.
data Piece { removed: Few, inserted: Few, kept: Few }

// Patch i writes a length of `size` bytes, which begins with a byte of its own.
fn length_of(i: Size, size: Few) -> Size { i + (1 << (7 * max(size - 1, 0))) }

// Returns the pieces' patches, and the sizes of the message before and after.
fn patches_of(pieces: [Piece], scale: Size = 1) -> (Patches, Size, Size) {
  var patches = Patches(), old_size: Size = 0, new_size: Size = 0
  for Piece { removed, inserted, kept } in pieces {
    patches.push(Patch {
      at: old_size,
      old_size: removed * scale,
      new_size: inserted * scale,
      content: if inserted == 0 { :removal } else { :length },
      value: length_of(patches.count(), inserted),
    })

    old_size += removed * scale + kept
    new_size += inserted * scale + kept
  }

  (patches, old_size, new_size)
}

// Lays the pieces out in a buffer of distinct bytes, and checks the choice of a start and the moves
// against every start that fits.
fn check_pieces(pieces: [Piece], room_before: Size, room_after: Size) {
  (patches, old_size, new_size) = patches_of(pieces)
  original = List.filled_by(max(room_before + old_size + room_after, new_size), i => u8(i))
  last_start = original.size - new_size
  var choices = List<(Int, Int, Int)>()
  for start in 0..=last_start {
    var buffer = copy original, expected = copy original, displaced = 0
    var source: Int = room_before, target = start
    for i, piece in pieces {
      var written = List<u8>()
      if piece.inserted > 0 { leb128.put(edit written, u64(length_of(i, piece.inserted))) }
      expected[target..target + piece.inserted].copy_from(written)
      source += piece.removed
      target += piece.inserted
      for _ in 0..piece.kept {
        expected[target] = original[source]
        if target != source { displaced += 1 }
        (source, target) = (source + 1, target + 1)
      }
    }

    moved = rearrange(edit buffer, patches, [], room_before, old_size, start)

    // A byte with a new position takes at least one copy, so an equal count means exactly one.
    expect moved == displaced
    expect buffer == expected
    choices.push((displaced, (start - room_before).abs(), start))
  }

  var anchors = List<Anchor>()
  expect some(cheapest_start(patches, room_before, old_size, last_start, edit anchors))
    == choices.min()?.2
}

type Pieces = List<Piece> where it.size <= 24

test "the start is the cheapest, and each byte is moved once" (
  pieces: Pieces,
  before: Few,
  after: Few,
) {
  check_pieces(pieces, before, after)
}

test "every small arrangement of three runs takes the cheapest start, and moves each byte once" {
  var shapes = List<Piece>()
  for (removed, inserted) in [(0, 0), (0, 1), (1, 0), (0, 2), (2, 0), (1, 1)] {
    for kept in 1..=2 { shapes.push(Piece { removed, inserted, kept }) }
  }

  room_before = each(0..3)
  room_after = each(0..3)
  for a in shapes {
    for b in shapes {
      for c in shapes { check_pieces([a, b, c], room_before, room_after) }
    }
  }
}

test "two runs that share a start outweigh a larger one between them" {
  (patches, old_size, _) = patches_of([
    Piece { removed: 0, inserted: 0, kept: 3 },
    Piece { removed: 0, inserted: 1, kept: 4 },
    Piece { removed: 1, inserted: 0, kept: 3 },
  ])

  var anchors = List<Anchor>()
  expect cheapest_start(patches, 5, old_size, 10, edit anchors) == 5
  expect cheapest_start(patches, 5, old_size, 4, edit anchors) == 4
}

// Checks the choice of a start against a total for each one.
fn check_start(pieces: [Piece], scale: Size, old_start: Size) {
  (patches, old_size, _) = patches_of(pieces, scale)
  var staying = Map.of_pairs([(Int(old_start), 0)])
  var start: Int = old_start
  var anchors = List<Anchor>()
  for piece in pieces {
    start += (piece.removed - piece.inserted) * scale
    if 0 <= start <= 2 * old_start { staying.get_or_insert(start, 0) += piece.kept }
  }

  choices = staying.map((at, size) => (-size, (at - old_start).abs(), at))
  expect some(cheapest_start(patches, old_start, old_size, 2 * old_start, edit anchors))
    == choices.min()?.2
}

test "the start is the cheapest when starts push each other out of the table" (pieces: Pieces) {
  scale = each(7, 16, 1024)
  check_start(pieces, scale, 10 * scale)
}

test "the start is the cheapest among thousands that wander, drift and come back" (seed: Int) {
  set_time_limit(120s)
  var rng = random.new(seed), pieces = List<Piece>()
  for _ in 0..rng.between(1, 6) {
    (removed, inserted, kept) = (rng.below(5), rng.below(5), rng.below(5))
    for _ in 0..rng.below(1 << rng.below(11)) {
      pieces.push(Piece {
        removed: rng.between(0, removed),
        inserted: rng.between(0, inserted),
        kept: rng.between(min(kept, 1), kept),
      })
    }
  }

  scale = [1, 7, 64, 1025, 1 << 20][rng.below(5)]
  check_start(pieces, scale, scale * rng.below(1000) + rng.below(3))
}

test "bytes of every size are moved as by copy_items, however they overlap" {
  set_time_limit(120s)
  from = each(0, 70)
  to = each(0, 1, 69, 71, 134)
  for size in 0..400 {
    for room in [0, 70] {
      var buffer = List.filled_by(max(from, to) + size + room, i => u8(i % 251))
      var expected = copy buffer
      move_bytes(edit buffer, from, to, size)
      expected.copy_items(from, to, size)
      expect buffer == expected
    }
  }
}
