type Few = Int where 0 <= it <= 4

// An edit, and the bytes that survive after it.
data Piece { removed: Few, inserted: Few, kept: Few }

// Lays the pieces out in a buffer of distinct bytes, and checks the choice of a start and the moves
// against every start that fits.
fn check_pieces(pieces: [Piece], room_before: Size, room_after: Size) {
  var runs = List<Run>(), source: Size = room_before, offset: Size = 0
  for piece in pieces {
    source += piece.removed
    offset += piece.inserted
    if piece.kept > 0 { runs.push(Run { source, offset, size: piece.kept }) }
    source += piece.kept
    offset += piece.kept
  }

  original = List.filled_by(max(source + room_after, offset), i => u8(i))
  last_start = original.size - offset
  var choices = List<(Int, Int, Int)>()
  for start in 0..=last_start {
    var buffer = copy original, expected = copy original, displaced = 0
    for run in runs {
      for i in 0..run.size {
        expected[start + run.offset + i] = original[run.source + i]
        if start + run.offset + i != run.source + i { displaced += 1 }
      }
    }

    // A byte with a new position takes at least one copy, so an equal count means exactly one.
    expect move_runs(edit buffer, runs, start) == displaced
    expect buffer == expected
    choices.push((displaced, (start - room_before).abs(), start))
  }

  var anchors = List<Anchor>()
  expect some(cheapest_start(runs, room_before, last_start, edit anchors)) == choices.min()?.2
}

type Pieces = List<Piece> where it.size <= 24

test "the start is the cheapest, and each byte is moved once" (
  pieces: Pieces,
  before: Few,
  after: Few,
) {
  check_pieces(pieces, before, after)
}

test "every small arrangement of three runs" {
  var shapes = List<Piece>()
  for (removed, inserted) in [(0, 0), (0, 1), (1, 0), (0, 2), (2, 0)] {
    for kept in 1..=2 { shapes.push(Piece { removed, inserted, kept }) }
  }

  room_before = each(0..3)
  room_after = each(0..3)
  for a in shapes {
    for b in shapes {
      for c in shapes { check_pieces([a, b, c], room_before, room_after) }
    }
  }
}

test "two runs that share a start outweigh a larger one between them" {
  runs = [
    Run { source: 5, offset: 0, size: 3 },
    Run { source: 8, offset: 4, size: 5 },
    Run { source: 14, offset: 9, size: 3 },
  ]

  var anchors = List<Anchor>()
  expect cheapest_start(runs, 5, 10, edit anchors) == 5
  expect cheapest_start(runs, 5, 4, edit anchors) == 4
}
