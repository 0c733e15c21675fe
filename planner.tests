import ./helpers { hex }

// A real batch would take a hundred million edits to get this far.
test "a batch that adds more bytes than can be counted is refused for room" {
  batch: [Edit] = [:append([], 1, :varint(1))]
  var planner = Planner { growth: max_growth - 2 }
  expect planner.patch_field(batch, 0, 0, 0) succeeds
  expect planner.patch_field(batch, 0, 0, 0) fails :no_room(max_growth)
}

// If the shortcut declined, the rest of the planner would give the same patches, only more slowly.
test "the shortcut takes the edits of an ordinary record" {
  var planner = Planner()
  batch: [Edit] = [
    :remove([:nth(1, 0), :nth(1, 1)]),
    :insert_before([:nth(1, 0), :nth(1, 1)], 3, :varint(300)),
    :replace([:nth(1, 0), :field(2)], :varint(2)),
    :append([], 3, :varint(3)),
  ]

  planner.plan(hex("0a06 0801 1001 0802") + hex("2001").repeat(8), batch)
  expect planner.record.patches[..3].map(patch => (Int(patch.at), Int(patch.old_size)))
    == [(4, 2), (6, 0), (6, 2)]
}
