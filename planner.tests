// A real batch would take a hundred million edits to get this far.
test "a batch that adds more bytes than can be counted is refused for room" {
  batch: [Edit] = [:append([], 1, :varint(1))]
  var planner = Planner { growth: max_growth - 2 }
  expect planner.patch_field(batch, 0, 0, 0) succeeds
  expect planner.patch_field(batch, 0, 0, 0) fails :no_room(max_growth)
}
