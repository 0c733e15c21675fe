import ./helpers { hex }

test "the network sorts every row of zeros and ones, and so every row" {
  for bits in 0..256 {
    var keys = [0; lanes]
    for k in 0..8 { keys[k] = (bits >> k) & 1 }
    sort_first_eight(edit keys)
    expect keys[..8].is_sorted() and keys.sum() == u8(bits).count_ones()
  }
}

// Otherwise they'd drift with each batch, until one overflowed.
test "the starts of an earlier message don't shift" {
  var outline = Outline(), plan = SmallPlan(), buffer = hex("0801 0000")
  expect outline.search(hex("0801 1001 1801"), [:field(3)]) == :found(4)
  batch: [Edit] = [:insert_before([:field(1)], 2, :varint(1))]
  expect plan.make(buffer[..2], batch, edit outline) == 4
  expect plan.carry_out(edit buffer, 0, 2, 4, batch, edit outline) == (0, 2)
  expect outline.starts[..5] == [-1, 2, 0, -1, -1]
}
