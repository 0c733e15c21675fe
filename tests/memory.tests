// What a call leaves in a workspace, against the figures in README.
import splice { Step, Workspace }
import tasks
import ../helpers { hex }

// What a workspace may take whatever its calls were.
const base = 64_000

// What it may reserve for this many picks, or messages that have one inside. A full list doubles.
fn memory_for(picks: Size) -> Size { base + (12 << (picks - 1).bit_width()) }

// Makes calls with a new workspace, and fails the test if they leave over `kept` bytes in it.
fn expect_to_keep(kept: Size, calls: concurrent fn(edit Workspace)) {
  peak = 64 << 20
  tasks.isolated(limits: tasks.Limits { memory: peak }, () => {
    var workspace = Workspace()
    calls(edit workspace)

    // This only fits beside a workspace that's small enough.
    rest = List.filled(peak - kept, u8(0))
    expect workspace.pick_counts().size < rest.size
  })
}

test "a read of all picks that's refused keeps no more than its picks take" {
  message = hex("0a00").repeat(30_000) + hex("0a")
  expect_to_keep(memory_for(30_000), (edit workspace) => {
    expect splice.get_all(message, [:every(1)], edit workspace) fails :malformed(60_000)
  })
}
