// Makes calls of the package for watched.c, which is the allocator, and so sees what they free.

must terminate

import splice { Edit, Span, Step, Workspace }

pub port Allocator {
  // While it's watching, it counts the blocks that have the token in them when they're freed.
  watch(is_on: Bool)
}

const token = "s3cr3t"

// These only borrow their arguments, so that no copy of the caller's is freed while it's watched.
fn get(message: [u8], path: [Step], edit workspace: Workspace) {
  Allocator.watch(true)
  { _ = splice.get(message, path, edit workspace) } catch _ {}
  Allocator.watch(false)
}

fn apply(edit buffer: [u8], size: Size, batch: [Edit], edit workspace: Workspace, wipe: Bool) {
  var span = Span { start: 0, end: size }
  Allocator.watch(true)
  {
    _ = splice.apply(edit buffer, edit span, batch, edit workspace, wipe)
  } catch _ {}

  Allocator.watch(false)
}

// Reads the token from a small message, reads a larger one, and then removes the token with a wipe.
// Returns whether that left only zeros in the first.
export fn read_two_and_wipe() -> Bool {
  var workspace = Workspace(), small = concat([[0x0a, 6], token])
  large = concat([[0x12, 0xc8, 0x01], List.filled(200, u8(7))]).repeat(40)
  get(small, [:field(1)], edit workspace)
  get(large, [:nth(2, 39)], edit workspace)
  apply(edit small, 8, [:remove([:field(1)])], edit workspace, wipe: true)
  small == [0; 8]
}
