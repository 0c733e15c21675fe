// Lets the tests of other modules search the copies that a workspace keeps, in use or not.

pub fn has_copied(outline: Outline, bytes: [u8]) -> Bool {
  outline.blocks.flat_map(block => block.list()).contains(bytes)
}

pub fn has_encoded(plan: SmallPlan, bytes: [u8]) -> Bool {
  plan.patches.any(patch => patch.bytes.contains(bytes))
}
