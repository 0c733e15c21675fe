test "a patch comes back as it went in, whether it's packed or not" {
  small = Patch { at: 1, old_size: 2, new_size: 3, content: :length, value: 4 }
  patch = Patch {
    at: each(0, (1 << 32) - 1, 1 << 32),
    old_size: each(0, 65_535, 65_536),
    new_size: each(0, 254, 255, 256),
    content: each(Content.all),
    value: each(0, (1 << 32) - 1, 1 << 32),
  }

  var patches = Patches()
  for each_patch in [patch, small, small] { patches.push(each_patch) }
  patches.set(2, Patch { ..patch, at: patch.at + 1 })
  expect patches.count() == 3 and patches.get(0) == patch and patches.get(1) == small
  expect patches.get(2) == Patch { ..patch, at: patch.at + 1 }
}

// Otherwise each field that a wildcard went into past 4 GiB would take memory, picked or not.
test "a wide patch that's dropped gives its memory back" {
  var patches = Patches()
  first = Patch { at: 1 << 32, old_size: 2, new_size: 0, content: :removal }
  patches.push(first)
  patches.push(Patch { at: 1 << 33, old_size: 0, new_size: 0, content: :placeholder })
  patches.drop_last()
  expect patches.count() == 1 and patches.get(0) == first and patches.wide == [first]
}

// Otherwise each message with a pick inside it past 4 GiB would take 92 bytes, and not 52.
test "a wide patch that's replaced by another takes no more memory" {
  var patches = Patches()
  length = Patch { at: 1 << 32, old_size: 1, new_size: 1, content: :length, value: 5 }
  patches.push(Patch { at: 1 << 32, old_size: 0, new_size: 0, content: :placeholder })
  patches.set(0, length)
  expect patches.get(0) == length and patches.wide == [length]
}
