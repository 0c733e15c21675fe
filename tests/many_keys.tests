// Batches that have an edit for each of many keys.
import random
import splice { Edit, Key, Span, Step, Workspace }
import tasks
import ./model { encoded }

// Applies a batch, and returns the edited message and the counts of picks. It fails the test if
// that takes long, as it does if each edit pays for each record.
fn quickly_spliced(message: [u8], batch: [Edit]) -> (List<u8>, List<Size>) {
  tasks.isolated(limits: tasks.Limits { cpu: :total(200ms) }, () => {
    var buffer = concat([message, List.filled(100_000, u8(0))]), workspace = Workspace()
    var span = Span { start: 0, end: message.size }
    edited = splice.apply(edit buffer, edit span, batch, edit workspace).list()
    (edited, workspace.pick_counts())
  })
}

const count = 4096

test "a field is removed from each of many records by its id, in time" {
  set_time_limit(120s)
  var message = List<u8>(), expected = List<u8>(), paths = List<List<Step>>()
  for id in 1..=count {
    key = encoded(1, :varint(u64(id)))
    message.append(encoded(2, :bytes(key + encoded(3, :bytes("x")))))
    expected.append(encoded(2, :bytes(key)))
    paths.push([Step.where(2, 1, :varint(u64(id))), :field(3)])
  }

  var batch = List<Edit>(), rng = random.new(1)
  for path in paths { batch.push(:remove(path)) }
  rng.shuffle(edit batch)
  expect quickly_spliced(message, batch) == (expected, List.filled(count, Size(1)))
}
