// Compares the package with the plain version on the benchmark's loads.
import random
import splice { Edit, Span, Workspace }
import ../bench/envelopes
import ../bench/exports
import ./compare

test "forty services edit an envelope" {
  var rng = random.new(each(0..12)), workspace = Workspace()
  envelope = envelopes.some_envelope(edit rng)
  var buffer = copy envelope.buffer, span = copy envelope.span
  for service in envelope.services {
    for path in service.reads {
      compare.get(buffer[span.start..span.end], path, edit workspace)
    }

    var batch = List<Edit>()
    for change in service.changes { batch.push(change.to_edit()) }
    expect compare.apply(edit buffer, edit span, batch, edit workspace) is none
  }
}

test "an export is scrubbed, whatever the order of the batch" {
  set_time_limit(120s)
  var rng = random.new(1), workspace = Workspace()
  exports.Export { message, removed, replaced } = exports.some_export(edit rng, each(1, 9, 1000))
  order = each("by record", "removals first", "shuffled")
  var batch = exports.scrubbing(removed, replaced, is_by_record: order == "by record")
  if order == "shuffled" { rng.shuffle(edit batch) }
  var buffer = message, span = Span { start: 0, end: buffer.size }
  expect compare.apply(edit buffer, edit span, batch, edit workspace) is none
}
