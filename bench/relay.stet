// Times forty services on 20,000 envelopes, and one service on 200 exports. Only the package's
// calls are timed. Each line ends with a checksum of all that they returned, to compare between
// builds.
import crc
import random
import splice { Edit, Span, Workspace }
import ./envelopes { Envelope, service_count }
import ./exports

// The envelopes are made this many at a time, which is too many for the processor's own cache.
const group_size = 250

type Totals { time: Duration = 0s, checksum: u64 = 0 }

fn Totals.add(edit self, n: u64) { @checksum = (@checksum *% 31) +% n }

// What one service asks of one envelope.
data Visit { reads: [List<splice.Step>], batch: List<Edit> }

fn serve(
  edit buffer: [u8],
  edit span: Span,
  visit: Visit,
  edit workspace: Workspace,
  edit totals: Totals,
) {
  for path in visit.reads {
    totals.add(match splice.get(buffer[span.start..span.end], path, edit workspace) {
      some(:varint(n) | :fixed64(n)) => n
      some(:fixed32(n)) => u64(n)
      some(:bytes(text) | :group(text)) => u64(text.size)
      none => 0
    })
  }

  _ = splice.apply(edit buffer, edit span, visit.batch, edit workspace)
  totals.add(u64(workspace.bytes_moved + span.start))
}

// Either each envelope goes through all the services, which share a workspace, or each service has
// its own and works through all the envelopes.
fn time_envelopes(is_shared: Bool) -> Totals {
  var rng = random.new(1), totals = Totals {}
  var workspaces = List.filled_by(service_count, _ => Workspace())
  for _ in 0..20_000 / group_size {
    group = List.filled_by(group_size, _ => envelopes.some_envelope(edit rng))
    var buffers = group.map(envelope => envelope.buffer)
    var spans = group.map(envelope => envelope.span), visits = List<Visit>()
    for i in 0..group_size * service_count {
      (e, s) = turn(i, is_shared)
      var batch = List<Edit>()
      for change in group[e].services[s].changes { batch.push(change.to_edit()) }
      visits.push(Visit { reads: group[e].services[s].reads, batch })
    }

    time_visits(edit buffers, edit spans, visits, is_shared, edit workspaces, edit totals)
    for e, span in spans { totals.add(crc.crc32c(0, buffers[e][span.start..span.end])) }
  }

  totals
}

// This only borrows the visits, so that they and their paths aren't freed while the clock runs.
fn time_visits(
  edit buffers: [List<u8>],
  edit spans: [Span],
  visits: [Visit],
  is_shared: Bool,
  edit workspaces: [Workspace],
  edit totals: Totals,
) {
  began = Clock.monotonic()
  for i, visit in visits {
    (e, s) = turn(i, is_shared)
    edit workspace = workspaces[if is_shared { 0 } else { s }]
    serve(edit buffers[e], edit spans[e], visit, edit workspace, edit totals)
  }

  totals.time += Clock.monotonic() - began
}

// The envelope and the service of a group's turn i.
fn turn(i: Size, is_shared: Bool) -> (Size, Size) {
  if is_shared { (i / service_count, i % service_count) } else { (i % group_size, i / group_size) }
}

fn time_exports(is_by_record: Bool) -> Totals {
  var rng = random.new(2), totals = Totals {}, workspace = Workspace()
  for _ in 0..200 {
    exports.Export { message, removed, replaced } = exports.some_export(edit rng, 8_000)
    var buffer = message
    time_export(
      edit buffer,
      exports.scrubbing(removed, replaced, is_by_record),
      edit workspace,
      edit totals,
    )
  }

  totals
}

// As `time_visits` does, this only borrows what it times.
fn time_export(edit buffer: [u8], batch: [Edit], edit workspace: Workspace, edit totals: Totals) {
  var span = Span { start: 0, end: buffer.size }
  began = Clock.monotonic()
  edited = splice.apply(edit buffer, edit span, batch, edit workspace)
  totals.time += Clock.monotonic() - began
  totals.add(crc.crc32c(0, edited))
  totals.add(u64(workspace.bytes_moved + span.start))
}

// With arguments, it runs only the loads that they name.
fn main() {
  for name in ["envelopes", "envelopes-apart", "exports", "exports-unordered"] {
    if not Env.args().is_empty() and not Env.args().any(arg => arg == name) { continue }
    totals = match name {
      "envelopes" => time_envelopes(is_shared: true)
      "envelopes-apart" => time_envelopes(is_shared: false)
      "exports" => time_exports(is_by_record: true)
      else => time_exports(is_by_record: false)
    }

    Console.print(
      "{name.pad_end(18)}{"{totals.time.ms()} ms".pad_start(8)}  {totals.checksum.hex(16)}"
    )
  }
}
