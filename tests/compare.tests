// Makes a call of the package, and expects exactly what the plain version gives.
import splice { Edit, Refusal, Span, Step, Workspace }
import ./model
import ./plain { Outcome }

// Returns the refusal, if there is one. Even the spare room has to end up the same.
pub fn apply(
  edit buffer: [u8],
  edit span: Span,
  batch: [Edit],
  edit workspace: Workspace,
  wipe: Bool = false,
) -> Refusal? {
  var expected_refusal: Refusal? = none, refusal: Refusal? = none
  old_counts = workspace.pick_counts()
  expected = plain.apply(buffer, span, batch, wipe) catch reason {
    expected_refusal = reason
    Outcome { buffer: buffer.list(), span, bytes_moved: workspace.bytes_moved }
  }

  {
    edited = splice.apply(edit buffer, edit span, batch, edit workspace, wipe)
    expect edited == expected.buffer[expected.span.start..expected.span.end]
  } catch reason {
    refusal = reason
  }

  expect refusal == expected_refusal
  expect span == expected.span and workspace.bytes_moved == expected.bytes_moved
  expect buffer == expected.buffer
  expect workspace.pick_counts()
    == if refusal is none { List.filled(batch.size, Size(1)) } else { old_counts }
  refusal
}

// The same for a batch with wildcards. If it's accepted, it has to do just what its picks would if
// they were listed by position.
pub fn apply_picks(
  edit buffer: [u8],
  edit span: Span,
  batch: [Edit],
  edit workspace: Workspace,
  wipe: Bool = false,
) -> Refusal? {
  var other_buffer = buffer.list(), other_span = copy span, other_workspace = Workspace()
  var faults = List<Refusal>(), listed = List<Edit>()
  found = model.places_of(buffer[span.start..span.end], batch, edit faults)
  {
    _ = splice.apply(edit buffer, edit span, batch, edit workspace, wipe)
  } catch reason {
    return reason
  }

  places = found else panic("a damaged message was edited")
  for place in places {
    listed.push(match batch[place.index] {
      :replace(_, value) => :replace(place.path, value)
      :remove(_) => :remove(place.path)
      :insert_before(_, number, value) => :insert_before(place.path, number, value)
      :append(_, number, value) => :append(place.path, number, value)
    })
  }

  expect apply(edit other_buffer, edit other_span, listed, edit other_workspace, wipe) is none
  expect buffer == other_buffer and span == other_span
  expect workspace.bytes_moved == other_workspace.bytes_moved
  expect workspace.pick_counts().map(count => Int(count))
    == List.filled_by(batch.size, i => Int(places.count(place => place.index == i)))
  none
}

pub fn get(message: [u8], path: [Step], edit workspace: Workspace) {
  var expected_refusal: Refusal? = none, refusal: Refusal? = none
  expected = plain.get(message, path) catch reason {
    expected_refusal = reason
    none
  }

  found = splice.get(message, path, edit workspace) catch reason {
    refusal = reason
    none
  }

  expect found == expected and refusal == expected_refusal
}

// Both reads have to be refused where a removal is, and otherwise give the picks that the model
// finds.
pub fn get_picks(message: [u8], path: [Step], edit workspace: Workspace) {
  var buffer = message.list(), span = Span { start: 0, end: message.size }, other = Workspace()
  removal = apply_picks(edit buffer, edit span, [:remove(path)], edit other)
  var all_refusal: Refusal? = none, single_refusal: Refusal? = none
  picks = splice.get_all(message, path, edit workspace) catch reason {
    all_refusal = reason
    []
  }

  single = splice.get(message, path, edit workspace) catch reason {
    single_refusal = reason
    none
  }

  if removal is not (none | some(:missing(_))) {
    expect all_refusal == removal

    // The single read stops at a second pick, which may come before the fault.
    expect single_refusal == removal
      or (model.has_wildcard(path) and single_refusal == :ambiguous(0))
    return
  }

  var faults = List<Refusal>()
  found = model.places_of(message, [:remove(path)], edit faults) else panic("damage was missed")

  // Any other stopped at an absent field.
  places = found.filter(place => place.rewrites is not none)
  expect all_refusal is none and picks.size == places.size
  for i, place in places {
    expect plain.get(message, place.path) == picks[i].value
    expect picks[i].occurrences == place.occurrences
  }

  if picks.size > 1 {
    expect single_refusal == :ambiguous(0)
  } else {
    expect single_refusal is none and single == picks.first()?.value
  }
}
