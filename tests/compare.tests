// Makes a call of the package, and expects exactly what the plain version gives.
import splice { Edit, Refusal, Span, Step, Workspace }
import ./plain { Outcome }

// Returns the refusal, if there is one. Even the spare room has to end up the same.
pub fn apply(
  edit buffer: [u8],
  edit span: Span,
  batch: [Edit],
  edit workspace: Workspace,
) -> Refusal? {
  var expected_refusal: Refusal? = none, refusal: Refusal? = none
  expected = plain.apply(buffer, span, batch) catch reason {
    expected_refusal = reason
    Outcome { buffer: buffer.list(), span, bytes_moved: workspace.bytes_moved }
  }

  {
    edited = splice.apply(edit buffer, edit span, batch, edit workspace)
    expect edited == expected.buffer[expected.span.start..expected.span.end]
  } catch reason {
    refusal = reason
  }

  expect refusal == expected_refusal
  expect span == expected.span and workspace.bytes_moved == expected.bytes_moved
  expect buffer == expected.buffer
  refusal
}

pub fn get(message: [u8], path: [Step], edit workspace: Workspace) {
  var expected_refusal: Refusal? = none, refusal: Refusal? = none
  expected = plain.get(message, path) catch reason {
    expected_refusal = reason
    none
  }

  found = splice.get(message, path, edit workspace) catch reason {
    refusal = reason
    none
  }

  expect found == expected and refusal == expected_refusal
}
