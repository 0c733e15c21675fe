// Finds the fields that one path picks, for `get` and `get_all`. It has to refuse a path just where
// the planner would refuse a removal at it, except that an absent field is no fault.

// splice.stet's line covers this too, but without this one `stet add` warns of the counters here.
must not panic

import ./edits { Refusal, Step }
import ./keys
import ./scans { Scan }
import ./wire { Token }

// Where a picked field is, and the occurrence that each wildcard took on the way to it.
pub data Place { start: Size, occurrences: List<Size> }

// How far a step has got in its message. `passed` counts the fields of its number that it's done
// with, so it's also the occurrence of the one that it's at.
data Progress { scan: Scan, passed: Size = 0 }

// A field takes at least a byte, so the count is never beyond the position.
spec fn Progress.is_within(self, message_size: Int) -> Bool {
  @passed <= @scan.at <= message_size and @scan.end <= message_size
}

// `outer` is for the steps that lead to the message that's being read. It's kept from one call to
// the next, to save allocating it.
pub type Reader { outer: List<Progress> = [] }

pub fn Reader.new() -> Reader { Reader {} }

// Returns the start of the field that a path picks, if it picks one. It stops at a second pick.
pub fn Reader.find_one(edit self, message: [u8], path: [Step]) -> Size? fails Refusal {
  var found: Size? = none
  @walk(message, path, (start, _, _) => {
    if found is not none { fail Refusal.ambiguous(0) }
    found = start
  })

  found
}

pub fn Reader.find_all(edit self, message: [u8], path: [Step]) -> List<Place> fails Refusal {
  var places = List<Place>(), wildcard_depths = List<Size>()
  for depth, step in path {
    if step.is_wildcard() { wildcard_depths.push(depth) }
  }

  @walk(message, path, (start, outer, last) => {
    occurrences = wildcard_depths.map(depth => (outer.get(depth) else last).passed)
    places.push(Place { start, occurrences })
  })

  places
}

// Calls `on_pick` with each pick's start, and the progress of the outer steps and of the last one.
// A path can be of any length, so this keeps its own stack and doesn't recurse.
fn Reader.walk(
  edit self,
  message: [u8],
  path: [Step],
  on_pick: fn(Size, [Progress], Progress) fails Refusal,
) fails Refusal {
  if path.is_empty() { fail :empty_path(0) }
  @outer.clear()
  var progress = Progress { scan: Scan { at: 0, end: message.size } }
  var next_start = 0
  loop {
    // There's always a step to take, and the walk only goes forward.
    invariant @outer.size < path.size and progress.is_within(message.size)
    invariant next_start <= progress.scan.at
    invariant every outer in @outer {
      outer.scan.end <= message.size and outer.passed < progress.scan.at
    }

    decreases (message.size - next_start, @outer.size)

    if progress.next_pick(message, path[@outer.size]) is some((start, field)) {
      // This shows an importer's build that the walk ends, without the claims.
      if not next_start <= start < message.size { never }
      next_start = start + 1
      if @outer.size + 1 < path.size {
        if not field.may_hold_fields() { fail :not_a_message(0) }
        @outer.push(progress)
        progress = Progress { scan: progress.scan.inside(start, field) }
        continue
      }

      progress.scan.pass_over(message, start, field)
      on_pick(start, @outer, progress)
    } else {
      end = progress.scan.at
      progress = @outer.pop() else return
      progress.scan.at = end
    }

    progress.passed += 1
  }
}

// Reads on to the next field that the step picks, and returns it with its start.
inline fn Progress.next_pick(edit self, message: [u8], step: Step) -> (Size, Token)? fails Refusal {
  proved require @is_within(message.size)
  claim never panics
  claim terminates
  claim if succeeds { @is_within(message.size) and old @scan.at <= @scan.at }
  claim if succeeds and result is some((start, field)) {
    max(old @scan.at, @passed) <= start < field.payload_start <= field.end and field.end == @scan.at
  }

  number = step.number()
  loop {
    invariant @is_within(message.size) and old @scan.at <= @scan.at
    decreases message.size - @scan.at

    start = @scan.at
    field = try @scan.next_field(message)
    if field.number == number {
      is_picked = match step {
        :field(_) if @passed > 0 => fail :ambiguous(0)
        :field(_) | :every(_) => true
        :nth(_, occurrence) => @passed == occurrence
        :keyed(_, key_number, key) =>
          keys.has_key(message[..@scan.end], start, field, key_number, key.value, edit_index: 0)
      }

      if is_picked { return (start, field) }
      @passed += 1
    }

    @scan.pass_over(message, start, field)
  }
}
