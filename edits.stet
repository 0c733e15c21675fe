// What a batch asks for, and why it can be refused.
import ./wire { FieldNumber, Value }

// One step of a path, which picks a field of a message. `field` is for one that occurs once. It's
// refused if there are several, since editing one copy would leave readers with another. `nth`
// picks one of the fields of a number, counting from 0. A packed list is one field, so `nth` takes
// all of its items.
//
// The others are wildcards. `every` picks all the fields of a number, and `keyed` is what
// `Step.where` makes. From a path's first wildcard on, a field that's absent is no fault.
pub type Step =
  | field(FieldNumber)
  | nth(FieldNumber, Size)
  | every(FieldNumber)
  // A key that was stored inline would double the size of every step, and slow all paths down.
  | keyed(FieldNumber, FieldNumber, Frozen<Key>)

pub type Key = varint(u64) | fixed64(u64) | bytes(List<u8>) | fixed32(u32)

// Picks all the messages and groups of this number whose own field `key_number` has the key.
pub fn Step.where(number: FieldNumber, key_number: FieldNumber, take key: Key) -> Step {
  :keyed(number, key_number, Frozen.of(key))
}

// This stands for a wildcard's occurrence. It's beyond any that a message has, or that `nth` names.
pub const any_occurrence = 1 << 57

// Every path refers to the message as it was before the batch.
pub type Edit =
  | replace([Step], Value)
  | remove([Step])
  | insert_before([Step], FieldNumber, Value)
  | append([Step], FieldNumber, Value)  // The path names a message, or is empty for the outermost.

// A case's number is the position of an edit in the batch, unless its comment says otherwise. For a
// read or `put_field`, that position is 0.
pub type Refusal =
  | conflict(Size, Size)  // One edit rewrites a field that the other changes. The lower is first.
  | no_room(Size)         // The edited message needs a buffer of this many bytes.
  | missing(Size)
  | ambiguous(Size)      // A `field` step matches several fields, or `get` has several picks.
  | not_a_message(Size)  // The path goes into a number, or looks for a key in one.
  | empty_path(Size)
  | malformed_group(Size)  // The edit's value is a group whose fields can't be read.
  | malformed(Size)        // The field at this offset in the message can't be read.
  | span_outside_buffer

Refusal is Shown {
  fn text(self) -> Text {
    match self {
      :conflict(first, second) => "edits {first} and {second} conflict"
      :no_room(needed) => "the edited message needs a buffer of {needed} bytes"
      :missing(index) => "the path of edit {index} names a field that isn't there"
      :ambiguous(index) => "the path of edit {index} names a field that occurs more than once"
      :not_a_message(index) => "the path of edit {index} goes into a field that isn't a message"
      :empty_path(index) => "edit {index} has an empty path"
      :malformed_group(index) => "edit {index} writes a group whose fields are malformed"
      :malformed(offset) => "the field at byte {offset} of the message is malformed"
      :span_outside_buffer => "the message's span goes past the end of the buffer"
    }
  }
}

pub fn Step.number(self) -> FieldNumber {
  match self {
    :field(number) | :nth(number, _) | :every(number) | :keyed(number, _, _) => number
  }
}

pub fn Step.occurrence(self) -> Int {
  match self {
    :field(_) => 0
    :nth(_, occurrence) => occurrence
    :every(_) | :keyed(_, _, _) => any_occurrence
  }
}

pub fn Step.is_wildcard(self) -> Bool { self is (:every(_) | :keyed(_, _, _)) }

pub fn Edit.path(self) -> [Step] {
  match self {
    :replace(path, _) | :remove(path) | :insert_before(path, _, _) | :append(path, _, _) => path
  }
}

pub fn Edit.has_wildcard(self) -> Bool { @path().any(step => step.is_wildcard()) }

// Whether this edit takes a field's old bytes away.
pub spec fn Edit.is_rewrite(self) -> Bool { self is (:replace(_, _) | :remove(_)) }

// The field that this edit writes, if it writes one.
pub fn Edit.new_field(self) -> (FieldNumber, Value)? {
  match self {
    :replace(path, value) => ((try path.last()).number(), value)
    :remove(_) => none
    :insert_before(_, number, value) | :append(_, number, value) => (number, value)
  }
}
