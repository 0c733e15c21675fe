# Notes

## Open questions about the spec
- **Must many edits with one key be fast, whatever follows it?** They are if their later steps differ in field numbers, occurrences or keys' values. But each different pattern of steps, such as another key number, is still tried on every record that has the key. No method is known that matches arbitrary patterns in linear time.
- **Which format?** The spec names none. This package edits the Protocol Buffers wire format, which has nested length prefixes of varying width, and fields that can be skipped without a schema.
- **What conflicts?** Two edits conflict if one replaces or removes a field, and the other replaces it, removes it or changes anything inside it. That includes two identical edits. Inserting before a field that's replaced or removed is no conflict, and nor are several insertions at one place.
- **Which side is cheaper, when a batch has many edits?** The edits cut a message into more than two sides. The package takes whichever position in the buffer moves the fewest surviving bytes, so it may leave the middle in place and shift both ends.

## Rules that must always hold
1. The edited message has exactly the changes that I asked for, and every length around them is right.
2. Fields that I didn't name keep their exact bytes and their order.
3. A batch that's refused leaves my buffer exactly as it was.
4. Conflicting edits are always refused. A batch is refused for room only if the edited message is larger than the whole buffer.
5. No surviving byte is moved more than once in a batch, and no other position in the buffer would have moved fewer.
6. A damaged or hostile message can't crash or hang my service.
7. A call's answer never depends on what my workspace was used for before.
8. A path picks all the fields that match it, and no others. If my removal by key is accepted, no pair that had that key at that path survives, however it was encoded.
9. An accepted batch gives the same message, the same position in the buffer and the same count of bytes moved as its picks listed by position would.
10. Every byte of my buffer that a wiped batch vacates is 0.
11. A value that a wiped batch took out can't be found in my workspace, unless the edited message has it too.
12. While I keep a workspace, it frees no copy of my messages or values without overwriting it.
13. No call, accepted or refused, leaves more memory in my workspace than README says.
14. A batch with many keys picks exactly what each of its edits would pick alone.

## Other rules
- A length that changes is written in its shortest form. One that's still right keeps its bytes, even if it's padded.
- A replacement writes the whole field anew, tag included, and may change its wire type.
- Of several positions that move equally few bytes, the message takes the one nearest to its old start, and then the lower.
- A batch with several faults is refused for one of them. A missing field is reported only if no other kind of fault was found, so it really is absent. Room is judged after that.
- Room is judged sooner for a batch that would add over 2^55 bytes. It's refused for room as soon as that's seen.
- Removed bytes are only wiped, in the spare room and in the workspace, for a batch that asks for it.
- A wipe changes neither the edited message, its position, the bytes moved nor the counts of picks. It touches nothing outside the old span, and costs nothing for a payload that stays in place.
- A wipe overwrites every value that the workspace holds, even if the batch takes nothing out or is refused. Positions, sizes and field numbers may stay.
- A varint key is compared in all 64 bits, since only a schema could say otherwise.
- Room is judged after groups are checked, so that a refusal for room promises that a larger buffer will do.
- Only the buffer limits a message's size.
- An edit whose wildcards pick nothing is still refused for a malformed group, or for a fault on its path, even inside a field that another edit removes.
- A single read is ambiguous as soon as it meets a second pick, whatever faults come later.
- The counts of picks are those of the last batch that was applied. A read or a refused batch leaves them alone.
