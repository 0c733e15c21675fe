# Notes

## Open questions about the spec
- **Which format?** The spec names none. This package edits the Protocol Buffers wire format, which has nested length prefixes of varying width, and fields that can be skipped without a schema.
- **What conflicts?** Two edits conflict if one replaces or removes a field, and the other replaces it, removes it or changes anything inside it. That includes two identical edits. Inserting before a field that's replaced or removed is no conflict, and nor are several insertions at one place.
- **Which side is cheaper, when a batch has many edits?** The edits cut a message into more than two sides. The package takes whichever position in the buffer moves the fewest surviving bytes, so it may leave the middle in place and shift both ends.
- **Should removed bytes be wiped?** They aren't, so a removed token can linger in the spare room and in the workspace. Wiping the buffer would cost a write for each byte that the message leaves.
- **Should a batch be refused for room before its groups are checked?** Each `:group` value is checked first, once for every edit that has it. So 40,000 edits that share a group of 80 KB take 2 s to be refused, and that matters if a message decides both numbers. Judging room first would be quick, but `:no_room(size)` would no longer promise that a larger buffer will do.
- **Should a message be allowed to pass 2 GiB?** That's the limit of Protocol Buffers, but here only the buffer limits it. The alternative is a new refusal.

## Rules that must always hold
1. The edited message has exactly the changes that I asked for, and every length around them is right.
2. Fields that I didn't name keep their exact bytes and their order.
3. A batch that's refused leaves my buffer exactly as it was.
4. Conflicting edits are always refused. A batch is refused for room only if the edited message is larger than the whole buffer.
5. No surviving byte is moved more than once in a batch, and no other position in the buffer would have moved fewer.
6. A damaged or hostile message can't crash or hang my service.
7. A call's answer never depends on what my workspace was used for before.

## Other rules
- A length that changes is written in its shortest form. One that's still right keeps its bytes, even if it's padded.
- A replacement writes the whole field anew, tag included, and may change its wire type.
- Of several positions that move equally few bytes, the message takes the one nearest to its old start, and then the lower.
- A batch with several faults is refused for one of them. A missing field is reported only if no other kind of fault was found, so it really is absent. Room is judged after that.
- Room is judged sooner for a batch that would add over 2^55 bytes. It's refused for room as soon as that's seen.
