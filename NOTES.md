# Notes

## Rules that must always hold
1. The edited message has exactly the changes that I asked for, and every length around them is right.
2. Fields that I didn't name keep their exact bytes and their order.
3. A batch that's refused leaves my buffer exactly as it was.
4. Conflicting edits are always refused. A batch is refused for room only if the edited message is larger than the whole buffer.
5. No surviving byte is moved more than once in a batch, and no other position in the buffer would have moved fewer.
6. A damaged or hostile message can't crash or hang my service.
7. A call's answer never depends on what my workspace was used for before.
8. A path picks all the fields that match it, and no others, however many edits and keys its batch has. If my removal by key is accepted, no pair that had that key at that path survives, however it was encoded.
9. An accepted batch gives the same message, the same position in the buffer and the same count of bytes moved as its picks listed by position would.
10. Every byte of my buffer that a wiped batch vacates is 0.
11. A value that a wiped batch took out can't be found in my workspace, unless the edited message has it too.
12. While I keep a workspace, it frees no copy of my messages or values without overwriting it.
13. No call, accepted or refused, leaves more memory in my workspace than README says.

## Other rules
- A length that changes is written in its shortest form. One that's still right keeps its bytes, even if it's padded.
- A replacement writes the whole field anew, tag included, and may change its wire type.
- Of several positions that move equally few bytes, the message takes the one nearest to its old start, and then the lower.
- A batch with several faults is refused for one of them. A missing field is reported only if no other kind of fault was found, so it really is absent.
- Room is judged last, after missing fields and groups, so a refusal for room promises that a larger buffer will do. The exception is a batch that would add over 2^55 bytes, which is refused for room as soon as that's seen.
- An edit whose wildcards pick nothing is still refused for a malformed group, or for a fault on its path, even inside a field that another edit removes.
- A single read is ambiguous as soon as it meets a second pick, whatever faults come later.
