# Reviews

## 2027-01-07, at b7268e2
One small bug, in memory use. No wrong message, lost byte, missed wipe or panic turned up.

### Bug: a pick can take nearly three times the memory that README gives
- **Input:** 500,000 copies of `0a0178 1001`, then a field 1 of 2,000 bytes, then 500,000 more copies, with 2 MB of room on each side. Apply `:replace([:every(1)], :bytes("***"))` with a new workspace.
- **Right answer:** the workspace keeps about 12 MB. README says that a pick takes 12 bytes, and tells users to limit their messages by that. None of these 1,000,001 picks is of the 52-byte kind.
- **What it did:** the workspace kept 33 MB, and the call peaked at about 50 MB. With one byte in the long field, the same number of picks kept 12.6 MB and peaked at 17 MB, so it isn't just lists growing in steps. What's kept was measured as the program's resident memory with eleven such workspaces, against one.

### For the owner to decide
README or NOTES.md names each of these, so they aren't counted as bugs. The likeliest to hurt come first.

1. **One keyed edit for each record takes time in the square of their number.** Removing `[Step.where(2, 1, id), :field(3)]` for each id, from records of 250 bytes, took 1.8 s for 8,192 records, 31 s for 32,768 and 123 s for 65,536. The same edits by `:nth` took 0.7, 3 and 5 ms. Should such a batch be fast?
2. **A token can outlive its wiped removal.** In `0a06733363723374 1206616263646566 1a087061796c6f616421`, remove field 2 without a wipe, and then field 1 with one. The buffer still begins with all of field 1, "s3cr3t". The ticket allows this, but one service that doesn't wipe defeats a later one that does.
3. **A workspace frees its smaller copy of a message without overwriting it,** when a read or an unwiped batch needs a larger one. So wiping every batch doesn't keep a token out of a crash dump, if the program also calls `get`. That's from README and the code: I searched no process's memory. The ticket says both that freeing isn't enough, and that memory freed before is out of reach. Which applies here?
4. **A sender can get a pair past a removal by an int32 key.** In `4a06 088580808010`, removing `[Step.where(9, 1, :varint(5))]` is accepted with no picks, though an int32 reader sees the key 5. You've settled this one.
5. **A sender decides how much memory picks take.** On 10 MB of `0a00`, a program that calls `get_all` for `[:every(1)]` peaked at 555 MB. Appending 300 bytes at that path took 334 MB before it was refused for room. A caller can't limit the picks.
6. **A path can go into a string.** In `0a026869`, which is { 1: "hi" }, an append at `[:field(1)]` is accepted and gives `0a0468691001`.
7. **A refusal for room can be slow.** 40,000 edits that share an 80 KB group took 2.1 s to be refused. You've settled this one too.

### What else I tried
All of it ran in a built program that imports the package, on a processor with AVX-512, and none is committed.
- 3.6 million random calls against a new model in Python, with one workspace kept through many messages. It compared values, occurrences, whole buffers, spans, bytes moved, counts of picks, and whether a call was refused. The calls mixed all steps and edits, wipes, groups, padding, large field numbers, lengths that change width, tight room, batches of 0 to 40 edits, and bits flipped between calls. About 550 refused calls gave another reason than the model's, nearly all a conflict in a batch that also had a faulty path. Nothing else differed.
- A read and a wiped removal by key on both sides of a 4 GiB payload, which were right, and batches of ten million picks, which took 0.6 s at most.
- A small wiped removal beside 1 KB, 4 MB and 300 MB, which took 0.1 to 0.2 µs.
- README's examples and slow/importer.sh, which work.
