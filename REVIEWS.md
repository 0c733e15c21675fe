# Reviews

## 2027-01-07, at b7268e2
One small bug, in memory use. No wrong message, lost byte, missed wipe or panic turned up.

### Bug: a pick can take nearly three times the memory that README gives
- **Input:** 500,000 copies of `0a0178 1001`, then a field 1 of 2,000 bytes, then 500,000 more copies, with 2 MB of room on each side. Apply `:replace([:every(1)], :bytes("***"))` with a new workspace.
- **Right answer:** the workspace keeps about 12 MB. README says that a pick takes 12 bytes, and tells users to limit their messages by that. None of these 1,000,001 picks is of the 52-byte kind.
- **What it did:** the workspace kept 33 MB, and the call peaked at about 50 MB. With one byte in the long field, the same number of picks kept 12.6 MB and peaked at 17 MB, so it isn't just lists growing in steps. What's kept was measured as the program's resident memory with eleven such workspaces, against one.

### For the owner to decide
README or NOTES.md names each of these, so they aren't counted as bugs. The likeliest to hurt come first.

1. **One keyed edit for each record takes time in the square of their number.** Removing `[Step.where(2, 1, id), :field(3)]` for each id, from records of 250 bytes, took 1.8 s for 8,192 records, 31 s for 32,768 and 123 s for 65,536. The same edits by `:nth` took 0.7, 3 and 5 ms. Should such a batch be fast?
2. **A token can outlive its wiped removal.** In `0a06733363723374 1206616263646566 1a087061796c6f616421`, remove field 2 without a wipe, and then field 1 with one. The buffer still begins with all of field 1, "s3cr3t". The ticket allows this, but one service that doesn't wipe defeats a later one that does.
3. **A workspace frees its smaller copy of a message without overwriting it,** when a read or an unwiped batch needs a larger one. So wiping every batch doesn't keep a token out of a crash dump, if the program also calls `get`. That's from README and the code: I searched no process's memory. The ticket says both that freeing isn't enough, and that memory freed before is out of reach. Which applies here?
4. **A sender can get a pair past a removal by an int32 key.** In `4a06 088580808010`, removing `[Step.where(9, 1, :varint(5))]` is accepted with no picks, though an int32 reader sees the key 5. You've settled this one.
5. **A sender decides how much memory picks take.** On 10 MB of `0a00`, a program that calls `get_all` for `[:every(1)]` peaked at 555 MB. Appending 300 bytes at that path took 334 MB before it was refused for room. A caller can't limit the picks.
6. **A path can go into a string.** In `0a026869`, which is { 1: "hi" }, an append at `[:field(1)]` is accepted and gives `0a0468691001`.
7. **A refusal for room can be slow.** 40,000 edits that share an 80 KB group took 2.1 s to be refused. You've settled this one too.

### What else I tried
All of it ran in a built program that imports the package, on a processor with AVX-512, and none is committed.
- 3.6 million random calls against a new model in Python, with one workspace kept through many messages. It compared values, occurrences, whole buffers, spans, bytes moved, counts of picks, and whether a call was refused. The calls mixed all steps and edits, wipes, groups, padding, large field numbers, lengths that change width, tight room, batches of 0 to 40 edits, and bits flipped between calls. About 550 refused calls gave another reason than the model's, nearly all a conflict in a batch that also had a faulty path. Nothing else differed.
- A read and a wiped removal by key on both sides of a 4 GiB payload, which were right, and batches of ten million picks, which took 0.6 s at most.
- A small wiped removal beside 1 KB, 4 MB and 300 MB, which took 0.1 to 0.2 µs.
- README's examples and slow/importer.sh, which work.

## 2027-01-07, a second review, at 693d0f2
One more small bug, also in memory use. No wrong message, lost byte, missed wipe of a buffer or panic turned up. The code hasn't changed since the review above, so its bug is still open.

### Bug: a refused `get_all` leaves five times the memory in the workspace that README gives
- **Input:** 5,000,000 copies of `0a00` and then one byte `0a`, which is a 10 MB message that's been cut short. Call `get_all` for `[:every(1)]` with a new workspace. It's rightly refused as `:malformed(10000000)`.
- **Right answer:** the workspace keeps about 60 MB at most. README gives 12 bytes for each pick in the workspace, and a refused call has no answer to hold. It does keep 61 MB after the same read of the whole message, and 62 MB after a refused removal at that path.
- **What it did:** the workspace kept 305 MB, which is 61 bytes for each pick. It still had them after 200 small batches, half of them wiped, and 100 calls of `get` without wildcards. A later `get_all` brought it down to 61 MB. So one damaged message can leave that much in each workspace of a pool. The call's peak is within README's 120 bytes for each pick, and only what's kept is wrong. It was measured as peak resident memory with eleven such workspaces, against one.

### For the owner to decide
These follow from what README says, so they aren't counted as bugs. The likeliest to hurt come first.

1. **`:nth` takes a whole packed list.** README calls `:nth(n, i)` occurrence i of a repeated field. With { 4: [1, 2, 3], 5: 1 } as `200120022003 2801`, removing `[:nth(4, 0)]` leaves [2, 3]. With the same list packed, as `2203010203 2801`, it leaves just `2801`, and reports one pick. The sender chooses the encoding, and proto3 packs by default. README only says that a packed list is `:bytes`. Should "Take care" warn of this?
2. **A key of 0 of the wrong kind picks every pair.** In `4a030a0161 4a030a0162`, whose keys are "a" and "b", removing `[Step.where(9, 1, :varint(0))]` removes both. Neither has a varint key, so each counts as having the key 0. A caller who mistakes a key's kind gets no refusal.
3. **One `get` for each record takes time in the square of their number.** Reading `[:nth(2, i), :field(1)]` for each i took 0.2 s for 8,192 records, and 14 s for 65,536, which are 1.8 MB. One `get_all` took 6 ms. README says that a message too wide to remember "only changes the time".
4. **Each edit with `:every` pays for every record, even if it picks nothing.** On those 65,536 records, removing `[:every(2), :every(k)]` took 3 ms for one absent k, 51 ms for 100 and 0.5 s for 1,000. README only warns of this for `Step.where`.

### What else I tried
All of it ran in built programs that import the package, and none is committed.
- 2.7 million random calls against another new model in Python. Each ran in a plain build, a development build and one without AVX-512, and 1.6 million also ran in a release. The builds all agreed with each other and with the model. It compared what the last review's did, and also that each refusal names a fault that's really there, with the right edits. It didn't check the offset in a `:malformed`. The calls included:
  - Runs of 150 batches on one message, near each limit on what a workspace remembers, with field numbers that share their low bits.
  - Batches of up to a few thousand edits, sorted and shuffled, on up to 3,000 records.
  - Messages whose lengths are near 2^21, 2^24 and 2^28 bytes, and grow and shrink there.
  - Batches with several faults at once.
- A real file, the 726 KB profile that comes with Go's compiler. Reads and edits by wildcard, key and position matched the model, and `go tool pprof` read the edited file and gave the same totals.
- Passing what `get` returned to a batch on the same buffer, to swap two fields. The compiler refuses that, so it can't damage the message.
- bench/relay.stet, bench/main.stet and bench/tokens.stet without AVX-512. No time was over a fifth longer than with it.

I ran no JavaScript, Wasm or Arm build, and searched no process's memory for wiped values.
