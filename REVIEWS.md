# Reviews

## 2027-01-08, at 483ea59: no bug found

### What was tried
All but the demo was called from another project, which added the package as README.md says.
- About 1.5 million random instructions, beside a new model in Python, with objects of 16 bytes to almost 4 GB and the host revoking between steps. Every opcode succeeded over 1,000 times. Registers, slots, kinds of fault and steps all agreed.
- 21,632 copies among pointers, sealed pointers, keys and numbers with a pointer's bits, at every alignment, overlapping both ways. All agreed with that model.
- Odd assembly, such as doubled signs, huge numbers, a byte order mark and labels named like opcodes. A program of 2 million labels assembles and runs in under a second.
- `tether.run` with no data, the most that fits, and one byte more.
- Forging a pointer in the host through `Json`, `Bytes`, a new method or `swap`. None compiles.
- The demo's allocator, with every link register, and freeing and reusing every size from 1 to 4,096.

### Gaps for the owner to decide
README.md, NOTES.md or a ticket allows each of these, and each was seen. They could still hurt a user. Unless a case says otherwise, r1 points to 2,048 bytes.

1. **A copy can lose pointers with no trap,** which is the open question in NOTES.md. `store_slot r1, r1, 0` / `offset r2, r1, 68` / `copy_block r2, r1, 16` / `copy_block r1, r2, 16` saves an object in an unaligned buffer and restores it, and its pointer is now a number. Even `copy_block r1, r1, 4` invalidates a pointer that's stored there. Should either trap?
2. **A host that runs a program in slices is undercharged for copies and revokes.** The steps that the last instruction couldn't pay are forgotten. On the largest machine, the ticket's loop of 512 MiB copies takes 0.6 s under one `run(100_000)`, but 28 s under 100 calls of `run(1000)`, and both count 100,000 steps in all. A loop of `revoke r1, 0` takes 7 s that way, and needs only an 8-byte object. Should the host be told what's unpaid, or the next run pay it?
3. **A sealed handle of length 0 outlives its object.** After `narrow_exact r4, r1, 0` / `seal r4, r4, r2` / `revoke r1, 16`, with a key in r2, `invoke` still opens r4. A module that finds its object by that address would use whatever is there now. Should README.md warn that a handle needs at least one byte?
4. **A revoke that stops short of a rounded pointer's end leaves it working.** After `narrow r2, r1, 1001` / `revoke r1, 1000`, r2 still loads from the revoked bytes. Revoking 1,001 traps as inexact, so only a caller that rounds down is caught out.
5. **A borrower can revoke its lender's pointers.** With a writable pointer to 16 bytes, revoking the first 8 invalidates a sealed pointer to those 8, though it's stored outside the borrower's reach.
6. **A key that's lost its permission revokes unrelated memory.** A program turns a key to seals 1 to 127 into a result by `restrict r1, r1, 0` / `halt r1`. If the host revokes that result, the pointers to another program at 8..16 and an object at 16..32 are revoked. Should the host's `revoke` refuse it?
7. **The demo's allocator can refuse a request with nothing allocated.** After 4,096 bytes are allocated and freed, a request for 16 traps, since freed memory serves only the same size. If that `free` is abandoned after 1,000 steps, a request for 4,096 traps too.
8. **The host's stale copy of a pointer frees the demo's next object** at that address, if it's passed back in.

The owner has settled these, and they still behave as documented: a pointer works on another machine, padding doesn't trap, a read-only pointer can load a writable one, and a callee can move its return pointer.

## 2027-01-08, at 700a2e9: one bug, in the demo's allocator

### The bug
**A borrower can free an object through a pointer that NOTES.md says is safe to lend.**
- **Input.** A client of the demo gets 16 bytes in r3. It lends them at another address, by `offset r3, r3, 8` / `call_to r20, r5`, where r5 is a second program. That borrower runs `offset r3, r3, -8` / `invoke r30, r4, r2` / `jump_to r20`.
- **Right answer.** The object stays live. NOTES.md says that freeing a pointer that "has another address traps, so lending such a pointer doesn't let the borrower free the object".
- **What it did.** The free succeeded with no trap, and the owner's pointer was revoked, though it was stored out of the borrower's reach. The same happens with an object of 2,048 bytes that's lent without its first 8, by `offset r3, r3, 8` / `narrow r3, r3, 2040`.

To see it in one client, give `try_client` 5,000 steps and `move r5, r3` / `offset r3, r3, 8` / `offset r3, r3, -8` / `invoke r30, r4, r2` / `load64 r6, r5, 0` / `halt r6`. The load traps as not a genuine pointer.

Only NOTES.md makes this promise, and no rule of the processor is broken. Lending a read-only pointer, or exactly half of the object, did keep it live.

### What else was tried
None of this found a bug.
- Another project that imports the package, built as optimized native code, for development, as JavaScript and as WebAssembly. All four gave the same 203,000 answers, for every opcode on extreme numbers and 150,000 random instructions. The 12,493 for arithmetic on numbers also agreed with Python.
- A copying garbage collector that uses `copy_block` and `revoke`, on rings of 1 to 20,000 objects with a known sum. It was run whole, in slices as short as one step, and from 46 copies of a paused machine, each in its own task.
- Code that stores or copies over its own next instructions, and a callee that revokes its caller.
- Rounding, and both ends of the address's window, for 2.7 million ranges, beside README.md's rule.
- The benchmark before and after the tickets for revoking and copying. Its answers are the same, and it runs 0.08% more machine instructions.
- A million rounds of the host's loads, stores, allocations and starts, which take as long on 4,064 MiB as on 32. A task's limit on processor time stops an endless program, and `stet release --scripts` passes.
- 60,000 requests and frees in the demo, with many abandoned partway.

### More gaps for the owner to decide
These were seen too, and no document rules them out. r1 points to 2,048 bytes.

9. **`narrow` can round down over a header.** After `offset r2, r1, 8` / `narrow r2, r2, 1024`, `load64 r4, r2, -8` reads the 8 bytes that were meant to be left out. README.md says that it rounds outward. Should it also say to lend only by `narrow_exact`?
10. **Revoking leaves the pointers that are stored in the range and reach outside it.** `store_slot r1, r1, 0` / `revoke r1, 16` / `narrow_exact r2, r1, 16` / `load_slot r3, r2, 0` gives the next owner of those 16 bytes all of r1. The demo wipes what it reuses. Should README.md tell an allocator to?
11. **A lone carriage return doesn't end a comment.** In `"set r1, 2 ; note\rset r1, 3\nhalt r1"`, the second instruction is dropped with no error, and the answer is 2. Should the assembler refuse that?
12. **The largest machines don't work in JavaScript or WebAssembly.** With default build options, `tether.run` works there with 1,000 MiB of data. With 2,100 MiB, the call is aborted as "stopped: Memory", and doesn't fail with `OutOfMemory`. Should README.md say so?
