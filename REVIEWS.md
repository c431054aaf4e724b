# Reviews

## 2027-01-08, at 483ea59: no bug found

### What was tried
All but the demo was called from another project, which added the package as README.md says.
- About 1.5 million random instructions, beside a new model in Python, with objects of 16 bytes to almost 4 GB and the host revoking between steps. Every opcode succeeded over 1,000 times. Registers, slots, kinds of fault and steps all agreed.
- 21,632 copies among pointers, sealed pointers, keys and numbers with a pointer's bits, at every alignment, overlapping both ways. All agreed with that model.
- Odd assembly, such as doubled signs, huge numbers, a byte order mark and labels named like opcodes. A program of 2 million labels assembles and runs in under a second.
- `tether.run` with no data, the most that fits, and one byte more.
- Forging a pointer in the host through `Json`, `Bytes`, a new method or `swap`. None compiles.
- The demo's allocator, with every link register, and freeing and reusing every size from 1 to 4,096.

### Gaps for the owner to decide
README.md, NOTES.md or a ticket allows each of these, and each was seen. They could still hurt a user. Unless a case says otherwise, r1 points to 2,048 bytes.

1. **A copy can lose pointers with no trap,** which is the open question in NOTES.md. `store_slot r1, r1, 0` / `offset r2, r1, 68` / `copy_block r2, r1, 16` / `copy_block r1, r2, 16` saves an object in an unaligned buffer and restores it, and its pointer is now a number. Even `copy_block r1, r1, 4` invalidates a pointer that's stored there. Should either trap?
2. **A host that runs a program in slices is undercharged for copies and revokes.** The steps that the last instruction couldn't pay are forgotten. On the largest machine, the ticket's loop of 512 MiB copies takes 0.6 s under one `run(100_000)`, but 28 s under 100 calls of `run(1000)`, and both count 100,000 steps in all. A loop of `revoke r1, 0` takes 7 s that way, and needs only an 8-byte object. Should the host be told what's unpaid, or the next run pay it?
3. **A sealed handle of length 0 outlives its object.** After `narrow_exact r4, r1, 0` / `seal r4, r4, r2` / `revoke r1, 16`, with a key in r2, `invoke` still opens r4. A module that finds its object by that address would use whatever is there now. Should README.md warn that a handle needs at least one byte?
4. **A revoke that stops short of a rounded pointer's end leaves it working.** After `narrow r2, r1, 1001` / `revoke r1, 1000`, r2 still loads from the revoked bytes. Revoking 1,001 traps as inexact, so only a caller that rounds down is caught out.
5. **A borrower can revoke its lender's pointers.** With a writable pointer to 16 bytes, revoking the first 8 invalidates a sealed pointer to those 8, though it's stored outside the borrower's reach.
6. **A key that's lost its permission revokes unrelated memory.** A program turns a key to seals 1 to 127 into a result by `restrict r1, r1, 0` / `halt r1`. If the host revokes that result, the pointers to another program at 8..16 and an object at 16..32 are revoked. Should the host's `revoke` refuse it?
7. **The demo's allocator can refuse a request with nothing allocated.** After 4,096 bytes are allocated and freed, a request for 16 traps, since freed memory serves only the same size. If that `free` is abandoned after 1,000 steps, a request for 4,096 traps too.
8. **The host's stale copy of a pointer frees the demo's next object** at that address, if it's passed back in.

The owner has settled these, and they still behave as documented: a pointer works on another machine, padding doesn't trap, a read-only pointer can load a writable one, and a callee can move its return pointer.
