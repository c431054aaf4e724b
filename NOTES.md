# Notes

## Rules that must always hold
1. My program can't read, write or run a byte outside the range of the pointer that it uses.
2. A derived pointer never reaches beyond its parent's range, even after rounding, and never gains a permission.
3. If I ask for exact bounds, I get exactly those or a trap.
4. Nobody can forge a pointer. Overwriting any byte of a stored one with ordinary data clears its validity. If a copy takes only part of a pointer, or lands it across two slots, its bytes arrive as ordinary data.
5. A sealed pointer can be passed around, but only a protected call opens it.
6. A fault names the instruction that caused it, and that instruction has changed nothing.
7. No program bytes can crash or hang the program that hosts the processor, and no run counts more than its own limit, however often it revokes or copies.
8. Once a range is revoked, no earlier pointer to bytes wholly inside it works again, wherever in the machine it was kept, sealed or not. Revoking changes no other pointer, and no byte of memory.
9. No key, nor anything that's derived from one, lets the host revoke memory.
10. After a copy, the destination holds exactly the bytes that the source held before, even if they overlap, and no other byte has changed. Each pointer that's copied whole from one slot to another works just as the original does.
11. However I slice a run, the same total of steps leaves the machine in the same state, up to its first halt or fault.
12. A program assembles the same, whichever line endings it has.

## Other rules
- Nothing is allocated at address 0, so 0 can stand for null. Allocations are aligned to at least 8 bytes.
- One key covers at most 127 seals, since a longer key's bounds would be rounded.
- A jump faults at the jump if its target is misaligned, out of bounds or not executable. If the bytes there just aren't an instruction, as in padding, the fault is at the target. Running off the end of the code faults at the address after it.
- After a halt or a fault, the processor stays at that instruction, so running it again repeats the instruction.
- Bytes at the end of a program that don't make a whole instruction aren't loaded, and reaching them faults.
- An instruction ignores the fields that it doesn't use, but a register number above 31 is illegal in any of them.
- `load64` of a stored pointer gives all 64 of its bits, as a number.
- A copy that writes only part of a stored pointer clears its validity even if no byte changes, as when a block is copied onto itself.
- `padded_length` and `alignment_for` trap on a length that's negative, or larger than the address space.
- A key that's restricted so that it can't seal is no longer a key. A revoke takes it back like any other pointer with those bounds.
- The host's `revoke` refuses any sealed pointer as sealed, even a key or one with no permissions.
- The demo's `free` traps on a pointer whose address isn't its base.
- Freeing an object of 0 bytes in the demo traps. It has no memory to give back, and its pointer can't be revoked, or told from an empty part of another object.
- If the host abandons a client in the middle of a call to the demo's allocator, that one object's memory may never be reused. The allocator still works.
