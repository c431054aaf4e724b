# Notes

## Open questions
- Should a machine refuse another machine's pointers? Today it accepts them. If a host passes on one program's result, which may be a pointer, a program on the second machine can read and write what's at those addresses there, and a key opens that machine's seals. Refusing them would take an id for each machine, from the host or from a port.
- Should padding trap? Compressed bounds can't leave it out, so today a program that's given 1,001 bytes can use 1,008. And a jump into a long program's padding faults there, and not at the jump. To catch those, a machine would have to keep exact lengths beside its pointers.
- Does a runtime need a read-only pointer to protect all that can be reached through it, or to take a pointer back when an object is freed? The spec asks for neither, and there's no way to do either.
- The spec gives no pointer size. Pointers here are 64 bits with a 32-bit address, which leaves room for 4,064 MiB of memory and 255 seals. Does any runtime need more? That would take 128-bit pointers.
- The spec doesn't say how a protected call returns. Since nothing else may open a sealed pointer, return pointers aren't sealed. So a callee can use one to enter its caller's code at any instruction. A caller that distrusts its callee discards the return pointer, and passes a sealed pair of its own to be called back through.

## Rules that must always hold
1. My program can't read, write or run a byte outside the range of the pointer that it uses.
2. A derived pointer never reaches beyond its parent's range, even after rounding, and never gains a permission.
3. If I ask for exact bounds, I get exactly those or a trap.
4. Nobody can forge a pointer. Overwriting any byte of a stored one with ordinary data clears its validity.
5. A sealed pointer can be passed around, but only a protected call opens it.
6. A fault names the instruction that caused it, and that instruction has changed nothing.
7. No program bytes can crash or hang the program that hosts the processor.

## Other rules
- Nothing is allocated at address 0, so 0 can stand for null. Allocations are aligned to at least 8 bytes, and are never freed.
- One key covers at most 127 seals, since a longer key's bounds would be rounded.
- A jump faults at the jump if its target is misaligned, out of bounds or not executable. If the bytes there just aren't an instruction, as in padding, the fault is at the target. Running off the end of the code faults at the address after it.
- After a halt or a fault, the processor stays at that instruction, so running it again repeats the instruction.
- Bytes at the end of a program that don't make a whole instruction aren't loaded, and reaching them faults.
- An instruction ignores the fields that it doesn't use, but a register number above 31 is illegal in any of them.
- Any pointer that may load or store numbers may load or store pointers too. A pointer that's loaded keeps its own permissions.
- `store64` of a pointer stores only its address. `load64` of a stored pointer gives all 64 of its bits, as a number.
- `padded_length` and `alignment_for` trap on a length that's negative, or larger than the address space.
