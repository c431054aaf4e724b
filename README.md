# tether
tether is a Stet package that simulates an invented processor, which checks every pointer. It's for authors of safe runtimes who want to test an allocator, a garbage collector or a sandbox on such hardware. You give it a program's bytes, and it returns the program's result, or a fault that names the instruction that went wrong. An access that's out of range, or through a forged address, traps at once.

## Running a program
Add the package to your project with `stet add PATH/TO/tether local/tether`. Then `tether.assemble` turns assembly text into bytes, and `tether.run` runs them on a new machine, with the register r1 pointing to `data_size` zeroed bytes.

```stet
import local/tether

const overflow = """
  narrow_exact r2, r1, 16  ; r1 points to the program's data. Take 16 bytes of it.
  set r3, 42
  store64 r3, r2, 8        ; This fits.
  store64 r3, r2, 9        ; This is one byte too far.
  halt r3
  """

fn main() {
  match tether.run(tether.assemble(overflow), data_size: 64, max_steps: 1000) {
    :halted(answer) => Console.print("{answer.as_number()}")
    :faulted(fault) => Console.print("{fault}")
    :out_of_steps => Console.print("it didn't finish")
  }
}
```
```text
fault at 0x20: out of bounds: 8 bytes at 0x39, outside 0x30..0x40
```

For a longer example, demo/allocator.stet is a protected allocator that frees and reuses objects, and demo/main.stet attacks it, with a use after free and a double free among others. To try it, run `stet build demo/main.stet -o tmp/demo && tmp/demo`.

## The main ideas
- The **host** is your Stet program. It's trusted, and it hands out the first pointers. A program on the processor can only derive others from those.
- A **pointer** is 64 bits that hold an address, the range of bytes that it may reach, and its permissions to load, store or execute. That range is its **bounds**. They're compressed, so a large object's bounds may be rounded outward.
- A hidden **tag** marks a pointer as genuine. Memory has one tag bit for each **slot** of 8 aligned bytes, and writing ordinary data to any byte of a slot clears it.
- A **sealed** pointer can be passed around, but not used or changed. Sealing takes a **key**, which is a special pointer that the host hands out. Only a **protected call** opens a seal, as it enters the code that was sealed with the same one. That's how a module keeps its state from its callers.
- **Revoking** a range of memory takes back the pointers to it, wherever they are in the machine. That's how an allocator stops a use after free.
- A run is limited to a number of **steps**. Most instructions use one, but revoking and copying use more.

## What you can rely on
The compiler proves these for every program:
- A program can't load, store or run a byte unless it uses a genuine, unsealed pointer that allows it.
- A derived pointer never reaches beyond its parent's range, even after rounding, and never gains a permission. A request for exact bounds gets them, or traps.
- Overwriting any byte of a stored pointer with ordinary data clears its tag, and only a protected call opens a seal.
- After a revoke, the machine holds no pointer to bytes wholly inside the range.
- An instruction that faults changes nothing. A run can't panic, and never counts more steps than its limit.

The results of arithmetic, where a jump goes, which cause a fault has, the assembler's output and the demo's allocator are only tested. Nothing proves that a module of yours keeps its secrets. The last two sections of this page have the full lists.

## Limits and pitfalls
### In the host
- **Use each pointer only on the machine that made it.** Nothing checks this, and on another machine it reaches whatever has the same address or seal. A program's result may be a pointer too, so pass on only its `as_number()`.
- **Revoking doesn't reach the copies that the host keeps outside the machine.** They still work, even if they're passed back in.
- **A machine has at most 4,064 MiB of memory,** and the host's `allocate` never reuses any, revoked or not. In JavaScript and WebAssembly, with default options, 1,000 MiB of data works, but 2,100 MiB aborts the call instead of failing with `OutOfMemory`.
- **Even a run of one step can take seconds on a large machine,** since a revoke or a copy always finishes once it has begun.
- **Passing `Machine.start` more than 31 arguments panics.**

### With bounds and permissions
- **An allocation may be padded** to a length that has exact bounds, and using the padding doesn't trap.
- **`narrow` can round down over a header.** If you skip an object's first 8 bytes and narrow to the next 1,024, the new pointer may still reach those 8. Use `narrow_exact`, which traps instead of rounding.
- **A read-only pointer can load a writable one** that's stored in its bytes, since a pointer that's loaded keeps its own permissions.
- **A copy can lose pointers, with no trap.** A pointer only comes along if all 8 of its bytes are in the block, and the source and the destination differ by a multiple of 8.

### In calls
- **A call clears no registers,** even if it's protected. A module should clear its own before it returns.
- **A return pointer isn't sealed,** and has the bounds and permissions of the caller's code, so the callee can move it and return somewhere else in that code. To keep those private, link to r0, and pass a sealed pair to be called back through.

### In revoking
- **A revoke has to cover a rounded pointer's whole bounds.** If a request for 1,001 bytes was rounded to 1,008, then revoking 1,000 leaves that pointer working on all of them.
- **A sealed handle of length 0 outlives its object,** since an empty pointer is never revoked. A protected call still opens it, so give each handle at least one byte.
- **A borrower that may store can revoke others' pointers to parts of its loan,** even if they're sealed, or stored out of its reach.
- **Wipe memory after you revoke it, and before you reuse it.** Revoking takes back the pointers *to* a range, and not those that are stored *in* it. One that reaches outside the range still loads, so the next owner could get another object, or the allocator's whole heap. Storing zeros over all of the object, with its padding, clears those pointers and the last owner's data. The demo does that.

### In the demo's allocator
- **It reuses memory only for the same padded size.** So once all of its 4,096 bytes have been given out and freed as one object, a request for 16 traps.
- **Whoever holds an unsealed pointer that may load and store, and whose bounds are the whole object, can free it,** whatever its address. A borrower can move a pointer back, and it then can't be told from the original. To lend an object safely, do all of these:
  - Drop the permission to load or to store with `restrict`, or lend only a part with `narrow_exact`. Don't use `narrow`, since rounding can widen a part to the whole, as it does the last 2,040 of 2,048 bytes.
  - Leave no pointer to the whole object in what the borrower may read, and none that leads to one. It can load any pointer that's stored there, with that pointer's own permissions.
  - Leave none in a register either, unless it's sealed with a key that the borrower doesn't have. A call clears no registers.

## Machines
Use a `Machine` to run several modules together, to pause a program, or to look at its state.

| Call | What it does |
|-|-|
| `Machine.new(size)`, `Machine.with_room_for(sizes)` | Makes a machine with up to 4,064 MiB of memory. |
| `load_program(bytes)` | Returns a pointer that can only run the program. A program of over 128 instructions may be padded with zeros, which trap if they're run. |
| `allocate(size)` | Returns a pointer to zeroed memory of its own, padded to a length that has exact bounds. Pass `is_executable: true` for generated code. |
| `new_key(count)` | Returns a key to `count` unused seals, or by default to one. A machine has 255 seals in all. |
| `start(entry, arguments)` | Gets ready to run `entry`. It puts the arguments in r1 and up, and clears the other registers and any steps that are owed. |
| `run(max_steps)` | Returns `:halted(value)`, `:faulted(fault)` or `:out_of_steps`. After the last, call it again to go on. |
| `revoke(pointer)` | Revokes the pointer's whole bounds, between runs. Any one permission to load, store or execute is enough, so it can withdraw a program, and it uses no steps. It refuses a sealed pointer, a key, and a pointer with no permissions, which may once have been a key. |
| `register(n)`, `pc()`, `steps()` | Show the processor's state, and how many steps the last run used. |
| `steps_owed()` | Shows how many steps have to be paid before the next instruction. `run(machine.steps_owed() + 1)` runs exactly one. |
| `load_bytes`, `store_bytes`, `load_slot`, `store_slot` | Reach memory through a pointer, with the same checks as a program. |

The host derives pointers with `offset_by`, `narrowed`, `narrowed_exactly`, `restricted` and `sealed_with`. A `Fault` has the instruction's address as `pc`, and one of the causes in src/fault.stet.

### Steps
Each instruction that finishes uses one step. A `revoke` uses one more for each whole 64 bytes of the machine's memory, and a `copy_block` uses one more for each whole 64 bytes of its length.

A program gets no further in slices than in one run of the same total. A `revoke` or a `copy_block` with too few steps left still finishes, and the rest are owed. Later runs pay those before anything else, and count them in their steps, within their limits. A run that has none left after paying is out of steps, and runs no instruction. A refused `start` and the host's `revoke` leave what's owed alone.

### Speed
bench/main.stet measures about 150 to 400 million instructions a second on one core of a shared server. Filling the largest memory with 528 million pointers and following them all takes about 25 seconds. One `revoke` there takes about 3 seconds, or 0.1 if memory holds few pointers. Copying all of it takes about 2.

## Pointers
| Bits | 63–56 | 55–52 | 51–41 | 40–32 | 31–0 |
|-|-|-|-|-|-|
| Field | seal, or 0 | permissions | length | part of the base | address |

The permissions are load (1), store (2), execute (4) and seal (8). They cover only the pointer's own bytes, and apply to numbers and pointers alike.

### Bounds
Bounds lie on multiples of a *granule*, the smallest power of two that makes the object fewer than 128 granules long. So an object of under 128 bytes can start and end anywhere, one of 1,000 bytes has a granule of 8, and one of 1 MiB has a granule of 16 KiB. The address may leave the bounds, within a window of 512 granules that starts 128 below the base. Moving it out of that window, or out of the address space, traps.

### Seals
A sealed pointer can be copied, stored and inspected, but not used or changed. A key is a pointer with permission to seal, whose address is the seal's number. A module seals its entry point and its private object with one key, and hands out both. `invoke` is the protected call, which opens the pair and enters the module in one step.

### Revoking
Revoking a range takes back every pointer whose bounds lie wholly inside it, in every register and all of memory, whatever its address, permissions or seal. That clears its tag and changes no byte, so a register is left with its address, as a number. A pointer that reaches any byte outside the range stays valid, as do one of length 0 and a key. Pointers that are derived afterwards work as usual. If the running code's own pointer is revoked, the next instruction faults as not a genuine pointer, until the host starts a program again.

A program can revoke only through an unsealed pointer that may store, and only a range with exact bounds that's inside that pointer's and isn't all of them. So an allocator or a lender has to keep a wider pointer than the one that it gives out.

### Copying
Copying a block with `copy_block` brings its pointers along, with the same address, bounds, permissions and seal. Numbers stay numbers. Neither address nor the length has to be a multiple of 8, and if the blocks overlap, the result is as if the whole source had been read first. If a pointer is only partly in the block, or lands across two slots, its bytes arrive as ordinary data, and clear the tag of each slot that they touch. A tag there would forge a pointer.

A copy traps unless its source is an unsealed pointer that may load every byte, and its destination is one that may store them. If both are at fault, the cause is the source's. A negative length is out of bounds, and a copy of 0 bytes makes the same checks and changes nothing.

## Instructions
The registers r0 to r31 each hold a 64-bit number or a pointer, and r0 is always 0. Wherever a number is needed, a pointer counts as its address. Numbers wrap, and are little-endian in memory.

An instruction is 8 aligned bytes: the opcode, the registers `x`, `y` and `z`, and a signed 32-bit immediate. The operand `n` is `z` plus the immediate. In assembly it's written `5`, `0x1f`, `r2`, `r2 + 5`, `r2 - 5`, or a label, which stands for its distance in bytes. `name:` defines a label, and `;` starts a comment. A line ends at a line feed, a carriage return, or a carriage return and then a line feed. A compiler can use `Instruction.encode` instead.

| Opcodes, in hex | Instructions | Effect |
|-|-|-|
| 01 | `halt x` | Stops, with x as the result. |
| 02 | `move x, y` | Copies y to x, with its tag. |
| 03 | `set x, n` | Sets x to the number n. |
| 10–16 | `add sub mul div divu rem remu x, y, n` | x = y op n. `u` means unsigned. Division rounds toward 0, and traps if n is 0. |
| 17–1c | `bit_and bit_or bit_xor shl shr sar x, y, n` | x = y op n. Shifts use the low 6 bits of n, and `sar` keeps the sign. |
| 20–25 | `beq bne blt bge bltu bgeu x, y, n` | Compares x with y, and may jump n bytes from this instruction. It checks its target only if it jumps. |
| 26, 27 | `jump n`, `jump_to y` | Jumps within the running code's bounds, or to the pointer y. |
| 28, 29 | `call x, n`, `call_to x, y` | The same, with a return pointer in x. |
| 2a | `point_to x, n` | Points x to the code n bytes from this instruction. |
| 2b | `invoke x, y, z` | The protected call. y and z need the same seal, and only y may be executable. Puts a return pointer in x, opens z into r31, and jumps to y. |
| 30–33 | `load8 load16 load32 load64 x, y, n` | Loads an unsigned number from y + n, aligned or not. |
| 38–3b | `store8 store16 store32 store64 x, y, n` | Stores a number at y + n, and clears the tag of each slot that it touches. |
| 34, 3c | `load_slot store_slot x, y, n` | Loads or stores the 8 aligned bytes at y + n, with their tag. |
| 3d | `copy_block x, y, n` | Copies the n bytes at y's address to x's, with their pointers, and changes no register. |
| 40 | `offset x, y, n` | x is y, moved by n bytes. |
| 41, 42 | `narrow narrow_exact x, y, n` | x is y, limited to n bytes from its address. If that can't be represented, the first rounds outward and the second traps. |
| 43 | `restrict x, y, n` | x is y, less any permission that isn't in n. |
| 44 | `seal x, y, z` | x is y, sealed with the key z. |
| 45 | `revoke y, n` | Revokes the n bytes from y's address. |
| 50 | `get_tag x, y` | x is 1 if y is a pointer, and otherwise 0. |
| 51–54 | `get_base get_length get_permissions get_seal x, y` | Inspects the pointer y. |
| 58, 59 | `padded_length alignment_for x, n` | The length and alignment that give an object of n bytes exact bounds. |

## What's proved
For every pointer:
- A derived pointer never reaches beyond its parent's range, even after rounding, and never gains a permission. `narrowed` covers the bytes that you ask for, and is at most 1/31 longer. `restricted(keep)` keeps the parent's permissions that are in `keep`, and drops the rest.
- A request for exact bounds gets exactly those if the parent is unsealed and contains them, and they can be represented. Otherwise it's refused.
- Only a key to a seal can put that seal on a pointer. Until it's opened, a sealed pointer can't be used, offset, narrowed, restricted or sealed again.
- A pointer that's stored reads back the same. Writing ordinary data clears the tag of every slot that it touches, and of no other, and an untagged slot never loads as a pointer.

For every instruction:
- It runs only if the code's pointer is unsealed, may execute, and covers it. If that pointer has been revoked, it faults as not a genuine pointer.
- A load or a store succeeds just when the register that it names holds an unsealed pointer with that permission for every byte, and the machine has those bytes. `load_slot` and `store_slot` also need an aligned address.
- It learns nothing from memory that it may not load. Only the instruction's own 8 bytes, and the bytes and tag that it loads, can affect the registers, what runs next or a fault.
- Only a store or `copy_block` changes a byte of memory, and only those or `revoke` change a tag. A store writes its register to the bytes that it asked for, and changes no others.
- `copy_block x, y, n` succeeds just when n isn't negative, y may load the whole block, x may store it, and the machine has those bytes. The destination then holds exactly the bytes that the source held, even if they overlap. A slot that's copied whole to another loads as the same pointer or number, and any other slot that's written has no tag. It changes no register, and no other byte or tag.
- Unless it's `revoke`, it changes no register but the one for its result, and r31 if it's `invoke`. `set`, `move` and `load_slot` put exactly the value that they name there, with its tag, so `set` always erases a pointer.
- Each pointer that it makes is a copy of the register or slot that it names, or lies within the pointer that it names or the running code's. `offset`, `narrow`, `narrow_exact`, `restrict` and `seal` give just what the host's calls do, so the rules above hold of them.
- Only `invoke` opens a seal. It opens just the two pointers that it names, and only if they have the same seal and the object isn't executable.
- `revoke` succeeds just when the pointer that it names may revoke that range, and that pointer survives. Afterwards no register, slot or running code has a pointer to bytes wholly inside the range, sealed or not. It changes no byte, no number and no other pointer, so keys and pointers of length 0 stay valid.
- If it faults, it changes nothing.

For every call of `Machine.run`:
- It pays the steps that are owed, then runs the program's instructions one after another, and does nothing else. A fault names the first one that failed.
- No pointer ends up with a permission at an address, unless some pointer in the machine already had it there. That counts sealed pointers, and those that the running program can't reach.
- It counts one step for each instruction that finishes, and the extra ones for each `revoke` or `copy_block`, and stops when the count reaches `max_steps`. A last `revoke` or `copy_block` finishes even if it costs more than is left, and the rest is owed. So even `run(1)` can take seconds on a large machine, but the program goes no further until that's paid for.
- However a run is sliced, the same total of steps gives the same outcome, counts as many steps and leaves the machine in the same state, up to its first halt or fault.
- It doesn't allocate, and can't panic.

For the host:
- An allocation can only load and store, and execute if that was asked for. A program's pointer can only execute, and a key can only seal. No two allocations or programs overlap, and no two keys share a seal.
- Its loads and stores succeed just when a program's would, and a store changes only the bytes that it asked for.
- `revoke` refuses just a sealed pointer, a key or a pointer with no permissions, and then changes nothing. So nothing that's derived from a key lets it revoke memory. Otherwise it does to the pointer's bounds just what the instruction does to its range, and leaves `pc()`, `steps()` and `steps_owed()` alone.
- `start` leaves nothing in the registers but the arguments, and no steps owed. If it's refused, it changes nothing.
- `tether.run` passes the program only the pointer to its data, and keeps to `max_steps`.
- Assembling any text, or showing any fault, can't panic.

The rules about an instruction start from its decoded form. That every valid instruction's bytes decode, and to the right opcode, is only tested.

Apart from the one about slices, the proofs are about one call at a time, so they don't say that a module of yours keeps its secrets. They don't cover timing, or the host's running out of memory. The processor's claims are on `step` and `run` in src/processor.stet, and their terms are in src/processor_rules.stet. The one about slices is in src/slicing_proof.stet.

## What's only tested or checked
- These are tested, by examples and by running random programs beside the plain model in tests/, with pointers of every size:
  - the numbers that arithmetic, inspections and `load8` to `load64` give
  - where a branch, a call or a return goes, and that a bad target faults at the jump
  - the exact ends of the window that an address may move in
  - that a valid instruction succeeds, unless it's a load, a store, `copy_block`, `revoke` or one of the five that derive a pointer
  - which cause a refused instruction has, and so that a copy's source is blamed first.
- Random programs test that line endings make no difference to the assembler. Examples test its output, that `load_program` copies the program, and that an allocation which fits succeeds and is all zeros. Scripts in test/ use both ends of the largest machine, revoke and copy on it in one run and in slices, and check that the compiler stops a host from building or changing a pointer.
- The demo's allocator is only tested, by examples, by random series of requests and frees, by random loans, and by stopping a client partway through its calls.
- An argument's range is checked as you call, unless the compiler proves it.
