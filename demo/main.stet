// A tiny safe runtime. Its allocator is a protected module, which one honest client and several
// dishonest ones try out.
import tether { Instruction, Machine, Pointer, Value, assemble }

// The allocator's sealed state is the heap, followed by its records. So its pointer is wider than
// any object, as `revoke` requires. These are offsets in it.
const heap_size = 4096
const used_at = heap_size  // How much of the heap has ever been given out.

// The list of freed objects. Each holds its length in 4 bytes, and then a link in the next 4. A
// link is the offset of the next link, or 0.
const first_link_at = used_at + 8

// 2 bytes for each slot of the heap, with the length of the live object that starts there, or 0.
const lengths_at = first_link_at + 8
const state_size = lengths_at + 2 * (heap_size / 8 + 1)  // An empty object can start at the end.

// Takes a size in r3, and returns a pointer to that many zeroed bytes there. A large object is
// aligned and padded, so that its bounds are exact.
const allocate = """
    padded_length r28, r3
    set r29, {first_link_at}
  search:
    move r27, r29
    load32 r29, r31, r27
    beq r29, r0, carve
    load32 r3, r31, r29 - 4
    bne r3, r28, search
    load32 r3, r31, r29  ; This one has the right length, so it's taken off the list.
    store32 r3, r31, r27
    offset r3, r31, r29 - 4
    narrow_exact r3, r3, r28
    offset r29, r31, r29 - 4
    set r27, 0
  wipe:
    store64 r0, r29, r27
    add r27, r27, 8
    blt r27, r28, wipe
    jump record
  carve:
    narrow_exact r29, r31, {heap_size}
    load64 r3, r31, {used_at}
    offset r29, r29, r3
    alignment_for r3, r28
    sub r3, r3, 1
    bit_or r3, r3, 7  ; Even a small object starts on a slot.
    sub r27, r0, r29
    bit_and r3, r3, r27  ; This is the distance to the next aligned address.
    offset r29, r29, r3
    narrow_exact r3, r29, r28
    sub r27, r3, r31
    add r27, r27, r28
    store64 r27, r31, {used_at}
  record:
    sub r27, r3, r31
    shr r27, r27, 2
    store16 r28, r31, r27 + {lengths_at}
    set r29, 0  ; The caller mustn't find the heap or the state in a register.
    set r31, 0
    jump_to r30
  """

// Takes a pointer in r3, just as `allocate` returned it, and frees its object. It changes nothing
// until every check has passed. The object joins the list last, so a client that's stopped partway
// can't leave one that's both in use and on the list.
const free = """
    get_length r28, r3
    narrow_exact r3, r3, r28  ; This traps if it's sealed, or its address isn't its base.
    beq r28, r0, refuse
    get_permissions r27, r3
    get_permissions r29, r31
    bne r27, r29, refuse  ; It may be a key, or lent for reading.
    sub r27, r3, r31
    set r29, {heap_size}
    bgeu r27, r29, refuse
    shr r27, r27, 3
    shl r27, r27, 1
    load16 r29, r31, r27 + {lengths_at}
    bne r29, r28, refuse
    sub r29, r3, r31
    offset r29, r31, r29
    revoke r29, r28
    store16 r0, r31, r27 + {lengths_at}
    store32 r28, r29, 0
    load32 r27, r31, {first_link_at}
    store32 r27, r29, 4
    sub r27, r29, r31 - 4
    store32 r27, r31, {first_link_at}
    set r29, 0
    set r31, 0
    jump_to r30
  refuse:
    jump_to r0  ; This always traps.
  """

// Each client has `allocate` in r1, the allocator's state in r2 and `free` in r4, and starts by
// asking for 16 bytes.
const prologue: [Str] = ["set r3, 16", "invoke r30, r1, r2"]

type Runtime {
  machine: Machine,
  sealed_allocate: Pointer,
  sealed_free: Pointer,
  sealed_state: Pointer,
}

fn Runtime.new() -> Runtime {
  var machine = Machine.new(1 << 16)
  key = machine.new_key()
  sealed_state = machine.allocate(state_size).sealed_with(key)
  sealed_allocate = machine.load_program(assemble(allocate)).sealed_with(key)
  sealed_free = machine.load_program(assemble(free)).sealed_with(key)
  Runtime { machine, sealed_allocate, sealed_free, sealed_state }
}

// Starts a client, with `argument` in r3.
fn Runtime.start(edit self, entry: Pointer, argument: Value) {
  @machine.start(entry, [
    :pointer(@sealed_allocate),
    :pointer(@sealed_state),
    argument,
    :pointer(@sealed_free),
  ])
}

fn Runtime.try_client(edit self, title: Str, lines: [Str], max_steps: Size = 1000) {
  program = assemble((prologue + lines).join("\n"))
  entry = @machine.load_program(program)
  @start(entry, :number(0))

  Console.print(title)
  match @machine.run(max_steps) {
    :halted(answer) => Console.print("  halted with {answer.as_number()}")
    :faulted(fault) =>
      Console.print("  {culprit(program, fault.pc - entry.address)} trapped: {fault.cause}")
    :out_of_steps => Console.print("  stopped after {@machine.steps()} steps")
  }
}

fn culprit(program: [u8], position: Int) -> Text {
  if program.le64(position) is some(word) and Instruction.decode(word) is some(instruction) {
    "`{instruction}`"
  } else {
    "code outside the client"
  }
}

fn main() {
  var runtime = Runtime.new()
  runtime.try_client("Use the object", [
    "set r4, 42", "store64 r4, r3, 8", "load64 r5, r3, 8", "halt r5",
  ])
  runtime.try_client("Write one byte past its end", ["store8 r0, r3, 16"])
  runtime.try_client("Widen its bounds", ["narrow r3, r3, 4096"])
  runtime.try_client("Forge a pointer to its neighbor", ["sub r4, r3, 16", "load8 r5, r4, 0"])
  runtime.try_client("Change a byte of a stored pointer", [
    "store_slot r3, r3, 0",
    "store8 r0, r3, 5",
    "load_slot r4, r3, 0",
    "load8 r5, r4, 0",
  ])
  runtime.try_client("Peek at the allocator's state", ["load_slot r4, r2, 0"])
  runtime.try_client("Ask for exactly 1,001 bytes of a larger object", [
    "set r3, 1024",
    "invoke r30, r1, r2",
    "narrow_exact r3, r3, 1001",
  ])
  runtime.try_client("Loop forever", ["again: jump again"])

  // On this machine, the `revoke` in each `free` uses 1,025 steps.
  runtime.try_client(
    "Use an object after its memory has been reused",
    [
      "move r5, r3",
      "invoke r30, r4, r2",
      "set r3, 16",
      "invoke r30, r1, r2",
      "load64 r6, r5, 0",
    ],
    max_steps: 5000,
  )
  runtime.try_client(
    "Free an object twice",
    [
      "move r5, r3",
      "invoke r30, r4, r2",
      "move r3, r5",
      "invoke r30, r4, r2",
      "halt r0",
    ],
    max_steps: 5000,
  )
}
