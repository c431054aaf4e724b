// A tiny safe runtime. Its allocator is a protected module, which one honest client and several
// dishonest ones try out.
import tether { Instruction, Machine, Pointer, assemble }

// Takes a size in r3, and returns a pointer to that many bytes there. A large object is aligned and
// padded, so that its bounds are exact. Its sealed state is one slot, which points to the free part
// of the heap.
const allocator = """
  load_slot r29, r31, 0
  alignment_for r28, r3
  sub r28, r28, 1
  bit_or r28, r28, 7  ; Even a small object starts on a slot.
  sub r27, r0, r29
  bit_and r28, r28, r27  ; This is the distance to the next aligned address.
  offset r29, r29, r28
  padded_length r28, r3
  narrow_exact r3, r29, r28
  offset r29, r29, r28
  store_slot r29, r31, 0
  set r29, 0  ; The caller mustn't find the heap or the state in a register.
  set r31, 0
  jump_to r30
  """

// Each client has the allocator's code in r1 and its state in r2, and starts by asking for 16
// bytes.
const prologue: [Str] = ["set r3, 16", "invoke r30, r1, r2"]

const heap_size = 4096

type Runtime { machine: Machine, sealed_code: Pointer, sealed_state: Pointer }

fn Runtime.new() -> Runtime {
  var machine = Machine.new(1 << 16)
  heap = machine.allocate(heap_size)
  state = machine.allocate(8)
  machine.store_slot(state, 0, :pointer(heap))
  code = machine.load_program(assemble(allocator))
  key = machine.new_key()
  Runtime { machine, sealed_code: code.sealed_with(key), sealed_state: state.sealed_with(key) }
}

fn Runtime.try_client(edit self, title: Str, lines: [Str]) {
  program = assemble((prologue + lines).join("\n"))
  entry = @machine.load_program(program)
  @machine.start(entry, [:pointer(@sealed_code), :pointer(@sealed_state)])

  Console.print(title)
  match @machine.run(max_steps: 1000) {
    :halted(answer) => Console.print("  halted with {answer.as_number()}")
    :faulted(fault) =>
      Console.print("  {culprit(program, fault.pc - entry.address)} trapped: {fault.cause}")
    :out_of_steps => Console.print("  stopped after {@machine.steps()} steps")
  }
}

fn culprit(program: [u8], position: Int) -> Text {
  if program.le64(position) is some(word) and Instruction.decode(word) is some(instruction) {
    "`{instruction}`"
  } else {
    "code outside the client"
  }
}

fn main() {
  var runtime = Runtime.new()
  runtime.try_client("Use the object", [
    "set r4, 42", "store64 r4, r3, 8", "load64 r5, r3, 8", "halt r5",
  ])
  runtime.try_client("Write one byte past its end", ["store8 r0, r3, 16"])
  runtime.try_client("Widen its bounds", ["narrow r3, r3, 4096"])
  runtime.try_client("Forge a pointer to its neighbor", ["sub r4, r3, 16", "load8 r5, r4, 0"])
  runtime.try_client("Change a byte of a stored pointer", [
    "store_slot r3, r3, 0",
    "store8 r0, r3, 5",
    "load_slot r4, r3, 0",
    "load8 r5, r4, 0",
  ])
  runtime.try_client("Peek at the allocator's state", ["load_slot r4, r2, 0"])
  runtime.try_client("Ask for exactly 1,001 bytes of a larger object", [
    "set r3, 1024",
    "invoke r30, r1, r2",
    "narrow_exact r3, r3, 1001",
  ])
  runtime.try_client("Loop forever", ["again: jump again"])
}
