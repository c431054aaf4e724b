// One honest client and several dishonest ones try out the protected allocator in allocator.stet.
import tether { Instruction, assemble }
import ./allocator { Runtime }

// Each client starts by asking for 16 bytes. `Runtime.start` says what its registers hold.
const prologue: [Str] = ["set r3, 16", "invoke r30, r1, r2"]

fn try_client(edit runtime: Runtime, title: Str, lines: [Str], max_steps: Size = 1000) {
  program = assemble((prologue + lines).join("\n"))
  entry = runtime.machine.load_program(program)
  runtime.start(entry, :number(0))

  Console.print(title)
  match runtime.machine.run(max_steps) {
    :halted(answer) => Console.print("  halted with {answer.as_number()}")
    :faulted(fault) =>
      Console.print("  {culprit(program, fault.pc - entry.address)} trapped: {fault.cause}")
    :out_of_steps => Console.print("  stopped after {runtime.machine.steps()} steps")
  }
}

fn culprit(program: [u8], position: Int) -> Text {
  if program.le64(position) is some(word) and Instruction.decode(word) is some(instruction) {
    "`{instruction}`"
  } else {
    "code outside the client"
  }
}

fn main() {
  var runtime = Runtime.new()
  try_client(edit runtime, "Use the object", [
    "set r4, 42", "store64 r4, r3, 8", "load64 r5, r3, 8", "halt r5",
  ])
  try_client(edit runtime, "Write one byte past its end", ["store8 r0, r3, 16"])
  try_client(edit runtime, "Widen its bounds", ["narrow r3, r3, 4096"])
  try_client(edit runtime, "Forge a pointer to its neighbor", ["sub r4, r3, 16", "load8 r5, r4, 0"])
  try_client(edit runtime, "Change a byte of a stored pointer", [
    "store_slot r3, r3, 0",
    "store8 r0, r3, 5",
    "load_slot r4, r3, 0",
    "load8 r5, r4, 0",
  ])
  try_client(edit runtime, "Peek at the allocator's state", ["load_slot r4, r2, 0"])
  try_client(edit runtime, "Ask for exactly 1,001 bytes of a larger object", [
    "set r3, 1024",
    "invoke r30, r1, r2",
    "narrow_exact r3, r3, 1001",
  ])
  try_client(edit runtime, "Loop forever", ["again: jump again"])

  // On this machine, the `revoke` in each `free` uses 1,025 steps.
  try_client(
    edit runtime,
    "Use an object after its memory has been reused",
    [
      "move r5, r3",
      "invoke r30, r4, r2",
      "set r3, 16",
      "invoke r30, r1, r2",
      "load64 r6, r5, 0",
    ],
    max_steps: 5000,
  )
  try_client(
    edit runtime,
    "Free an object twice",
    [
      "move r5, r3",
      "invoke r30, r4, r2",
      "move r3, r5",
      "invoke r30, r4, r2",
      "halt r0",
    ],
    max_steps: 5000,
  )
}
