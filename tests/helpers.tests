// Helpers for tests that run a program as a user of the package would.
import tether { Machine, Outcome, Pointer, Value, assemble }

pub fn program_of(lines: [Str]) -> List<u8> { assemble(lines.join("\n")) }

pub fn load(edit machine: Machine, lines: [Str]) -> Pointer {
  machine.load_program(program_of(lines))
}

// Starts a program with the pointers in r1 and up.
pub fn start(edit machine: Machine, entry: Pointer, pointers: [Pointer] = []) {
  machine.start(entry, pointers.map(pointer => Value.pointer(pointer)))
}

pub fn summary(outcome: Outcome) -> Text {
  match outcome {
    :halted(:number(number)) => "{number}"
    :halted(:pointer(pointer)) => "pointer to {pointer.bounds}"
    :faulted(fault) => "{fault}"
    :out_of_steps => "out of steps"
  }
}

// For a test that needs only the outcome. `tether.run` puts the program at 0x8, and points r1 to
// the 256 KiB at 0x1000.
pub fn run_lines(lines: [Str]) -> Text { summary(tether.run(program_of(lines), 1 << 18, 1000)) }

// For a test that looks at the machine too. Its first allocation is `area`, at 32..2080.
pub type Trial { pub machine: Machine, pub readonly area: Pointer, started: Pointer? = none }

pub fn Trial.new(memory_size: tether.Length = 4096) -> Trial {
  var machine = Machine.new(memory_size)
  area = machine.allocate(2048)
  Trial { machine, area }
}

// Starts a program with the area in r1 and the others in r2 and up.
pub fn Trial.start(edit self, lines: [Str], others: [Pointer] = []) {
  entry = load(edit @machine, lines)
  start(edit @machine, entry, [@area] + others)
  @started = entry
}

// The pointer to the program that was started last.
pub fn Trial.entry(self) -> Pointer { @started else panic("no program has been started") }

// The address of one of that program's instructions, counting from 0.
pub fn Trial.address_of(self, instruction: Int) -> Int { @entry().address + 8 * instruction }

pub fn Trial.part(self, base: Int, top: Int) -> Pointer {
  @area.offset_by(base - @area.address).narrowed_exactly(top - base)
}
