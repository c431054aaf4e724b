// A helper for tests that run a few instructions, and then look at the machine.
import tether { Machine, Pointer, Value, assemble }

// A machine whose first allocation is `area`, at 32..2080.
pub data Trial { machine: Machine, area: Pointer }

pub fn Trial.new(memory_size: tether.Length = 4096) -> Trial {
  var machine = Machine.new(memory_size)
  area = machine.allocate(2048)
  Trial { machine, area }
}

// Starts a program with the area in r1 and the others in r2 and up. Returns its address.
pub fn Trial.start(edit self, lines: [Str], others: [Pointer] = []) -> Int {
  entry = @machine.load_program(assemble(lines.join("\n")))
  @machine.start(entry, ([@area] + others).map(pointer => Value.pointer(pointer)))
  entry.address
}

pub fn Trial.part(self, base: Int, top: Int) -> Pointer {
  @area.offset_by(base - @area.address).narrowed_exactly(top - base)
}
