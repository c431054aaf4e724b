// What the scripts on the largest machine share. This isn't a script itself.
import tether { Machine, Pointer, assemble, max_memory_size }

// The largest object that leaves room for a program, since it's aligned to 32 MiB.
pub const largest_area = max_memory_size - (32 << 20)

pub const copy_size = 512 << 20

// It needs an area of twice that size, and copies the first half to the second.
pub const copy_loop = """
    offset r2, r1, {copy_size}
  again:
    copy_block r2, r1, {copy_size}
    jump again
  """

// The largest machine, about to run `entry` with `area` in r1.
pub data Largest { machine: Machine, entry: Pointer, area: Pointer }

pub fn Largest.new(source: Str, area_size: Size) -> Largest {
  var machine = Machine.new(max_memory_size)
  entry = machine.load_program(assemble(source))
  area = machine.allocate(area_size)
  machine.start(entry, [:pointer(area)])
  Largest { machine, entry, area }
}

// Runs an endless loop, which has to use just these steps.
pub fn Largest.use_up(edit self, steps: Size) {
  check(@machine.run(steps) == :out_of_steps, "an endless loop ended")
  check(@machine.steps() == steps, "a run of {steps} steps counted {@machine.steps()}")
}

// Checks which instruction is next, counting from 0.
pub fn Largest.check_next(self, instruction: Int) {
  expected = @entry.address + 8 * instruction
  check(@machine.pc() == expected, "the program stopped at {@machine.pc()}, and not at {expected}")
}

data FailedCheck { complaint: Text }

FailedCheck is Shown {
  fn text(self) -> Text { @complaint }
}

// A failure ends the script, which logs the complaint.
pub fn check(holds: Bool, complaint: Str) {
  if not holds { fail FailedCheck { complaint } }
}
