// On the largest machine, a loop of copies or of revokes gets no further in many short runs than in
// one long one.
import tether { Machine, assemble, max_memory_size }

const copies = "offset r2, r1, 536870912\nagain: copy_block r2, r1, 536870912\njump again"
const revokes = "again: revoke r1, 0\njump again"

// Gives the program 100,000 steps in all, and returns how many it then owes.
fn owed_after(program: Str, slice: Size) -> Size {
  var machine = Machine.new(max_memory_size)
  area = machine.allocate(1 << 30)
  entry = machine.load_program(assemble(program))
  machine.start(entry, [:pointer(area)])

  start = Clock.monotonic()
  for _ in 0..100_000 / slice {
    if machine.run(slice) != :out_of_steps { panic("an endless loop ended") }
    if machine.steps() != slice { panic("a run didn't count all of its steps") }
  }

  Console.print("runs of {slice}: {machine.steps_owed()} owed after {Clock.monotonic() - start}")
  machine.steps_owed()
}

fn main() -> u8 {
  // Each of these is what's left of the first copy or revoke, so there was no second.
  for slice in [1000, 100_000] {
    if owed_after(copies, slice) != 8_288_610 { return 1 }
    if owed_after(revokes, slice) != 66_484_577 { return 1 }
  }

  0
}
