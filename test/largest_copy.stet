// A loop of 512 MiB copies on the largest machine is soon out of steps, and reaches the last slot.
import tether { Machine, assemble, max_memory_size }

const half = 512 << 20

const program = """
    offset r2, r1, 536870912
  again:
    copy_block r2, r1, 536870912
    jump again
  """

fn main() -> u8 {
  var machine = Machine.new(max_memory_size)
  area = machine.allocate(2 * half)
  entry = machine.load_program(assemble(program))
  machine.store_slot(area, half - 8, :pointer(area))
  machine.start(entry, [:pointer(area)])

  // Two copies use 8,388,609 steps each, and the third owes some of its steps.
  outcome = machine.run(20_000_000)
  is_stopped = outcome == :out_of_steps and machine.steps() == 20_000_000
  is_at_jump = machine.pc() == entry.address + 16
  is_copied = machine.load_slot(area, 2 * half - 8) == :pointer(area)
  if is_stopped and is_at_jump and is_copied { 0 } else { 1 }
}
