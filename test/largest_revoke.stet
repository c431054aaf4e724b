// A loop of revokes on the largest machine is soon out of steps, and reaches the last slot.
import tether { Machine, assemble, max_memory_size }

fn main() -> u8 {
  var machine = Machine.new(max_memory_size)
  entry = machine.load_program(assemble("again: revoke r1, 16\njump again"))
  area = machine.allocate(max_memory_size - (32 << 20))
  last_slot = area.bounds.length() - 8
  machine.store_slot(area, last_slot, :pointer(area.narrowed(16)))
  machine.start(entry, [:pointer(area)])

  // The first revoke uses 66,584,577 steps, and the second owes some of its steps.
  outcome = machine.run(100_000_000)
  is_stopped = outcome == :out_of_steps and machine.steps() == 100_000_000
  is_at_jump = machine.pc() == entry.address + 8
  if is_stopped and is_at_jump and machine.load_slot(area, last_slot) is :number(_) { 0 } else { 1 }
}
