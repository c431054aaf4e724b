// A loop of 512 MiB copies on the largest machine is soon out of steps, and reaches the last slot.
import ./largest_machine { Largest, check, copy_loop, copy_size }

fn main() {
  var largest = Largest.new(copy_loop, 2 * copy_size)
  area = largest.area
  largest.machine.store_slot(area, copy_size - 8, :pointer(area))

  // Two copies use 8,388,609 steps each, and the third owes some of its steps.
  largest.use_up(20_000_000)
  largest.check_next(2)
  copied = largest.machine.load_slot(area, 2 * copy_size - 8)
  check(copied == :pointer(area), "the pointer in the block's last slot wasn't copied")
}
