// A loop of revokes on the largest machine is soon out of steps, and reaches the last slot.
import ./largest_machine { Largest, check, largest_area }

fn main() {
  var largest = Largest.new("again: revoke r1, 16\njump again", largest_area)
  area = largest.area
  last_slot = area.bounds.length() - 8
  largest.machine.store_slot(area, last_slot, :pointer(area.narrowed(16)))

  // The first revoke uses 66,584,577 steps, and the second owes some of its steps.
  largest.use_up(100_000_000)
  largest.check_next(1)
  stored = largest.machine.load_slot(area, last_slot)
  check(stored is :number(_), "the pointer in the last slot wasn't revoked")
}
