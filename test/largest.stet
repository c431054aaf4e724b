// Uses both ends of the largest machine. It touches only a few pages, so it needs little memory.
import ./largest_machine { Largest, check, largest_area }

// r1 is everything from the first 32 MiB up. This passes r1 through the last slot, and then a
// pointer to just that slot, and reaches one byte beyond it.
const program = """
  get_length r2, r1
  offset r3, r1, r2 - 8
  store_slot r1, r3, 0
  load_slot r4, r3, 0
  narrow_exact r3, r3, 8
  store_slot r3, r4, r2 - 8
  load_slot r5, r3, 0
  load8 r6, r5, 8
  """

fn main() {
  var largest = Largest.new(program, largest_area)
  :faulted(fault) = largest.machine.run(9) else panic("the last load didn't fault")

  expected = "fault at 0x40: out of bounds: 1 byte at 0xfe000000, outside 0xfdfffff8..0xfe000000"
  check("{fault}" == expected, "the wrong fault: {fault}")
  loaded = largest.machine.register(4)
  check(loaded == :pointer(largest.area), "the pointer didn't survive the last slot")
}
