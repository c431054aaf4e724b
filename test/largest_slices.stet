// On the largest machine, a loop of copies or of revokes gets no further in many short runs than in
// one long one.
import ./largest_machine { Largest, check, copy_loop, copy_size }

const revoke_loop = "again: revoke r1, 0\njump again"

// Gives the program 100,000 steps in all, and checks how many it then owes.
fn check_owed(program: Str, slice: Size, expected: Size) {
  var largest = Largest.new(program, 2 * copy_size)
  start = Clock.monotonic()
  for _ in 0..100_000 / slice { largest.use_up(slice) }

  owed = largest.machine.steps_owed()
  Console.print("runs of {slice}: {owed} owed after {Clock.monotonic() - start}")
  check(owed == expected, "{owed} steps were owed, and not {expected}")
}

fn main() {
  // Each of these is what's left of the first copy or revoke, so there was no second.
  for slice in [1000, 100_000] {
    check_owed(copy_loop, slice, 8_288_610)
    check_owed(revoke_loop, slice, 66_484_577)
  }
}
