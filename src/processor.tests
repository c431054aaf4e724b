import ./assembler { assemble }

// Runs a short program, which fills a memory of its own.
fn outcome_of(source: Str, arguments: [Int]) -> Outcome {
  program = assemble(source)
  var ram = Memory.new(program.size)
  ram.store_bytes(0, program)
  entry = Pointer.root(Bounds { base: 0, top: program.size }, Permission.execute.mask)
  var started = Processor.new(ram, entry, arguments.map(number => Value.number(number)))
  started.run(edit ram, 1000).0
}

test "arithmetic is on 64 bits, and wraps" {
  (lowest, highest) = (Int.min_value(), Int.max_value())
  (name, left, right, answer) = each(
    ("add", highest, 1, lowest),
    ("sub", 2, 5, -3),
    ("mul", highest, 2, -2),
    ("div", -7, 2, -3),
    ("div", 7, -1, -7),
    ("div", lowest, -1, lowest),
    ("divu", -1, 2, highest),
    ("rem", -7, 2, -1),
    ("rem", lowest, -1, 0),
    ("remu", -1, 10, 5),
    ("bit_and", 12, 10, 8),
    ("bit_or", 12, 10, 14),
    ("bit_xor", 12, 10, 6),
    ("shl", 3, 63, lowest),
    ("shl", 3, 65, 6),
    ("shr", -1, 1, highest),
    ("sar", -8, 1, -4),
  )
  expect outcome_of("{name} r3, r1, r2\nhalt r3", [left, right]) == :halted(:number(answer))
}

test "each branch is taken just when its comparison holds" {
  (name, expected) = each(
    ("beq", [false, true, false, false]),
    ("bne", [true, false, true, true]),
    ("blt", [true, false, false, true]),
    ("bge", [false, true, true, false]),
    ("bltu", [true, false, false, false]),
    ("bgeu", [false, true, true, true]),
  )
  source = "again: {name} r1, r2, again\nhalt r0"
  expect [0, 1, 2, -1].map(left => outcome_of(source, [left, 1]) == :out_of_steps) == expected
}

test "a loop adds up the numbers from 1 to 100" {
  source = """
    again:
      add r2, r2, r1
      sub r1, r1, 1
      bne r1, r0, again
      halt r2
    """
  expect outcome_of(source, [100]) == :halted(:number(5050))
}

test "r0 stays 0" {
  expect outcome_of("set r0, 5\nmove r0, r1\nhalt r0", [7]) == :halted(:number(0))
}

test "a fault names the instruction that caused it" {
  code = Bounds { base: 0, top: 16 }
  (line, pc, cause) = each(
    ("div r1, r1, 0", 8, Cause.division_by_zero),
    ("remu r1, r1, 0", 8, Cause.division_by_zero),
    ("jump -4", 8, Cause.misaligned(4)),
    ("jump -16", 8, Cause.out_of_bounds(Overreach { address: -8, size: 8, bounds: code })),
    ("set r1, 2", 16, Cause.out_of_bounds(Overreach { address: 16, size: 8, bounds: code })),
  )
  expect outcome_of("set r1, 1\n{line}", []) == :faulted(Fault { pc, cause })
}
