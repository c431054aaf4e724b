test "program bytes give a result" {
  program: [u8] = [0x03, 1, 0, 0, 42, 0, 0, 0, 0x01, 1, 0, 0, 0, 0, 0, 0]
  expect assemble("set r1, 42\nhalt r1") == program
  expect run(program, 0, 2) == :halted(:number(42))
  expect run(program, 0, 1) == :out_of_steps
}

test "a program that's cut short faults where it ends" {
  (size, pc) = each((0, 8), (7, 8), (8, 16), (15, 16))
  outcome = run(assemble("set r1, 42\nhalt r1")[..size], 64, 9)
  expect outcome is :faulted(trap) and trap.pc == pc and trap.cause is :out_of_bounds(_)
}

test "a large program's padding doesn't complete an instruction that's cut short" {
  program = assemble("set r1, 1\n".repeat(201) + "halt r1")
  pc = 16 + 201 * 8  // A program of this size is aligned to 16 bytes.
  expect run(program[..program.size - 7], 0, 999)
    == :faulted(Fault { pc, cause: :illegal_instruction(0) })
}

test "zeroed bytes aren't a program" {
  expect run([0; 8], 0, 9) == :faulted(Fault { pc: 8, cause: :illegal_instruction(0) })
}

test "an instruction ignores the fields that it doesn't use, unless one names no register" {
  var machine = Machine.new(4096)
  area = Value.pointer(machine.allocate(2048))
  machine.start(machine.load_program([1, 1, 5, 31, 255, 255, 255, 255]), [area])
  expect machine.run(1000) == :halted(area)
  expect machine.steps() == 1

  illegal = machine.load_program([1, 1, 5, 32, 255, 255, 255, 255])
  machine.start(illegal, [area])
  expect machine.run(1000)
    == :faulted(Fault { pc: illegal.address, cause: :illegal_instruction(0xffff_ffff_2005_0101) })
  expect machine.steps() == 0
}

test "more data than a machine can hold is refused" {
  expect run(assemble("halt r0"), max_memory_size, 9) fails OutOfMemory { .. }
}
