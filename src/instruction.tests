test "an instruction's bytes are in the documented order" {
  add = Instruction { opcode: :add, x: 1, y: 2, z: 31, immediate: -2 }
  expect add.encode().le_bytes() == [0x10, 1, 2, 31, 0xfe, 0xff, 0xff, 0xff]
  expect "{add}" == "add r1, r2, r31 - 2"
}

test "an instruction decodes as it was encoded" (original: Instruction) {
  expect Instruction.decode(original.encode()) == original
}

test "no two opcodes share a code" {
  opcode = each(Opcode.all)
  expect Instruction.decode(opcode.code) == Instruction { opcode }
}

test "unknown opcodes and registers are refused" {
  expect Instruction.decode(each(0, 0xff)) is none
  expect Instruction.decode(0x10 | (u64(each(32, 64, 128)) << each(8, 16, 24))) is none
}
