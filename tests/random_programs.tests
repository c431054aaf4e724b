// Runs random programs on the machine and on the model, and compares all of their state.
import random
import tether { Cause, Fault, Instruction, Machine, Opcode, Pointer, Register, Value }
import /src/address_space { whole_address_space }
import ./helpers { program_of }
import ./model { Capability, Model, Word }

// Small enough to compare in full. The programs get a pointer that goes far beyond it, too.
const memory_size = 2048

type Pair {
  machine: Machine,
  model: Model,
  code: Pointer,
  area: Pointer,
  key: Pointer,
  steps_paid: Int = 0,  // What the runs since the last start have counted.
}

fn capability_of(pointer: Pointer) -> Capability {
  Capability {
    address: pointer.address,
    base: pointer.bounds.base,
    top: pointer.bounds.top,
    permissions: pointer.permissions,
    seal: pointer.seal,
  }
}

fn word_of(value: Value) -> Word {
  match value {
    :number(number) => :plain(number)
    :pointer(pointer) => :genuine(capability_of(pointer))
  }
}

fn Pair.new() -> Pair {
  var machine = Machine.new(memory_size)
  code = machine.allocate(512, is_executable: true)
  area = machine.allocate(1200)
  key = machine.new_key(2)
  bytes = List.filled(memory_size, u8(0))
  Pair {
    machine,
    model: Model { registers: [], bytes, stored: Map(), pc: capability_of(code) },
    code,
    area,
    key,
  }
}

fn Pair.restart(edit self) {
  pointers = [
    @area,
    @area.narrowed(24),
    @key,
    @code.sealed_with(@key),
    @area.sealed_with(@key),
    @code,
    whole_address_space(),
  ]
  arguments = pointers.map(pointer => Value.pointer(pointer))
  @machine.start(@code, arguments)
  @model.pc = capability_of(@code)
  @model.is_pc_revoked = false
  (@model.steps, @steps_paid) = (0, 0)
  @model.registers = List.filled_by(32, i => word_of(arguments.get(i - 1) else :number(0)))
}

// Writes the instruction that will run next.
fn Pair.patch(edit self, word: u64) {
  if @model.is_pc_revoked or @model.pc.address + 8 > @model.pc.top { @restart() }
  @machine.store_bytes(@code, @machine.pc() - @code.address, word.le_bytes())
  @model.write(@model.pc.address, 8, Int.wrap(word))
}

type Ending = halted(Word) | faulted(Fault) | out_of_steps

// Runs until the program has used this many steps since it started.
fn run_model(edit plain: Model, budget: Int) -> Ending {
  while plain.steps < budget {
    halted = plain.step() catch cause { return :faulted(Fault { pc: plain.pc.address, cause }) }
    if halted is some(word) { return :halted(word) }
  }

  :out_of_steps
}

fn Pair.run(edit self, steps: Size) -> Ending {
  ending: Ending = match @machine.run(steps) {
    :halted(value) => :halted(word_of(value))
    :faulted(fault) => :faulted(fault)
    :out_of_steps => :out_of_steps
  }

  expect ending == run_model(edit @model, @steps_paid + steps)
  expect @machine.steps() == min(@model.steps - @steps_paid, steps)
  @steps_paid += @machine.steps()
  expect @machine.steps_owed() == @model.steps - @steps_paid
  expect @machine.pc() == @model.pc.address
  expect List.filled_by(32, i => word_of(@machine.register(u8(i)))) == @model.registers
  ending
}

fn Pair.run_one_instruction(edit self) -> Ending { @run(@machine.steps_owed() + 1) }

// Writes and runs each instruction in turn, and returns how each of them ended.
fn Pair.run_each(edit self, lines: [Str]) -> List<Ending> {
  var endings = List<Ending>()
  for word in program_of(lines).load_le64s(word => word) {
    @patch(word)
    endings.push(@run_one_instruction())

    // The next patch restarts code that revoked itself, so its fault is compared first.
    if @model.is_pc_revoked { _ = @run_one_instruction() }
  }

  endings
}

fn Pair.compare_memory(self) {
  all = whole_address_space()
  expect @machine.load_bytes(all, 0, memory_size) == @model.bytes
  for at in 0..memory_size by 8 {
    expect word_of(@machine.load_slot(all, at)) == @model.word_at(at)
  }
}

// Instructions often interact, since most use the same few registers, and numbers near an edge.
fn any_instruction(edit rng: random.Rng) -> Instruction {
  opcode = Opcode.all[rng.below(Opcode.all.size)]
  immediate = match rng.below(9) {
    0..=2 => 8 * rng.below(4)
    3..=4 => rng.below(40) - 9
    5..=6 => rng.below(1600) - 300
    7 => rng.below(1 << rng.below(32))
    else => rng.below(1 << 32) - (1 << 31)
  }

  z = if opcode.operands.has(:z) or rng.below(4) == 0 { any_register(edit rng) } else { 0 }
  Instruction {
    opcode,
    x: any_register(edit rng),
    y: any_register(edit rng),
    z,
    immediate: i32(immediate),
  }
}

fn any_register(edit rng: random.Rng) -> Register {
  match rng.below(10) {
    0 => 31
    1 => u8(rng.below(32))
    else => u8(rng.below(8))
  }
}

// An instruction that faults is replaced, and the run goes on from the state that it left. Returns
// the opcodes that ran without a fault.
fn compare_runs(seed: u64, rounds: Size) -> Set<Opcode> {
  var pair = Pair.new(), rng = random.new(seed), succeeded = Set<Opcode>()
  for _ in 0..rounds {
    pair.restart()
    for _ in 0..30 {
      instruction = any_instruction(edit rng)
      damage = if rng.below(20) == 0 { u64(1) << rng.below(32) } else { 0 }
      pair.patch(instruction.encode() ^ damage)
      if pair.run_one_instruction() is not :faulted(_) and damage == 0 {
        succeeded.add(instruction.opcode)
      }
    }

    pair.compare_memory()

    // Run what was written once more, without stopping between instructions, and then in slices.
    pair.restart()
    _ = pair.run(40)
    for _ in 0..3 { _ = pair.run(rng.below(40)) }
  }

  pair.compare_memory()
  succeeded
}

test "the machine agrees with the model" (seed: u64) { _ = compare_runs(seed, 10) }

test "a long comparison gets every instruction to succeed" {
  expect compare_runs(1, 1000) == Set.of(Opcode.all)
}

// Random programs seldom move a pointer far, narrow it, and then store it.
test "a pointer of any size agrees with the model, and survives a trip through memory" (seed: u64) {
  var pair = Pair.new(), rng = random.new(seed)
  pair.restart()
  for _ in 0..20 {
    opcode = [Opcode.offset, :narrow, :narrow_exact][rng.below(3)]
    size = rng.below(1 << rng.below(32)) * if rng.below(4) == 0 { -1 } else { 1 }
    derive = "{opcode.name} r8, r{7 + rng.below(2)}, {size}"
    _ = pair.run_each([derive, "store_slot r8, r1, 0", "load_slot r8, r1, 0"])
  }

  pair.compare_memory()
}

// Random programs seldom revoke a pointer that's stored, or one that ends just at the range's edge.
test "revoking among many small pointers agrees with the model" (seed: u64) {
  var pair = Pair.new(), rng = random.new(seed)
  pair.restart()
  for _ in 0..40 {
    // These are the code, which is at 8..520, and the start of the area. r3 is the key.
    (register, slot) = (8 + rng.below(8), 8 * rng.below(150))
    start = [8, 16, 512, 520, 528, 529, 536][rng.below(7)]
    length = [0, 1, 7, 8, 9, 16, 504, 512][rng.below(8)]
    action = match rng.below(6) {
      0 => "revoke r{register}, {length}"
      1 => "narrow r{register}, r{register}, {length}\nseal r{register}, r{register}, r3"
      else => "narrow r{register}, r{register}, {length}"
    }

    _ = pair.run_each([
      "offset r{register}, r7, {start}",
      action,
      "store_slot r{register}, r1, {slot}",
    ])

    if rng.below(8) == 0 {
      target = whole_address_space().offset_by(start).narrowed(length)
      pair.machine.revoke(target)
      pair.model.revoke(target.bounds.base, target.bounds.top)
    }
  }

  pair.compare_memory()
}

// Random programs seldom copy a stored pointer, or part of one.
test "copying among many stored pointers agrees with the model" (seed: u64) {
  var pair = Pair.new(), rng = random.new(seed)
  for _ in 0..10 {
    pair.restart()
    stores = List.filled_by(8, _ => "store_slot r{rng.below(8)}, r1, {8 * rng.below(40)}")
    from = rng.below(160)
    to = 8 * rng.below(20) + if rng.below(4) == 0 { rng.below(8) } else { from % 8 }
    size = rng.below(1 << rng.below(9))
    block_copy = "offset r8, r1, {to}\noffset r9, r1, {from}\ncopy_block r8, r9, {size}"
    expect pair.run_each([stores.join("\n"), block_copy]).all(ending => ending == :out_of_steps)
    pair.compare_memory()
  }
}

test "any bytes end in a result, a fault or the step limit" (program: [u8], data_size: u16) {
  _ = tether.run(program, data_size, 1000)
}
